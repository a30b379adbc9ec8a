// Pictures of a husky, in centimeters, for a dog that's 110 long. The ground is at y = 0.

pub view Lying(is_asleep: Bool) {
  <path class="pale" d="M-36 -14C-48 -12 -58 -20 -57 -34C-68 -20 -60 0 -36 -2Z"/>
  <path class="coat" d="M-36 -18C-46 -16 -54 -21 -56 -28C-61 -16 -52 -5 -36 -7Z"/>
  <path class="pale" d="M-40 0C-44 -24 -20 -30 4 -28C14 -30 22 -38 32 -34C44 -26 42 -8 36 0Z"/>
  <path
    class="coat"
    d="M-41 -4C-46 -28 -20 -32 2 -30C12 -32 18 -40 28 -38L24 -20C20 -8 10 -8 4 -13C-2 -10 -10 -11 -14 -14C-14 -2 -34 2 -41 -4Z"
  />
  <rect class="pale" x="-32" y="-6" width="26" height="8" rx="4"/>
  <rect class="pale" x="28" y="-9" width="28" height="8" rx="4"/>
  <rect class="pale" x="16" y="-6" width="33" height="8.5" rx="4.2"/>
  <g transform={if is_asleep { "translate(35 -18) rotate(12)" } else { "translate(32 -39)" }}>
    <Head is_asleep={is_asleep}/>
  </g>
}

pub view Sitting() {
  <path class="pale" d="M-16 -10C-28 -8 -38 -16 -36 -32C-50 -16 -40 4 -16 0Z"/>
  <path class="coat" d="M-16 -14C-26 -12 -33 -17 -35 -25C-42 -12 -32 -2 -16 -4Z"/>
  <path class="coat" d="M-22 0C-28 -18 -18 -28 -16 -52H16C18 -28 28 -18 22 0Z"/>
  <rect class="pale" x="-25" y="-6" width="15" height="7.5" rx="3.7"/>
  <rect class="pale" x="10" y="-6" width="15" height="7.5" rx="3.7"/>
  <path
    class="pale"
    d="M-12 -50H12C15 -36 11 -28 10.5 -20V-1Q6 5 1.5 -1V-16H-1.5V-1Q-6 5 -10.5 -1V-20C-11 -28 -15 -36 -12 -50Z"
  />
  <g transform="translate(0 -58)">
    <Head is_asleep={false}/>
    <path class="tongue" d="M-3 11.5h6v6a3 3 0 0 1 -6 0z"/>
  </g>
}

pub view Head(is_asleep: Bool) {
  <path
    class="coat"
    d="M-15 -4L-14 -27L-3 -14H3L14 -27L15 -4L18 5C14 13 8 16 0 16C-8 16 -14 13 -18 5Z"
  />
  <path class="ear" d="M-12.5 -11L-12.2 -21.5L-6.5 -14ZM12.5 -11L12.2 -21.5L6.5 -14Z"/>
  <path
    class="mask"
    d="M0 2C-1.5 -3 -3 -8.5 -7 -8.5C-11.5 -8.5 -12 -1 -17 5C-14 13 -8 17 0 17C8 17 14 13 17 5C12 -1 11.5 -8.5 7 -8.5C3 -8.5 1.5 -3 0 2Z"
  />
  for i, x in [-6.5, 6.5] key i {
    if is_asleep {
      <path class="line" d="M{x - 2.5} -1.5q2.5 2.5 5 0"/>
    } else {
      <circle class="iris" cx={x} cy="-1.5" r="2.4"/>
      <circle class="nose" cx={x} cy="-1.5" r="1.1"/>
    }
  }
  <path class="nose" d="M-3.4 4.5q3.4 -1.5 6.8 0q-0.5 3.5 -3.4 4q-2.9 -0.5 -3.4 -4z"/>
  <path class="line" d="M-5 10.5q3 2.2 5 -1.5q2 3.7 5 1.5"/>
}
