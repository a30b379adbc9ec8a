<svg xmlns="http://www.w3.org/2000/svg" viewBox="-24 -29 48 48">
  <path fill="#4a5563" d="M-15 -4L-14 -27L-3 -14H3L14 -27L15 -4L18 5C14 14 8 18 0 18C-8 18 -14 14 -18 5Z"/>
  <path fill="#fff" d="M0 2C-2 -3 -3 -8 -7 -8C-11 -8 -12 -1 -16 5C-13 13 -8 16 0 16C8 16 13 13 16 5C12 -1 11 -8 7 -8C3 -8 2 -3 0 2Z"/>
  <g fill="#2b8fd0"><circle cx="-6.5" cy="-1.5" r="2.4"/><circle cx="6.5" cy="-1.5" r="2.4"/></g>
  <path fill="#1d232b" d="M-4 5h8l-4 5z"/>
</svg>
