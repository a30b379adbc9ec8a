// The kinds of control that the design is made with.
import ../plan
import ../rules/geometry { Side }
import ../rules/units
import ./track { Track }

// `on.slide` should preview its change, which is committed when the slider is let go.
pub view Slider(
  label: Str,
  amount: Int,
  least: Int,
  most: Int,
  on.slide: Int,
  step: Int = 10,
  reading: Str? = none,
) {
  text = reading else units.meters(amount)

  <label class="slider">
    <span>{label}</span>
    <span class="reading" aria-hidden="true">{text}</span>
    <Track
      class="track"
      aria-label={label}
      aria-valuetext={text}
      min={least}
      max={most}
      step={step}
      amount={amount}
      on.slide={on.slide(value)}
      on.finish={plan.commit()}
      on.go_back={plan.discard()}
    />
  </label>
}

pub view Choices<T: Equal + Owned + Copy>(
  legend: Str,
  items: [T],
  chosen: T,
  on.choose: T,
  label: view(T),
  is_paired: Bool = false,
) {
  <div class="choices" role="group" aria-label={legend}>
    <span aria-hidden="true">{legend}</span>
    <div class="options" class.paired={is_paired}>
      for i, item in items key i {
        <button type="button" aria-pressed={item == chosen} on.click={on.choose(item)}>
          label(item)
        </button>
      }
    </div>
  </div>
}

pub view SideChoices(legend: Str, chosen: Side, on.choose: Side) {
  <Choices
    legend={legend}
    items={[Side.left, Side.front, Side.back, Side.right]}
    chosen={chosen}
    on.choose={on.choose(value)}
  >
    view label(side) { {side.label} }
  </Choices>
}

pub view Switch(label: Str, is_on: Bool, on.flip: Bool, ...input) {
  <label>
    <input type="checkbox" role="switch" checked={is_on} on.change={on.flip(checked)} .../>
    {label}
  </label>
}

pub view Group(title: Str, children: view()) {
  <section class="group" aria-label={title}>
    <h3>{title}</h3>
    children()
  </section>
}
