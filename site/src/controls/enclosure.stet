// The run's size, its panels, its gate and what stops the dog from digging out.
import ../plan
import ../rules/geometry { Side }
import ../rules/outline { panel_step }
import ../rules/parts { DigGuard, Style }
import ../rules/units
import ./fields { Choices, Group, SideChoices, Slider, Switch }

const panel_lengths: List<Int> = [150, 200, 250]
const fence_heights: List<Int> = [150, 180, 210, 240]

pub view Enclosure() {
  design = plan.current

  <Group title="Size">
    <div class="pair">
      <Slider
        label="Width"
        amount={design.width}
        least={200}
        most={1000}
        step={panel_step}
        on.slide={plan.preview(it => it.width = value)}
      />
      <Slider
        label="Depth"
        amount={design.depth}
        least={200}
        most={600}
        step={panel_step}
        on.slide={plan.preview(it => it.depth = value)}
      />
    </div>
    <Choices
      legend="Fence height"
      items={fence_heights}
      chosen={Int(design.height)}
      on.choose={plan.change(it => it.height = value)}
    >
      view label(height) { {units.meters(height)} }
    </Choices>
  </Group>
  <Group title="Panels">
    <div class="pair">
      for side in [Side.front, Side.back, Side.left, Side.right] {
        <label>
          "{side.label} panels"
          <select
            value={design.styles.on(side)}
            on.change={plan.change(it => it.styles.set(side, value))}
          >
            for style in Style.all { <option value={style.name}>{style.label}</option> }
          </select>
        </label>
      }
    </div>
    <Choices
      legend="Widest panel you can get"
      items={panel_lengths}
      chosen={Int(design.longest_panel)}
      on.choose={plan.change(it => it.longest_panel = value)}
    >
      view label(length) { {units.meters(length)} }
    </Choices>
  </Group>
  <Gate/>
  <Group title="Digging guard">
    <Choices
      legend="Along the foot of the fence"
      items={DigGuard.all}
      chosen={design.dig_guard}
      is_paired={true}
      on.choose={plan.change(it => it.dig_guard = value)}
    >
      view label(guard) { {guard.label} }
    </Choices>
  </Group>
}

// The corner that places along a side are measured from.
table first_corner(side: Side) -> Str {
  :front => "front left"
  :right => "front right"
  :back  => "back right"
  :left  => "back left"
}

view Gate() {
  design = plan.current

  <Group title="Gate">
    <SideChoices
      legend="The gate is on the"
      chosen={design.gate_side}
      on.choose={plan.change(it => it.gate_side = value)}
    />
    <Slider
      label="From the {first_corner(design.gate_side)} corner"
      amount={design.gate_place()}
      least={0}
      most={design.last_gate_place()}
      step={panel_step}
      on.slide={plan.preview(it => it.gate_at = value)}
    />
    <Switch
      label="Double gate, with a porch between"
      is_on={design.has_double_gate}
      on.flip={plan.change(it => it.has_double_gate = value)}
    />
  </Group>
}
