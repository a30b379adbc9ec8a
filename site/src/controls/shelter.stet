// What goes over the run, and the doghouse that stands in it.
import ../plan
import ../rules/design { LegLength }
import ../rules/geometry { Rect }
import ../rules/outline { panel_step }
import ../rules/parts { Cover, Doghouse }
import ../rules/placing { nudge }
import ../rules/units
import ./fields { Choices, Group, SideChoices, Slider, Switch }

const leg_lengths: List<LegLength> = [0, 10, 20, 30]

table about(cover: Cover) -> Str {
  :open        => "Nothing overhead. Only walls, solid panels and the doghouse give shade."
  :light_cloth => "Half of the sun gets through, so this isn't counted as shade."
  :dense_cloth => "This counts as shade, but it won't keep a dog in."
  :solid_roof  => "This counts as shade, and keeps a dog in wherever it covers."
}

pub view Shelter() {
  design = plan.current

  <Group title="Roof">
    <Choices
      legend="On top of the fence"
      items={Cover.all}
      chosen={design.cover}
      is_paired={true}
      on.choose={plan.change(it => it.cover = value)}
    >
      view label(cover) { {cover.label} }
    </Choices>
    <small>{about(design.cover)}</small>
    if design.cover != :open {
      <SideChoices
        legend="It starts from the"
        chosen={design.cover_side}
        on.choose={plan.change(it => it.cover_side = value)}
      />
      <Slider
        label="It reaches"
        amount={design.cover_length()}
        least={panel_step}
        most={design.full_cover_reach()}
        step={panel_step}
        on.slide={plan.preview(it => it.cover_reach = value)}
      />
    }
  </Group>
  <Group title="Doghouse">
    <Choices
      legend="Kind"
      items={Doghouse.all}
      chosen={design.house}
      is_paired={true}
      on.choose={plan.change(it => it.house = value)}
    >
      view label(house) { {house.label} }
    </Choices>
    if design.house_base() is some(base) {
      <Legs/>
      <Placing base={base}/>
    }
  </Group>
}

view Legs() {
  <Choices
    legend="Legs"
    items={leg_lengths}
    chosen={plan.current.leg_length}
    on.choose={plan.change(it => it.leg_length = value)}
  >
    view label(length) {
      if length == 0 { "No legs" } else { "{length} cm" }
    }
  </Choices>
}

view Placing(base: Rect) {
  design = plan.current
  house = design.house

  <small>
    "It's {units.by(house.length, house.width)}, and {units.meters(house.height)} high. "
    if design.house_lift() > 0 {
      "Legs raise its roof to {units.meters(design.house_top())}, and let the sun under it, but not the dog. "
    }
    "Its shadow counts as shade. Its inside doesn't, since that traps heat."
  </small>
  <div class="pair">
    <Slider
      label="From the left"
      amount={base.left}
      least={0}
      most={design.width - base.width()}
      step={nudge}
      on.slide={plan.preview(it => it.house_left = value)}
    />
    <Slider
      label="From the front"
      amount={base.front}
      least={0}
      most={design.depth - base.depth()}
      step={nudge}
      on.slide={plan.preview(it => it.house_front = value)}
    />
  </div>
  <Switch
    label="Turn it a quarter round"
    is_on={design.is_house_turned}
    on.flip={plan.change(it => it.is_house_turned = value)}
  />
}
