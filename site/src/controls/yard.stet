// Where the run is: its latitude, the way that it faces, the date and the walls nearby.
import icons { Icon }
import widgets/toasts
import ../plan
import ../rules/calendar
import ../rules/design { Latitude, Wall, max_walls }
import ../rules/geometry { Side }
import ../rules/units
import ./fields { Group, SideChoices, Slider }
import ./number_field { NumberField, accept }
import ./towns { Town, TownList }

// Across the equator, the same date is in the opposite season. Left alone, a summer's check would
// quietly become a winter's.
fn move_to(latitude: Latitude) {
  crosses_equator = (latitude < 0.0) != (plan.current.latitude < 0.0)
  day = if crosses_equator { calendar.half_a_year_from(plan.current.day) } else { plan.current.day }
  plan.change(it => (it.latitude, it.day) = (latitude, day))
  if crosses_equator {
    toasts.show("The date is now {calendar.date(day)}, to keep the same season.")
  }
}

pub view Yard() {
  live town = Town.all.first_where(town => town.latitude == plan.current.latitude)

  design = plan.current

  <Group title="Place and date">
    <div class="pair">
      <NumberField
        label="Latitude"
        number={design.latitude}
        on.enter={if accept<Latitude>(value) is some(latitude) { move_to(latitude) }}
      />
      <TownList label="Or level with" matching={@town} on.pick={move_to(value.latitude)}/>
    </div>
    <small>"South of the equator, put a minus before it."</small>
    <Slider
      label="Front faces"
      amount={design.facing}
      least={0}
      most={355}
      step={5}
      reading="{units.direction(F64(design.facing))}, {design.facing}°"
      on.slide={plan.preview(it => it.facing = value)}
    />
    <Slider
      label="Date"
      amount={design.day}
      least={1}
      most={365}
      step={1}
      reading={calendar.date(design.day)}
      on.slide={plan.preview(it => it.day = value)}
    />
  </Group>
  <Group title="Nearby walls">
    if design.walls.is_empty() {
      <small>"A house, a garage or a boundary wall can give hours of shade."</small>
    }
    for index, wall in design.walls key index { <WallFields index={index} wall={wall}/> }
    <button id="add-wall" disabled={design.walls.size == max_walls} on.click={add_wall()}>
      <Icon name={icons.plus}/>"Add a wall"
    </button>
  </Group>
}

// It goes on a side that has no wall yet, and by the gate only as a last resort.
fn add_wall() {
  design = plan.current
  if design.walls.size == max_walls { return }
  side = Side.all.min_by(
    side => (design.walls.count(wall => wall.side == side), side == design.gate_side)
  ) else return
  plan.change(it => it.walls.push(Wall { side }))
}

fn remove_wall(index: Int) {
  plan.change(it => _ = it.walls.remove(index))
  Window.focus("add-wall")
}

fn off_center(wall: Wall) -> Text {
  if wall.shift == 0 { return units.meters(0) }
  toward = if wall.shift > 0 { wall.side.next() } else { wall.side.previous() }
  "{units.meters(wall.shift.abs())} toward the {toward.name}"
}

view WallFields(index: Int, wall: Wall) {
  name = "Wall {index + 1}"

  <div class="wall-fields" role="group" aria-label={name}>
    <button
      class="ghost icon small"
      aria-label="Remove wall {index + 1}"
      on.click={remove_wall(index)}
    >
      <Icon name={icons.trash_2}/>
    </button>
    <SideChoices
      legend="{name} is on the"
      chosen={wall.side}
      on.choose={plan.change(it => it.walls[index].side = value)}
    />
    <div class="pair">
      <Slider
        label="Distance"
        amount={wall.gap}
        least={0}
        most={500}
        on.slide={plan.preview(it => it.walls[index].gap = value)}
      />
      <Slider
        label="Height"
        amount={wall.height}
        least={100}
        most={900}
        on.slide={plan.preview(it => it.walls[index].height = value)}
      />
    </div>
    <Slider
      label="Length"
      amount={wall.length}
      least={100}
      most={1200}
      on.slide={plan.preview(it => it.walls[index].length = value)}
    />
    <Slider
      label="Off center"
      amount={wall.shift}
      least={-500}
      most={500}
      reading={off_center(wall)}
      on.slide={plan.preview(it => it.walls[index].shift = value)}
    />
  </div>
}
