// What's said about the weak spots.
import ./design { Design }
import ./geometry { Side }
import ./hazards { Hazard }
import ./step { Step }
import ./units

// A title, and then the details.
pub fn explain(hazard: Hazard, design: Design) -> (Text, Text) {
  match hazard {
    :step(found) => ("The doghouse is a step over the fence.", explain_step(found, design))
    :low_fence => (
      "The fence is too low.",
      "This dog scrambles up {units.meters(design.dog.jump)} from the ground.",
    )
    :climbable(sides) => ("Chain link is a ladder.", explain_ladder(sides, design))
    :digging => ("Nothing stops digging.", "Add a guard along the foot of the fence.")
    :single_gate => ("There's only one gate.", "A dog can slip past you as you open it.")
    :house_at_gate => ("The doghouse blocks the gate.", "The dog can't get in, so no shade counts.")
    :wall_at_gate => ("A wall is in the gate's way.", "The outermost gate needs 1 m to swing open.")
  }
}

fn explain_step(step: Step, design: Design) -> Text {
  is_fence = hazards.is_unroofed(design, step.side)
  goal = if is_fence { "the top of the {step.side.name} side" } else { "the solid roof's edge" }
  distance = if step.distance() == 0 {
    "right overhead"
  } else {
    "{units.meters(step.distance())} away"
  }

  "From its roof, {goal} is {units.meters(step.rise)} up and {distance}."
}

fn explain_ladder(sides: [Side], design: Design) -> Text {
  footholds = "A paw fits in it, on the {sides.map(side => side.name).join(" and ")}."
  roofed = sides.first_where(side => not hazards.is_unroofed(design, side)) else return footholds
  "{footholds} From the top of the {roofed.name} side, the solid roof's edge is within the dog's leap."
}

// This isn't a weak spot.
pub fn room_to_spare(design: Design) -> Text? {
  spare = try step.room_to_spare(design)
  "The doghouse is out of range, with {spare} cm to spare: the nearest way out is that far beyond the dog's leap."
}
