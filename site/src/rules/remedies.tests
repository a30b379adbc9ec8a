import ./design { Styles }
import ./samples { minneapolis, out }

test "a roof isn't moved off a doghouse that it keeps from being a step" {
  design = Design {
    cover: :solid_roof,
    cover_reach: 250,
    house: :sled_box,
    house_left: 0,
    house_front: 160,
  }

  expect worth_trying(design).map(remedy => remedy.label) == [
    "Lengthen the roof to 3.5 m",
    "Lengthen the roof to 4.5 m",
    "Make the front side solid",
    "Make the right side solid",
    "Make the back side solid",
    "Make the left side solid",
  ]
}

test "nor is it moved off one that would be a step only on its legs" {
  low = Design {
    height: 240,
    cover: :solid_roof,
    cover_reach: 250,
    house: :sled_box,
    house_left: 0,
  }

  expect worth_trying(low).any(remedy => remedy.design.cover_side != :left)
  expect not worth_trying(Design { ..low, leg_length: 20 })
    .any(remedy => remedy.design.cover_side != :left)
}

test "a roof isn't moved off chain link that it keeps from being climbed" {
  design = Design { cover: :solid_roof, styles: Styles { left: :chain_link } }
  expect not worth_trying(design).any(remedy => remedy.design.cover_side != :left)

  // It's no better if another side can be climbed already.
  worse = Design { ..design, styles: Styles { left: :chain_link, back: :chain_link } }
  expect not worth_trying(worse).any(remedy => remedy.design.cover_side != :left)
}

test "least while the dog is out wins, then least in the whole day, then the first" {
  tried = [("a", 20, 20), ("b", 10, 300), ("c", 10, 200), ("d", 10, 200)].map(
    ((label, minutes_while_out, minutes_in_all)) => Advice {
      remedy: Remedy { label, design: Design {} },
      minutes_while_out,
      minutes_in_all,
    }
  )
  expect best(tried, 11)?.remedy.label == "c"
  expect best(tried, 10) is none
}

test "the side that helps the whole day most may do nothing for the hours out" {
  design = Design { cover: :dense_cloth, clock: minneapolis, periods: [out(16.0, 20.0)] }
  [_, right, back, left] =
    solid_sides(design).map(remedy => remedy.tried()) else panic("no side is solid yet")
  expect [right, back, left].map(advice => (advice.minutes_while_out, advice.minutes_in_all))
    == [(60 + 4, 60 + 53), (0, 3 * 60 + 2), (0, 5 * 60 + 2)]
}
