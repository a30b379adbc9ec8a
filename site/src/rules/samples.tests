// The designs and other values that several files' tests share.
import random
import ./design { Design, Dog, Styles, Wall }
import ./geometry { Rect, Side }
import ./local_clock { LocalClock, SummerTime }
import ./parts { Cover, DigGuard, Doghouse, Style }
import ./periods { Period }

pub fn rect(left: Int, front: Int, right: Int, back: Int) -> Rect {
  Rect { left, front, right, back }
}

// On the equator at an equinox, the sun is up from 6:00 to 18:00, and goes straight overhead at 15°
// an hour.
pub const on_equator = Design { latitude: 0.0, day: 80 }

// The box is 110 by 80 cm and 70 cm high. The fence is 180 cm, and the dog jumps 150 and leaps 120.
pub const boxed = Design { house: :sled_box, house_left: 250, house_front: 160 }

// It has shade all day, and its doghouse is 1.5 m from the nearest side.
pub const boarded = Design {
  styles: Styles { front: :solid, right: :solid, back: :solid, left: :solid },
  cover: :dense_cloth,
  cover_reach: 600,
  house: :gabled,
}

pub const minneapolis = LocalClock {
  is_on: true,
  longitude: -93.3,
  zone: -6 * 60,
  summer_time: :north_american,
}

// This takes hours, so 9.5 is 9:30.
pub fn out(from: F64, to: F64) -> Period {
  Period { from: (from * 60.0).to_int_clamped(), to: (to * 60.0).to_int_clamped() }
}

// The same yard as `design_from` gives, with any clock and any hours out, however unlikely.
pub fn timed_design_from(seed: Int) -> Design {
  var rng = random.new(u64.wrap(-seed))
  clock = LocalClock {
    is_on: true,
    longitude: F64(rng.below(3601) - 1800) / 10.0,
    zone: 15 * (rng.below(105) - 48),
    summer_time: SummerTime.all[rng.below(5)],
  }

  periods =
    List.filled_by(rng.below(4), _ => Period { from: 15 * rng.below(96), to: 15 * rng.below(96) })
  Design { ..design_from(seed), clock, periods }
}

// Generated designs lean toward the ends of their ranges. These are spread evenly, as people's are.
pub fn design_from(seed: Int) -> Design {
  var rng = random.new(u64.wrap(seed))
  (width, depth) = (200 + 50 * rng.below(17), 200 + 50 * rng.below(9))
  var walls = List<Wall>()
  for _ in 0..rng.below(5) {
    walls.push(Wall {
      side: Side.all[rng.below(4)],
      gap: rng.below(300),
      height: 100 + rng.below(400),
      length: 100 + rng.below(800),
      shift: rng.below(601) - 300,
    })
  }

  Design {
    latitude: F64(rng.below(1401) - 700) / 10.0,
    facing: rng.below(360),
    day: 1 + rng.below(365),
    walls,
    width,
    depth,
    height: 150 + rng.below(91),
    longest_panel: 150 + 50 * rng.below(3),
    styles: Styles {
      front: Style.all[rng.below(3)],
      right: Style.all[rng.below(3)],
      back: Style.all[rng.below(3)],
      left: Style.all[rng.below(3)],
    },
    gate_side: Side.all[rng.below(4)],
    gate_at: 50 * rng.below(12),
    has_double_gate: rng.below(2) == 0,
    dig_guard: DigGuard.all[rng.below(4)],
    cover: Cover.all[rng.below(4)],
    cover_side: Side.all[rng.below(4)],
    cover_reach: 50 * rng.below(10),
    house: Doghouse.all[rng.below(4)],
    house_left: rng.below(width),
    house_front: rng.below(depth),
    is_house_turned: rng.below(2) == 0,
    dog: Dog {
      length: 80 + rng.below(71),
      width: 50 + rng.below(41),
      jump: 120 + rng.below(81),
      leap: 50 + rng.below(201),
      height: 20 + 5 * rng.below(5),
    },
    leg_length: 10 * rng.below(4),
  }
}
