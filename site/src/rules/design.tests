import ./samples { minneapolis, out, rect }

test "the doghouse, the gate and the cover stay in a run that shrinks" {
  small = Design {
    width: 200,
    depth: 200,
    gate_at: 400,
    house: :lodge,
    cover: :solid_roof,
    cover_reach: 500,
  }

  expect small.house_base() == rect(50, 90, 200, 200)
  expect small.gate_place() == 100
  expect small.covered_area() == small.floor()
  expect small.unroofed_area() is none
}

test "there's a leg under each corner of the doghouse, wherever it stands" {
  design = Design { house: :gabled, leg_length: 20, house_left: 900, is_house_turned: true }
  expect design.legs().map(leg => (leg.x, leg.y))
    == [(510, 160), (600, 160), (600, 280), (510, 280)]
  expect Design { ..design, leg_length: 0 }.legs() == []
  expect Design { ..design, house: :no_house }.legs() == []
}

test "a cover reaches in from its side, and only a solid one roofs the run" {
  cloth = Design { cover: :dense_cloth, cover_side: :back, cover_reach: 150 }
  expect cloth.covered_area() == rect(0, 250, 600, 400)
  expect cloth.unroofed_area() == cloth.floor()

  roof = Design { ..cloth, cover: :solid_roof, cover_side: :right }
  expect roof.covered_area() == rect(450, 0, 600, 400)
  expect roof.unroofed_area() == rect(0, 0, 450, 400)
}

test "a wall shifts to the right, as seen from outside" {
  design = Design {}
  expect design.wall_base(Wall { side: :front, shift: 100 }) == rect(150, -130, 650, -100)
  expect design.wall_base(Wall { side: :back, shift: 100 }) == rect(-50, 500, 450, 530)
  expect design.wall_base(Wall { side: :left, gap: 0, length: 200 }) == rect(-30, 100, 0, 300)
}

test "no wall stands in the run" (design: Design, wall: Wall) {
  expect not design.wall_base(wall).overlaps(design.floor())
}

// People have this in their browsers and in the links that they've sent.
test "a design that has been saved or shared is still read" {
  sample = """
    \{"latitude":-37.8,"facing":20,"day":21,
    "walls":[\{"side":"left","gap":60,"height":280,"length":450,"shift":-30}],
    "width":850,"depth":300,"height":210,"longest_panel":250,
    "styles":\{"front":"solid","right":"chain_link","back":"mesh","left":"solid"},
    "gate_side":"back","gate_at":400,"has_double_gate":false,"dig_guard":"pavers",
    "cover":"solid_roof","cover_side":"right","cover_reach":150,
    "house":"lodge","house_left":400,"house_front":139,"is_house_turned":true,
    "dog":\{"length":125,"width":60,"jump":170,"leap":90}}
    """
  expect json.try_decode<Design>(sample) == Design {
    latitude: -37.8,
    facing: 20,
    day: 21,
    walls: [Wall { side: :left, gap: 60, height: 280, length: 450, shift: -30 }],
    width: 850,
    depth: 300,
    height: 210,
    longest_panel: 250,
    styles: Styles { front: :solid, right: :chain_link, left: :solid },
    gate_side: :back,
    gate_at: 400,
    has_double_gate: false,
    dig_guard: :pavers,
    cover: :solid_roof,
    cover_side: :right,
    cover_reach: 150,
    house: :lodge,
    house_left: 400,
    house_front: 139,
    is_house_turned: true,
    dog: Dog { length: 125, width: 60, height: 30, jump: 170, leap: 90 },
  }
}

test "a clock and hours out that have been saved or shared are still read" {
  sample = """
    \{"clock":\{"is_on":true,"longitude":-93.3,"zone":-360,"summer_time":"north_american"},
    "periods":[\{"from":480,"to":720},\{"from":1380,"to":0}]}
    """
  expect json.try_decode<Design>(sample)
    == Design { clock: minneapolis, periods: [out(8.0, 12.0), out(23.0, 0.0)] }
}

test "a fourth period isn't read, nor is a time that's no quarter hour of the day" {
  period = `{"from":0,"to":15}`
  four = List.filled(4, period).join(",")
  expect json.try_decode<Design>("\{\"periods\":[{period}]}") is not none
  for periods in [four, `{"from":0,"to":10}`, `{"from":1440,"to":15}`, `{"from":-15,"to":15}`] {
    expect json.try_decode<Design>("\{\"periods\":[{periods}]}") is none
  }
}

test "legs of 10, 20 or 30 cm that have been saved or shared are read, and no others" {
  for leg_length in [0, 10, 20, 30] {
    expect json.try_decode<Design>("\{\"leg_length\":{leg_length}}") == Design { leg_length }
  }

  for length in ["-10", "5", "25", "40", "20.5", "null", `"20"`] {
    expect json.try_decode<Design>("\{\"leg_length\":{length}}") is none
  }
}

test "any design reads back as it was written" (design: Design) {
  expect json.try_decode<Design>(json.encode(design)) == design
}
