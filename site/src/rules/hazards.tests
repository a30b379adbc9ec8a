import ./design { Dog, Styles, Wall }

test "each weak point is found by itself" {
  expect find(Design {}) == []
  expect find(Design { height: 150 }) == [:low_fence]
  expect find(Design { dig_guard: :unguarded }) == [:digging]
  expect find(Design { has_double_gate: false }) == [:single_gate]
  expect find(Design { house: :sled_box, height: 240, house_left: 100, house_front: 0 })
    == [:house_at_gate]
}

test "a solid roof closes only the sides that it wholly covers" {
  linked = Design { styles: Styles { left: :chain_link, back: :chain_link } }
  expect find(linked) == [:climbable([:back, :left])]
  expect find(Design { ..linked, cover: :solid_roof }) == [:climbable([:back])]
  expect find(Design { ..linked, cover: :solid_roof, cover_reach: 600, height: 150 }) == []
}

test "a narrow solid roof leaves its own side a ladder, whichever that is" {
  linked = Design {
    styles: Styles { front: :chain_link, right: :chain_link, back: :chain_link, left: :chain_link },
    cover: :solid_roof,
  }

  for cover_side in Side.all {
    expect find(Design { ..linked, cover_side, cover_reach: 100 })
      == [:climbable([:front, :right, :back, :left])]
    expect find(Design { ..linked, cover_side, cover_reach: 150 })
      == [:climbable(Side.all.filter(side => side != cover_side))]
  }

  // A roof over the whole run has no free edge, though the run is no wider than the leap.
  expect find(Design { ..linked, width: 200, dog: Dog { leap: 250 } }) == []
}

test "a wall is in the way until the porch and its gate have room" {
  expect find(Design { walls: [Wall { side: :front, gap: 240 }] }) == [:wall_at_gate]
  expect find(Design { walls: [Wall { side: :front, gap: 250 }, Wall { side: :back, gap: 0 }] })
    == []
}
