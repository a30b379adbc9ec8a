import ./samples { rect }

const run = Ground { floor: rect(0, 0, 600, 200), house: none, doorway: rect(0, 0, 100, 40) }

// Sun on all of the run but for one patch of shade.
fn sun_round(shade: Rect) -> List<Rect> {
  [
    Rect { ..run.floor, right: shade.left },
    Rect { ..run.floor, left: shade.right },
    Rect { ..run.floor, back: shade.front },
    Rect { ..run.floor, front: shade.back },
  ]
}

test "shade counts if it's just the dog's size, either way round" {
  for shade in [rect(233, 51, 343, 121), rect(530, 90, 600, 200)] {
    expect find(run, sun_round(shade), Dog {})?.area == shade
  }
}

test "shade that's a centimeter too small doesn't count, nor does a long thin strip" {
  for shade in [rect(233, 51, 342, 121), rect(233, 51, 343, 120), rect(0, 0, 600, 69)] {
    expect find(run, sun_round(shade), Dog {}) is none
  }
}

test "the ground under the doghouse doesn't count" {
  ground = Ground { ..run, house: rect(300, 50, 410, 130) }
  expect find(ground, sun_round(rect(250, 0, 460, 190)), Dog {}) is none
}

test "shade beyond the doghouse counts only if the dog can squeeze past" {
  sunlit = sun_round(rect(450, 0, 600, 200))
  expect find(Ground { ..run, house: rect(300, 11, 410, 161) }, sunlit, Dog {}) is none
  bed = find(Ground { ..run, house: rect(300, 10, 410, 160) }, sunlit, Dog {})
  expect bed?.way.steps == [rect(0, 0, 300, 200), rect(0, 160, 600, 200), rect(410, 0, 600, 200)]
}

test "nothing counts if the doghouse blocks the gate" {
  expect find(Ground { ..run, house: rect(0, 30, 110, 110) }, [], Dog {}) is none
}

test "a bed is drawn in the middle of its shade" {
  sunlit = sun_round(rect(100, 20, 310, 190))
  bed = find(run, sunlit, Dog {}) else panic("there's room")
  expect bed.centered(run, sunlit, Dog {}).area == rect(150, 70, 260, 140)
}
