import ./geometry { Side }
import ./parts { Style }
import ./samples

// A line of the kit, as someone in a shop would read it. `width` is 0 if it gives no size.
data Order { count: Int, item: Text, width: Int }

fn orders_in(handout: Str) -> List<Order> {
  handout.lines().filter_map(line => {
    (count, rest) = line.trim().cut_text(" × ")
    (item, size) = (try rest).cut_text(", ")
    meters = (size else "").cut(' ').0.to_float() else 0.0
    Order { count: try count.to_int(), item, width: (meters * 100.0).round().to_int_clamped() }
  })
}

// The stretches that have to be filled with panels of a style, worked out from the design alone.
fn stretches_of(design: Design, style: Style) -> List<Int> {
  var stretches: List<Int> = if design.has_double_gate and style == :mesh { [150, 150] } else { [] }
  styles = design.styles
  for (side, length, chosen) in [
    (Side.front, Int(design.width), styles.front),
    (Side.right, Int(design.depth), styles.right),
    (Side.back, Int(design.width), styles.back),
    (Side.left, Int(design.depth), styles.left),
  ] {
    if chosen != style { continue }
    gate = min(design.gate_at, length - 100)
    if side == design.gate_side {
      stretches.extend([gate, length - gate - 100])
    } else {
      stretches.push(length)
    }
  }

  stretches
}

test "what the download says to buy builds each style's stretches, with the fewest panels" {
  for seed in 0..60 {
    design = samples.design_from(seed)
    orders = orders_in(text(design))
    for style in Style.all {
      panels = orders.filter(order => order.item == "{style.label} panel")
      stretches = stretches_of(design, style)
      expect panels.sum(order => order.count * order.width) == stretches.sum()
      expect panels.sum(order => order.count)
        == stretches.sum(length => length.ceil_div(design.longest_panel))
    }

    // A ring has as many posts as sections, and the porch shares two of the run's.
    hung =
      orders.filter(order => order.item.ends_with(" panel") or order.item.starts_with("Mesh gate"))
    expect orders.filter(order => order.item.ends_with(" post")).sum(order => order.count)
      == hung.sum(order => order.count) - if design.has_double_gate { 1 } else { 0 }
  }
}

test "the rails that are bought rest on the fence at both ends, and are at most 1 m apart" {
  for seed in 90..150 {
    design = samples.design_from(seed)
    cover = design.covered_area() else continue
    [rails] = orders_in(text(design)).filter(order => order.item == "Roof rail")
      else panic("a cover has one kind of rail")

    // Either way round will do, where the cover goes from one fence to the other.
    ways_round = [
      (Int(design.width), cover.width(), cover.depth()),
      (Int(design.depth), cover.depth(), cover.width()),
    ]
    expect ways_round.any(
      ((between_fences, across, along)) => rails.width == between_fences
        and across == between_fences
        and (rails.count - 2) * 100 < along <= (rails.count - 1) * 100
    )
  }
}

test "a beam is called for just when the rails that are bought are over 3 m" {
  for seed in 150..210 {
    handout = text(samples.design_from(seed))
    expect handout.contains("needs a beam or support")
      == orders_in(handout).any(order => order.item == "Roof rail" and order.width > 300)
  }
}

test "the download leaves out no line of the kit, no weak spot and no gap" {
  for seed in 60..90 {
    design = samples.design_from(seed)
    (handout, day) = (text(design), Day(design))
    lines = handout.lines()
    expect orders_in(handout).map(order => order.count)
      == shopping.list(design).map(line => line.count)
    expect lines.count(line => line.starts_with("Weak spot: ")) == hazards.find(design).size
    expect lines.has(Finding(day).headline)
    expect lines.filter(line => line.ends_with(" sun time")).join("")
      == day.gaps().map(gap => "  {shade_wording.hours(gap)} sun time").join("")
  }
}

test "the clock and the hours out change neither the kit nor the weak spots" {
  for seed in 0..30 {
    (plain, timed) = (samples.design_from(seed), samples.timed_design_from(seed))
    expect text(plain).starts_with(text(timed).cut_text("Clock: ").0)
    expect shopping.list(timed) == shopping.list(plain)
      and hazards.find(timed) == hazards.find(plain)
  }
}

test "legs change no other line of the kit, and with no doghouse they change nothing at all" {
  for seed in 0..30 {
    plain = Design { ..samples.design_from(seed), leg_length: 0 }
    leg_length = 10 + 10 * (seed % 3)
    legs: List<Order> = if plain.house == :no_house {
      []
    } else {
      [Order { count: 4, item: "Doghouse leg", width: leg_length }]
    }

    expect orders_in(text(Design { ..plain, leg_length })) == orders_in(text(plain)) + legs
    empty = Design { ..plain, house: :no_house }
    expect text(Design { ..empty, leg_length }) == text(empty)
  }
}
