// Each item is bought in one group of lines alone, so the list's totals are those of its groups.
part of shopping

type Group = panel | gate | post | other

spec fn group_of(item: Str) -> Group {
  opaque

  if item.ends_with(" panel") { return :panel }
  if item == "Mesh gate with hinges"
      or item == "Latch with a locking clip"
      or item == "Panel clamp" {
    return :gate
  }

  if item.ends_with(" post") { :post } else { :other }
}

spec fn are_all(lines: [Line], group: Group) -> Bool {
  every line in lines { line.count >= 0 and group_of(line.item) == group }
}

proof fn adds_up(panels: [Line], gates: [Line], posts: [Line], others: [Line]) {
  require are_all(panels, :panel) and are_all(gates, :gate)
  require are_all(posts, :post) and are_all(others, :other)

  spec whole = (panels + gates + posts + others).filter(line => line.count > 0)
  claim panels_bought(whole) == panels_bought(panels)
  claim bought(whole, "Mesh gate with hinges") == bought(gates, "Mesh gate with hinges")
  claim bought(whole, "Latch with a locking clip") == bought(gates, "Latch with a locking clip")
  claim bought(whole, "Corner post") == bought(posts, "Corner post")
  claim bought(whole, "Line post") == bought(posts, "Line post")
  claim bought(whole, "Gate post") == bought(posts, "Gate post")
  claim bought(whole, "Porch post") == bought(posts, "Porch post")
  claim every line in whole { line.item != "Mesh gate with hinges" or gates.has(line) }

  prove group_of("Mesh gate with hinges") == :gate
    and group_of("Latch with a locking clip") == :gate
  prove group_of("Corner post") == :post and group_of("Line post") == :post
  prove group_of("Gate post") == :post and group_of("Porch post") == :post
  adds_up_item(panels, gates, posts, others, "Mesh gate with hinges")
  adds_up_item(panels, gates, posts, others, "Latch with a locking clip")
  adds_up_item(panels, gates, posts, others, "Corner post")
  adds_up_item(panels, gates, posts, others, "Line post")
  adds_up_item(panels, gates, posts, others, "Gate post")
  adds_up_item(panels, gates, posts, others, "Porch post")
  drops_no_panel(panels + gates + posts + others)
  has_no_panel(gates, :gate)
  has_no_panel(posts, :post)
  has_no_panel(others, :other)
}

proof fn adds_up_item(panels: [Line], gates: [Line], posts: [Line], others: [Line], item: Str) {
  require are_all(panels, :panel) and are_all(gates, :gate)
  require are_all(posts, :post) and are_all(others, :other)

  spec whole = (panels + gates + posts + others).filter(line => line.count > 0)
  claim if group_of(item) == :gate { bought(whole, item) == bought(gates, item) }
  claim if group_of(item) == :post { bought(whole, item) == bought(posts, item) }

  drops_nothing(panels + gates + posts + others, item)
  has_none(panels, :panel, item)
  has_none(posts, :post, item)

  // Nor can an item be among the extras.
  has_none(others, :other, item)
}

proof fn drops_nothing(lines: [Line], item: Str) {
  require every line in lines { line.count >= 0 }
  claim bought(lines.filter(line => line.count > 0), item) == bought(lines, item)
}

proof fn drops_no_panel(lines: [Line]) {
  require every line in lines { line.count >= 0 }
  claim panels_bought(lines.filter(line => line.count > 0)) == panels_bought(lines)
}

proof fn has_none(lines: [Line], group: Group, item: Str) {
  require are_all(lines, group)
  claim group_of(item) == group or bought(lines, item) == 0
}

proof fn has_no_panel(lines: [Line], group: Group) {
  require are_all(lines, group) and group != :panel
  claim panels_bought(lines) == 0
}

proof fn keeps_the_legs(
  panels: [Line],
  gates: [Line],
  posts: [Line],
  others: [Line],
  design: Design,
) {
  require are_all(panels, :panel) and are_all(gates, :gate)
  require are_all(posts, :post) and are_all(others, :other)
  require not has_legs(design)
    or end_with_legs(others, design) and others[others.size - 2].count > 0

  spec every_line = panels + gates + posts + others
  spec whole = every_line.filter(line => line.count > 0)
  claim if has_legs(design) { end_with_legs(whole, design) }
  claim bought(whole, "Doghouse leg") == bought(others, "Doghouse leg")

  prove group_of("Doghouse leg") == :other
  drops_nothing(every_line, "Doghouse leg")
  if has_legs(design) {
    spec cut = every_line.size - 2
    filter_join(every_line[..cut], every_line[cut..], line => line.count > 0)
  }
}
