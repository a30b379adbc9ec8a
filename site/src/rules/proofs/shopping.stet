// Each item is bought in one group of lines alone, so the list's totals are those of its groups.
part of shopping

type Group = panel | gate | post | leg | other

spec fn group_of(item: Str) -> Group {
  opaque

  if item.ends_with(" panel") { return :panel }
  if item == "Mesh gate with hinges"
      or item == "Latch with a locking clip"
      or item == "Panel clamp" {
    return :gate
  }

  if item.ends_with(" post") { return :post }
  if item == "Doghouse leg" { :leg } else { :other }
}

// Whether each line is of this group, and asks for at least one.
spec fn are_all(lines: [Line], group: Group) -> Bool {
  every line in lines { line.count > 0 and group_of(line.item) == group }
}

// A group's lines add nothing to any total that the list claims of another group.
proof fn buys_nothing_else(lines: [Line], group: Group) {
  require are_all(lines, group)
  claim group == :panel or panels_bought(lines) == 0
  claim group == :gate
    or bought(lines, "Mesh gate with hinges") == 0
      and bought(lines, "Latch with a locking clip") == 0
  claim group == :post
    or bought(lines, "Corner post") == 0
      and bought(lines, "Line post") == 0
      and bought(lines, "Gate post") == 0
      and bought(lines, "Porch post") == 0
  claim group == :leg or bought(lines, "Doghouse leg") == 0
}
