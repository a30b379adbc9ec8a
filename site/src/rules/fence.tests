fn widths_on(fence: Fence, side: Side) -> List<Int> {
  fence.pieces.filter(piece => piece.side == side).map(piece => piece.width)
}

test "a side gets the fewest panels, in even widths" {
  fence = Fence(Outline { width: 650, depth: 250 }, 200, :front, 150)
  expect widths_on(fence, :front) == [150, 100, 200, 200]
  expect widths_on(fence, :right) == [150, 100]
  expect widths_on(fence, :back) == [200, 150, 150, 150]
  expect fence.posts().size == 12
}

test "a gate in a corner hangs on the corner's post" {
  fence = Fence(Outline { width: 200, depth: 200 }, 200, :left, 100)
  expect widths_on(fence, :left) == [100, 100]
  expect fence.posts().map(post => (post.x, post.y))
    == [(0, 0), (200, 0), (200, 200), (0, 200), (0, 100)]
}

test "no side has more panels than it needs" (outline: Outline, longest: LongestPanel) {
  fence = Fence(outline, longest, :front, 0)
  expect widths_on(fence, :back).size == outline.width.ceil_div(longest)
  expect widths_on(fence, :back).sum() == outline.width
}
