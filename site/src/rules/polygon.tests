import ./samples { rect }

fn around(points: [(F64, F64)]) -> Polygon { Polygon.around(points.map(((x, y)) => Spot { x, y })) }

test "a hull leaves out spots that are inside it, on its edge or repeated" {
  hull =
    around([(4.0, 4.0), (0.0, 0.0), (2.0, 0.0), (1.0, 1.0), (0.0, 4.0), (4.0, 0.0), (0.0, 0.0)])
  expect hull == Polygon.of(rect(0, 0, 4, 4))
  expect around([(0.0, 0.0), (1.0, 1.0), (2.0, 2.0)]).is_empty()
}

test "a hole takes away just what it covers" {
  square = Polygon.of(rect(0, 0, 10, 10))
  expect square.without(Polygon.of(rect(2, 2, 5, 6))).sum(piece => piece.area()) == 88.0
  expect square.without(Polygon.of(rect(10, 0, 20, 10))) == [square]
  expect square.without(Polygon.of(rect(0, 0, 10, 20))).is_empty()
}

test "strips are rounded outward, and alike ones are joined" {
  triangle = around([(0.5, 0.0), (25.0, 0.0), (0.5, 24.5)])
  expect triangle.strips(10) == [rect(0, 0, 25, 10), rect(0, 10, 15, 20), rect(0, 20, 5, 25)]
  expect Polygon.of(rect(3, 4, 50, 77)).strips(10) == [rect(3, 4, 50, 77)]
}

test "a polygon sweeps out all that it slides over, and is cut to a frame" {
  swept = Polygon.of(rect(0, 0, 10, 10)).swept(-4.0, 3.0)
  expect swept.area() == 100.0 + 40.0 + 30.0
  expect Polygon.around(swept.corners)
    == around([(0.0, 0.0), (10.0, 0.0), (10.0, 10.0), (6.0, 13.0), (-4.0, 13.0), (-4.0, 3.0)])
  expect swept.within(rect(-10, 0, 0, 10)).area() == 40.0 - 6.0
}
