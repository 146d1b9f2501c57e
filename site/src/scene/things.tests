fn box(x: (F64, F64), z: (F64, F64)) -> Thing {
  Thing { low: Point { x: x.0, z: z.0 }, high: Point { x: x.1, y: 10.0, z: z.1 }, faces: [] }
}

test "a table's top is painted after its legs from above, and before them from below" {
  order = sort_out([box((0, 2), (0, 20)), box((0, 30), (20, 22)), box((28, 30), (0, 20))])
  expect order.far_to_near(Point { x: -9.0, z: 40.0 }) == [2, 0, 1]
  expect order.far_to_near(Point { x: 40.0, z: 5.0 }) == [1, 0, 2]
  expect order.tangles().is_empty()
}

test "things that run into each other are reported" {
  expect sort_out([box((0, 2), (0, 2)), box((1, 3), (1, 3))]).tangles() == [[0, 1]]
}
