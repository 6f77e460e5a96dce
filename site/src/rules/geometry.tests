const wedge = Triangle {
  a: Point { x: 0, y: 0 },
  b: Point { x: 10, y: 0 },
  c: Point { x: 0, y: 10 },
}

test "a triangle contains its edges, and nothing past them" {
  expect wedge.contains(Point { x: 5, y: 5 })
  expect not wedge.contains(Point { x: 6, y: 5 })
  expect not wedge.contains(Point { x: -1, y: 5 })
}

test "a triangle touches a box that it crosses, even with no corner in it" {
  expect wedge.touches(Box { left: -5, top: 2, right: 20, bottom: 3 })
  expect wedge.touches(Box { left: 5, top: 5, right: 9, bottom: 9 })
  expect not wedge.touches(Box { left: 6, top: 5, right: 9, bottom: 9 })
}
