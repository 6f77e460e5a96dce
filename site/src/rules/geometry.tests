const wedge = Triangle {
  a: Point { x: 0, y: 0 },
  b: Point { x: 10, y: 0 },
  c: Point { x: 0, y: 10 },
}

test "a triangle contains its edges, and nothing past them" {
  expect wedge.contains(Point { x: 5, y: 5 })
  expect not wedge.contains(Point { x: 6, y: 5 })
  expect not wedge.contains(Point { x: -1, y: 5 })
}

test "a triangle touches a box that it crosses, even with no corner in it" {
  expect wedge.touches(Box { left: -5, top: 2, right: 20, bottom: 3 })
  expect wedge.touches(Box { left: 5, top: 5, right: 9, bottom: 9 })
  expect not wedge.touches(Box { left: 6, top: 5, right: 9, bottom: 9 })
}

test "a triangle that's been turned over holds the same points" {
  turned = Triangle { a: wedge.a, b: wedge.c, c: wedge.b }
  expect turned.is_turned_over() and not wedge.is_turned_over()
  expect turned.contains(Point { x: 2, y: 2 }) and not turned.contains(Point { x: 6, y: 5 })
  expect turned.touches(Box { left: 2, top: 2, right: 3, bottom: 3 })
}

type Notch = Int where 0 <= it <= 4

// The notches are 12 apart, so a side can only cross the edge of the box at a whole point.
test "a triangle touches a box only if they share a point" (xs: [Notch; 5], ys: [Notch; 5]) {
  points = List.filled_by(5, i => Point { x: 12 * xs[i], y: 12 * ys[i] })
  shape = Triangle { a: points[0], b: points[1], c: points[2] }
  (from, to) = (points[3], points[4])
  box = Box {
    left: min(from.x, to.x),
    top: min(from.y, to.y),
    right: max(from.x, to.x),
    bottom: max(from.y, to.y),
  }

  is_shared = any x in box.left..=box.right {
    any y in box.top..=box.bottom { shape.contains(Point { x, y }) }
  }

  expect shape.touches(box) == is_shared
}
