// Shows that testing a point against a triangle's sides finds just the averages of its corners.
part of geometry

spec fn exact_turn(from: Point, to: Point, point: Point) -> Int {
  (to.x - from.x) * (point.y - from.y) - (to.y - from.y) * (point.x - from.x)
}

spec fn is_among(n: Int, a: Int, b: Int, c: Int) -> Bool {
  min(a, min(b, c)) <= n <= max(a, max(b, c))
}

spec fn is_within_sides(a: Point, b: Point, c: Point, point: Point) -> Bool {
  is_among(point.x, a.x, b.x, c.x)
    and is_among(point.y, a.y, b.y, c.y)
    and exact_turn(a, b, point) >= 0
    and exact_turn(b, c, point) >= 0
    and exact_turn(c, a, point) >= 0
}

spec fn is_inside(shape: Triangle, point: Point) -> Bool {
  if exact_turn(shape.a, shape.b, shape.c) < 0 {
    is_within_sides(shape.a, shape.c, shape.b, point)
  } else {
    is_within_sides(shape.a, shape.b, shape.c, point)
  }
}

proof fn sides_decide(shape: Triangle, point: Point) {
  about shape.holds(point)
  claim is_inside(shape, point) == shape.holds(point)

  prove every weights: Weights {
    if balances_at(shape, weights, point) { is_inside(shape, point) }
  } by {
    average_is_inside(shape, weights, point)
  }

  if is_inside(shape, point) { inside_is_average(shape, point) }
}

proof fn average_is_among(n: Int, a: Int, b: Int, c: Int, weights: Weights) {
  require weights.a >= 0, weights.b >= 0, weights.c >= 0, weights.a + weights.b + weights.c > 0
  require (weights.a + weights.b + weights.c) * n == weights.a * a + weights.b * b + weights.c * c
  claim is_among(n, a, b, c)
}

proof fn average_is_inside(shape: Triangle, weights: Weights, point: Point) {
  require balances_at(shape, weights, point)
  claim is_inside(shape, point)

  Triangle { a, b, c } = shape
  total = weights.a + weights.b + weights.c
  average_is_among(point.x, a.x, b.x, c.x, weights)
  average_is_among(point.y, a.y, b.y, c.y, weights)
  prove total * exact_turn(b, c, point) == weights.a * exact_turn(a, b, c)
  prove total * exact_turn(c, a, point) == weights.b * exact_turn(a, b, c)
  prove total * exact_turn(a, b, point) == weights.c * exact_turn(a, b, c)
}

proof fn inside_is_average(shape: Triangle, point: Point) {
  require is_inside(shape, point)
  claim any weights: Weights { balances_at(shape, weights, point) }

  Triangle { a, b, c } = shape
  if exact_turn(a, b, c) != 0 {
    // Each corner weighs as much as the part of the triangle that's across the point from it.
    prove balances_at(
      shape,
      Weights {
        a: exact_turn(b, c, point).abs(),
        b: exact_turn(c, a, point).abs(),
        c: exact_turn(a, b, point).abs(),
      },
      point,
    )
  } else {
    if a.x == b.x and b.x == c.x {
      prove balances_at(shape, weights_along(point.y, a.y, b.y, c.y), point)
    } else {
      line_balances(shape, weights_along(point.x, a.x, b.x, c.x), point)
    }
  }
}

// On a line that isn't upright, the weights that give the right x also give the right y.
proof fn line_balances(shape: Triangle, weights: Weights, point: Point) {
  spec a = shape.a
  spec b = shape.b
  spec c = shape.c
  spec total = weights.a + weights.b + weights.c

  require exact_turn(a, b, c) == 0, exact_turn(a, b, point) == 0, exact_turn(c, a, point) == 0
  require a.x != b.x or a.x != c.x
  require weights.a >= 0, weights.b >= 0, weights.c >= 0, total > 0
  require total * point.x == weights.a * a.x + weights.b * b.x + weights.c * c.x

  claim balances_at(shape, weights, point)

  miss_x = total * point.x - (weights.a * a.x + weights.b * b.x + weights.c * c.x)
  miss_y = total * point.y - (weights.a * a.y + weights.b * b.y + weights.c * c.y)
  prove (b.x - a.x) * miss_y - (b.y - a.y) * miss_x
    == total * exact_turn(a, b, point) - weights.c * exact_turn(a, b, c)
  prove (a.x - c.x) * miss_y - (a.y - c.y) * miss_x
    == total * exact_turn(c, a, point) - weights.b * exact_turn(a, b, c)
}

// A triangle with no area is a line, and a point on it is between two of its corners.
spec fn weights_along(n: Int, a: Int, b: Int, c: Int) -> Weights {
  opaque

  require is_among(n, a, b, c)
  claim result.a >= 0, result.b >= 0, result.c >= 0, result.a + result.b + result.c > 0
  claim (result.a + result.b + result.c) * n == result.a * a + result.b * b + result.c * c

  if n == a { return Weights { a: 1, b: 0, c: 0 } }
  if min(a, b) <= n <= max(a, b) { return Weights { a: (b - n).abs(), b: (a - n).abs(), c: 0 } }
  Weights { a: (c - n).abs(), b: 0, c: (a - n).abs() }
}

// If a triangle has any area, its three sides keep a point within its bounds.
proof fn sides_enclose(a: Point, b: Point, c: Point, point: Point) {
  require exact_turn(a, b, c) > 0
  require exact_turn(a, b, point) >= 0, exact_turn(b, c, point) >= 0, exact_turn(c, a, point) >= 0
  claim is_within_sides(a, b, c, point)

  weights = Weights {
    a: exact_turn(b, c, point),
    b: exact_turn(c, a, point),
    c: exact_turn(a, b, point),
  }

  average_is_inside(Triangle { a, b, c }, weights, point)
}
