// The rules measure in whole microns, so that no rounding decides a tear or a score. The origin is
// the middle of the table, with x to the right and y toward the player.
import vectors { vec2 }

part proofs/geometry

pub const microns_per_mm = 1000

// The flight and the drawings work in millimeters, and needn't be exact.
pub type Vector = vectors.Vec2<F64>

// Returns the unit vector that's this many radians clockwise from the right.
pub fn heading(angle: F64) -> Vector { vec2(angle.cos(), angle.sin()) }

pub data Point { x: Int, y: Int }

pub fn Point.nearest(mm: Vector) -> Point {
  microns = mm * F64(microns_per_mm)
  Point { x: microns.x.round().to_int_clamped(), y: microns.y.round().to_int_clamped() }
}

pub fn Point.in_mm(self) -> Vector {
  vec2(F64(@x) / F64(microns_per_mm), F64(@y) / F64(microns_per_mm))
}

// The corners go clockwise, as the player sees them, unless the triangle has been turned over.
pub data Triangle { a: Point, b: Point, c: Point }

// This is positive if the path through the three points turns clockwise, and 0 if it's straight.
fn turn(from: Point, to: Point, point: Point) -> Int {
  (to.x - from.x) * (point.y - from.y) - (to.y - from.y) * (point.x - from.x)
}

// Twice the area is always a whole number.
pub fn Triangle.double_area(self) -> Int {
  // This is Heron's formula, which needs only the lengths of the sides.
  spec p = squared_distance(@a, @b)
  spec q = squared_distance(@b, @c)
  spec r = squared_distance(@c, @a)
  claim result >= 0 and 4 * result * result == 4 * p * q - (p + q - r) * (p + q - r)

  turn(@a, @b, @c).abs()
}

spec fn squared_distance(from: Point, to: Point) -> Int {
  (to.x - from.x) * (to.x - from.x) + (to.y - from.y) * (to.y - from.y)
}

pub fn Triangle.is_turned_over(self) -> Bool {
  // This is the sign of the area, by the shoelace formula.
  claim result
    == (@a.x * @b.y + @b.x * @c.y + @c.x * @a.y < @b.x * @a.y + @c.x * @b.y + @a.x * @c.y)

  turn(@a, @b, @c) < 0
}

fn Triangle.face_up(self) -> Triangle {
  if @is_turned_over() { Triangle { a: @a, b: @c, c: @b } } else { self }
}

pub fn Triangle.middle(self) -> Vector { (@a.in_mm() + @b.in_mm() + @c.in_mm()) * (1.0 / 3.0) }

// A box includes its edges, and so does a triangle.
pub data Box { left: Int, top: Int, right: Int, bottom: Int }

pub fn Box.contains(self, point: Point) -> Bool {
  claim result == not (point.x < @left or point.x > @right or point.y < @top or point.y > @bottom)

  @left <= point.x <= @right and @top <= point.y <= @bottom
}

pub fn Box.overlaps(self, other: Box) -> Bool {
  @left <= other.right and other.left <= @right and @top <= other.bottom and other.top <= @bottom
}

pub fn Box.middle(self) -> Vector { Point { x: @left + @right, y: @top + @bottom }.in_mm() * 0.5 }

pub fn Box.length(self) -> Int { max(@right - @left, @bottom - @top) }

pub fn Box.size_mm(self) -> Vector { Point { x: @right - @left, y: @bottom - @top }.in_mm() }

fn Triangle.bounds(self) -> Box {
  Box {
    left: min(@a.x, min(@b.x, @c.x)),
    top: min(@a.y, min(@b.y, @c.y)),
    right: max(@a.x, max(@b.x, @c.x)),
    bottom: max(@a.y, max(@b.y, @c.y)),
  }
}

// There's one weight for each corner of a triangle.
pub spec data Weights { a: Int, b: Int, c: Int }

// The point is the average of the corners, when they're given these weights.
pub spec fn balances_at(shape: Triangle, weights: Weights, point: Point) -> Bool {
  total = weights.a + weights.b + weights.c
  weights.a >= 0
    and weights.b >= 0
    and weights.c >= 0
    and total > 0
    and total * point.x == weights.a * shape.a.x + weights.b * shape.b.x + weights.c * shape.c.x
    and total * point.y == weights.a * shape.a.y + weights.b * shape.b.y + weights.c * shape.c.y
}

// A triangle is all the weighted averages of its corners, whichever way up it lies.
pub spec fn Triangle.holds(self, point: Point) -> Bool {
  opaque
  any weights: Weights { balances_at(self, weights, point) }
}

pub fn Triangle.contains(self, point: Point) -> Bool {
  claim result == @holds(point)

  if not @bounds().contains(point) { return false }
  Triangle { a, b, c } = @face_up()
  turn(a, b, point) >= 0 and turn(b, c, point) >= 0 and turn(c, a, point) >= 0
}

pub fn Triangle.touches(self, box: Box) -> Bool {
  // No overlap is too small to be noticed.
  claim every point: Point {
    if box.contains(point) and @holds(point) { result }
  }

  if not @bounds().overlaps(box) { return false }
  Triangle { a, b, c } = @face_up()
  box.reaches_right_of(a, b) and box.reaches_right_of(b, c) and box.reaches_right_of(c, a)
}

fn Box.reaches_right_of(self, from: Point, to: Point) -> Bool {
  claim every point: Point {
    if @contains(point) and exact_turn(from, to, point) >= 0 { result }
  }

  furthest_corner = Point {
    x: if to.y > from.y { @left } else { @right },
    y: if to.x > from.x { @bottom } else { @top },
  }

  turn(from, to, furthest_corner) >= 0
}

// A triangle is on the right of each of its sides.
pub data Side { from: Point, to: Point }

// A point that's in line with a side is on its right, and on its left too.
pub spec fn Side.has_on_right(self, point: Point) -> Bool { exact_turn(@from, @to, point) >= 0 }

pub fn Side.reversed(self) -> Side {
  claim every point: Point { @has_on_right(point) or result.has_on_right(point) }

  Side { from: @to, to: @from }
}

// Returns the sides that cut off some of the box.
pub fn Triangle.sides_across(self, box: Box) -> List<Side> {
  proved require @double_area() > 0
  claim every point: Point {
    if box.contains(point) and every side in result { side.has_on_right(point) } { @holds(point) }
  }

  Triangle { a, b, c } = @face_up()
  prove every point: Point {
    if exact_turn(a, b, point) >= 0
        and exact_turn(b, c, point) >= 0
        and exact_turn(c, a, point) >= 0 {
      is_within_sides(a, b, c, point)
    }
  } by {
    sides_enclose(a, b, c, point)
  }

  var sides = List<Side>()
  if box.reaches_left_of(a, b) { sides.push(Side { from: a, to: b }) }
  if box.reaches_left_of(b, c) { sides.push(Side { from: b, to: c }) }
  if box.reaches_left_of(c, a) { sides.push(Side { from: c, to: a }) }
  sides
}

fn Box.reaches_left_of(self, from: Point, to: Point) -> Bool {
  claim every point: Point {
    if @contains(point) and exact_turn(from, to, point) < 0 { result }
  }

  furthest_corner = Point {
    x: if to.y > from.y { @right } else { @left },
    y: if to.x > from.x { @top } else { @bottom },
  }

  turn(from, to, furthest_corner) < 0
}
