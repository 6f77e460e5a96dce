// The rules measure in whole microns, so that no rounding decides a tear or a score. The origin is
// the middle of the table, with x to the right and y toward the player.
import vectors { vec2 }

pub const microns_per_mm = 1000

// The flight and the drawings work in millimeters, and needn't be exact.
pub type Vector = vectors.Vec2<F64>

// Returns the unit vector that's this many radians clockwise from the right.
pub fn heading(angle: F64) -> Vector { vec2(angle.cos(), angle.sin()) }

pub data Point { x: Int, y: Int }

pub fn Point.nearest(mm: Vector) -> Point {
  microns = mm * F64(microns_per_mm)
  Point { x: microns.x.round().to_int_clamped(), y: microns.y.round().to_int_clamped() }
}

pub fn Point.in_mm(self) -> Vector {
  vec2(F64(@x) / F64(microns_per_mm), F64(@y) / F64(microns_per_mm))
}

// The corners go clockwise, as the player sees them.
pub data Triangle { a: Point, b: Point, c: Point }

// This is positive if the path through the three points turns clockwise, and 0 if it's straight.
fn turn(from: Point, to: Point, point: Point) -> Int {
  (to.x - from.x) * (point.y - from.y) - (to.y - from.y) * (point.x - from.x)
}

// Twice the area is always a whole number.
pub fn Triangle.double_area(self) -> Int { turn(@a, @b, @c).abs() }

pub fn Triangle.middle(self) -> Vector { (@a.in_mm() + @b.in_mm() + @c.in_mm()) * (1.0 / 3.0) }

// A box includes its edges, and so does a triangle.
pub data Box { left: Int, top: Int, right: Int, bottom: Int }

pub fn Box.contains(self, point: Point) -> Bool {
  @left <= point.x <= @right and @top <= point.y <= @bottom
}

pub fn Box.overlaps(self, other: Box) -> Bool {
  @left <= other.right and other.left <= @right and @top <= other.bottom and other.top <= @bottom
}

pub fn Box.middle(self) -> Vector { Point { x: @left + @right, y: @top + @bottom }.in_mm() * 0.5 }

pub fn Box.size_mm(self) -> Vector { Point { x: @right - @left, y: @bottom - @top }.in_mm() }

fn Triangle.bounds(self) -> Box {
  Box {
    left: min(@a.x, min(@b.x, @c.x)),
    top: min(@a.y, min(@b.y, @c.y)),
    right: max(@a.x, max(@b.x, @c.x)),
    bottom: max(@a.y, max(@b.y, @c.y)),
  }
}

pub fn Triangle.contains(self, point: Point) -> Bool {
  @bounds().contains(point)
    and turn(@a, @b, point) >= 0
    and turn(@b, @c, point) >= 0
    and turn(@c, @a, point) >= 0
}

pub fn Triangle.touches(self, box: Box) -> Bool {
  // No overlap is too small to be noticed.
  claim every point: Point {
    if box.contains(point) and @contains(point) { result }
  }

  @bounds().overlaps(box)
    and box.reaches_right_of(@a, @b)
    and box.reaches_right_of(@b, @c)
    and box.reaches_right_of(@c, @a)
}

fn Box.reaches_right_of(self, from: Point, to: Point) -> Bool {
  claim every point: Point {
    if @contains(point) and turn(from, to, point) >= 0 { result }
  }

  furthest_corner = Point {
    x: if to.y > from.y { @left } else { @right },
    y: if to.x > from.x { @bottom } else { @top },
  }

  turn(from, to, furthest_corner) >= 0
}
