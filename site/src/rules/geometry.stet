// The rules measure in whole microns, so that no rounding decides a tear or a score. The origin is
// the middle of the table, with x to the right and y toward the player.
import vectors { vec2 }

pub const microns_per_mm = 1000

// The flight and the drawings work in millimeters, and needn't be exact.
pub type Vector = vectors.Vec2<F64>

// Returns the unit vector that's this many radians clockwise from the right.
pub fn heading(angle: F64) -> Vector { vec2(angle.cos(), angle.sin()) }

pub data Point { x: Int, y: Int }

pub fn Point.nearest(mm: Vector) -> Point {
  microns = mm * F64(microns_per_mm)
  Point { x: microns.x.round().to_int_clamped(), y: microns.y.round().to_int_clamped() }
}

pub fn Point.in_mm(self) -> Vector {
  vec2(F64(@x) / F64(microns_per_mm), F64(@y) / F64(microns_per_mm))
}

// The corners go clockwise, as the player sees them.
pub data Triangle { a: Point, b: Point, c: Point }

// This is positive if the path through the three points turns clockwise, and 0 if it's straight.
fn turn(from: Point, to: Point, point: Point) -> Int {
  (to.x - from.x) * (point.y - from.y) - (to.y - from.y) * (point.x - from.x)
}

// Twice the area is always a whole number.
pub fn Triangle.double_area(self) -> Int { turn(@a, @b, @c).abs() }

pub fn Triangle.middle(self) -> Vector { (@a.in_mm() + @b.in_mm() + @c.in_mm()) * (1.0 / 3.0) }
