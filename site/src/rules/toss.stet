// What the player chooses for one toss, and where that puts their fists.
import json { Json }
import vectors { vec2 }
import ./geometry { Point, Vector, heading }
import ./sheet { Sheet }

pub type Percent = Int where 0 <= it <= 100

// A bearing is in degrees, clockwise from the far side of the table.
pub type Bearing = Int where 0 <= it < 360

// The reach is how far the grip is from the middle of the sheet to its rim.
pub data Grip { reach: Percent, bearing: Bearing }
Grip is Json

pub const centered = Grip { reach: 0, bearing: 90 }

// No setting has a default, so a saved toss that has lost one is known to be damaged.
pub data Toss { lift: Percent, spin: Percent, grip: Grip }
Toss is Json

// A fist needs some dough beyond it, so a full reach stops short of the rim.
const furthest_grip = 0.85

pub fn share(percent: Percent) -> F64 { F64(percent) / 100.0 }

pub fn nearest_percent(fraction: F64) -> Percent {
  (fraction * 100.0).round().to_int_clamped(0, 100)
}

pub fn Toss.seconds_aloft(self) -> F64 { 1.3 + 0.9 * share(@lift) }

pub fn Grip.direction(self) -> Vector { heading(F64(@bearing - 90).to_radians()) }

// A grip that falls in a hole slides to the nearest dough.
pub fn Grip.place_on(self, dough: Sheet) -> Vector {
  wanted = @direction() * (share(@reach) * full_reach(dough, @direction()))
  shapes = dough.whole_shapes()
  point = Point.nearest(wanted)
  if shapes.any(shape => shape.contains(point)) { return wanted }
  shapes.map(shape => shape.middle()).min_by(middle => (middle - wanted).length()) else wanted
}

pub fn Grip.nearest(place: Vector, dough: Sheet) -> Grip {
  direction = place.normalize() else vec2(1.0, 0.0)
  degrees = direction.y.atan2(direction.x).to_degrees().round().to_int_clamped(-180, 180)
  Grip {
    reach: nearest_percent(place.length() / full_reach(dough, direction)),
    bearing: (degrees + 90).floor_mod(360),
  }
}

// This allows a little for a finger that just misses.
pub fn is_within_reach(place: Vector, dough: Sheet) -> Bool {
  dough.points.any(point => (point.in_mm() - place).length() < 90.0)
}

// The rim is where the line from the middle last crosses the outer edge of a patch.
fn full_reach(dough: Sheet, direction: Vector) -> F64 {
  var rim = 0.0
  for patch in dough.patches {
    (from, to) = (dough.points[patch.b].in_mm(), dough.points[patch.c].in_mm())
    (before, after) = (from.cross(direction), direction.cross(to))
    if before >= 0.0 and after > 0.0 {
      rim = max(rim, from.mix(to, before / (before + after)).dot(direction))
    }
  }

  rim * furthest_grip
}
