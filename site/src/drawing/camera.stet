// Looks at the kitchen from where the player stands. The table top is at a height of 0.
import vectors { vec2 }
import ../rules/geometry { Vector, heading }

// The picture has these units, whatever the canvas's size in pixels.
pub const picture_width = 1000.0
pub const picture_height = 750.0
const picture_middle = vec2(picture_width / 2.0, picture_height / 2.0)

const distance_mm = 3400.0

// A place is in millimeters, with z upward.
pub type Place = vectors.Vec3<F64>

// The zoom is in picture units for each millimeter at the focus.
pub type Camera { focus: Place, zoom: F64, cos: F64, sin: F64 }

// A pitch of 90 degrees looks straight down.
pub fn Camera.new(focus: Place, pitch: F64, zoom: F64) -> Camera {
  tilt = heading(pitch.to_radians())
  Camera { focus, zoom, cos: tilt.x, sin: tilt.y }
}

pub fn Camera.scale_at(self, place: Place) -> F64 {
  offset = place - @focus
  @zoom * distance_mm / (distance_mm - offset.y * @cos - offset.z * @sin)
}

pub fn Camera.project(self, place: Place) -> Vector {
  offset = place - @focus
  picture_middle + vec2(offset.x, offset.y * @sin - offset.z * @cos) * @scale_at(place)
}

// Returns the closest zoom that keeps this place in the picture, with a small margin.
pub fn Camera.zoom_to_fit(self, place: Place) -> F64 {
  outward = (@project(place) - picture_middle).abs().over(picture_middle)
  0.96 * @zoom / max(outward.x, outward.y)
}

// Returns the place at this height that's drawn at this spot of the picture.
pub fn Camera.unproject(self, spot: Vector, height: F64) -> Vector {
  slope = (spot - picture_middle) * (1.0 / (@zoom * distance_mm))
  z = height - @focus.z
  y = (slope.y * (distance_mm - z * @sin) + z * @cos) / (@sin + slope.y * @cos)
  @focus.xy() + vec2(slope.x * (distance_mm - y * @cos - z * @sin), y)
}
