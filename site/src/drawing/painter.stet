// A canvas's pen, together with the camera that it draws through.
import browser
import math { tau }
import ./camera { Camera, Place }

pub data Painter { pen: CanvasRenderingContext2D, camera: Camera }

pub fn Painter.trace(self, corners: [Place]) {
  for i, corner in corners {
    spot = @camera.project(corner)
    if i == 0 { @pen.move_to(spot.x, spot.y) } else { @pen.line_to(spot.x, spot.y) }
  }

  @pen.close_path()
}

pub fn Painter.fill(self, color: Str, corners: [Place]) {
  @pen.begin_path()
  @trace(corners)
  @pen.fill_style = color
  @pen.fill()
}

// One fill of many shapes is much quicker than a fill for each.
pub fn Painter.fill_all(self, color: Str, shapes: [List<Place>]) {
  @pen.begin_path()
  for corners in shapes { @trace(corners) }
  @pen.fill_style = color
  @pen.fill()
}

pub fn Painter.stroke(self, color: Str, width: F64, corners: [Place]) {
  @pen.begin_path()
  @trace(corners)
  @pen.stroke_style = color
  @pen.line_width = width
  @pen.stroke()
}

// Runs `draw` with the pen at this place and measuring in millimeters, for something small that
// lies flat there.
pub fn Painter.lying_at(self, place: Place, draw: fn()) {
  spot = @camera.project(place)
  right = @camera.project(Place { ..place, x: place.x + 1.0 }) - spot
  nearer = @camera.project(Place { ..place, y: place.y + 1.0 }) - spot
  @pen.save()
  @pen.transform(right.x, right.y, nearer.x, nearer.y, spot.x, spot.y)
  draw()
  @pen.restore()
}

// This does the same for something that faces the camera.
pub fn Painter.standing_at(self, place: Place, draw: fn()) {
  (spot, scale) = (@camera.project(place), @camera.scale_at(place))
  @pen.save()
  @pen.transform(scale, 0, 0, scale, spot.x, spot.y)
  draw()
  @pen.restore()
}

// These two draw in the pen's own units.
pub fn Painter.oval(self, color: Str, x: F64, y: F64, half_width: F64, half_height: F64) {
  @pen.fill_style = color
  @pen.begin_path()
  @pen.ellipse(x, y, half_width, half_height, 0, 0, tau)
  @pen.fill()
}

pub fn Painter.block(
  self,
  color: Str,
  x: F64,
  y: F64,
  width: F64,
  height: F64,
  rounding: F64 = 0.0,
) {
  @pen.fill_style = color
  @pen.begin_path()
  @pen.round_rect(x, y, width, height, rounding)
  @pen.fill()
}
