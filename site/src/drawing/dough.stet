// Draws the sheet, given the place that each of its points has reached.
import browser
import vectors { vec3, vec4 }
import ../rules/geometry { Vector }
import ../rules/outline { Loop, outline_of }
import ../rules/sheet { Sheet, reading_limit, tear_limit }
import ../rules/survey { warning_limit }
import ./camera { Place, picture_height, picture_width }
import ./drape { rectangle }
import ./easing { ease }
import ./flour
import ./painter { Painter }
import ./pose { Pose }
import ./raster { Color, Corner, Raster }

const shading_width = 320
const shading_height = 240
const toward_light = vec3(-0.5, -0.35, 0.79)

pub fn draw_dough(painter: Painter, dough: Sheet, pose: Pose) {
  pen = painter.pen
  places = dough.points.map(point => pose.place(point.in_mm()))
  loops = outline_of(dough)
  draw_shadow(painter, loops, places, pose.table_corner)

  spots = places.map(place => painter.camera.project(place))
  edge = rounded_path(loops, spots)
  pen.save()
  pen.clip(edge, :evenodd)
  tint_what_is_behind(painter)
  draw_raster(pen, shade(dough, places, spots, 1.0 - pose.draping()))
  flour.draw_dusting(painter, dough, spots)
  pen.restore()

  // The rim and the lip of each hole are rolled, so they're solid however thin the sheet is.
  for (color, width) in [("rgb(190 140 70 / 0.35)", 7.5), ("#f8e7bd", 4.0)] {
    pen.stroke_style = color
    pen.line_width = width
    pen.stroke(edge)
  }
}

// Light that comes through dough is golden. That leaves the holes as the only blue.
fn tint_what_is_behind(painter: Painter) {
  painter.pen.global_composite_operation = :color
  painter.block("rgb(226 178 100 / 0.93)", 0, 0, picture_width, picture_height)
  painter.pen.global_composite_operation = :source_over
}

fn draw_shadow(painter: Painter, loops: [Loop], places: [Place], table_corner: Vector) {
  pen = painter.pen
  spots = places.map(place => {
    height = max(place.z, 0.0)
    painter.camera.project(vec3(place.x + 0.14 * height, place.y + 0.05 * height, 0.0))
  })

  pen.save()
  pen.begin_path()
  painter.trace(rectangle(table_corner))
  pen.clip()
  pen.fill_style = "rgb(10 25 60 / {(0.22 * ease(0.0, 80.0, places[0].z)).to_fixed(2)})"
  pen.fill(rounded_path(loops, spots), :evenodd)
  pen.restore()
}

fn rounded_path(loops: [Loop], spots: [Vector]) -> Path2D {
  path = Path2D()
  for corners in loops {
    start = spots[corners[corners.size - 1]].mix(spots[corners[0]], 0.5)
    path.move_to(start.x, start.y)
    for i, corner in corners {
      halfway = spots[corner].mix(spots[corners[(i + 1) % corners.size]], 0.5)
      path.quadratic_curve_to(spots[corner].x, spots[corner].y, halfway.x, halfway.y)
    }

    path.close_path()
  }

  path
}

// These are totals over the patches that meet at a point.
data Surface { patches: F64 = 0.0, thickness: F64 = 0.0, facing: Place = vec3(0.0, 0.0, 0.0) }

// The warning fades from 1 to 0 as the dough lands, when there's nothing left to warn of.
fn shade(dough: Sheet, places: [Place], spots: [Vector], warning: F64) -> Raster {
  var surfaces = List.filled(places.size, Surface {})
  for patch in dough.patches {
    facing = (places[patch.b] - places[patch.a]).cross(places[patch.c] - places[patch.a])
    thickness = F64(if patch.is_torn { warning_limit } else { patch.thickness(dough.points) })
    for corner in [patch.a, patch.b, patch.c] {
      edit surface = surfaces[corner]
      surface.patches += 1.0
      surface.thickness += thickness
      surface.facing += facing
    }
  }

  scale = F64(shading_width) / picture_width
  corners = List.filled_by(spots.size, i => Corner {
    at: spots[i] * scale,
    color: surfaces[i].color(warning),
  })

  var raster = Raster(shading_width, shading_height)
  for patch in dough.patches {
    raster.fill_triangle(corners[patch.a], corners[patch.b], corners[patch.c])
  }

  raster
}

fn Surface.color(self, warning: F64) -> Color {
  microns = @thickness / @patches
  cream = vec3(255.0, 243.0, 210.0).mix(vec3(240.0, 208.0, 146.0), ease(150.0, 1900.0, microns))
  blush = warning * ease(F64(warning_limit), F64(tear_limit), microns)

  // The shadows are warm, since some light comes through.
  shadow = max(toward_light.z - @facing.normalize_or_zero().dot(toward_light), -0.04)
  lit = cream.mix(vec3(255.0, 120.0, 105.0), blush) - vec3(85.0, 120.0, 150.0) * shadow
  vec4(lit.x, lit.y, lit.z, 255.0 * opacity(microns))
}

// The dough clears quickly at the reading limit, so that what looks legible is what scores.
fn opacity(microns: F64) -> F64 {
  limit = F64(reading_limit)
  0.36
    + 0.28 * ease(F64(tear_limit), limit, microns)
    + 0.29 * ease(limit - 20.0, limit + 20.0, microns)
    + 0.07 * ease(limit, 3.0 * limit, microns)
}

fn draw_raster(pen: CanvasRenderingContext2D, raster: Raster) {
  small = OffscreenCanvas(raster.width, raster.height)
  small_pen = small.get_context("2d") else return
  small_pen.put_image_data(ImageData(Uint8ClampedArray(raster.bytes), raster.width), 0, 0)
  pen.draw_image(small, 0, 0, picture_width, picture_height)
}
