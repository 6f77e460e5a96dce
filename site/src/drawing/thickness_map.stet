// Shows the mesh itself, with each patch in the color of its thickness.
import browser
import ../rules/sheet { Sheet, reading_limit }
import ../rules/survey { Survey, band_of, bands, warning_limit }
import ./painter { Painter }
import ./pose { Pose }

pub data Shade { hue: Int, saturation: Int = 58, lightness: Int }

// Violet and green can be read through, though violet is fragile, and brown is too thick. Red is
// kept for tears. The browns are spread over the dough that there is, so the lumps stand out from
// the first toss on.
pub fn shade_of(band: Int, measured: Survey) -> Shade {
  if bands[band] < warning_limit { return Shade { hue: 262, lightness: 56 + 6 * band } }
  if bands[band] < reading_limit {
    return Shade { hue: 160, saturation: 36, lightness: 86 - 6 * band }
  }

  first = max(measured.areas.find_where(area => area > 0) else 0, band_of(reading_limit))
  Shade { hue: 36, lightness: max(76 - 8 * (band - first), 20) }
}

pub fn draw_map(painter: Painter, dough: Sheet, pose: Pose) {
  (pen, measured) = (painter.pen, Survey(dough))
  places = dough.points.map(point => pose.place(point.in_mm()))
  var by_band = List.filled(bands.size, List<sheet.Patch>())
  for patch in dough.patches {
    if not patch.is_torn { by_band[band_of(patch.thickness(dough.points))].push(patch) }
  }

  pen.stroke_style = "rgb(40 20 0 / 0.18)"
  pen.line_width = 0.6
  for band, patches in by_band {
    shade = shade_of(band, measured)
    pen.fill_style = "hsl({shade.hue} {shade.saturation}% {shade.lightness}% / 0.88)"
    pen.begin_path()
    for patch in patches {
      painter.trace([places[patch.a], places[patch.b], places[patch.c]])
    }

    pen.fill()
    pen.stroke()
  }
}
