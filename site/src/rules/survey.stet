// Measures a sheet, for the gauge, the thickness map and the advice.
import vectors { vec2 }
import ./geometry { Vector }
import ./sheet { Sheet, reading_limit, tear_limit }

// Dough that's under this many microns would tear in any but a gentle toss.
pub const warning_limit = 135

// These are the least thickness of each band. Each is about a ninth more than the one before.
pub const bands: List<Int> = [
  tear_limit, 111, 122, warning_limit, 152, 170, 190, 213, 239, 268,
  reading_limit, 335, 375, 420, 465, 520, 580, 650, 720, 805,
  900, 1000, 1120, 1250, 1400, 1560, 1740,
]

// The thickness is in microns.
pub data Sample { thickness: Int, place: Vector }

// All of these leave out what's torn. There's one area for each band.
pub data Survey { thinnest: Sample?, thickest: Sample?, areas: List<Int>, size_mm: Vector }

pub fn band_of(thickness: Int) -> Int { bands.partition_point(least => least <= thickness) - 1 }

pub fn Survey.new(dough: Sheet) -> Survey {
  var samples = List<Sample>(), areas = List.filled(bands.size, 0)
  var corners = List<Vector>()
  for patch in dough.unbroken() {
    (shape, thickness) = (patch.shape(dough.points), patch.thickness(dough.points))
    samples.push(Sample { thickness, place: shape.middle() })
    areas[band_of(thickness)] += shape.double_area() / 2
    for corner in [shape.a, shape.b, shape.c] { corners.push(corner.in_mm()) }
  }

  Survey {
    thinnest: samples.min_by(sample => sample.thickness),
    thickest: samples.max_by(sample => sample.thickness),
    areas,
    size_mm: vec2(spread(corners.map(at => at.x)), spread(corners.map(at => at.y))),
  }
}

// A sheet that's all torn has no corners, and no size.
fn spread(values: [F64]) -> F64 { (values.max() else 0.0) - (values.min() else 0.0) }

expect band_of(100) == 0 and band_of(299) == 9 and band_of(300) == 10 and band_of(9999) == 26
