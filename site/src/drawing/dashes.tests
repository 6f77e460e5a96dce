import ../rules/outline { outline_of }
import ../rules/plays { perfect_tosses, played, tearing_tosses }
import ../rules/sheet { Sheet }

fn edges_of(dough: Sheet) -> List<List<Vector>> {
  outline_of(dough).map(path => path.map(i => dough.points[i].in_mm()))
}

// This is in degrees.
fn sharpest_turn(points: [Vector]) -> F64 {
  turns = List.filled_by(points.size, i => {
    (next, after) = (points[(i + 1) % points.size], points[(i + 2) % points.size])
    (way_in, way_out) = (next - points[i], after - next)
    way_in.cross(way_out).atan2(way_in.dot(way_out)).abs().to_degrees()
  })

  turns.max() else 0.0
}

test "the dashes round a ragged hole have no sharp corner" {
  edges = edges_of(played(:apple, tearing_tosses()).dough)
  expect edges.any(edge => sharpest_turn(edge) > 120.0)
  for edge in edges { expect sharpest_turn(smoothed(edge)) < 45.0 }
}

test "smoothing leaves the rim within 5 mm of where it lands" {
  [rim] = edges_of(played(:apple, perfect_tosses(:apple)).dough) else panic("it has a hole")
  dashes = smoothed(rim)
  for point in rim { expect dashes.any(dash => (dash - point).length() < 5.0) }
}

test "a hole of one patch keeps most of its width" {
  across = smoothed([vec2(0.0, 0.0), vec2(60.0, 0.0), vec2(30.0, 50.0)]).map(point => point.x)
  expect across.any(x => x < 12.0) and across.any(x => x > 48.0)
}

test "the last toss's dashes lie on the table, or hang below its edge" {
  corner = vec2(600.0, 380.0)
  places = on_table(edges_of(played(:apple, tearing_tosses()).dough), corner).flat_map(edge => edge)
  expect places.any(place => place.z == 0.0) and places.any(place => place.z < -100.0)
  for place in places {
    is_over_table = place.x.abs() <= corner.x and place.y.abs() <= corner.y
    expect if is_over_table { place.z == 0.0 } else { place.z < 0.0 }
  }
}
