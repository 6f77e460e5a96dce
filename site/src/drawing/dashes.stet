// The dashes that show where the rim and the holes will land.
import browser
import vectors { vec2 }
import ../rules/geometry { Vector }
import ./camera { Place, picture_width }
import ./colors { dark_brown, paper, red }
import ./drape { draped }
import ./painter { Painter }
import ./pose { held_height }
import ./tag { draw_tag }

pub type Edges = List<List<Place>>

// A rim that's being held droops a little.
pub fn in_hands(forecast: [List<Vector>]) -> Edges {
  forecast.map(edge => smoothed(edge).map(point => Place.of(point, held_height - 12.0)))
}

// These hang over the table's edges, as the dough will.
pub fn on_table(forecast: [List<Vector>], corner: Vector) -> Edges {
  forecast.map(edge => smoothed(edge).map(point => draped(point, corner, folding: 0.0)))
}

pub fn draw(painter: Painter, edges: Edges) {
  for places in edges { painter.stroke(paper, 3.5, places) }
  draw_dashed(painter, edges, red)
}

// This lights up the cloth that will be covered, and leaves its letters dark.
pub fn draw_under_dough(painter: Painter, edges: Edges) {
  painter.pen.global_composite_operation = :overlay
  painter.fill_all("rgb(255 250 240 / 0.4)", edges)
  painter.pen.global_composite_operation = :source_over
  draw(painter, edges)
}

// Thick dough or the thickness colors would hide the dashes below, so they show through faintly.
pub fn draw_through_dough(painter: Painter, edges: Edges) {
  draw_dashed(painter, edges, "rgb(168 50 31 / 0.5)")
}

pub fn draw_caption(painter: Painter) {
  caption_spot = vec2(picture_width / 2.0, 40.0)
  draw_tag(painter, "The dashes lie on the table below", caption_spot, dark_brown, text_size: 28)
}

fn draw_dashed(painter: Painter, edges: Edges, color: Str) {
  painter.pen.set_line_dash([6.0, 9.0])
  for places in edges { painter.stroke(color, 3.5, places) }
  painter.pen.set_line_dash(List<F64>())
}

// A large hole loses the teeth that its patches give it. A small one would shrink to nothing that
// way, so it's only rounded.
fn smoothed(edge: [Vector]) -> List<Vector> {
  var points = edge.list()
  for _ in 0..min(edge.size / 10, 2) { points = blunted(points) }
  rounded(rounded(rounded(points)))
}

// Draws each sharp corner toward its neighbors. The rim has none, so it stays just where it lands.
fn blunted(points: [Vector]) -> List<Vector> {
  List.filled_by(points.size, i => {
    (before, after) = (points[(i + points.size - 1) % points.size], points[(i + 1) % points.size])
    straightness =
      (points[i] - before).normalize_or_zero().dot((after - points[i]).normalize_or_zero())
    if straightness > 0.9 { points[i] } else { points[i].mix(before.mix(after, 0.5), 0.5) }
  })
}

// Cuts off every corner, a quarter of the way along each side.
fn rounded(points: [Vector]) -> List<Vector> {
  List.filled_by(2 * points.size, i => {
    points[i / 2].mix(points[(i / 2 + 1) % points.size], if i % 2 == 0 { 0.25 } else { 0.75 })
  })
}
