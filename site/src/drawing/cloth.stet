// The table, and the blue cloth on which the recipe is printed.
import browser
import vectors { vec2, vec3 }
import ../rules/geometry { Vector }
import ../rules/recipe { Recipe, Word, type_size_mm }
import ./camera { Place }
import ./drape { border, draped, rectangle, table_corner }
import ./painter { Painter }

pub const floor_height = -720.0
pub const typeface = `"Iowan Old Style", Palatino, Georgia, "Times New Roman", serif`

const ink = "#0b1d3a"
const skirt = vec2(110.0, 110.0)

pub fn draw_table(painter: Painter, recipe: Recipe) {
  corner = table_corner(recipe)
  draw_legs(painter, corner)
  draw_skirt(painter, corner)
  painter.fill("#7fb0d8", rectangle(corner))
  draw_trim(painter, corner)
  draw_title(painter, recipe)
  for word in recipe.words() { draw_word(painter, word, ink) }
}

fn draw_legs(painter: Painter, corner: Vector) {
  for spread in [60.0, 110.0, 160.0] {
    painter.fill("rgb(20 8 0 / 0.16)", rectangle(corner + vec2(spread, spread), floor_height))
  }

  for x in [70.0 - corner.x, corner.x - 70.0] {
    y = corner.y - 40.0
    painter.fill("#b07a45", [
      vec3(x - 42.0, y, 0.0), vec3(x + 42.0, y, 0.0),
      vec3(x + 26.0, y, floor_height), vec3(x - 26.0, y, floor_height),
    ])
  }
}

// The skirt is shaded in strips, each by how far its hem hangs below the one before.
fn draw_skirt(painter: Painter, corner: Vector) {
  top = border(corner, per_side: 48).map(point => draped(point, corner))
  hem = border(corner + skirt, per_side: 48).map(point => draped(point, corner))
  painter.fill("#5b8ebd", hem)
  var strips_by_depth = List.filled(8, List<List<Place>>())
  for i in 0..hem.size {
    next = (i + 1) % hem.size
    depth = (3.7 + 0.4 * (hem[i].z - hem[next].z)).to_int_clamped(0, 7)
    strips_by_depth[depth].push([top[i], top[next], hem[next], hem[i]])
  }

  for depth, strips in strips_by_depth { painter.fill_all("rgb(12 32 70 / {5 * depth}%)", strips) }
  painter.stroke("#d5e3ee", 2.0, hem)
}

fn draw_trim(painter: Painter, corner: Vector) {
  painter.stroke("#e6f0f7", 2.5, rectangle(corner - vec2(16.0, 16.0)))
  painter.pen.set_line_dash([5.0, 5.0])
  painter.stroke("#e6f0f7", 1.5, rectangle(corner - vec2(29.0, 29.0)))
  painter.pen.set_line_dash(List<F64>())
}

// The title is white like the trim, since it isn't one of the words that score.
fn draw_title(painter: Painter, recipe: Recipe) {
  pen = painter.pen
  painter.lying_at(vec3(0.0, 100.0 - table_corner(recipe).y, 0.0), () => {
    pen.font = "italic bold 84px {typeface}"
    pen.fill_style = "#f7fbff"
    pen.fill_text("~ {recipe.title} ~", 0, 0)
  })
}

pub fn draw_word(painter: Painter, word: Word, color: Str) {
  (pen, middle) = (painter.pen, word.box.middle())
  painter.lying_at(vec3(middle.x, middle.y, 0.0), () => {
    pen.font = "bold {type_size_mm}px {typeface}"
    pen.fill_style = color
    pen.fill_text(word.text, 0, 0, word.box.size_mm().x)
  })
}
