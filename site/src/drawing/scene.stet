// Draws one whole picture, from the back to the front.
import browser
import vectors { vec3 }
import ../rules/game { Game }
import ./camera { Camera, picture_height, picture_width }
import ./cloth
import ./dough
import ./drape
import ./painter { Painter }

pub fn draw(pen: CanvasRenderingContext2D, game: Game) {
  scale = F64(pen.canvas.width) / picture_width
  pen.set_transform(scale, 0, 0, scale, 0, 0)
  pen.text_align = :center
  pen.text_baseline = :middle
  pen.line_join = :round
  pen.line_cap = :round

  painter = Painter { pen, camera: Camera(vec3(0.0, -100.0, 0.0), 54.0, 0.56) }
  painter.block("#4a2c1c", 0, 0, picture_width, picture_height)
  cloth.draw_table(painter, game.recipe)
  places = game.dough.points.map(point => vec3(point.in_mm().x, point.in_mm().y, 80.0))
  dough.draw_dough(painter, game.dough, places, drape.table_corner(game.recipe))
}
