// Draws one whole picture, from the back to the front.
import browser
import ../rules/game { Game }
import ./camera { Camera, picture_height, picture_width }
import ./cloth
import ./dough
import ./flour
import ./hands
import ./kitchen
import ./painter { Painter }
import ./pose { Pose }

pub fn draw(pen: CanvasRenderingContext2D, game: Game, pose: Pose) {
  scale = F64(pen.canvas.width) / picture_width
  pen.set_transform(scale, 0, 0, scale, 0, 0)
  pen.text_align = :center
  pen.text_baseline = :middle
  pen.line_join = :round
  pen.line_cap = :round

  painter = Painter { pen, camera: pose.camera() }
  kitchen.draw_kitchen(painter)
  cloth.draw_table(painter, game.recipe)
  hands.draw_arms(painter, pose)
  flour.draw_puff(painter, pose)
  places = game.dough.points.map(point => pose.place(point.in_mm()))
  dough.draw_dough(painter, game.dough, places, pose.table_corner)
}
