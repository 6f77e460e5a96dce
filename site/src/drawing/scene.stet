// Draws one whole picture, from the back to the front.
import browser
import ../rules/game { Game }
import ../rules/geometry { Vector }
import ../rules/swipe { Swipe }
import ./camera { Camera, picture_height, picture_width }
import ./cloth
import ./dashes
import ./dough
import ./flaw_tags
import ./flour
import ./hands
import ./kitchen
import ./marks
import ./painter { Painter }
import ./pose { Pose }
import ./thickness_map
import ./verdicts

pub data Scene {
  game: Game,
  pose: Pose,
  forecast: List<List<Vector>>,
  drag: Swipe?,
  words_marked: Int,
  shows_map: Bool,
}

pub fn draw(pen: CanvasRenderingContext2D, scene: Scene) {
  (game, pose) = (scene.game, scene.pose)
  prepare(pen)
  painter = Painter { pen, camera: pose.camera() }
  kitchen.draw_kitchen(painter)
  cloth.draw_table(painter, game.recipe)
  is_over_table = game.phase is :aiming and game.is_last_toss_next()
  landing = if is_over_table {
    dashes.on_table(scene.forecast, pose.table_corner)
  } else {
    dashes.in_hands(scene.forecast)
  }

  if is_over_table { dashes.draw_under_dough(painter, landing) }
  hands.draw_arms(painter, pose)
  flour.draw_puff(painter, pose)
  if scene.shows_map {
    thickness_map.draw_map(painter, game.dough, pose)
  } else {
    dough.draw_dough(painter, game.dough, pose)
  }

  if game.phase is :aiming {
    if is_over_table {
      dashes.draw_through_dough(painter, landing)
    } else {
      dashes.draw(painter, landing)
    }

    marks.draw_grip(painter, pose)
  }

  if scene.drag is some(drag) { marks.draw_drag(painter, drag) }
  if game.phase is :scored(score) {
    verdicts.draw_verdicts(painter, game.recipe.words()[..scene.words_marked], score)
    marks.draw_flaw_tags(painter, flaw_tags.tags_for(score.flaws, game, pose))
  }
}

fn prepare(pen: CanvasRenderingContext2D) {
  scale = F64(pen.canvas.width) / picture_width
  pen.set_transform(scale, 0, 0, scale, 0, 0)
  pen.text_align = :center
  pen.text_baseline = :middle
  pen.line_join = :round
  pen.line_cap = :round
}
