// Draws one whole picture, from the back to the front.
import browser
import ../rules/game { Game }
import ../rules/geometry { Vector }
import ../rules/swipe { Swipe }
import ./camera { Camera, picture_height, picture_width }
import ./cloth
import ./dashes
import ./dough
import ./flaw_tags
import ./flour
import ./hands
import ./kitchen
import ./marks
import ./painter { Painter }
import ./pose { Pose }
import ./thickness_map
import ./verdicts

pub data Scene {
  game: Game,
  pose: Pose,
  forecast: List<List<Vector>>,
  drag: Swipe?,
  words_marked: Int,
  shows_map: Bool,
}

pub fn draw(pen: CanvasRenderingContext2D, scene: Scene) {
  (game, pose) = (scene.game, scene.pose)
  prepare(pen)
  painter = Painter { pen, camera: pose.camera() }
  kitchen.draw_kitchen(painter)
  cloth.draw_table(painter, game.recipe)
  if game.phase is :aiming {
    draw_sheet_with_dashes(painter, scene)
    marks.draw_grip(painter, pose)
  } else {
    draw_sheet(painter, scene)
  }

  if scene.drag is some(drag) { marks.draw_drag(painter, drag) }
  if game.phase is :scored(score) {
    verdicts.draw_verdicts(painter, game.recipe.words()[..scene.words_marked], score)
    flaw_tags.draw_flaw_tags(painter, score.flaws, game, pose)
  }
}

// The last toss lands on the table, so its dashes go there, under the sheet that's being held.
fn draw_sheet_with_dashes(painter: Painter, scene: Scene) {
  if scene.game.is_last_toss_next() {
    landing = dashes.on_table(scene.forecast, scene.pose.table_corner)
    dashes.draw_under_dough(painter, landing)
    draw_sheet(painter, scene)
    dashes.draw_through_dough(painter, landing)
    dashes.draw_caption(painter)
  } else {
    draw_sheet(painter, scene)
    dashes.draw(painter, dashes.in_hands(scene.forecast))
  }
}

fn draw_sheet(painter: Painter, scene: Scene) {
  hands.draw_arms(painter, scene.pose)
  flour.draw_puff(painter, scene.pose)
  if scene.shows_map {
    thickness_map.draw_map(painter, scene.game.dough, scene.pose)
  } else {
    dough.draw_dough(painter, scene.game.dough, scene.pose)
  }
}

fn prepare(pen: CanvasRenderingContext2D) {
  scale = F64(pen.canvas.width) / picture_width
  pen.set_transform(scale, 0, 0, scale, 0, 0)
  pen.text_align = :center
  pen.text_baseline = :middle
  pen.line_join = :round
  pen.line_cap = :round
}
