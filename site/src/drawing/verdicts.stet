// Marks the words on the table. One that scores is inked in, and any other shows why it was lost.
import browser
import math { tau }
import vectors { vec2 }
import ../rules/geometry { Box, Point, Vector }
import ../rules/loss { Loss, Part }
import ../rules/recipe { Word }
import ../rules/score { Score }
import ./camera { Camera, Place }
import ./cause { cause_of }
import ./cloth
import ./painter { Painter }
import ./tag { draw_tag }

// These are in the picture's units.
const ring_radius = 16.0
const half_a_tag = vec2(30.0, 11.0)

pub fn draw_verdicts(painter: Painter, words: [Word], score: Score) {
  for i, word in words {
    if score.losses[i] is some(loss) and cause_of(score.verdicts[i]) is some(cause) {
      tint_part(painter, word.box, loss.part, cause.tint)
      draw_lines(painter, word.box, loss, cause.color)
    } else {
      cloth.draw_word(painter, word, "rgb(62 30 8 / 0.62)")
    }
  }

  // A tag can reach into the next row, whose marks mustn't go over it.
  for i, word in words {
    loss = score.losses[i] else continue
    cause = cause_of(score.verdicts[i]) else continue
    draw_tag(painter, cause.name, tag_spot(painter.camera, word.box, loss), cause.color)
  }
}

// This changes the hue and keeps the lightness, so the letters stand out as much as they did.
fn tint_part(painter: Painter, box: Box, part: Part, tint: Str) {
  pen = painter.pen
  pen.save()
  pen.begin_path()
  painter.trace(corners_of(box))
  pen.clip()
  if not part.is_bare { pen.begin_path() }
  for shape in part.shapes { painter.trace([shape.a, shape.b, shape.c].map(on_table)) }
  pen.global_composite_operation = :color
  pen.fill_style = tint
  pen.fill(:evenodd)
  pen.restore()
}

// These only darken what they cross, so they don't cut through a letter.
fn draw_lines(painter: Painter, box: Box, loss: Loss, color: Str) {
  pen = painter.pen
  pen.global_composite_operation = :multiply
  painter.stroke(color, 2.0, corners_of(box))
  if loss.is_too_small_to_see() {
    middle = spot_of(painter.camera, loss.spot.middle())
    pen.begin_path()
    pen.arc(middle.x, middle.y, ring_radius, 0, tau)
    pen.line_width = 3.5
    pen.stroke()
  }

  pen.global_composite_operation = :source_over
}

// A tag sits on the bottom of its box, or lower if it would hide what it's about.
fn tag_spot(camera: Camera, box: Box, loss: Loss) -> Vector {
  usual = spot_of(camera, box.middle() + vec2(0.0, 34.0))
  fault = spot_of(camera, loss.spot.middle())
  room = if loss.is_too_small_to_see() { ring_radius } else { 4.0 }
  if (fault.x - usual.x).abs() > half_a_tag.x + room { return usual }
  Vector { ..usual, y: max(usual.y, fault.y + half_a_tag.y + room) }
}

fn spot_of(camera: Camera, flat: Vector) -> Vector { camera.project(Place.of(flat, 0.0)) }

fn on_table(point: Point) -> Place { Place.of(point.in_mm(), 0.0) }

fn corners_of(box: Box) -> List<Place> {
  corners = [
    (box.left, box.top),
    (box.right, box.top),
    (box.right, box.bottom),
    (box.left, box.bottom),
  ]
  corners.map(((x, y)) => on_table(Point { x, y }))
}
