// What's drawn over the dough to explain it.
import browser
import math { pi, tau }
import vectors { vec2, vec3 }
import ../rules/geometry { Vector }
import ../rules/swipe { Swipe }
import ../rules/toss { share }
import ./camera { picture_height, picture_width }
import ./flaw_tags { FlawTag, tag_size, text_size }
import ./painter { Painter }
import ./pose { Pose, held_height }

pub const red = "#a8321f"
pub const blue = "#27578a"

// An arrow winds further round the grip as the spin rises.
pub fn draw_grip(painter: Painter, pose: Pose) {
  (pen, radius) = (painter.pen, 52.0)
  sweep = 0.88 * tau * share(pose.toss.spin)
  painter.lying_at(vec3(pose.grip.x, pose.grip.y, held_height), () => {
    painter.oval("#fffaf0", 0, 0, 25, 25)
    painter.oval(red, 0, 0, 18, 18)
    if sweep == 0.0 { return }
    pen.stroke_style = red
    pen.line_width = 7
    pen.begin_path()
    pen.arc(0, 0, radius, -pi / 2.0, sweep - pi / 2.0)
    pen.rotate(sweep)
    pen.move_to(-17, -radius - 11.0)
    pen.line_to(0, -radius)
    pen.line_to(-12, -radius + 16.0)
    pen.stroke()
  })
}

pub fn draw_drag(painter: Painter, drag: Swipe) {
  caption_spot = vec2(picture_width / 2.0, picture_height - 40.0)
  toss = drag.toss() else {
    draw_tag(painter, "Drag up for lift, and sideways for spin", caption_spot, "#2c1a12", size: 26)
    return
  }

  pen = painter.pen
  pen.begin_path()
  pen.move_to(drag.from.x, drag.from.y)
  pen.quadratic_curve_to(drag.from.x, drag.to.y, drag.to.x, drag.to.y)
  for (color, width) in [("#fffaf0", 8.0), (red, 4.0)] {
    pen.stroke_style = color
    pen.line_width = width
    pen.stroke()
  }

  caption = "Lift {toss.lift}%, spin {toss.spin}%. Let go to toss."
  draw_tag(painter, caption, caption_spot, red, size: 26)
}

// The pointers go first, so that none crosses a tag's letters.
pub fn draw_flaw_tags(painter: Painter, tags: [FlawTag]) {
  pen = painter.pen
  pen.stroke_style = "#fffaf0"
  pen.line_width = 5
  for tag in tags {
    along = (tag.spot - tag.middle).normalize_or_zero()
    (across, corner) = (vec2(-along.y, along.x) * 18.0, tag.middle - tag_size * 0.5)

    // The tip stops just short, so as not to hide a speck.
    pen.begin_path()
    for at in [tag.middle - across, tag.spot - along * 4.0, tag.middle + across] {
      pen.line_to(at.x, at.y)
    }

    pen.close_path()
    pen.round_rect(corner.x, corner.y, tag_size.x, tag_size.y, tag_size.y / 2.0)
    pen.stroke()
    pen.fill_style = color_of(tag)
    pen.fill()
  }

  pen.font = "600 {text_size}px system-ui, sans-serif"
  for tag in tags {
    corner = tag.middle - tag_size * 0.5
    painter.block(
      color_of(tag),
      corner.x,
      corner.y,
      tag_size.x,
      tag_size.y,
      rounding: tag_size.y / 2.0,
    )
    pen.fill_style = "#fffaf0"
    pen.fill_text(tag.kind.name, tag.middle.x, tag.middle.y, tag_size.x - 20.0)
  }
}

fn color_of(tag: FlawTag) -> Str {
  if tag.kind == :hole { red } else { blue }
}

pub fn draw_tag(painter: Painter, text: Str, spot: Vector, color: Str, size: F64 = 15.0) {
  pen = painter.pen
  pen.font = "600 {size}px system-ui, sans-serif"
  width = pen.measure_text(text).width + size
  painter.block(
    color,
    spot.x - width / 2.0,
    spot.y - 0.72 * size,
    width,
    1.4 * size,
    rounding: 0.7 * size,
  )
  pen.fill_style = "#fffaf0"
  pen.fill_text(text, spot.x, spot.y)
}
