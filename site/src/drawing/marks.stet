// What's drawn over the dough to explain the aim.
import browser
import math { pi, tau }
import vectors { vec2, vec3 }
import ../rules/swipe { Swipe }
import ../rules/toss { share }
import ./camera { picture_height, picture_width }
import ./colors { dark_brown, paper, red }
import ./painter { Painter }
import ./pose { Pose, held_height }
import ./tag { draw_tag }

// An arrow winds further round the grip as the spin rises.
pub fn draw_grip(painter: Painter, pose: Pose) {
  (pen, radius) = (painter.pen, 52.0)
  sweep = 0.88 * tau * share(pose.toss.spin)
  painter.lying_at(vec3(pose.grip.x, pose.grip.y, held_height), () => {
    painter.oval(paper, 0, 0, 25, 25)
    painter.oval(red, 0, 0, 18, 18)
    if sweep == 0.0 { return }
    pen.stroke_style = red
    pen.line_width = 7
    pen.begin_path()
    pen.arc(0, 0, radius, -pi / 2.0, sweep - pi / 2.0)
    pen.rotate(sweep)
    pen.move_to(-17, -radius - 11.0)
    pen.line_to(0, -radius)
    pen.line_to(-12, -radius + 16.0)
    pen.stroke()
  })
}

pub fn draw_drag(painter: Painter, drag: Swipe) {
  caption_spot = vec2(picture_width / 2.0, picture_height - 40.0)
  toss = drag.toss() else {
    draw_tag(
      painter,
      "Drag up for lift, and sideways for spin",
      caption_spot,
      dark_brown,
      text_size: 26,
    )
    return
  }

  pen = painter.pen
  pen.begin_path()
  pen.move_to(drag.from.x, drag.from.y)
  pen.quadratic_curve_to(drag.from.x, drag.to.y, drag.to.x, drag.to.y)
  for (color, width) in [(paper, 8.0), (red, 4.0)] {
    pen.stroke_style = color
    pen.line_width = width
    pen.stroke()
  }

  caption = "Lift {toss.lift}%, spin {toss.spin}%. Let go to toss."
  draw_tag(painter, caption, caption_spot, red, text_size: 26)
}
