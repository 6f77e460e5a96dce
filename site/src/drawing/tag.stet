// A tag is some words on a label with rounded ends.
import browser
import vectors { vec2 }
import ../rules/geometry { Vector }
import ./colors { paper }
import ./painter { Painter }

// The label has its top left at `corner`. Text that's wider than `text_room` is squeezed.
pub data Tag {
  text: Str,
  color: Str,
  corner: Vector,
  size: Vector,
  text_size: F64,
  text_middle: Vector,
  text_room: F64,
}

// Adds the label's outline to the pen's path.
pub fn Tag.trace(self, painter: Painter) {
  painter.pen.round_rect(@corner.x, @corner.y, @size.x, @size.y, @size.y / 2.0)
}

pub fn Tag.draw(self, painter: Painter) {
  pen = painter.pen
  pen.begin_path()
  @trace(painter)
  pen.fill_style = @color
  pen.fill()
  pen.font = font(@text_size)
  pen.fill_style = paper
  pen.fill_text(@text, @text_middle.x, @text_middle.y, @text_room)
}

// Draws a tag that's as wide as its text needs.
pub fn draw_tag(painter: Painter, text: Str, spot: Vector, color: Str, text_size: F64 = 15.0) {
  painter.pen.font = font(text_size)
  width = painter.pen.measure_text(text).width + text_size
  fitted = Tag {
    text,
    color,
    corner: spot - vec2(width / 2.0, 0.72 * text_size),
    size: vec2(width, 1.4 * text_size),
    text_size,
    text_middle: spot,
    text_room: width,
  }

  fitted.draw(painter)
}

fn font(text_size: F64) -> Text { "600 {text_size}px system-ui, sans-serif" }
