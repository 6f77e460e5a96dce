// What's drawn over the dough to explain it.
import browser
import vectors { vec3 }
import ../rules/geometry { Vector }
import ../rules/reading { Verdict }
import ../rules/recipe { Word }
import ./cloth
import ./painter { Painter }

// A word that scores is inked in, and any other is tagged with the reason.
pub fn draw_verdict(painter: Painter, word: Word, verdict: Verdict) {
  middle = word.box.middle()
  spot = painter.camera.project(vec3(middle.x, middle.y + 34.0, 0.0))
  match verdict {
    :legible => cloth.draw_word(painter, word, "rgb(62 30 8 / 0.62)")
    :torn => draw_tag(painter, "hole", spot, "#a8321f")
    :bare => draw_tag(painter, "bare", spot, "#27578a")
    :thick => draw_tag(painter, "thick", spot, "#8a6425")
  }
}

pub fn draw_tag(painter: Painter, text: Str, spot: Vector, color: Str, size: F64 = 15.0) {
  pen = painter.pen
  pen.font = "600 {size}px system-ui, sans-serif"
  width = pen.measure_text(text).width + size
  painter.block(
    color,
    spot.x - width / 2.0,
    spot.y - 0.72 * size,
    width,
    1.4 * size,
    rounding: 0.7 * size,
  )
  pen.fill_style = "#fffaf0"
  pen.fill_text(text, spot.x, spot.y)
}
