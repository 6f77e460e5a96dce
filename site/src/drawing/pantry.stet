// The things that stand about the kitchen. Each is drawn in millimeters, from where the pen is.
import browser
import math { pi }
import ./cloth { typeface }
import ./painter { Painter }

const shadow = "rgb(40 18 5 / 0.3)"

pub fn draw_ingredients(painter: Painter) {
  draw_flour(painter, -800.0)
  draw_jar(painter, -590.0, "#4a2230")
  draw_jar(painter, -470.0, "#a4551f")
  draw_rolling_pin(painter, 0.0)
  draw_fruit_bowl(painter, 640.0)
  painter.oval(shadow, 880, 28, 44, 13)
  draw_apple(painter, 872.0, -6.0, "#c23a26")
}

fn draw_flour(painter: Painter, x: F64) {
  painter.oval(shadow, x + 14.0, 26, 115, 24)
  painter.block("#dcc59a", x - 95.0, -120, 190, 155, rounding: 34)
  painter.oval("#fffdf6", x, -128, 80, 34)
  painter.block("#c4a877", x - 102.0, -128, 204, 38, rounding: 19)
  painter.pen.font = "bold 46px {typeface}"
  painter.pen.fill_style = "#27578a"
  painter.pen.fill_text("MEHL", x, -30, 150)
}

fn draw_jar(painter: Painter, x: F64, contents: Str) {
  painter.oval(shadow, x + 10.0, 14, 56, 15)
  painter.block("#c9d8d2", x - 44.0, -100, 88, 120, rounding: 18)
  painter.block(contents, x - 38.0, -72, 76, 86, rounding: 14)
  painter.block("#f6ecd8", x - 25.0, -48, 50, 32, rounding: 4)
  painter.block("#a8321f", x - 40.0, -116, 80, 22, rounding: 6)
}

fn draw_rolling_pin(painter: Painter, x: F64) {
  painter.block(shadow, x - 200.0, 2, 420, 24, rounding: 12)
  painter.block("#6e3f1d", x - 250.0, -23, 500, 26, rounding: 13)
  painter.block("#dfb479", x - 165.0, -38, 330, 56, rounding: 14)
  painter.block("#f0d3a4", x - 150.0, -29, 300, 11, rounding: 5)
}

fn draw_fruit_bowl(painter: Painter, x: F64) {
  painter.oval(shadow, x + 14.0, 32, 115, 20)
  draw_apple(painter, x - 36.0, -112.0, "#c23a26")
  draw_apple(painter, x + 40.0, -108.0, "#d9a531")
  draw_apple(painter, x - 80.0, -66.0, "#96ad3c")
  draw_apple(painter, x + 80.0, -66.0, "#b32e22")
  draw_apple(painter, x, -60.0, "#d2542b")
  painter.pen.fill_style = "#efe4cc"
  painter.pen.begin_path()
  painter.pen.ellipse(x, -50, 138, 92, 0, 0, pi)
  painter.pen.fill()
  painter.block("#27578a", x - 143.0, -56, 286, 16, rounding: 8)
}

fn draw_apple(painter: Painter, x: F64, y: F64, color: Str) {
  painter.oval(color, x, y, 42, 39)
  painter.oval("rgb(255 255 255 / 0.35)", x - 16.0, y - 14.0, 9, 12)
  painter.block("#3a2015", x - 2.0, y - 50.0, 6, 22, rounding: 3)
}

pub fn draw_pans(painter: Painter) {
  painter.block("#15110e", -260, -8, 520, 16, rounding: 8)
  for (x, radius) in [(-165.0, 92.0), (20.0, 74.0), (175.0, 58.0)] {
    painter.block("#2a1d16", x - 10.0, -14, 20, 150, rounding: 10)
    painter.oval("#d98a4e", x, 120.0 + radius, radius, radius)
    painter.oval("#b5632f", x, 120.0 + radius, radius - 14.0, radius - 14.0)
  }
}

pub fn draw_plates(painter: Painter) {
  for x in [-170.0, 0.0, 170.0] {
    for (color, radius) in [
      ("#efe4cc", 78.0), ("#27578a", 66.0), ("#efe4cc", 56.0), ("#a8321f", 16.0),
    ] {
      painter.oval(color, x, -76, radius, radius)
    }
  }

  painter.block("#a06c3c", -275, -4, 550, 26, rounding: 6)
}
