// The player's arms. Strudel is held on the backs of the fists, so that no finger goes through it.
import browser
import vectors { vec3 }
import ./camera { Place }
import ./painter { Painter }
import ./pose { Pose }

const skin = "#d9a074"
const skin_shade = "#b47a52"

pub fn draw_arms(painter: Painter, pose: Pose) {
  for side in [-1.0, 1.0] {
    fist = pose.fists() + vec3(side * 70.0, 0.0, 0.0)
    shoulder = vec3(0.5 * fist.x + side * 520.0, fist.y + 1500.0, 120.0)
    cuff = fist.mix(shoulder, 0.27)
    draw_limb(painter, skin_shade, fist, 32.0, cuff, 52.0)
    draw_limb(painter, skin, fist, 27.0, cuff, 45.0)
    draw_limb(painter, "#d9d2c4", cuff, 62.0, shoulder, 110.0)
    draw_limb(painter, "#f3eee4", cuff, 50.0, shoulder, 92.0)
    draw_limb(painter, "#fffdf8", fist.mix(shoulder, 0.26), 66.0, fist.mix(shoulder, 0.3), 69.0)
    painter.standing_at(fist, () => draw_fist(painter, side))
  }
}

fn draw_limb(
  painter: Painter,
  color: Str,
  from: Place,
  from_radius: F64,
  to: Place,
  to_radius: F64,
) {
  across = (to - from).cross(vec3(0.0, 0.0, 1.0)).normalize_or_zero()
  (start, end) = (across * from_radius, across * to_radius)
  painter.fill(color, [from - start, from + start, to + end, to - end])
}

fn draw_fist(painter: Painter, side: F64) {
  knuckles = [-34.0, -12.0, 12.0, 34.0]
  for (color, outline) in [(skin_shade, 4.0), (skin, 0.0)] {
    painter.oval(color, 0, 0, 49.0 + outline, 42.0 + outline)
    painter.oval(color, -side * 50.0, -4, 15.0 + outline, 27.0 + outline)
    for x in knuckles {
      painter.oval(color, x, x.abs() * 0.2 - 32.0, 15.0 + outline, 15.0 + outline)
    }
  }

  for x in knuckles { painter.oval("#ecc09c", x, x.abs() * 0.2 - 31.0, 7, 6) }
}
