// A canvas can't blend colors across a triangle, and leaves seams between translucent ones. So the
// dough is shaded here, into a small picture that's then enlarged.
import vectors
import ../rules/geometry { Vector }

// The parts are red, green, blue and opacity, each from 0 to 255.
pub type Color = vectors.Vec4<F64>

pub data Corner { at: Vector, color: Color }

pub type Raster { pub readonly width: Int, pub readonly height: Int, pub readonly bytes: List<u8> }

pub fn Raster.new(width: Int, height: Int) -> Raster {
  Raster { width, height, bytes: List.filled(width * height * 4, u8(0)) }
}

// A triangle that faces away from the camera is left out.
pub fn Raster.fill_triangle(edit self, a: Corner, b: Corner, c: Corner) {
  (to_b, to_c) = (b.at - a.at, c.at - a.at)
  area = to_b.cross(to_c)
  if area <= 0.0 { return }

  (low, high) = (a.at.min(b.at).min(c.at), a.at.max(b.at).max(c.at))
  (b_change, c_change) = (b.color - a.color, c.color - a.color)
  for y in nearest(low.y, @height)..nearest(high.y, @height) {
    for x in nearest(low.x, @width)..nearest(high.x, @width) {
      (across, down) = (F64(x) + 0.5 - a.at.x, F64(y) + 0.5 - a.at.y)
      of_b = (across * to_c.y - down * to_c.x) / area
      of_c = (down * to_b.x - across * to_b.y) / area
      if of_b >= 0.0 and of_c >= 0.0 and of_b + of_c <= 1.0 {
        @set(x, y, a.color + b_change * of_b + c_change * of_c)
      }
    }
  }
}

fn nearest(value: F64, most: Int) -> Int { (value + 0.5).to_int_clamped(0, most) }

fn Raster.set(edit self, x: Int, y: Int, color: Color) {
  at = (y * @width + x) * 4
  @bytes[at] = u8(nearest(color.x, 255))
  @bytes[at + 1] = u8(nearest(color.y, 255))
  @bytes[at + 2] = u8(nearest(color.z, 255))
  @bytes[at + 3] = u8(nearest(color.w, 255))
}
