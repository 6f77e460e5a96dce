// Flour on the dough shows it turning and stretching, and some is flung off at each toss.
import browser
import math { tau }
import random
import vectors { vec3 }
import ../rules/geometry { Vector, heading }
import ../rules/sheet { Sheet }
import ../rules/toss { share }
import ./painter { Painter }
import ./pose { Pose, held_height }

// The place and the speed are from 0 to 1.
data Grain { place: F64, speed: F64, size: F64 }

const grains = scatter(200)

fn scatter(count: Size) -> List<Grain> {
  var rng = random.new(1)
  List.filled_by(count, _ => Grain {
    place: rng.float(),
    speed: rng.float(),
    size: 0.6 + 1.5 * rng.float(),
  })
}

pub fn draw_dusting(painter: Painter, dough: Sheet, spots: [Vector]) {
  painter.pen.fill_style = "rgb(255 255 255 / 0.6)"
  for grain in grains {
    patch = dough.patches[(grain.place * F64(dough.patches.size)).to_int_clamped()]
    spot = spots[patch.a].mix(spots[patch.b], grain.speed)
    draw_grain(painter, grain, spot)
  }
}

pub fn draw_puff(painter: Painter, pose: Pose) {
  progress = pose.progress()
  if progress == 0.0 or progress == 1.0 { return }
  painter.pen.fill_style = "rgb(255 252 240 / {(0.8 * (1.0 - progress)).to_fixed(2)})"
  for grain in grains {
    flung = progress.sqrt() * grain.speed * (0.3 + share(pose.toss.spin))
    flat = heading(grain.place * tau + flung).times(pose.extent) * (0.85 + flung)
    height = held_height + 620.0 * grain.size * progress * (1.2 - progress)
    spot = painter.camera.project(vec3(flat.x, flat.y, height))
    draw_grain(painter, grain, spot)
  }
}

// At this size a square looks round, and it's far quicker to draw.
fn draw_grain(painter: Painter, grain: Grain, spot: Vector) {
  painter.pen.fill_rect(spot.x, spot.y, 1.3 * grain.size, 1.3 * grain.size)
}
