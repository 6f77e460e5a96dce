// Rolls a ball of dough out into a round mesh: a point in the middle, and rings of points round it.
import math { tau }
import random
import ./geometry { Point, Vector }
import ./sheet { Patch, Sheet }

const rings = 14
const radius_mm = 270.0

// Dough weighs about 1.25 grams a milliliter.
pub const volume_per_gram = 800_000_000_000

// The seed places the lumps, and the lumpiness is their height as a share of the thickness.
pub data Ball { grams: Int, seed: Int = 0, lumpiness: F64 = 0.0 }

pub fn roll_out(ball: Ball) -> Sheet {
  claim result.volume() == ball.grams * volume_per_gram
  claim every patch in result.patches { patch.is_torn == patch.is_too_thin(result.points) }

  points = ring_points(ball)
  var patches = ring_patches()
  lumps = Lumps(ball.seed)
  shares = patches.map(patch => {
    shape = patch.shape(points)
    F64(shape.double_area()) * (ball.lumpiness * lumps.height_at(shape.middle())).exp()
  })

  volume = ball.grams * volume_per_gram
  volume_per_share = F64(volume) / math.sum(shares)
  for i, share in shares {
    patches[i].volume = (share * volume_per_share).to_int_clamped()
  }

  // Rounding leaves a crumb over, which goes in the middle.
  patches[0].volume += volume - patches.sum(patch => Int(patch.volume))
  Sheet(points, patches)
}

fn ring_points(ball: Ball) -> List<Point> {
  var points: List<Point> = [Point { x: 0, y: 0 }]
  for ring in 1..=rings {
    for place in 0..6 * ring {
      angle = tau * F64(place) / F64(6 * ring)

      // Nobody rolls a perfect circle.
      wobble = (3.0 * angle + F64(ball.seed)).sin() + 0.6 * (5.0 * angle).sin()
      radius = radius_mm * F64(ring) / F64(rings) * (1.0 + 0.08 * ball.lumpiness * wobble)
      points.push(Point.nearest(geometry.heading(angle) * radius))
    }
  }

  points
}

// A place past the end of its ring goes round to the start.
fn point_index(ring: Int, place: Int) -> Size {
  if ring == 0 { 0 } else { 1 + 3 * ring * (ring - 1) + place % (6 * ring) }
}

// Each sixth of the band between two rings is a strip of triangles that point in and out by turns.
fn ring_patches() -> List<Patch> {
  claim every patch in result { not patch.is_torn }

  var patches = List<Patch>()
  for ring in 1..=rings {
    for place in 0..6 * ring {
      inner_place = place - place / ring
      inner = point_index(ring - 1, inner_place)
      next = point_index(ring, place + 1)
      patches.push(Patch { a: inner, b: point_index(ring, place), c: next, volume: 0 })
      if (place + 1) % ring != 0 {
        patches.push(Patch {
          a: inner,
          b: next,
          c: point_index(ring - 1, inner_place + 1),
          volume: 0,
        })
      }
    }
  }

  patches
}

data Wave { radians_per_mm: Vector, phase: F64, height: F64 }

// Long waves make the thick and thin sides, and short ones the flaws where a tear will start.
type Lumps { waves: List<Wave> }

fn Lumps.new(seed: Int) -> Lumps {
  var rng = random.new(seed), waves = List<Wave>()
  for length in [900.0, 520.0, 380.0, 170.0, 130.0, 110.0, 90.0] {
    radians_per_mm = geometry.heading(rng.float() * tau) * (tau / length)
    height = if length > 300.0 { 0.5 } else { 0.16 }
    waves.push(Wave { radians_per_mm, phase: rng.float() * tau, height })
  }

  Lumps { waves }
}

fn Lumps.height_at(self, at: Vector) -> F64 {
  math.sum_of(@waves, wave => wave.height * (wave.radians_per_mm.dot(at) + wave.phase).sin())
}
