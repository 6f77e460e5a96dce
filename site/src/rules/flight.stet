// How dough moves in the air, as seen from the spinning sheet itself. Each patch pushes its corners
// toward the shape that the toss is pulling it into. The dough's resting shape slowly follows, so
// some of the stretch stays, and the rest springs back when it's caught.
//
// This file only proposes where the points go. The sheet keeps the dough and decides the tears.
import math
import vectors { vec2 }
import ./geometry { Point, Vector }
import ./sheet { Sheet }
import ./toss { Toss, share }

// The step is fixed, so a toss ends the same way at any frame rate.
pub const step_seconds = 1.0 / 90.0
pub const settling_seconds = 0.7

// These two are for one step. A much stiffer mesh would shake itself apart.
const stiffness = 0.15
const damping = 0.09

// This is the share of its stretch that dough takes into its resting shape in a second.
const creep = 1.6

// A hole gapes, and the dough at its lip carries the load that the hole doesn't.
const hole_weakness = 1.5
const lip_weakness = 1.15

data Node { at: Vector, rest: Vector, velocity: Vector = vec2(0.0, 0.0) }

// How much larger the toss would make a patch, all round and along the line of the grip.
data Pull { round: F64, along: F64 }
Pull is vector

pub type Flight {
  pub readonly toss: Toss,
  pub readonly grip: Vector,
  pub readonly steps: Int = 0,
  nodes: List<Node>,
  pulls: List<Pull>,
}

pub fn Flight.new(dough: Sheet, toss: Toss) -> Flight {
  nodes = dough.points.map(point => Node { at: point.in_mm(), rest: point.in_mm() })
  radius = (area_mm(dough) / math.pi).sqrt()
  grip = toss.grip.place_on(dough)

  // The air slows a wide sheet, which makes the last tosses the finest, and keeps it in the room.
  furthest = nodes.map(node => node.at.length()).max() else 0.0
  strength = (270.0 / radius).sqrt() / (1.0 + (furthest / 900.0).powi(8))
  pulls = dough.patches.map(patch => {
    pull_at((patch.shape(dough.points).middle() - grip) * (1.0 / radius), toss) * strength
  })

  Flight { toss, grip, nodes, pulls }
}

// Spin spreads the whole sheet, and most of all round the grip. Lift from an off-center grip draws
// out a band of dough, along the line from the grip through the middle. Here the sheet's radius
// is 1.
fn pull_at(from_grip: Vector, toss: Toss) -> Pull {
  nearness = bell(from_grip.length() / 0.75)
  band = bell(from_grip.cross(toss.grip.direction()) / 0.5)
  Pull {
    round: share(toss.spin) * (0.115 + 0.11 * nearness),
    along: share(toss.lift) * share(toss.grip.reach) * (0.09 + 0.07 * band),
  }
}

fn bell(x: F64) -> F64 { (-x * x).exp() }

fn area_mm(dough: Sheet) -> F64 {
  math.sum_of(dough.patches, patch => F64(patch.shape(dough.points).double_area())) / 2e6
}

pub fn Flight.seconds(self) -> F64 { F64(@steps) * step_seconds }

pub fn Flight.is_over(self) -> Bool {
  claim if result { @steps >= 180 } else { @steps < 270 }

  @seconds() >= @toss.seconds_aloft() + settling_seconds
}

// Returns where the points are one step later.
pub fn Flight.step(edit self, dough: Sheet) -> List<Point> {
  claim @steps == old @steps + 1 and @toss == old @toss

  @push_corners(dough)
  for edit node in @nodes {
    node.velocity = node.velocity * (1.0 - damping)
    node.at += node.velocity
    node.rest = node.rest.mix(node.at, creep * step_seconds)
  }

  @steps += 1
  @nodes.map(node => Point.nearest(node.at))
}

// The pull builds as the dough leaves the fists, and ends when it comes down.
fn Flight.effort(self) -> F64 {
  if @seconds() < @toss.seconds_aloft() { min(@seconds() / 0.25, 1.0) } else { 0.0 }
}

fn Flight.push_corners(edit self, dough: Sheet) {
  (effort, axis) = (@effort(), @toss.grip.direction())
  for i, weakness in weaknesses(dough) {
    patch = dough.patches[i]
    pull = @pulls[i] * (effort * weakness)
    push_apart(edit @nodes, patch.a, patch.b, pull, axis)
    push_apart(edit @nodes, patch.b, patch.c, pull, axis)
    push_apart(edit @nodes, patch.c, patch.a, pull, axis)
  }
}

fn push_apart(edit nodes: List<Node>, from: Size, to: Size, pull: Pull, axis: Vector) {
  rest = nodes[to].rest - nodes[from].rest

  // Dough that's drawn out one way narrows the other way.
  wanted = rest * (1.0 + pull.round - 0.35 * pull.along) + axis * (rest.dot(axis) * pull.along)
  push = (wanted - (nodes[to].at - nodes[from].at)) * stiffness
  nodes[to].velocity += push
  nodes[from].velocity -= push
}

// How readily each patch gives way, where one of average thickness has 1.
fn weaknesses(dough: Sheet) -> List<F64> {
  var is_on_lip = List.filled(dough.points.size, false)
  for patch in dough.patches {
    if not patch.is_torn { continue }
    for corner in [patch.a, patch.b, patch.c] { is_on_lip[corner] = true }
  }

  average = F64(dough.volume()) / (area_mm(dough) * 1e6)
  dough.patches.map(patch => {
    if patch.is_torn { return hole_weakness }
    thinness = (average / F64(patch.thickness(dough.points))).sqrt().sqrt()
    is_lip = is_on_lip[patch.a] or is_on_lip[patch.b] or is_on_lip[patch.c]
    if is_lip { thinness * lip_weakness } else { thinness }
  })
}
