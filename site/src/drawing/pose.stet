// Places the flat sheet in the room: on the fists, in the air or over the table. It's all for show,
// and has no effect on the stretch.
import math { pi, tau }
import vectors { vec3 }
import ../rules/flight { settling_seconds }
import ../rules/game { Game }
import ../rules/geometry { Vector, heading }
import ../rules/toss { Toss, share }
import ./camera { Camera, Place }
import ./drape { draped, table_corner }
import ./easing { ease }

pub const held_height = 90.0

const aiming_pitch = 56.0
const reading_pitch = 78.0

// The seconds are since the dough left the fists, and the extent is its furthest x and y.
pub data Pose {
  toss: Toss,
  seconds: F64,
  is_last: Bool,
  grip: Vector,
  extent: Vector,
  table_corner: Vector,
  reading_zoom: F64,
  // For someone who has asked for less motion, the dough doesn't whirl and the camera doesn't
  // follow.
  is_calm: Bool,
}

pub fn Pose.new(
  game: Game,
  aim: Toss,
  seconds_since_step: F64 = 0.0,
  is_calm: Bool = false,
) -> Pose {
  (toss, seconds) = match game.phase {
    :aiming => (aim, 0.0)
    :flying(flight) => (flight.toss, flight.seconds() + seconds_since_step)
    :scored(_) => (aim, aim.seconds_aloft() + settling_seconds)
  }

  var extent = vectors.vec2(0.0, 0.0)
  for point in game.dough.points { extent = extent.max(point.in_mm().abs()) }

  Pose {
    toss,
    seconds,
    extent,
    is_calm,
    is_last: game.is_out_of_tosses(),
    grip: grip_place(game, aim, seconds),
    table_corner: table_corner(game.recipe),
    reading_zoom: reading_zoom(game),
  }
}

// The table fills the last picture, unless that would leave out a tear that hangs over its edge.
fn reading_zoom(game: Game) -> F64 {
  corner = table_corner(game.recipe)
  overhead = Camera(vec3(0.0, 0.0, 0.0), reading_pitch, 1.0)
  var zoom = min(430.0 / corner.x, 295.0 / corner.y)
  for patch in game.dough.patches {
    if not patch.is_torn { continue }
    for i in [patch.a, patch.b, patch.c] {
      zoom = min(zoom, overhead.zoom_to_fit(draped(game.dough.points[i].in_mm(), corner)))
    }
  }

  zoom
}

// During a flight, the fists go from where they threw to where they'll hold the dough next.
fn grip_place(game: Game, aim: Toss, seconds: F64) -> Vector {
  next = aim.grip.place_on(game.dough)
  :flying(thrown) = game.phase else return next
  thrown.grip.mix(next, ease(0.7, 1.0, seconds / thrown.toss.seconds_aloft()))
}

// This goes from 0 to 1 while the dough is in the air.
pub fn Pose.progress(self) -> F64 { min(@seconds / @toss.seconds_aloft(), 1.0) }

// This goes from 0 to 1 after it has come down.
pub fn Pose.settled(self) -> F64 {
  ease(@toss.seconds_aloft(), @toss.seconds_aloft() + settling_seconds, @seconds)
}

pub fn Pose.draping(self) -> F64 {
  if @is_last { @settled() } else { 0.0 }
}

// This is 0 at both ends of the flight, and 1 at the top.
fn Pose.arc(self) -> F64 { 4.0 * @progress() * (1.0 - @progress()) }

fn Pose.peak_height(self) -> F64 {
  if @is_calm { 120.0 } else { 330.0 + 560.0 * share(@toss.lift) }
}

pub fn Pose.place(self, flat: Vector) -> Place {
  lean = 0.2 * share(@toss.grip.reach) * flat.dot(@toss.grip.direction())
  height = held_height + (@peak_height() + lean) * @arc() + @bend(flat)
  spun = if @is_calm { flat } else { @spun(flat) }
  vec3(spun.x, spun.y, height).mix(draped(flat, @table_corner), @draping())
}

// Returns where this part of the sheet is in the picture.
pub fn Pose.spot_of(self, flat: Vector) -> Vector { @camera().project(@place(flat)) }

// The sheet makes whole turns, so it comes down facing the way that it was aimed.
fn Pose.spun(self, flat: Vector) -> Vector {
  turns = (share(@toss.spin) * 3.0).ceil() * (@progress() * pi / 2.0).sin()
  pivot = @grip * 0.3
  pivot + (flat - pivot).rotate(heading(turns * tau))
}

// On the fists, the sheet droops in pleats. In the air, it ripples and billows.
fn Pose.bend(self, flat: Vector) -> F64 {
  outwardness = flat.over(@extent).length_squared()
  angle = flat.y.atan2(flat.x)
  wave_height = outwardness * (12.0 + 0.022 * @extent.y)

  pleats = 0.25 * (7.0 * angle).sin() + 0.12 * (12.0 * angle).sin() - 0.5
  knuckles = 26.0 * ease(150.0, 30.0, (flat - @grip).length())
  ripples = (5.0 * angle - 11.0 * @seconds).sin() + 0.7 * (3.0 * angle + 7.0 * @seconds).sin()
  billow = (0.7 - outwardness) * 0.16 * @extent.y * (1.0 - @arc())

  freedom = ease(0.0, 0.2, @seconds) * (1.0 - @settled())
  (1.0 - freedom) * (pleats * wave_height + knuckles) + freedom * (ripples * wave_height + billow)
}

// The fists follow the dough up and draw back. They return to catch it, unless it's the last toss.
pub fn Pose.fists(self) -> Place {
  thrust = ease(0.0, 0.12, @progress()) - ease(0.12, 0.5, @progress())
  back = if @is_last {
    2200.0 * ease(0.1, 1.0, @progress())
  } else {
    (520.0 - @grip.y) * (ease(0.1, 0.45, @progress()) - ease(0.6, 0.95, @progress()))
  }

  vec3(@grip.x, @grip.y + back, held_height - 35.0 + 0.3 * @peak_height() * thrust)
}

// The camera steps back as the sheet grows, looks up to follow a toss, and leans over the table to
// read the result.
pub fn Pose.camera(self) -> Camera {
  end = @toss.seconds_aloft() + settling_seconds
  rising = ease(0.0, 0.5 * @toss.seconds_aloft(), @seconds)
  looking_up = if @is_calm { 0.0 } else { rising - ease(0.45 * end, end - 0.2, @seconds) }
  reading = if @is_last { ease(end - 1.0, end, @seconds) } else { 0.0 }

  aiming_zoom = min(0.56, min(440.0 / max(@extent.x, @table_corner.x + 100.0), 325.0 / @extent.y))
  zoom = aiming_zoom + (@reading_zoom - aiming_zoom) * reading
  Camera(
    vec3(0.0, -60.0 * (1.0 - reading), (60.0 + 0.52 * @peak_height()) * looking_up),
    aiming_pitch - 24.0 * looking_up + (reading_pitch - aiming_pitch) * reading,
    zoom * (1.0 - 0.14 * looking_up),
  )
}
