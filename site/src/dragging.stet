// A drag on the dough, which sets the aim as it goes.
import ./aiming
import ./drawing/pose { held_height }
import ./flying
import ./rules/geometry { Vector }
import ./rules/swipe { Swipe }
import ./rules/toss { Grip, is_within_reach }
import ./session

pub var drag: Swipe? = none

pub fn begin(pointer: Int, spot: Vector) {
  claim identical(session.current, old session.current)

  if not session.is_aiming or (@drag is some(other) and other.pointer != pointer) { return }
  place = flying.current_pose.camera().unproject(spot, held_height)
  if not is_within_reach(place, session.current.dough) { return }
  aiming.set_grip(Grip.nearest(place, session.current.dough))
  @drag = Swipe { pointer, from: spot, to: spot, aim: aiming.aim }
}

pub fn move(pointer: Int, spot: Vector) {
  claim identical(session.current, old session.current)

  if edit @drag is some(held) and held.pointer == pointer {
    held.to = spot
    aiming.set_aim(held.toss() else held.aim)
  }
}

// A menu or another window can take the release, which the page then never hears.
pub fn lose_pointer(pointer: Int) {
  if @drag is some(held) and held.pointer == pointer { cancel() }
}

// This puts the lift and the spin back as they were before the drag.
pub fn cancel() {
  claim identical(session.current, old session.current)

  if @drag.take() is some(held) { aiming.set_aim(held.aim) }
}

// This leaves the aim where the drag has taken it.
pub fn end() { @drag = none }
