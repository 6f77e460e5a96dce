// A drag that starts on the dough: upward for lift, and to either side for spin.
import ./geometry { Vector }
import ./toss { Toss, nearest_percent }

// These are in the picture's units. A drag that rises less than the slack only chooses a grip.
const slack = 30.0
const full_lift = 200.0
const full_spin = 260.0

// `aim` is the toss that was set when the drag began.
pub data Swipe { pointer: Int, from: Vector, to: Vector, aim: Toss }

// Returns the toss that letting go would make.
pub fn Swipe.toss(self) -> Toss? {
  rise = @from.y - @to.y - slack
  if rise < 0.0 { return none }
  Toss {
    lift: nearest_percent(rise / full_lift),
    spin: nearest_percent((@to.x - @from.x).abs() / full_spin),
    grip: @aim.grip,
  }
}
