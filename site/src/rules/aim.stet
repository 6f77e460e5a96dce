// What the sliders hold when the dough comes into the player's hands. `followed` has the tosses of
// the old game that this one was played on from, or none.
import ./toss { Toss, centered }

const first_aim = Toss { lift: 40, spin: 45, grip: centered }

// The sliders go to the old game's next toss, and otherwise keep what they held.
pub fn aim_after(tosses_made: Size, followed: [Toss], held: Toss) -> Toss {
  followed.get(tosses_made) else held
}

// This is for a game that begins, or comes back after a reload, with these tosses made.
pub fn opening_aim(made: [Toss], followed: [Toss]) -> Toss {
  aim_after(made.size, followed, made.last() else first_aim)
}
