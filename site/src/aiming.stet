// The toss that's being aimed, which the sliders show.
import ./rules/aim { aim_after, opening_aim }
import ./rules/kept_game { FollowedTosses }
import ./rules/toss { Grip, Toss }
import ./session

pub var aim = opening_aim(session.kept_at_load.tosses, session.kept_at_load.followed)
pub var followed: FollowedTosses = session.kept_at_load.followed

// This is what the sliders will hold when the toss that's in the air has landed.
pub live next_aim = aim_after(session.current.tosses_made, @followed, @aim)

// A new game has begun, with the first few of an old game's tosses already made.
pub fn reset(old_tosses: [Toss], made: Size) {
  @followed = old_tosses
  @aim = opening_aim(old_tosses[..made], old_tosses)
}

pub fn set_aim(toss: Toss) {
  claim identical(session.current, old session.current)

  @aim = toss
}

pub fn set_grip(grip: Grip) {
  claim identical(session.current, old session.current)

  @aim.grip = grip
}
