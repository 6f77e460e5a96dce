// The flight's clock, which steps a thrown sheet on as the frames go by.
import ./aiming
import ./drawing/pose { Pose }
import ./rules/flight { step_seconds }
import ./rules/toss { Toss, share }
import ./session
import ./sound
import ./tab_game

var seconds_since_step = 0.0
var is_calm = false

pub live current_pose = Pose(
  session.current,
  if session.is_flying { aiming.next_aim } else { aiming.aim },
  seconds_since_step: @seconds_since_step,
  is_calm: @is_calm,
)

pub fn take_off(toss: Toss) {
  @is_calm = Window.matches_media("(prefers-reduced-motion: reduce)")
  sound.whoosh(toss.seconds_aloft(), share(toss.spin))
}

task fly {
  run while session.is_flying and not tab_game.is_outdated

  var last_frame = await Window.next_frame()
  loop {
    now = await Window.next_frame()

    // A hidden tab gets no frames, and its dough waits in the air.
    advance(min(now - last_frame, 250.0) / 1000.0)
    last_frame = now
  }
}

fn advance(seconds: F64) {
  (was_aloft, had_torn) = (@current_pose.progress() < 1.0, session.has_just_torn)
  @seconds_since_step += seconds
  while @seconds_since_step >= step_seconds {
    @seconds_since_step -= step_seconds
    session.step()
  }

  if not session.is_flying { aiming.set_aim(aiming.next_aim) }
  if was_aloft and @current_pose.progress() == 1.0 { sound.flop() }
  if session.has_just_torn and not had_torn { sound.rip() }
}
