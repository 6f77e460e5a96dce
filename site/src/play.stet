// The game that's being played, and the toss that's being aimed.
import ./drawing/pose { Pose }
import ./rules/flight { step_seconds }
import ./rules/game { Game }
import ./rules/toss { Toss }

const first_aim = Toss { lift: 50, spin: 50 }

pub var current = Game(:apple)
pub var aim = first_aim
var seconds_since_step = 0.0

pub live current_pose = Pose(@current, @aim, seconds_since_step: @seconds_since_step)

pub fn set_aim(toss: Toss) { @aim = toss }

pub fn toss_dough() { _ = @current.toss(@aim) }

task fly {
  run while @current.phase is :flying(_)

  var last_frame = await Window.next_frame()
  loop {
    now = await Window.next_frame()

    // A hidden tab gets no frames, and its dough waits in the air.
    advance(min(now - last_frame, 250.0) / 1000.0)
    last_frame = now
  }
}

fn advance(seconds: F64) {
  @seconds_since_step += seconds
  while @seconds_since_step >= step_seconds {
    @seconds_since_step -= step_seconds
    @current.step()
  }
}
