// The game that's being played, and the toss that's being aimed.
import ./drawing/pose { Pose }
import ./rules/flight { step_seconds }
import ./rules/game { Game }
import ./rules/recipe { Recipe }
import ./rules/toss { Grip, Toss }

const first_aim = Toss { lift: 40, spin: 45 }

pub var current = Game(:apple)
pub var aim = first_aim
var seconds_since_step = 0.0

// The words are marked on the table one at a time, as if someone were reading them out.
pub var words_marked = 0

pub live is_flying = @current.phase is :flying(_)
pub live is_aiming = @current.phase is :aiming
pub live toss_number = @current.tosses_made + if @is_aiming { 1 } else { 0 }
pub live current_pose = Pose(@current, @aim, seconds_since_step: @seconds_since_step)

pub fn start(recipe: Recipe) {
  @current = Game(recipe)
  @aim = first_aim
  @words_marked = 0
}

pub fn set_aim(toss: Toss) { @aim = toss }

pub fn set_grip(grip: Grip) { @aim.grip = grip }

pub fn toss_dough() { _ = @current.toss(@aim) }

task fly {
  run while @is_flying

  var last_frame = await Window.next_frame()
  loop {
    now = await Window.next_frame()

    // A hidden tab gets no frames, and its dough waits in the air.
    advance(min(now - last_frame, 250.0) / 1000.0)
    last_frame = now
  }
}

fn advance(seconds: F64) {
  @seconds_since_step += seconds
  while @seconds_since_step >= step_seconds {
    @seconds_since_step -= step_seconds
    @current.step()
  }
}

task read_out {
  run while @current.phase is :scored(_)

  for _ in @current.recipe.words() {
    await sleep(70ms)
    @words_marked += 1
  }
}
