// Tries the toss that's being aimed on a copy of the dough, to show where its edges will end up. It
// doesn't give the tears away, since judging those is the game.
import ./aiming
import ./rules/flight { Flight }
import ./rules/geometry { Vector }
import ./rules/outline { outline_of }
import ./rules/toss { Toss }
import ./session

// The work is spread over a few frames, so that the sliders stay quick.
const steps_per_frame = 24

pub var edges: List<List<Vector>> = []

task follow_aim {
  // Playing on from an old game can change the dough and leave the toss's number as it was.
  restart on session.is_aiming, session.current.lines, session.current.recipe

  claim never uses session.restart
  claim never uses session.throw
  claim never uses session.step

  @edges = []
  while session.is_aiming {
    tried = aiming.aim
    @edges = await edges_after(tried)
    await until aiming.aim != tried
  }
}

fn edges_after(toss: Toss) -> List<List<Vector>> {
  var dough = copy session.current.dough
  loops = outline_of(dough)

  var trial = Flight(dough, toss)
  while not trial.is_over() {
    if trial.steps % steps_per_frame == 0 { _ = await Window.next_frame() }
    dough.stretch(trial.step(dough))
  }

  loops.map(path => path.map(i => dough.points[i].in_mm()))
}
