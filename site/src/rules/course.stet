// The course that a recipe's dough takes through some tosses. It depends on nothing else, so every
// game that keeps to it is the same game, however it came to be played.
import ./flight { Flight }
import ./line { Line }
import ./recipe { Recipe, ball_for }
import ./rolling { roll_out }
import ./sheet { Sheet, WholeThickness }
import ./toss { Toss }

// The thinnest is the least thickness that any whole patch has had since the throw.
pub data Instant { dough: Sheet, flight: Flight, thinnest: WholeThickness? }

// These four are optional only so that a proof can read a call that panics as none.
fn fresh_dough(recipe: Recipe) -> Sheet? { roll_out(ball_for(recipe)) }

fn thrown(dough: Sheet, toss: Toss) -> Instant? {
  Instant { dough, flight: Flight(dough, toss), thinnest: dough.thinnest() }
}

pub fn next_instant(now: Instant) -> Instant? {
  var dough = copy now.dough, flight = copy now.flight
  dough.stretch(flight.step(dough))
  Instant { thinnest: dough.thinnest(so_far: now.thinnest), dough, flight }
}

fn line_for(toss: Toss, before: Sheet, landed: Instant) -> Line? {
  Line(toss, landed.dough.torn_count() - before.torn_count(), landed.thinnest)
}

pub spec fn landing_from(now: Instant) -> Instant? {
  decreases 270 - now.flight.steps

  next = try next_instant(now)
  if next.flight.steps <= now.flight.steps { return none }
  if next.flight.steps >= 270 or next.flight.is_over() { next } else { landing_from(next) }
}

// No dough has moved from one patch to another, and no hole has healed.
pub spec fn keeps_its_patches(before: Sheet, after: Sheet) -> Bool {
  after.patches.size == before.patches.size and every i, patch in before.patches {
    after.patches[i].volume == patch.volume and (after.patches[i].is_torn or not patch.is_torn)
  }
}

pub proof fn landing_keeps_the_patches(now: Instant) {
  decreases 270 - now.flight.steps
  claim if landing_from(now) is some(landed) { keeps_its_patches(now.dough, landed.dough) }

  if next_instant(now) is some(next) and now.flight.steps < next.flight.steps < 270 {
    landing_keeps_the_patches(next)
  }
}

pub spec fn landing_after(recipe: Recipe, earlier: [Toss], toss: Toss) -> Instant? {
  decreases (earlier.size, 1)

  landing_from(try thrown(try dough_after(recipe, earlier), toss))
}

pub spec fn dough_after(recipe: Recipe, tosses: [Toss]) -> Sheet? {
  decreases (tosses.size, 0)

  last = tosses.last() else return fresh_dough(recipe)
  landing_after(recipe, tosses[..tosses.size - 1], last)?.dough
}

pub spec fn line_after(recipe: Recipe, earlier: [Toss], toss: Toss) -> Line? {
  line_for(toss, try dough_after(recipe, earlier), try landing_after(recipe, earlier, toss))
}
