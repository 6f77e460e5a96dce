// One game is five tosses of one sheet, and then its score.
import ./course {
  Instant, dough_after, keeps_its_patches, landing_after, landing_from, landing_keeps_the_patches,
  line_after, next_instant,
}
import ./flight { Flight }
import ./line { Line, tears_in, tosses_in }
import ./recipe { Recipe, ball_for }
import ./rolling { roll_out, volume_per_gram }
import ./score { Score, score_of }
import ./sheet { Sheet, WholeThickness, is_one_stretch }
import ./toss { Toss }

pub const tosses_per_game = 5

pub type Phase = aiming | flying(Flight) | scored(Score)

pub type Game {
  pub readonly recipe: Recipe,
  pub readonly dough: Sheet,
  pub readonly tosses_made: Int = 0,
  pub readonly phase: Phase = :aiming,
  pub readonly lines: List<Line> = [],
  starting_volume: Int,
  thinnest_since_throw: WholeThickness? = none,
}
  claim @dough.patches.sum(patch => Int(patch.volume)) == @starting_volume
  claim match @phase {
    :aiming => 0 <= @tosses_made < 5
    :flying(_) => 1 <= @tosses_made <= 5
    :scored(_) => @tosses_made == 5
  }
  // There's one line for each toss that has landed, and their tears add up to the sheet's.
  claim if @phase is :flying(_) {
    @lines.size == @tosses_made - 1 and @lines.sum(line => line.tears()) <= @dough.torn_count()
  } else {
    @lines.size == @tosses_made and @lines.sum(line => line.tears()) == @dough.torn_count()
  }
  // The dough, the lines and the score go by the recipe and the tosses alone.
  claim if @phase is :flying(flight) {
    identical(
      landing_from(Instant { dough: @dough, flight, thinnest: @thinnest_since_throw }),
      landing_after(@recipe, tosses_in(@lines), flight.toss),
    )
  } else {
    @dough == dough_after(@recipe, tosses_in(@lines))
  }
  claim every i, line in @lines {
    line == line_after(@recipe, tosses_in(@lines)[..i], line.toss)
  }
  // The score is for the sheet as it landed, over this recipe's words.
  claim if @phase is :scored(earned) {
    earned == score_of(@dough, @recipe.words(), @recipe.table_top())
  }
  // Even in the air, the lines account for the tears that the dough had when it was last caught.
  claim dough_after(@recipe, tosses_in(@lines)) is some(caught)
    and caught.torn_count() == @lines.sum(line => line.tears())
  // No toss is ever given back, and no hole ever heals.
  claim every method { carries_on(old self, self) }
  // The gauge's total weight never changes, and its torn weight never falls.
  claim every method {
    @grams() == old @grams() and @torn_grams() >= old @torn_grams()
  }
  // The count goes up by one when the dough leaves the player's hands, and at no other time.
  claim every method {
    @tosses_made
      == old @tosses_made + if old @phase is :aiming and @phase is not :aiming { 1 } else { 0 }
  }
  // The dough changes only in the air, and a score is final.
  claim every method { old @phase is :flying(_) or identical(@dough, old @dough) }
  claim every method {
    if old @phase is :scored(_) { identical(self, old self) }
  }

// It's still the same game: no toss has been given back, no line has changed, no dough has moved
// from one patch to another, and no hole has healed.
pub spec fn carries_on(before: Game, after: Game) -> Bool {
  after.recipe == before.recipe
    and after.tosses_made >= before.tosses_made
    and before.lines.is_prefix_of(after.lines)
    and keeps_its_patches(before.dough, after.dough)
}

pub proof fn tears_outlast_the_flight(game: Game) {
  claim if game.phase is :flying(flight)
      and landing_after(game.recipe, tosses_in(game.lines), flight.toss) is some(landed) {
    keeps_its_patches(game.dough, landed.dough)
  }

  if game.phase is :flying(flight) {
    landing_keeps_the_patches(Instant {
      dough: game.dough,
      flight,
      thinnest: game.thinnest_since_throw,
    })
  }
}

pub fn Game.new(recipe: Recipe) -> Game {
  claim result.recipe == recipe and result.tosses_made == 0 and result.phase is :aiming
  claim result.dough.volume() == ball_for(recipe).grams * volume_per_gram

  // A game can't begin with a tear in dough that's thick enough.
  claim every patch in result.dough.patches {
    patch.is_torn == patch.is_too_thin(result.dough.points)
  }

  dough = roll_out(ball_for(recipe))
  if dough.torn_count() > 0 {
    panic("fresh dough has a tear, which no line would account for")
  }

  Game { recipe, starting_volume: dough.volume(), dough }
}

// Returns false if the dough isn't in the player's hands.
pub fn Game.toss(edit self, toss: Toss) -> Bool {
  claim result == (old @phase is :aiming)
  claim @tosses_made == old @tosses_made + if result { 1 } else { 0 }
  claim identical(@dough, old @dough)
  claim if result {
    @phase is :flying(thrown) and thrown.toss == toss and thrown.steps == 0
  } else {
    identical(self, old self)
  }

  if @phase is not :aiming { return false }
  @phase = :flying(Flight(@dough, toss))
  @thinnest_since_throw = @dough.thinnest()
  @tosses_made += 1
  true
}

// Moves a flight on by one step.
pub fn Game.step(edit self) {
  claim @starting_volume == old @starting_volume
  claim @tosses_made == old @tosses_made
  claim if old @phase is :flying(_) {
    is_one_stretch(old @dough, @dough)
  } else {
    identical(self, old self)
  }

  // The same flight goes on, and it lasts from two to three seconds, at 90 steps a second.
  claim if old @phase is :flying(before) {
    if @phase is :flying(after) {
      after.toss == before.toss and after.steps == before.steps + 1 and after.steps < 270
    } else {
      before.steps + 1 >= 180
    }
  }

  // A toss that lands is noted as it was thrown.
  claim if old @phase is :flying(before) and @phase is not :flying(_) {
    tosses_in(@lines) == old tosses_in(@lines) + [before.toss]
  }

  if edit @phase is :flying(flight) {
    spec was = Instant { dough: @dough, flight, thinnest: @thinnest_since_throw }
    @dough.stretch(flight.step(@dough))
    @thinnest_since_throw = @dough.thinnest(so_far: @thinnest_since_throw)
    spec now = Instant { dough: @dough, flight, thinnest: @thinnest_since_throw }
    prove identical(next_instant(was), some(now))
    if flight.is_over() {
      tears = @dough.torn_count() - tears_in(@lines)
      @lines.push(Line(flight.toss, tears, @thinnest_since_throw))
      @phase = phase_on_landing(@recipe, @dough, @tosses_made)
    }
  }
}

fn phase_on_landing(recipe: Recipe, dough: Sheet, tosses_made: Int) -> Phase {
  if tosses_made < tosses_per_game { return :aiming }
  :scored(score_of(dough, recipe.words(), recipe.table_top()))
}

// This is about the toss that's in the air, or else the last one that landed.
pub fn Game.has_just_torn(self) -> Bool {
  if @phase is :flying(_) { return @dough.torn_count() > tears_in(@lines) }
  @lines.last()?.outcome is :tore(_)
}

pub fn Game.grams(self) -> Int { @dough.volume() / volume_per_gram }

// This rounds up, so that even one torn patch shows.
pub fn Game.torn_grams(self) -> Int {
  claim (result - 1) * volume_per_gram < @dough.torn_volume() <= result * volume_per_gram

  @dough.torn_volume().ceil_div(volume_per_gram)
}

pub fn Game.is_out_of_tosses(self) -> Bool { @tosses_made == tosses_per_game }

pub fn Game.is_last_toss_next(self) -> Bool { @tosses_made == tosses_per_game - 1 }

// A proof about the page's game has to be shown that there is one.
pub spec fn example_game() -> Game { Game(:apple) }
