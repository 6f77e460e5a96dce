// One game is five tosses of one sheet, and then its score.
import ./flight { Flight }
import ./line { Line }
import ./recipe { Recipe, ball_for }
import ./rolling { roll_out, volume_per_gram }
import ./score { Score, score_of }
import ./sheet { Sheet, WholeThickness, is_one_stretch }
import ./toss { Toss }

pub const tosses_per_game = 5

pub type Phase = aiming | flying(Flight) | scored(Score)

pub type Game {
  pub readonly recipe: Recipe,
  pub readonly dough: Sheet,
  pub readonly tosses_made: Int = 0,
  pub readonly phase: Phase = :aiming,
  pub readonly lines: List<Line> = [],
  starting_volume: Int,
  thinnest_since_throw: WholeThickness? = none,
}
  claim @dough.patches.sum(patch => Int(patch.volume)) == @starting_volume
  claim match @phase {
    :aiming => 0 <= @tosses_made < 5
    :flying(_) => 1 <= @tosses_made <= 5
    :scored(_) => @tosses_made == 5
  }
  // There's one line for each toss that has landed, and their tears add up to the sheet's.
  claim if @phase is :flying(_) {
    @lines.size == @tosses_made - 1 and @lines.sum(line => line.tears()) <= @dough.torn_count()
  } else {
    @lines.size == @tosses_made and @lines.sum(line => line.tears()) == @dough.torn_count()
  }
  claim every method { carries_on(old self, self) }
  // The gauge's total weight never changes, and its torn weight never falls.
  claim every method {
    @grams() == old @grams() and @torn_grams() >= old @torn_grams()
  }
  // The count goes up by one when the dough leaves the player's hands, and at no other time.
  claim every method {
    @tosses_made
      == old @tosses_made + if old @phase is :aiming and @phase is not :aiming { 1 } else { 0 }
  }
  // The score is for the sheet as it landed, over this recipe's words.
  claim every method {
    if old @phase is not :scored(_) and @phase is :scored(earned) {
      earned == score_of(@dough, @recipe.words(), @recipe.table_top())
    }
  }
  // The dough changes only in the air, and a score is final.
  claim every method { old @phase is :flying(_) or identical(@dough, old @dough) }
  claim every method {
    if old @phase is :scored(_) { identical(self, old self) }
  }

// It's still the same game: no toss has been given back, no line has changed, no dough has moved
// from one patch to another, and no hole has healed.
pub spec fn carries_on(before: Game, after: Game) -> Bool {
  after.recipe == before.recipe
    and after.tosses_made >= before.tosses_made
    and before.lines.is_prefix_of(after.lines)
    and after.dough.patches.size == before.dough.patches.size
    and every i, patch in before.dough.patches {
      after.dough.patches[i].volume == patch.volume
        and (after.dough.patches[i].is_torn or not patch.is_torn)
    }
}

pub fn Game.new(recipe: Recipe) -> Game {
  claim result.recipe == recipe and result.tosses_made == 0 and result.phase is :aiming
  claim result.dough.volume() == ball_for(recipe).grams * volume_per_gram

  // A game can't begin with a tear in dough that's thick enough.
  claim every patch in result.dough.patches {
    patch.is_torn == patch.is_too_thin(result.dough.points)
  }

  dough = roll_out(ball_for(recipe))
  if dough.torn_count() > 0 {
    panic("fresh dough has a tear, which no line would account for")
  }

  Game { recipe, starting_volume: dough.volume(), dough }
}

// Returns false if the dough isn't in the player's hands.
pub fn Game.toss(edit self, toss: Toss) -> Bool {
  claim result == (old @phase is :aiming)
  claim @tosses_made == old @tosses_made + if result { 1 } else { 0 }
  claim identical(@dough, old @dough)
  claim if result {
    @phase is :flying(thrown) and thrown.toss == toss and thrown.steps == 0
  } else {
    identical(self, old self)
  }

  // The moment of the throw counts toward the least thickness, and earlier tosses don't.
  claim if result { @thinnest_since_throw == @dough.thinnest() }

  if @phase is not :aiming { return false }
  @phase = :flying(Flight(@dough, toss))
  @thinnest_since_throw = @dough.thinnest()
  @tosses_made += 1
  true
}

// Moves a flight on by one step.
pub fn Game.step(edit self) {
  claim @starting_volume == old @starting_volume
  claim @tosses_made == old @tosses_made
  claim if old @phase is :flying(_) {
    is_one_stretch(old @dough, @dough)
  } else {
    identical(self, old self)
  }

  // The same flight goes on, and it lasts from two to three seconds, at 90 steps a second.
  claim if old @phase is :flying(before) {
    if @phase is :flying(after) {
      after.toss == before.toss and after.steps == before.steps + 1 and after.steps < 270
    } else {
      before.steps + 1 >= 180
    }
  }

  // Every step counts toward the least thickness, and a toss that lands is noted as it was thrown.
  claim if old @phase is :flying(before) {
    @thinnest_since_throw == @dough.thinnest(so_far: old @thinnest_since_throw)
      and (@phase is :flying(_)
        or @lines.last() is some(landed)
          and landed == Line(before.toss, landed.tears(), @thinnest_since_throw))
  }

  // No hole ever heals.
  claim every i, patch in old @dough.patches {
    if patch.is_torn { @dough.patches[i].is_torn }
  }

  if edit @phase is :flying(flight) {
    @dough.stretch(flight.step(@dough))
    @thinnest_since_throw = @dough.thinnest(so_far: @thinnest_since_throw)
    if flight.is_over() {
      landed = Line(flight.toss, @dough.torn_count() - @noted_tears(), @thinnest_since_throw)
      @phase = @phase_on_landing()
      @lines.push(landed)
    }
  }
}

fn Game.phase_on_landing(self) -> Phase {
  if not @is_out_of_tosses() { return :aiming }
  :scored(score_of(@dough, @recipe.words(), @recipe.table_top()))
}

pub fn Game.tosses(self) -> List<Toss> { @lines.map(line => line.toss) }

fn Game.noted_tears(self) -> Int { @lines.sum(line => line.tears()) }

// This is about the toss that's in the air, or else the last one that landed.
pub fn Game.has_just_torn(self) -> Bool {
  if @phase is :flying(_) { return @dough.torn_count() > @noted_tears() }
  @lines.last()?.outcome is :tore(_)
}

pub fn Game.grams(self) -> Int { @dough.volume() / volume_per_gram }

// This rounds up, so that even one torn patch shows.
pub fn Game.torn_grams(self) -> Int {
  claim (result - 1) * volume_per_gram < @dough.torn_volume() <= result * volume_per_gram

  @dough.torn_volume().ceil_div(volume_per_gram)
}

pub fn Game.is_out_of_tosses(self) -> Bool { @tosses_made == tosses_per_game }

pub fn Game.is_last_toss_next(self) -> Bool { @tosses_made == tosses_per_game - 1 }
