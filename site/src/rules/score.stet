// What a sheet is worth, once it has been draped over the table.
import ./cover { find_gap, percent_sampled }
import ./flaws { Flaws, flaws_of }
import ./geometry { Box }
import ./loss { Loss, loss_of }
import ./reading { Verdict, can_be_read, verdict_on }
import ./recipe { Word }
import ./sheet { Sheet }

pub const points_per_word = 10

// The verdicts and the losses each have one item for each word, in the recipe's order. The flaws
// are what cost the third star.
pub data Score {
  verdicts: List<Verdict>,
  percent_covered: Int,
  is_whole: Bool,
  losses: List<Loss?> = [],
  flaws: Flaws = Flaws {},
}

pub fn score_of(dough: Sheet, words: [Word], table_top: Box) -> Score {
  claim result.verdicts.size == words.size
  claim every i, word in words { result.verdicts[i] == verdict_on(word, dough) }
  claim result.losses.size == words.size
  claim every i, word in words {
    result.losses[i] == loss_of(word, verdict_on(word, dough), dough)
  }

  claim result.percent_covered == percent_covered(dough, table_top)
  claim result.is_whole == every patch in dough.patches { not patch.is_torn }

  // Each word is worth ten points once, however many patches lie on it, and only if it's legible.
  spec legible = words.count(word => verdict_on(word, dough) == :legible)
  claim result.points() == 10 * legible + result.percent_covered
  claim 0 <= result.points() <= result.most_points()

  // Three stars are for a flawless sheet, and a flawless sheet gets them.
  claim (result.stars() == 3) == is_flawless(dough, words, table_top)

  // Two stars always come with a flaw to point out, and no other score does.
  claim (result.stars() == 2) == not result.flaws.is_empty()
  claim if result.stars() == 2 { result.flaws == flaws_of(dough, table_top) }

  verdicts = words.map(word => verdict_on(word, dough))
  var score = Score {
    losses: List.filled_by(words.size, i => loss_of(words[i], verdicts[i], dough)),
    verdicts,
    percent_covered: percent_covered(dough, table_top),
    is_whole: dough.torn_count() == 0,
  }

  if score.stars() == 2 { score.flaws = flaws_of(dough, table_top) }
  score
}

spec fn is_flawless(dough: Sheet, words: [Word], table_top: Box) -> Bool {
  dough.covers(table_top)
    and (every patch in dough.patches { not patch.is_torn })
    and every word in words { can_be_read(word, dough) }
}

pub fn Score.words_read(self) -> Int { @verdicts.count(verdict => verdict == :legible) }

pub fn Score.points(self) -> Int { @words_read() * points_per_word + @percent_covered }

pub fn Score.most_points(self) -> Int { @verdicts.size * points_per_word + 100 }

pub type Stars = Int where 0 <= it <= 3

pub fn Score.stars(self) -> Stars {
  spec is_all_read = every verdict in @verdicts { verdict == :legible }
  claim (result >= 1) == (2 * @verdicts.count(verdict => verdict == :legible) >= @verdicts.size)
  claim (result >= 2) == is_all_read
  claim (result == 3) == (is_all_read and @percent_covered == 100 and @is_whole)

  if 2 * @words_read() < @verdicts.size { return 0 }
  if @words_read() < @verdicts.size { return 1 }
  if @percent_covered == 100 and @is_whole { 3 } else { 2 }
}

// This is 100 just if no point of the table is bare. Otherwise it's the share of the square
// centimeters whose middles are covered, rounded down, and at most 99.
pub fn percent_covered(dough: Sheet, table_top: Box) -> Int {
  claim (result == 100) == dough.covers(table_top)
  claim 0 <= result <= 100
  claim result == 100 or result == min(percent_sampled(table_top, dough.whole_shapes()), 99)

  whole = dough.whole_shapes()
  sampled = percent_sampled(table_top, whole)
  if sampled == 100 and find_gap(table_top, whole) is not none { 99 } else { sampled }
}
