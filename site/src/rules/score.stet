// What a sheet is worth, once it has been draped over the table.
import ./geometry { Box, Point, microns_per_mm }
import ./reading { Verdict, can_be_read, verdict_on }
import ./recipe { Word }
import ./sheet { Sheet }

pub const points_per_word = 10

// There's one verdict for each word, in the recipe's order.
pub data Score { verdicts: List<Verdict>, percent_covered: Int, is_whole: Bool }

pub fn score_of(dough: Sheet, words: [Word], table_top: Box) -> Score {
  // Each word is worth ten points once, however many patches lie on it, and only if it's legible.
  spec legible = words.count(word => verdict_on(word, dough) == :legible)
  claim result.points() == 10 * legible + result.percent_covered

  Score {
    verdicts: words.map(word => verdict_on(word, dough)),
    percent_covered: percent_covered(dough, table_top),
    is_whole: dough.torn_count() == 0,
  }
}

pub fn Score.words_read(self) -> Int { @verdicts.count(verdict => verdict == :legible) }

pub fn Score.points(self) -> Int { @words_read() * points_per_word + @percent_covered }

pub fn Score.most_points(self) -> Int { @verdicts.size * points_per_word + 100 }

pub type Stars = Int where 0 <= it <= 3

pub fn Score.stars(self) -> Stars {
  if 2 * @words_read() < @verdicts.size { return 0 }
  if @words_read() < @verdicts.size { return 1 }
  if @percent_covered == 100 and @is_whole { 3 } else { 2 }
}

const sample_gap = 10 * microns_per_mm

// Tries the middle of each square centimeter, and rounds down, so that 100 means all of them.
pub fn percent_covered(dough: Sheet, table_top: Box) -> Int {
  whole = dough.unbroken().map(patch => patch.shape(dough.points))
  var tried = 0, covered = 0
  for y in table_top.top + sample_gap / 2..table_top.bottom by sample_gap {
    in_row = whole.filter(shape => shape.touches(Box { ..table_top, top: y, bottom: y }))
    for x in table_top.left + sample_gap / 2..table_top.right by sample_gap {
      tried += 1
      if in_row.any(shape => shape.contains(Point { x, y })) { covered += 1 }
    }
  }

  if covered == tried { 100 } else { 100 * covered / tried }
}
