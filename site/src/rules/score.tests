import ./geometry { Point }
import ./sheet { Patch }

const side = 100_000

// Returns a row of 10 cm squares of dough, with these thicknesses in microns.
fn strip(thicknesses: [Int]) -> Sheet {
  points = List.filled_by(2 * thicknesses.size + 2, i => Point { x: i / 2 * side, y: i % 2 * side })
  var patches = List<Patch>()
  for i, thickness in thicknesses {
    volume = thickness * side * side / 2
    patches.push(Patch { a: 2 * i, b: 2 * i + 2, c: 2 * i + 1, volume })
    patches.push(Patch { a: 2 * i + 2, b: 2 * i + 3, c: 2 * i + 1, volume })
  }

  Sheet(points, patches)
}

fn word_between(left_cm: Int, right_cm: Int) -> Word {
  Word {
    text: "rum",
    box: Box { left: left_cm * 10_000, top: 30_000, right: right_cm * 10_000, bottom: 70_000 },
  }
}

const four_squares = Box { left: 0, top: 0, right: 4 * side, bottom: side }

test "only the word under thin, whole dough scores" {
  words = [word_between(2, 8), word_between(12, 18), word_between(22, 28), word_between(32, 38)]
  score = score_of(strip([299, 300, 99]), words, four_squares)
  expect score.verdicts == [:legible, :thick, :torn, :bare]
  expect score.percent_covered == 50
  expect score.points() == 60
}

test "the verdicts are in the order of the words" {
  words = [word_between(32, 38), word_between(12, 18), word_between(2, 8), word_between(22, 28)]
  score = score_of(strip([299, 300, 99]), words, four_squares)
  expect score.verdicts == [:bare, :thick, :legible, :torn]
}

test "a word is lost if just one end of it is under bad dough, or under none" {
  word = word_between(2, 11)
  expect verdict_on(word, strip([200, 400])) == :thick
  expect verdict_on(word, strip([200, 50])) == :torn
  expect verdict_on(word, strip([200])) == :bare
}

test "a word is lost to a slit that's one micron wide" {
  square = strip([200])
  beside = square.points.map(point => Point { ..point, x: point.x + side + 2 })
  others =
    square.patches.map(patch => Patch { ..patch, a: patch.a + 4, b: patch.b + 4, c: patch.c + 4 })
  dough = Sheet(square.points + beside, square.patches + others)
  expect verdict_on(word_between(2, 13), dough) == :bare
  expect verdict_on(word_between(11, 13), dough) == :legible
}

test "a word is lost under a fold, and under a hole that's been turned over" {
  flat = strip([200])
  fold = Patch { ..flat.patches[0], b: 1, c: 2 }
  hole = Patch { ..fold, is_torn: true }
  word = word_between(1, 2)
  expect verdict_on(word, flat) == :legible
  expect verdict_on(word, Sheet(flat.points, flat.patches + [fold])) == :thick
  expect verdict_on(word, Sheet(flat.points, flat.patches + [hole])) == :torn
}

test "a word under many patches scores once" {
  expect score_of(strip([200, 200, 200, 200]), [word_between(1, 39)], four_squares).points() == 110
}

test "the share of the table rounds down, and one bare micron keeps it from 100" {
  dough = strip([200, 200, 200, 200])
  expect percent_covered(dough, four_squares) == 100
  expect percent_covered(dough, Box { ..four_squares, right: 4 * side + 1 }) == 99
  expect percent_covered(dough, Box { ..four_squares, right: 6 * side }) == 66
  expect percent_covered(strip([50, 50, 50, 50]), four_squares) == 0
}

test "a star is for half the words, two for all, and three for a covered table with no tears" {
  words = [word_between(2, 8), word_between(12, 18)]
  expect score_of(strip([400, 400, 200, 200]), words, four_squares).stars() == 0
  expect score_of(strip([200, 400, 200, 200]), words, four_squares).stars() == 1
  expect score_of(strip([200, 200, 200]), words, four_squares).stars() == 2
  expect score_of(strip([200, 200, 200, 200, 50]), words, four_squares).stars() == 2
  expect score_of(strip([200, 200, 200, 200]), words, four_squares).stars() == 3
}
