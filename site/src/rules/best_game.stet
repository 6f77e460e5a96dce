// The finished game that a recipe keeps, and what it takes to replace it.
import json { Json }
import ./game { Game }
import ./line { Line }
import ./reading { Verdict }
import ./recipe { Recipe }
import ./score { Score, Stars, points_per_word }

pub type FiveLines = List<Line> where it.size == 5

pub data FinishedGame { lines: FiveLines, points: Size, stars: Stars }
FinishedGame is Json

pub fn FinishedGame.of(game: Game) -> FinishedGame? {
  claim if game.phase is :scored(score) {
    result is some(finished)
      and finished.lines == game.lines
      and (finished.points, finished.stars) == (score.points(), score.stars())
  } else {
    result is none
  }

  :scored(earned) = game.phase else return none
  FinishedGame { lines: game.lines, points: earned.points(), stars: earned.stars() }
}

pub type BestGame { pub readonly game: FinishedGame? = none }
  // A game that's kept is never lost, and gives way only to more stars, or as many and more points.
  claim every method {
    if old @game is some(was) {
      @game is some(now)
        and (now == was
          or now.stars > was.stars
          or (now.stars == was.stars and now.points > was.points))
    }
  }

pub BestGame is Json

pub fn BestGame.new() -> BestGame { BestGame {} }

// Returns whether the game became the best one.
pub fn BestGame.offer(edit self, finished: FinishedGame) -> Bool {
  claim result
    == if old @game is some(was) {
      if finished.stars == was.stars {
        finished.points > was.points
      } else {
        finished.stars > was.stars
      }
    } else {
      true
    }

  claim @game == if result { some(finished) } else { old @game }

  if @game is some(kept) and (finished.stars, finished.points) <= (kept.stars, kept.points) {
    return false
  }

  @game = finished
  true
}

// Returns none for a damaged save.
pub fn read_best_game(recipe: Recipe, text: Str) -> BestGame? {
  saved = try json.try_decode<BestGame>(text)
  if saved.game is some(game) and not game.has_possible_score(recipe) { none } else { saved }
}

// A score that no sheet could earn might never be beaten.
fn FinishedGame.has_possible_score(self, recipe: Recipe) -> Bool {
  words = recipe.words().size
  for legible in 0..=words {
    earned = Score {
      verdicts: List.filled_by(words, i => if i < legible {
        Verdict.legible
      } else {
        Verdict.bare
      }),
      percent_covered: @points - legible * points_per_word,
      is_whole: @lines.all(line => line.tears() == 0),
    }

    if 0 <= earned.percent_covered <= 100 and earned.stars() == @stars { return true }
  }

  false
}
