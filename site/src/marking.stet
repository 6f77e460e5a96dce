// The words are marked on the table one at a time, as if someone were reading them out.
import ./rules/game { tosses_per_game }
import ./session
import ./sound

pub var words_marked = 0

// A reload during the last toss opens on the score. No click has allowed sound yet, so the words
// are marked in silence. Nobody has watched the dough land, so the page scrolls to the score.
pub var is_score_from_reload = session.kept_at_load.tosses.size == tosses_per_game

pub live is_under_way =
  session.current.phase is :scored(result) and @words_marked < result.verdicts.size

pub fn reset() {
  @words_marked = 0
  @is_score_from_reload = false
}

task mark_words {
  run while session.current.phase is :scored(_)

  :scored(result) = session.current.phase else return
  for verdict in result.verdicts {
    await sleep(70ms)
    @words_marked += 1
    if verdict == :legible and not @is_score_from_reload {
      sound.chime(F64(@words_marked) / F64(result.verdicts.size))
    }
  }
}
