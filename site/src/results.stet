// What the draped sheet scored, and why.
import browser
import icons { Icon }
import ./drawing/cause { Cause, cause_of }
import ./marking
import ./play
import ./rules/recipe { Recipe }
import ./rules/score { Score, Stars, points_per_word }
import ./saved_bests
import ./session
import ./stage
import ./wording

fn play_again(recipe: Recipe) {
  // This asks for no confirmation, so it must only replace a game that's over.
  if session.is_half_played() { return }
  play.start(recipe)
  Window.focus("toss")
}

// Someone who has watched the dough land goes on to see the words marked, so the page stays put.
fn take_focus(score: HTMLElement) {
  score.focus(prevent_scroll: not marking.is_score_from_reload and stage.is_in_view())
}

pub view Results(recipe: Recipe, result: Score) {
  is_perfect = result.stars() == 3

  // The buttons appear where Toss was, so they'd catch a click that was meant for it.
  is_being_read = marking.is_under_way

  // The focus doesn't go to a button, where one more press of a key would wipe the result.
  <section class="results" aria-label="Your score" tabindex="-1" on.mount={take_focus(element)}>
    <div class="verdict">
      <h2>{wording.praise(result.stars())}</h2>
      <StarRow stars={result.stars()}/>
    </div>
    <div>
      <Tally result={result}/>
      <div class="record">
        <small class="muted">
          "Your best is {saved_bests.result_for(recipe).points}, out of {result.most_points()}."
        </small>
        <span role="status">
          if saved_bests.is_new_best_game { <b>"New best game"</b> }
        </span>
      </div>
    </div>
    <p class="reading">
      for i, word in recipe.words() key i {
        verdict = result.verdicts.get(i) else continue
        if cause_of(verdict) is some(cause) {
          <LostWord text={word.text} cause={cause}/>
        } else {
          {word.text}
        }
        " "
      }
    </p>
    <div class="row">
      <button
        class="big"
        class.primary={not is_perfect}
        disabled={is_being_read}
        on.click={play_again(recipe)}
      >
        "Try again"
      </button>
      <button
        class="big"
        class.primary={is_perfect}
        disabled={is_being_read}
        on.click={play_again(recipe.next())}
      >
        "Next recipe"
      </button>
    </div>
  </section>
}

// The cause is the word's tag on the table, which is too small to read on a phone.
view LostWord(text: Str, cause: Cause) {
  <span class="lost">
    <del>{text}</del>" "<small style.background-color={cause.color}>{cause.name}</small>
  </span>
}

view Tally(result: Score) {
  <dl class="tally">
    <div>
      <dt>"{result.words_read()} of {result.verdicts.size} words read"</dt>
      <dd>"{result.words_read() * points_per_word}"</dd>
    </div>
    <div>
      <dt>"{result.percent_covered}% of the table covered"</dt>
      <dd>"{result.percent_covered}"</dd>
    </div>
    <div class="total"><dt>"Score"</dt><dd>"{result.points()}"</dd></div>
  </dl>
}

pub view StarRow(stars: Stars) {
  <span class="stars" role="img" aria-label="{stars} of 3 stars">
    for star in 1..=3 {
      <span class.earned={star <= stars}><Icon name={icons.star}/></span>
    }
  </span>
}
