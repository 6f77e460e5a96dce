// What the draped sheet scored, and why.
import icons { Icon }
import ./play
import ./rules/score { Score, Stars, points_per_word }
import ./wording

pub view Results(result: Score) {
  // The focus doesn't go to a button, where one more press of a key would wipe the result.
  <section class="results" aria-label="Your score" tabindex="-1" autofocus>
    <div class="verdict">
      <h2>{wording.praise(result.stars())}</h2>
      <StarRow stars={result.stars()}/>
    </div>
    <dl class="tally">
      <div>
        <dt>"{result.words_read()} of {result.verdicts.size} words read"</dt>
        <dd>"{result.words_read() * points_per_word}"</dd>
      </div>
      <div>
        <dt>"{result.percent_covered}% of the table covered"</dt><dd>"{result.percent_covered}"</dd>
      </div>
      <div class="total"><dt>"Score"</dt><dd>"{result.points()}"</dd></div>
    </dl>
    <p class="reading">
      for i, word in play.current.recipe.words() key i {
        if result.verdicts.get(i) == :legible {
          <span>{word.text}</span>
        } else {
          <del>{word.text}</del>
        }
        " "
      }
    </p>
    <div class="row">
      <button
        class="primary big"
        on.click={
          play.start(play.current.recipe)
          Window.focus("toss")
        }
      >
        "Try again"
      </button>
    </div>
  </section>
}

pub view StarRow(stars: Stars) {
  <span class="stars" role="img" aria-label="{stars} of 3 stars">
    for star in 1..=3 {
      <span class.earned={star <= stars}><Icon name={icons.star}/></span>
    }
  </span>
}
