import icons { Icon }
import ./advice { advice_on }
import ./controls { Controls }
import ./gauge { Gauge }
import ./play
import ./results { Results }
import ./stage { Stage }

view Page() {
  <main class="light" on.keydown.escape={play.cancel_drag()}>
    <Header/>
    <div class="scene">
      <Stage/>
      <p class="advice">
        <b>"Oma"</b><span role="status">{advice_on(play.current, play.has_just_torn)}</span>
      </p>
    </div>
    <div class="panel">
      if play.current.phase is :scored(result) { <Results result={result}/> } else { <Controls/> }
      <Gauge/>
    </div>
  </main>
}

view Header() {
  <header>
    <hgroup>
      <h1>"Toss the Strudel Dough"</h1>
      <p>"Five tosses to cover the table, thin enough to read through."</p>
    </hgroup>
    <div class="tools">
      <button class="ghost icon" aria-label="Start over" on.click={play.start(play.current.recipe)}>
        <Icon name={icons.rotate_ccw}/>
      </button>
    </div>
  </header>
}
