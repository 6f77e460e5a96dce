import widgets/dialog
import widgets/tooltips
import ./advice { advice_on }
import ./controls { Controls }
import ./gauge { Gauge }
import ./header { Header }
import ./play
import ./results { Results }
import ./stage { Stage }

view Page() {
  <main class="light" on.keydown.escape={play.cancel_drag()}>
    <Header/>
    <div class="scene">
      <Stage/>
      <p class="advice">
        <b>"Oma"</b><span role="status">{advice_on(play.current, play.has_just_torn)}</span>
      </p>
    </div>
    <div class="panel">
      if play.current.phase is :scored(result) {
        <Results recipe={play.current.recipe} result={result}/>
      } else {
        <Controls/>
      }
      <Gauge/>
    </div>
    <dialog.ConfirmDialog/>
    <tooltips.Tooltips/>
  </main>
}
