import widgets/dialog
import widgets/tooltips
import ./advice { advice_on }
import ./controls { Controls }
import ./dragging
import ./flying
import ./forecast
import ./gauge { Gauge }
import ./handover
import ./header { Header }
import ./notebook { Notebook }
import ./play
import ./results { Results }
import ./rules/game { Game }
import ./rules/replay
import ./rules/sheet { Sheet }
import ./saved_bests
import ./session
import ./sound
import ./stage { Stage }
import ./tab_game

// Nothing else starts a new game, and one that's half played goes only if the player agrees.
claim never uses session.restart except [header.start_over, results.play_again, notebook.play_from]

claim before session.restart(_, _) {
  session.is_half_played returned false or dialog.confirm returned true
}

// Once a game has begun, only the button or the end of a drag uses up a toss, and only its flight
// stretches the dough.
claim never uses session.throw except [controls.TossButton, play.finish_drag]
claim never uses session.step except [flying.fly]

// Not even session.stet may toss, step or roll out dough by another way.
claim never uses Game.toss except [session.throw, replay.game_after]
claim never uses Game.step except [session.step, replay.game_after]
claim never uses Game.new except [replay.game_after]
claim never uses replay.game_after except [session.restart, session.first_game]
claim never uses Sheet.new except [Game.new, Game.step, forecast.follow_aim]

// A best is saved only for a finished game, and all else that's saved is Mute and the tab's game.
claim never uses saved_bests.record except [play.finish_game]

claim never uses Storage.set except [
  saved_bests.record,
  sound.toggle,
  tab_game.write_text,
  handover.write_note,
  handover.take_note,
  handover.name_tab,
  handover.throw_out_old_notes,
]

claim never uses tab_game.write_text except [tab_game.save, tab_game.catch_up]
claim never uses tab_game.save except [play.start, play.toss_dough, play.finish_game]

view Page() {
  // The first game is made only as the page loads. A claim at the top level can't name a var.
  claim never uses session.first_game except [session.current]
  claim never uses tab_game.take_over except [session.kept_at_load]

  <main class="light" hidden={tab_game.is_outdated} on.keydown.escape={dragging.cancel()}>
    <Header/>
    <div class="scene">
      <Stage/>
      <p class="advice">
        <b>"Oma"</b><span role="status">{advice_on(session.current, session.has_just_torn)}</span>
      </p>
    </div>
    <div class="panel">
      if session.current.phase is :scored(result) {
        <Results recipe={session.current.recipe} result={result}/>
      } else {
        <Controls/>
      }
      <Gauge/>
      <Notebook/>
    </div>
    <dialog.ConfirmDialog/>
    <tooltips.Tooltips/>
  </main>
}
