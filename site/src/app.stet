import ./play
import ./stage { Stage }

view Page() {
  <main>
    <header><h1>"Toss the Strudel Dough"</h1></header>
    <Stage/>
    <button on.click={play.toss_dough()}>"Toss"</button>
  </main>
}
