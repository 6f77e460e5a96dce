// The rules of the game, for the player.
import widgets/dialog
import ./rules/score { points_per_word }
import ./rules/sheet { reading_limit, tear_limit }
import ./wording { millimeters }

pub view Help(on.close) {
  <dialog.Dialog class="help" aria-label="How to toss" on.close={on.close()}>
    <h2 tabindex="-1" autofocus>"How to toss"</h2>
    <p>
      "Press on the dough to grip it there. Drag up for lift and sideways for spin, and let go. "
      "To call a toss off, drag back down. The sliders do all the same things."
    </p>
    <ul>
      <li><b>"Spin"</b>" thins the dough most where you hold it, so grip the thick parts."</li>
      <li><b>"Lift"</b>" from an off-center grip draws it out long, to reach the corners."</li>
      <li>"It stretches further in the air than it stays, and thin parts give way first."</li>
      <li>"A reload keeps your half-played game, as long as you stay in this tab."</li>
    </ul>
    <h2>"Oma's rules"</h2>
    <ul>
      <li>"You have five tosses, and the fifth lands on the table."</li>
      <li>"The amount of dough never changes, so wider means thinner."</li>
      <li>"Dough tears for good under {millimeters(tear_limit)} mm, even in mid-air."</li>
      <li>
        "A word scores {points_per_word} if all of it is under unbroken dough thinner than "
        "{millimeters(reading_limit)} mm. Each percent of the table that's covered scores 1."
      </li>
      <li>"The whole box round a word counts, even a corner with no letter in it."</li>
      <li>
        "Half the words earn a star, and all earn two. For three, also cover the table with no tears."
      </li>
    </ul>
    <h2>"The notebook"</h2>
    <ul>
      <li>
        "Each toss that lands gets a line, with how many patches it tore. If it tore none, the "
        "line says how thin the dough got, even in mid-air."
      </li>
      <li>"Each recipe keeps its "<b>"best game"</b>". More stars win, and then more points."</li>
      <li>
        <b>"Play from here"</b>", on a line of a finished game, starts a new game with the earlier "
        "tosses already made. The sliders hold each old toss in turn, ready for you to change."
      </li>
    </ul>
    <button class="primary big" on.click={on.close()}>"To the kitchen"</button>
  </dialog.Dialog>
}
