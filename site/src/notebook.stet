// The notebook, which has a line for each toss of this game, and of the recipe's best.
import fields
import extra/data_table
import widgets/tabs
import ./marking
import ./play
import ./results { StarRow }
import ./rules/recipe { Recipe }
import ./rules/game { tosses_per_game }
import ./rules/line { Line, tosses_in }
import ./rules/toss { Toss }
import ./saved_bests
import ./session
import ./wording

// A line as it's printed.
data Entry { number: Int, lift: Text, spin: Text, reach: Text, side: Text, outcome: Text }
Entry is fields.Fields

fn Entry.new(number: Int, line: Line) -> Entry {
  grip = line.toss.grip
  Entry {
    number,
    lift: "{line.toss.lift}%",
    spin: "{line.toss.spin}%",
    reach: "{grip.reach}%",
    side: if grip.reach == 0 { "center" } else { "{grip.bearing}°" },
    outcome: wording.outcome(line.outcome),
  }
}

table Leaf  | label: Str {
  this_game | "This game"
  best_game | "Best game"
}

var leaf = Leaf.this_game

// A toss turns to the leaf where its line will go.
task follow_toss {
  run while session.is_flying

  @leaf = :this_game
}

// The old game is passed in, since another tab may replace the best one while the player is asked.
action play_from(recipe: Recipe, old_tosses: List<Toss>, number: Int) {
  skip if running

  if not await play.may_start() { return }
  play.start(recipe, old_tosses: old_tosses, made: number - 1)
  @leaf = :this_game
  Window.scroll_into_view("stage")
  Window.focus("toss")
}

pub view Notebook() {
  live lines = session.current.lines
  live recipe = session.current.recipe

  <section class="notebook" aria-label="Notebook">
    <header>
      <h2>"Notebook"</h2>
      <tabs.Tabs
        id="leaf"
        aria-label="Game to show"
        items={Leaf.all}
        selected={@leaf}
        on.select={@leaf = value}
      >
        view label(choice) { {choice.label} }
      </tabs.Tabs>
    </header>
    <tabs.Panel id="leaf">
      match @leaf {
        :this_game => <ThisGame recipe={@recipe} lines={@lines}/>
        :best_game => <BestGame recipe={@recipe}/>
      }
    </tabs.Panel>
    <p class="sr-only" role="status">
      if @lines.last() is some(latest) { "Toss {@lines.size}: {wording.outcome(latest.outcome)}" }
    </p>
  </section>
}

view ThisGame(recipe: Recipe, lines: [Line]) {
  if lines.is_empty() {
    <p class="muted">"Each toss is noted here when it lands."</p>
  } else {
    <Lines label="This game" recipe={recipe} lines={lines}/>
  }
}

view BestGame(recipe: Recipe) {
  if saved_bests.game_for(recipe) is some(best) {
    <p class="best-score">
      <span>"{recipe.label}: {best.points.with_noun("point", "points")}"</span>
      <StarRow stars={best.stars}/>
    </p>
    <Lines label="Best game" recipe={recipe} lines={best.lines}/>
  } else {
    <p class="muted">"{recipe.label} has no best game yet. Finish one, and it's kept here."</p>
  }
}

view Lines(label: Str, recipe: Recipe, lines: [Line]) {
  live is_finished = lines.size == tosses_per_game
  live entries = List.filled_by(lines.size, i => Entry(i + 1, lines[i]))
  live columns = [
    data_table.column("number", "Toss", sortable: false),
    data_table.column("lift", "Lift", sortable: false, numeric: true),
    data_table.column("spin", "Spin", sortable: false, numeric: true),
    data_table.column("reach", "Off center", sortable: false, numeric: true),
    data_table.column("side", "Side", sortable: false, numeric: true),
    data_table.column("outcome", "Thinnest, or torn", sortable: false, numeric: true),
    data_table.Column {
      ..data_table.actions_column("Play on", width: 116),
      hidden: not @is_finished,
    },
  ]
  live table = data_table.table(@entries, entry => "{entry.number}", @columns)

  <data_table.Table table={@table} label={label} cards={false}>
    view cell(entry, field) {
      if field == "actions" {
        <button
          class="small"
          aria-label="Play from here, toss {entry.number}"
          disabled={marking.is_under_way}
          on.click={play_from(recipe, tosses_in(lines), entry.number)}
        >
          "Play from here"
        </button>
      } else {
        "{@table.cell_text(entry, field)}"
      }
    }
  </data_table.Table>
}
