// The notebook, which has a line for each toss that has landed.
import fields
import extra/data_table
import ./rules/line { Line, Outcome }
import ./session
import ./wording

// A line as it's printed.
data Entry { number: Int, lift: Text, spin: Text, reach: Text, side: Text, outcome: Text }
Entry is fields.Fields

fn Entry.new(number: Int, line: Line) -> Entry {
  grip = line.toss.grip
  Entry {
    number,
    lift: "{line.toss.lift}%",
    spin: "{line.toss.spin}%",
    reach: "{grip.reach}%",
    side: if grip.reach == 0 { "center" } else { "{grip.bearing}°" },
    outcome: wording.outcome(line.outcome),
  }
}

pub view Notebook() {
  live lines = session.current.lines

  <section class="notebook" aria-label="Notebook">
    <h2>"Notebook"</h2>
    <Lines label="This game" lines={@lines} empty="Each toss is noted here when it lands."/>
    <p class="sr-only" role="status">
      if @lines.last() is some(latest) { "Toss {@lines.size}: {wording.outcome(latest.outcome)}" }
    </p>
  </section>
}

view Lines(label: Str, lines: [Line], empty: Str) {
  live entries = List.filled_by(lines.size, i => Entry(i + 1, lines[i]))
  live columns = [
    data_table.column("number", "Toss", sortable: false),
    data_table.column("lift", "Lift", sortable: false, numeric: true),
    data_table.column("spin", "Spin", sortable: false, numeric: true),
    data_table.column("reach", "Off center", sortable: false, numeric: true),
    data_table.column("side", "Side", sortable: false, numeric: true),
    data_table.column("outcome", "Thinnest, or torn", sortable: false, numeric: true),
  ]
  live table = data_table.table(@entries, entry => "{entry.number}", @columns)

  if lines.is_empty() {
    <p class="muted">{empty}</p>
  } else {
    <data_table.Table table={@table} label={label} cards={false}/>
  }
}
