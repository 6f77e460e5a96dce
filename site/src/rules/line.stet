// What the notebook says of a toss that has landed.
import json { Json }
import ./sheet { WholeThickness }
import ./toss { Toss }

pub type TornCount = Int where it >= 1

// A toss that tore nothing has the least thickness that any whole patch had, from throw to landing.
// There's none to give if the sheet was already all holes.
pub type Outcome = tore(TornCount) | thinnest(WholeThickness) | nothing_whole
Outcome is Json

pub data Line { toss: Toss, outcome: Outcome }
Line is Json

pub fn Line.new(toss: Toss, tears: Int, thinnest: WholeThickness?) -> Line {
  require tears >= 0
  claim result.toss == toss and result.tears() == tears
  claim every microns: WholeThickness {
    (result.outcome == :thinnest(microns)) == (tears == 0 and thinnest == microns)
  }

  if tears > 0 { return Line { toss, outcome: :tore(tears) } }
  Line {
    toss,
    outcome: if thinnest is some(microns) { :thinnest(microns) } else { :nothing_whole },
  }
}

pub fn Line.tears(self) -> Int {
  if @outcome is :tore(count) { count } else { 0 }
}

pub fn tears_in(lines: [Line]) -> Int { lines.sum(line => line.tears()) }

pub fn tosses_in(lines: [Line]) -> List<Toss> { lines.map(line => line.toss) }
