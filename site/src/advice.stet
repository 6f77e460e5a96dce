// What Oma says, as she watches over the player's shoulder.
import ./rules/flaws { Flaws }
import ./rules/game { Game }
import ./rules/geometry { Box, Vector }
import ./rules/reading { Verdict }
import ./rules/score { Score, percent_covered }
import ./rules/sheet { Sheet, reading_limit, tear_limit }
import ./rules/survey { Survey, warning_limit }
import ./rules/toss { Grip }
import ./wording

const welcome = "Press on the dough to choose your grip. Drag up for lift and sideways for spin, "
  + "and let go. The dashes show how far it will spread."

pub fn advice_on(game: Game, has_just_torn: Bool) -> Text {
  match game.phase {
    :aiming if game.tosses_made == 0 => welcome
    :aiming => {
      tear = if has_just_torn { "That tear is there for good. " } else { "" }
      last = if game.is_last_toss_next() { " This toss lands on the table." } else { "" }
      "{tear}{next_move(game.dough, game.recipe.table_top())}{last}"
    }
    :flying(_) => if has_just_torn { "Ach! It's tearing!" } else { "Hopp!" }
    :scored(result) => review(result)
  }
}

fn next_move(dough: Sheet, table_top: Box) -> Text {
  measured = Survey(dough)
  (some(thinnest), some(thickest)) =
    (measured.thinnest, measured.thickest) else return "There's nothing left but holes."

  if thinnest.thickness < warning_limit {
    return "Gently! It's close to tearing {place_name(thinnest.place, dough)}."
  }

  if thickest.thickness >= reading_limit {
    // A hard toss can halve the thickness for a moment.
    manner = if thinnest.thickness < 2 * tear_limit { "spin, but softly" } else { "spin" }
    return "It's thickest {place_name(thickest.place, dough)}. Grip it there and {manner}."
  }

  covered = percent_covered(dough, table_top)
  if covered == 100 {
    return "It's thin enough, and it covers the table. Hardly touch it now."
  }

  "It's thin enough, and covers {covered}% of the table. "
    + "To reach a bare corner, grip toward it and lift."
}

fn place_name(place: Vector, dough: Sheet) -> Text {
  grip = Grip.nearest(place, dough)
  if grip.reach < 35 { "in the middle" } else { "on the {wording.side(grip.bearing)}" }
}

fn review(result: Score) -> Text {
  if result.stars() == 3 {
    return "You could read a love letter through that. Fetch the butter!"
  }

  if result.stars() == 2 { return "You lost the third star {blame(result.flaws)}." }

  reasons = [(Verdict.thick, "thick dough"), (Verdict.torn, "holes"), (Verdict.bare, "bare cloth")]
  var losses = List<Text>()
  for (verdict, reason) in reasons {
    lost = result.verdicts.count(other => other == verdict)
    if lost > 0 { losses.push("{lost.with_noun("word", "words")} to {reason}") }
  }

  last = losses.pop() else panic("under two stars, a word was lost")
  if losses.is_empty() { "You lost {last}." } else { "You lost {losses.join(", ")}, and {last}." }
}

fn blame(found: Flaws) -> Text {
  var reasons = List<Text>(), quarters = found.bare.map(spot => spot.quarter.label)
  if found.holes.size == 1 { reasons.push("to one hole") }
  if found.holes.size > 1 { reasons.push("to {found.holes.size} holes") }
  if quarters.pop() is some(last) {
    others = if quarters.is_empty() { "" } else { "{quarters.join(", ")} and " }
    reasons.push("to bare cloth at the {others}{last}")
  }

  reasons.join(", and ")
}
