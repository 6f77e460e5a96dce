import test_tabs { BrowserTab, css, wait }
import vectors { vec2 }
import ./rules/flaws { BareSpot }
import ./rules/plays { disc, opening_then, perfect_tosses, played, still, tearing_tosses, toss_of }
import ./rules/recipe { Recipe }
import ./rules/toss { Toss }
import ./steps { make_tosses, open_game, set_sliders }

test "she points to the thickest part" {
  patches = disc.patches.map(patch => {
    is_lump = (patch.shape(disc.points).middle() - vec2(-130.0, -130.0)).length() < 30.0
    sheet.Patch { ..patch, volume: if is_lump { 2 * patch.volume } else { patch.volume } }
  })

  said = next_move(Sheet(disc.points, patches), Recipe.apple.table_top())
  expect said == "It's thickest on the far left. Grip it there and spin."
}

test "she warns of dough that's about to tear, and of the last toss" {
  said = advice_on(played(:apple, tearing_tosses()[..4]), true)
  expect said.starts_with("That tear is there for good. Gently!")
  expect said.ends_with("This toss lands on the table.")
}

test "once it's thin enough, she turns to the corners" {
  expect advice_on(played(:apple, perfect_tosses(:apple)[..4]), false).contains("a bare corner")
}

test "she counts the lost words by their reasons" {
  result = Score {
    verdicts: [:thick, :legible, :bare, :thick],
    percent_covered: 70,
    is_whole: true,
  }

  expect review(result) == "You lost 2 words to thick dough, and 1 word to bare cloth."
}

test "with two stars, she mentions only the kind of flaw that's there" {
  expect advice_on(played(:apple, opening_then(toss_of(50, 23, 5, 45))), false)
    == "You lost the third star to bare cloth at the far right, near left and near right."
  expect advice_on(played(:apple, opening_then(toss_of(50, 55, 100, 45))), true)
    == "You lost the third star to one hole."
}

test "she gives both kinds when there are both" {
  found = Flaws {
    holes: List.filled(3, sheet.Patch { a: 0, b: 1, c: 2, volume: 1, is_torn: true }),
    bare: [BareSpot { quarter: :far_left, at: geometry.Point { x: -1, y: -1 } }],
  }

  expect blame(found) == "to 3 holes, and to bare cloth at the far left"
}

test "Oma mentions a tear after the toss that made it, and not after the next" with test_tabs {
  set_time_limit(120s)
  tab = open_game()
  make_tosses(tab, List.filled(2, toss_of(100, 100, 100, 90)))
  expect tab.has_text(css(".advice"), "That tear is there for good.")
  make_tosses(tab, [still])
  expect not tab.has_text(css(".advice"), "That tear is there for good.")
}

fn advice(tab: BrowserTab) -> Text { tab.texts(css(".advice [role=status]"))[0] }

// Makes the toss, and returns each thing that she says while it's in the air.
fn calls_during(tab: BrowserTab, toss: Toss) -> List<Text> {
  set_sliders(tab, toss)
  tab.click(css("#toss"))
  var calls = List<Text>()
  while tab.is_visible("In the air…") {
    if calls.last() != advice(tab) { calls.push(advice(tab)) }
    wait(250ms)
  }

  calls
}

test "she warns before a tear, cries out as it comes, and is calm at the next toss" with test_tabs {
  set_time_limit(120s)
  hard = toss_of(40, 85, 0, 90)
  tab = open_game()
  make_tosses(tab, List.filled(3, hard))
  expect advice(tab) == "It's thickest on the near side. Grip it there and spin, but softly."
  expect calls_during(tab, hard) == ["Hopp!", "Ach! It's tearing!"]
  expect advice(tab)
    == "That tear is there for good. Gently! It's close to tearing in the middle. "
      + "This toss lands on the table."
  expect calls_during(tab, still) == ["Hopp!"]
}
