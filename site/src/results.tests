import test_tabs { BrowserTab, TestColor, becomes_true, css, wait }
import ./rules/plays {
  final_score, opening_then, perfect_tosses, played, still, tearing_tosses, toss_of,
}
import ./rules/reading { Verdict }
import ./steps { color_at, make_tosses, open_game, outcomes, shows_cloth }

with test_tabs

// Returns colors from a row of the picture that's about as long as a short word.
fn colors_from(tab: BrowserTab, x: F64, y: F64) -> List<TestColor> {
  List.filled_by(16, i => color_at(tab, x + 4.0 * F64(i), y))
}

fn is_ink(color: TestColor) -> Bool { color.r < 110 }

fn is_hole_tag(color: TestColor) -> Bool { color.r > color.g + 100 }

test "a perfect sheet scores every word and the whole table" {
  set_time_limit(120s)
  tab = open_game()
  make_tosses(tab, perfect_tosses(:apple))
  expect tab.texts(css(".tally dt"))
    == ["27 of 27 words read", "100% of the table covered", "Score"]
  expect tab.texts(css(".tally dd")) == ["270", "100", "370"]
  expect tab.name_of(css(".verdict .stars")) == "3 of 3 stars"
  expect tab.count(css(".reading del")) == 0
  for (x, y) in [(90.0, 125.0), (910.0, 125.0), (570.0, 365.0), (70.0, 640.0), (930.0, 640.0)] {
    expect not shows_cloth(tab, x, y)
  }
}

fn is_bare_tag(color: TestColor) -> Bool { (color.r, color.g, color.b) == (39, 87, 138) }

// The tests of the layout say where each tag goes. This is beside its letters.
fn tags_shown(tab: BrowserTab) -> Text {
  places = [(934.0, 62.0), (66.0, 700.0), (934.0, 700.0), (848.0, 63.0)]
  places
    .map(((x, y)) => {
      color = color_at(tab, x - 52.0, y)
      if is_bare_tag(color) { "bare" } else if is_hole_tag(color) { "hole" } else { "-" }
    })
    .join(" ")
}

test "what cost the third star is tagged, with the thickness colors on or off" {
  set_time_limit(240s)
  (last, points, tags, weight) = each(
    (toss_of(50, 23, 5, 45), "369", "bare bare bare -", "330 g"),
    (toss_of(50, 55, 100, 45), "370", "- - - hole", "330 g, 2 g of it torn"),
    (toss_of(50, 30, 5, 45), "370", "- - - -", "330 g"),
  )

  tab = open_game()
  make_tosses(tab, opening_then(last))
  expect tab.texts(css(".total dd, .weight dd")) == [points, weight]
  expect tags_shown(tab) == tags
  tab.click("Color the dough by thickness")
  expect tags_shown(tab) == tags
}

test "a hole shows the cloth, and costs the words that it touches" {
  set_time_limit(120s)
  tab = open_game()
  make_tosses(tab, tearing_tosses())
  expect shows_cloth(tab, 610.0, 365.0) and not shows_cloth(tab, 250.0, 365.0)
  lost = tab.texts(css(".reading del")).join(" ")
  expect lost == "tart apples, cinnamon and buttered crumbs, walnuts. Lift the"
  expect tab.texts(css(".tally dd")) == ["180", "89", "269"]
  expect tab.count(css(".verdict .earned")) == 1
  expect tab.is_visible("You lost 9 words to holes.")

  // On the table, "with" is inked in, and "crumbs" has a tag.
  wait(3s)
  expect colors_from(tab, 150.0, 329.0).any(is_ink)
  expect not colors_from(tab, 150.0, 355.0).any(is_hole_tag)
  expect colors_from(tab, 575.0, 433.0).any(is_hole_tag)
}

test "the recipe under the score gives each lost word's cause, large enough for a phone" {
  set_time_limit(120s)
  tab = open_game()
  tab.resize(320, 700)
  tosses = List.filled(2, toss_of(100, 100, 100, 90)) + List.filled(3, still)
  make_tosses(tab, tosses)
  verdicts = final_score(played(:apple, tosses)).verdicts
  for (verdict, cause) in [
    (Verdict.torn, "hole"),
    (Verdict.bare, "bare"),
    (Verdict.thick, "thick"),
  ] {
    var expected = List<Text>()
    for i, word in Recipe.apple.words() {
      if verdicts[i] == verdict { expected.push("{word.text} {cause}") }
    }

    expect not expected.is_empty()
    expect tab.texts(css(".reading .lost")).filter(lost => lost.ends_with(" {cause}")) == expected
  }

  expect tab.count(css(".reading small")) == verdicts.count(verdict => verdict != :legible)
  expect tab.bounding_boxes(css(".reading small")).all(box => box.height >= 13.0)
}

// Returns the score's heading, its points, the highlighted button and what Oma says.
fn summary(tab: BrowserTab) -> List<Text> {
  parts = [".verdict h2", ".total dd", ".results button.primary", ".advice [role=status]"]
  parts.flat_map(part => tab.texts(css(part)))
}

test "a ruined sheet is dumplings, and Oma counts the words lost in each way" {
  set_time_limit(120s)
  tab = open_game()
  make_tosses(tab, List.filled(2, toss_of(100, 100, 100, 90)) + List.filled(3, still))
  expect outcomes(tab) == ["1 patch torn", "153 patches torn", "0.132 mm", "0.132 mm", "0.132 mm"]
  expect tab.texts(css(".tally dt")) == ["4 of 27 words read", "81% of the table covered", "Score"]
  expect summary(tab) == [
    "Dumplings, perhaps",
    "121",
    "Try again",
    "You lost 15 words to thick dough, 7 words to holes, and 1 word to bare cloth.",
  ]
}

test "two stars highlight Try again, and Oma names all four bare quarters" {
  set_time_limit(120s)
  tab = open_game()
  make_tosses(tab, List.filled(3, toss_of(40, 85, 0, 90)))
  make_tosses(tab, [toss_of(40, 50, 0, 90), toss_of(40, 25, 0, 90)])
  expect summary(tab) == [
    "Every word!",
    "369",
    "Try again",
    "You lost the third star to bare cloth at the far left, far right, near left and near right.",
  ]
}

test "three stars highlight Next recipe, and leave Oma speechless" {
  set_time_limit(120s)
  tab = open_game()
  make_tosses(tab, perfect_tosses(:apple))
  expect summary(tab) == [
    "Oma is speechless",
    "370",
    "Next recipe",
    "You could read a love letter through that. Fetch the butter!",
  ]
}

test "dough that was never stretched scores only what it covers, and can be tried again" {
  set_time_limit(120s)
  tab = open_game()
  make_tosses(tab, List.filled(5, still))

  // A disc of radius 27 cm covers a quarter of a table that's 120 by 76.
  expect tab.texts(css(".tally dd")) == ["0", "25", "25"]

  // None of "cinnamon" shows through.
  expect colors_from(tab, 470.0, 329.0).all(color => color.r > 225)

  // One press too many doesn't wipe the score.
  tab.press("enter")
  expect tab.is_visible("Dumplings, perhaps")
  tab.click("Try again")
  expect tab.is_visible("Toss 1 of 5") and tab.is_focused("Toss")
}

test "a short recipe is marked afresh after a long one" {
  set_time_limit(180s)
  tab = open_game()
  tab.click(css("#recipe-cherry"))
  for count in [38, 27] {
    make_tosses(tab, List.filled(5, still))
    wait(3s)
    expect tab.is_visible("0 of {count} words read")
    tab.click("Next recipe")
  }
}

test "an impatient click on the Toss button doesn't wipe the score that takes its place" {
  set_time_limit(120s)
  tab = open_game()
  make_tosses(tab, List.filled(4, still))
  tab.click(css("#toss"))
  tab.point_at(css("#toss"), 60.0, 20.0)
  expect becomes_true(4s, () => tab.is_visible(css(".results")))
  tab.pointer_down()
  tab.pointer_up()
  expect tab.is_visible(css(".results"))
}

test "for its first second, no click anywhere on the score ends the game" {
  set_time_limit(240s)
  (width, height) = each((1280, 800), (390, 844))
  tab = open_game()
  tab.resize(width, height)
  make_tosses(tab, List.filled(4, still))
  tab.click(css("#toss"))
  score = css(".results")
  expect becomes_true(4s, () => tab.is_visible(score))
  for _ in 0..3 {
    panel = tab.bounding_box(score)
    for box in tab.bounding_boxes(css(".results > *, .results button")) {
      tab.point_at(score, box.x + box.width / 2.0 - panel.x, box.y + box.height / 2.0 - panel.y)
      tab.pointer_down()
      tab.pointer_up()
      expect tab.is_visible(score)
    }

    wait(500ms)
  }
}
