import test_tabs { BoundingBox, BrowserTab, css, wait }
import ./rules/plays { played, tearing_tosses }
import ./steps { figure, frame_rate, make_tosses, open_game, set_sliders }

with test_tabs

// The controls are found on the page, so one that's added later is tried too.
const controls = ":is(button, input, select, a, summary, canvas)"

fn click_at(tab: BrowserTab, x: F64, y: F64) {
  // A dialog makes the rest of the page inert, so the point is given from whichever is in front.
  front = css(if tab.is_visible(css("dialog")) { "dialog" } else { "html" })
  box = tab.bounding_box(front)
  tab.point_at(front, x - box.x, y - box.y)
  tab.pointer_down()
  tab.pointer_up()

  // A flight moves on, so that a copy from before this click is out of date by the next.
  wait(20ms)
}

fn click_middle(tab: BrowserTab, box: BoundingBox) {
  click_at(tab, box.x + box.width / 2.0, box.y + box.height / 2.0)
}

// If the control opens a dialog, this leaves it by each way but agreeing to start over.
fn try_control(tab: BrowserTab, control: BoundingBox) {
  click_middle(tab, control)
  inside = css("dialog {controls}")
  for i, label in tab.texts(inside) {
    if label == "Throw it away" { continue }
    click_middle(tab, tab.bounding_boxes(inside)[i])
    if not tab.is_visible(css("dialog")) { click_middle(tab, control) }
  }

  tab.press("escape")
  click_middle(tab, control)
  if tab.is_visible(css("dialog")) { click_at(tab, 2.0, 2.0) }
  if tab.is_visible(css("dialog")) { tab.press("escape") }
}

type Stage = aiming | flying | scored

// The tested claims in session.stet watch each event here, as they do in every page test.
test "no other control wipes a game or turns it back, at any stage" {
  set_time_limit(300s)
  stage = each(Stage.aiming, Stage.flying, Stage.scored)
  tosses = tearing_tosses()[..if stage == :aiming { 4 } else { 5 }]
  tab = open_game()
  tab.resize(1280, 900)
  make_tosses(tab, if stage == :flying { tosses[..4] } else { tosses })
  tab.set_frame_rate(50)
  if stage == :flying {
    set_sliders(tab, tosses[4])
    tab.click(css("#toss"))
  }

  // Once there's a score, the ways to start a new game don't ask first.
  starters = `.results button, .notebook td button, .recipes button, [aria-label="Start over"]`
  others = css("{controls}:not({if stage == :scored { starters } else { "#toss" }})")
  expect tab.count(others) >= 4
  for i in 0..tab.count(others) { try_control(tab, tab.bounding_boxes(others)[i]) }
  expect tab.is_visible("In the air…") == (stage == :flying)

  tab.set_frame_rate(frame_rate)
  wait(4s)
  expect tab.is_visible(if stage == :aiming { "Toss 5 of 5" } else { "You lost 9 words to holes." })
  expect figure(tab, "Torn patches") == "{played(:apple, tosses).dough.torn_count()}"
}
