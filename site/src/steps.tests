// What a player does and sees, for the page tests.
import json
import test_tabs { BrowserTab, TestColor, css, open_blank_tab, wait }
import ./rules/best_game { BestGame, FinishedGame }
import ./rules/kept_game { KeptGame }
import ./rules/plays { played }
import ./rules/recipe { Recipe }
import ./rules/toss { Toss }

// A wait runs every frame, and each frame of a flight paints the whole picture, so fewer are far
// quicker. A flight moves on by at most 250 ms in a frame, so under four it would fall behind.
pub const frame_rate = 4

// This is for a test that sets the tab up before it visits the game.
pub fn blank_tab() -> BrowserTab {
  tab = open_blank_tab()
  tab.set_frame_rate(frame_rate)
  tab
}

pub fn open_game() -> BrowserTab {
  tab = blank_tab()
  tab.visit("/")
  tab
}

pub fn set_sliders(tab: BrowserTab, toss: Toss) {
  tab.type("Lift", "{toss.lift}")
  tab.type("Spin", "{toss.spin}")
  tab.type("Grip off center", "{toss.grip.reach}")
  tab.type("Grip side", "{toss.grip.bearing}")
}

pub fn sliders(tab: BrowserTab) -> List<Text> { tab.texts(css(".slider .number")) }

pub fn aim(tab: BrowserTab) -> Text {
  ["Lift", "Spin", "Grip off center", "Grip side"].map(label => tab.value(label)).join(" ")
}

// Returns the chosen recipe and the toss's number, as in "Apple, Toss 1 of 5".
pub fn progress(tab: BrowserTab) -> Text {
  tab.texts(css(`.recipes [aria-pressed="true"], .toss-count h2`)).join(", ")
}

pub fn tosses_made(tab: BrowserTab) -> Int { tab.count(css(".ball.used")) }

// Returns the gauge's figure that has this label.
pub fn figure(tab: BrowserTab, label: Str) -> Text {
  place = tab.texts(css(".facts dt")).find(label) else panic("the gauge has no such figure")
  tab.texts(css(".facts dd"))[place]
}

pub fn weight_and_tears(tab: BrowserTab) -> List<Text> {
  [figure(tab, "Dough"), figure(tab, "Torn patches")]
}

// This leaves the sliders as they are.
pub fn toss_as_aimed(tab: BrowserTab) {
  tab.click(css("#toss"))
  wait(4s)
}

pub fn make_tosses(tab: BrowserTab, tosses: [Toss]) {
  for toss in tosses {
    set_sliders(tab, toss)
    toss_as_aimed(tab)
  }
}

// This is far quicker than making the tosses on the page.
pub fn save_best_game(tab: BrowserTab, recipe: Recipe, tosses: [Toss], is_heard: Bool = true) {
  var best = BestGame()
  _ = best.offer(FinishedGame.of(played(recipe, tosses)) else panic("the game isn't over"))
  tab.store(:local, "best-game-{recipe.name}", json.encode(best), is_heard: is_heard)
}

// The page that loads next has an Apple game with these tosses made.
pub fn keep_game(tab: BrowserTab, tosses: [Toss]) {
  tab.store(:session, "game", json.encode(KeptGame { recipe: :apple, tosses, followed: [] }))
}

// These two read whichever game the notebook is showing.
pub fn lines(tab: BrowserTab) -> List<Text> {
  cells = tab.texts(css(".notebook td:nth-child(-n + 6)"))
  cells.chunks(6).map(line => line.join(" "))
}

pub fn outcomes(tab: BrowserTab) -> List<Text> { tab.texts(css(".notebook td:nth-child(6)")) }

// Turns the notebook to the best game, and returns its points and stars.
pub fn best_score(tab: BrowserTab) -> Text {
  tab.click("Best game")
  if tab.has_text(css(".notebook"), "has no best game yet") { return "none" }
  "{tab.texts(css(".best-score > span"))[0]}, {tab.name_of(css(".best-score .stars"))}"
}

pub fn points_and_stars(tab: BrowserTab) -> (Text, Int) {
  (tab.texts(css(".total dd"))[0], tab.count(css(".verdict .earned")))
}

// Converts from the picture's units, in which it's 1000 by 750, to pixels.
pub fn pixel(tab: BrowserTab, x: F64, y: F64) -> (F64, F64) {
  scale = tab.bounding_box(css("canvas")).width / 1000.0
  (x * scale, y * scale)
}

pub fn color_at(tab: BrowserTab, x: F64, y: F64) -> TestColor {
  (across, down) = pixel(tab, x, y)
  tab.color_at(css("canvas"), across, down)
}

// The cloth and its ink are blue, and nothing is when it's seen through dough.
pub fn shows_cloth(tab: BrowserTab, x: F64, y: F64) -> Bool {
  color = color_at(tab, x, y)
  color.b > color.r + 20
}
