// The page on a small touch screen.
import test_tabs { BrowserTab, becomes_true, css, wait }
import ./rules/plays { perfect_tosses }
import ./steps { blank_tab, keep_game, make_tosses, open_game, pixel }

with test_tabs

data Phone { tab: BrowserTab, width: F64, height: F64 }

const picture = css("canvas")

// The game opens with this many of Apple's perfect tosses made.
fn open_phone(width: Int, height: Int, made: Size = 0) -> Phone {
  tab = blank_tab()
  keep_game(tab, perfect_tosses(:apple)[..made])
  tab.add_touch_screen()
  tab.resize(width, height)
  tab.visit("/")
  Phone { tab, width: F64(width), height: F64(height) }
}

fn Phone.shows_all_of(self, target: Str) -> Bool {
  box = @tab.bounding_box(target)
  box.y >= 0.0 and box.y + box.height <= @height and box.x >= 0.0 and box.x + box.width <= @width
}

// These are places on the screen.
fn Phone.swipe(self, x: F64, from_y: F64, to_y: F64) {
  page = @tab.bounding_box(css("html"))
  @tab.finger_down(css("html"), x, from_y - page.y)
  @tab.finger_move(css("html"), x, to_y - page.y)
  @tab.finger_up()
}

// The finger stays near the right edge, until the target is near the middle of the screen.
fn Phone.swipe_to(self, target: Str) {
  for _ in 0..12 {
    if @shows_all_of(target) { return }
    box = @tab.bounding_box(target)
    distance = (box.y + (box.height - @height) / 2.0).clamp(-0.4 * @height, 0.4 * @height)

    // The browser waits for a finger to move this far before it scrolls.
    slop = if distance > 0.0 { 15.0 } else { -15.0 }
    @swipe(@width - 24.0, @height / 2.0, @height / 2.0 - distance - slop)
  }

  expect @shows_all_of(target)
}

fn Phone.toss_by_drag(self) {
  (x, y) = pixel(@tab, 500.0, 375.0)
  @tab.finger_down(picture, x, y)
  @tab.finger_move(picture, x + 20.0, y * 0.7)
  @tab.finger_up()
  expect @tab.is_visible("In the air…")
}

fn Phone.watch_the_words_marked(self) {
  expect becomes_true(4s, () => @tab.is_visible(css(".results")))
  expect @tab.is_focused(css(".results")) and @tab.is_disabled("Try again")
  while @tab.is_disabled("Try again") {
    expect @shows_all_of(picture)
    wait(500ms)
  }

  expect @shows_all_of(picture)
}

test "on a small phone, swipes reach every control, and the words are marked in view" {
  set_time_limit(240s)
  (width, height) = each((640, 360), (568, 320), (320, 568))
  phone = open_phone(width, height)
  tab = phone.tab
  for target in ["Start over", "Lift", "Grip side", css(".notebook")] {
    phone.swipe_to(picture)
    phone.swipe_to(target)
  }

  expect tab.is_visible("Toss 1 of 5")
  expect not tab.overflows_horizontally(css("html, header, section, .scene, .advice, .facts div"))

  make_tosses(tab, perfect_tosses(:apple)[..4])
  phone.swipe_to(picture)
  phone.toss_by_drag()
  phone.watch_the_words_marked()
  phone.swipe_to(css(".tally"))
  expect not tab.overflows_horizontally(css("html, header, section, .scene, .advice, .facts div"))
}

const finger_width = 44.0

// Only the picture can toss. At worst it's in the middle of the screen, and halves the room above
// and below it.
fn Phone.fits_with_room_to_scroll(self) -> Bool {
  box = @tab.bounding_box(picture)
  room = max(max(box.x, @width - box.x - box.width), (@height - box.height) / 2.0)
  box.height <= @height and box.x >= 0.0 and box.x + box.width <= @width and room >= finger_width
}

test "on any screen, the picture fits, keeps its shape and leaves room for a finger" {
  set_time_limit(240s)
  tab = open_phone(320, 568).tab

  // These include both sides of each size where the layout changes.
  sides = [320, 360, 430, 490, 568, 576, 577, 640, 641, 740, 832, 833, 932, 1247, 1248, 1920]
  var cramped = List<(Int, Int)>()
  for width in sides {
    for height in sides {
      if max(width, height) < 568 { continue }
      tab.resize(width, height)
      box = tab.bounding_box(picture)
      expect (box.width * 0.75 - box.height).abs() < 1.0 and box.width >= 240.0
      phone = Phone { tab, width: F64(width), height: F64(height) }
      if not phone.fits_with_room_to_scroll() { cramped.push((width, height)) }
    }
  }

  expect cramped == []
}

test "in every layout, a picture at the top or the bottom of the screen stays in view at the score" {
  set_time_limit(240s)
  (width, height) = each((568, 320), (320, 568), (640, 600), (667, 375), (932, 430), (1280, 400))
  is_at_top = each(true, false)
  phone = open_phone(width, height, made: 4)
  box = phone.tab.bounding_box(picture)
  distance = if is_at_top { box.y.floor() } else { (box.y + box.height - phone.height).ceil() }
  phone.tab.scroll_by(css("h1"), 0.0, distance)
  expect phone.shows_all_of(picture)
  phone.toss_by_drag()
  phone.watch_the_words_marked()
}

test "a swipe that misses the dough scrolls the page, and one on it doesn't" {
  set_time_limit(120s)
  (x, is_on_dough) = each((60.0, false), (500.0, true), (940.0, false))
  tab = open_phone(320, 568).tab
  top = tab.bounding_box(picture).y
  (across, down) = pixel(tab, x, 375.0)
  tab.finger_down(picture, across, down)
  tab.finger_move(picture, across, down - 80.0)
  tab.finger_up()
  expect tab.is_visible("In the air…") == is_on_dough
  expect (tab.bounding_box(picture).y == top) == is_on_dough
}

test "the page does go to the score if the picture is out of sight, or a reload lands the toss" {
  set_time_limit(120s)
  phone = open_phone(568, 320, made: each(4, 5))
  if phone.tab.is_visible(css("#toss")) {
    phone.tab.click(css("#toss"))
    phone.tab.scroll_by(css("#toss"), 0.0, 2000.0)
    wait(4s)
  }

  expect phone.tab.is_focused(css(".results")) and phone.shows_all_of(css(".total"))
}

test "a phone shows the picture and the Toss button at once" {
  set_time_limit(120s)
  tab = open_game()
  tab.resize(390, 844)
  button = tab.bounding_box("Toss")
  expect not tab.overflows_horizontally(css("html"))
  expect button.y + button.height - tab.bounding_box(css("canvas")).y < 700.0
}
