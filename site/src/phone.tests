// The page on a small touch screen.
import test_tabs { BoundingBox, BrowserTab, becomes_true, css, open_blank_tab, wait }
import ./rules/plays { perfect_tosses }
import ./steps { make_tosses, pixel }

with test_tabs

data Phone { tab: BrowserTab, width: F64, height: F64 }

const picture = css("canvas")

fn open_phone(width: Int, height: Int) -> Phone {
  tab = open_blank_tab()
  tab.add_touch_screen()
  tab.resize(width, height)
  tab.visit("/")
  tab.set_frame_rate(4)
  Phone { tab, width: F64(width), height: F64(height) }
}

fn Phone.shows_all_of(self, target: Str) -> Bool {
  box = @tab.bounding_box(target)
  box.y >= 0.0 and box.y + box.height <= @height and box.x >= 0.0 and box.x + box.width <= @width
}

// These are places on the screen.
fn Phone.swipe(self, x: F64, from_y: F64, to_y: F64) {
  page = @tab.bounding_box(css("html"))
  @tab.finger_down(css("html"), x, from_y - page.y)
  @tab.finger_move(css("html"), x, to_y - page.y)
  @tab.finger_up()
}

// The finger stays near the right edge, until the target is near the middle of the screen.
fn Phone.swipe_to(self, target: Str) {
  for _ in 0..12 {
    if @shows_all_of(target) { return }
    box = @tab.bounding_box(target)
    distance = (box.y + (box.height - @height) / 2.0).clamp(-0.4 * @height, 0.4 * @height)

    // The browser waits for a finger to move this far before it scrolls.
    slop = if distance > 0.0 { 15.0 } else { -15.0 }
    @swipe(@width - 24.0, @height / 2.0, @height / 2.0 - distance - slop)
  }

  expect @shows_all_of(target)
}

fn Phone.toss_by_drag(self) {
  (x, y) = pixel(@tab, 500.0, 375.0)
  @tab.finger_down(picture, x, y)
  @tab.finger_move(picture, x + 20.0, y * 0.7)
  @tab.finger_up()
  expect @tab.is_visible("In the air…")
}

fn Phone.watch_the_words_marked(self) {
  expect becomes_true(4s, () => @tab.is_visible(css(".results")))
  expect @tab.is_focused(css(".results")) and @tab.is_disabled("Try again")
  while @tab.is_disabled("Try again") {
    expect @shows_all_of(picture)
    wait(500ms)
  }

  expect @shows_all_of(picture)
}

test "on a small phone, swipes reach every control, and the words are marked in view" {
  set_time_limit(240s)
  (width, height) = each((640, 360), (568, 320), (320, 568))
  phone = open_phone(width, height)
  tab = phone.tab
  for target in ["Start over", "Lift", "Grip side", css(".notebook")] {
    phone.swipe_to(picture)
    phone.swipe_to(target)
  }

  expect tab.is_visible("Toss 1 of 5")
  expect not tab.overflows_horizontally(css("html, header, section, .scene, .advice, .facts div"))

  make_tosses(tab, perfect_tosses(:apple)[..4])
  phone.swipe_to(picture)
  phone.toss_by_drag()
  phone.watch_the_words_marked()
  phone.swipe_to(css(".tally"))
  expect not tab.overflows_horizontally(css("html, header, section, .scene, .advice, .facts div"))
}
