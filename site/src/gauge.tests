import test_tabs { BrowserTab, css }
import ./rules/plays { perfect_tosses, still, tearing_tosses, toss_of }
import ./steps { color_at, figure, make_tosses, open_game, sliders, weight_and_tears }

with test_tabs

const labels: List<Text> = ["Thickness", "Sheet", "Dough", "Torn patches", "Table"]

fn figures(tab: BrowserTab) -> List<Text> { labels.map(label => figure(tab, label)) }

// Returns whether each bar is in the readable zone.
fn readable_bars(tab: BrowserTab) -> List<Bool> {
  zone = tab.bounding_box(css(".readable"))
  tab.bounding_boxes(css(".bar")).map(bar => bar.overlaps(zone))
}

test "the gauge posts the limits, and follows the dough from thick to thin" {
  set_time_limit(120s)
  tab = open_game()
  expect tab.texts(css(".limit text")) == ["Tears", "under 0.10 mm", "Readable", "under 0.30 mm"]
  expect tab.texts(css(".facts dt")) == labels
  expect figures(tab) == ["0.95–1.44 mm", "54 × 54 cm", "330 g", "0", "120 × 76 cm"]
  expect readable_bars(tab) == List.filled(5, false)
  make_tosses(tab, perfect_tosses(:apple))
  expect figures(tab) == ["0.13–0.22 mm", "149 × 128 cm", "330 g", "0", "120 × 76 cm"]
  expect readable_bars(tab) == List.filled(6, true)
}

test "tears are counted, stay through the next toss, and take no dough away" {
  set_time_limit(120s)
  tab = open_game()
  make_tosses(tab, tearing_tosses()[..4])
  expect weight_and_tears(tab) == ["330 g, 12 g of it torn", "44"]
  make_tosses(tab, [still])
  expect weight_and_tears(tab) == ["330 g, 12 g of it torn", "44"]
}

test "the torn weight fits in the gauge, on two lines at most, and goes with a new game" {
  set_time_limit(120s)
  tab = open_game()
  tab.click(css("#recipe-cheese"))
  make_tosses(tab, [toss_of(100, 63, 36, 70), toss_of(100, 100, 82, 70)])
  expect figure(tab, "Dough") == "320 g, 11 g of it torn"
  for width in [320, 390, 1280, 1440] {
    tab.resize(width, 720)
    expect not tab.overflows_horizontally(css("html, .gauge, .weight dd"))
    line_height = tab.bounding_box(css(".facts dd", text: figure(tab, "Thickness"))).height
    expect tab.bounding_box(css(".weight dd")).height < 2.5 * line_height
  }

  tab.click("Start over")
  tab.click("Throw it away")
  expect figure(tab, "Dough") == "320 g" and sliders(tab)[3] == "center"
}

test "the map shows thick dough brown, and readable dough green" {
  set_time_limit(120s)
  tab = open_game()
  tab.click("Color the dough by thickness")
  thick = color_at(tab, 500.0, 375.0)
  expect thick.r > thick.g > thick.b
  make_tosses(tab, perfect_tosses(:apple))
  thin = color_at(tab, 500.0, 370.0)
  expect thin.g > thin.r + 30
  tab.click("Color the dough by thickness")
  plain = color_at(tab, 500.0, 370.0)
  expect plain.r > plain.g
}

test "dough that's close to tearing is named Fragile, and is violet on the gauge and the map" {
  set_time_limit(120s)
  tab = open_game()
  make_tosses(tab, tearing_tosses())
  tab.click("Color the dough by thickness")
  expect tab.texts(css(".fragile tspan")) == ["Fragile"]
  band = tab.bounding_box(css(".fragile rect"))
  is_above = tab.bounding_boxes(css(".bar")).map(bar => band.x <= bar.x < band.x + band.width)
  expect is_above[..4] == [true, true, true, false]
  expect tab.count(css(`.bar[fill^="hsl(262 "]`)) == 3
  expect tab.count(css(`.fragile [fill^="hsl(262 "]`)) == 1

  // This is the lip of the hole.
  lip = color_at(tab, 610.0, 200.0)
  expect lip.b > lip.r + 30 and lip.r > lip.g
}

test "even the thickest lump is on the gauge" {
  set_time_limit(120s)
  tab = open_game()
  tab.click(css("#recipe-cherry"))
  chart = tab.bounding_box(css(".gauge svg"))
  expect tab.bounding_boxes(css(".bar")).all(bar => bar.x + bar.width / 2.0 < chart.x + chart.width)
}
