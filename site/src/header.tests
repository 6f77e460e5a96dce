import test_tabs { BrowserTab, css, wait }
import ./rules/plays { perfect_tosses, still, toss_of }
import ./steps { make_tosses, open_game, progress, set_sliders }

with test_tabs

fn stars(tab: BrowserTab) -> List<Int> {
  Recipe.all.map(choice => tab.count(css("#recipe-{choice.name} .earned")))
}

test "changing the recipe in the middle of a game asks first" {
  set_time_limit(120s)
  tab = open_game()
  make_tosses(tab, [toss_of(0, 30, 0, 90)])
  tab.click(css("#recipe-cherry"))
  tab.click("Keep it")
  expect tab.is_visible("Toss 2 of 5") and tab.is_visible("120 × 76 cm")
  tab.click(css("#recipe-cherry"))
  tab.click("Throw it away")
  expect tab.is_visible("Toss 1 of 5") and tab.is_visible("124 × 86 cm") and tab.is_visible("360 g")
}

test "the chosen recipe's button does nothing, and the thickness colors last until a reload" {
  set_time_limit(120s)
  colors = "Color the dough by thickness"
  tab = open_game()
  tab.click(colors)
  make_tosses(tab, [toss_of(40, 45, 0, 90)])
  tab.click(css("#recipe-apple"))
  expect tab.count(css("dialog")) == 0 and progress(tab) == "Apple, Toss 2 of 5"
  tab.click(css("#recipe-cheese"))
  expect tab.has_text(css("dialog"), "Throw this sheet away?")
  tab.click("Throw it away")
  expect progress(tab) == "Cheese, Toss 1 of 5" and tab.is_checked(colors)
  tab.reload()
  expect progress(tab) == "Cheese, Toss 1 of 5" and not tab.is_checked(colors)
}

test "a recipe's best outlasts a reload and a worse game" {
  set_time_limit(180s)
  tab = open_game()
  tab.click(css("#recipe-cheese"))
  make_tosses(tab, perfect_tosses(:cheese))
  tab.reload()
  expect stars(tab) == [0, 3, 0]

  tab.click(css("#recipe-cheese"))
  make_tosses(tab, List.filled(5, still))
  expect stars(tab) == [0, 3, 0] and tab.is_visible("Your best is 380, out of 380.")
  tab.click("Next recipe")
  expect tab.attribute(css("#recipe-cherry"), "aria-pressed") == "true"
}

test "a result is saved under its own recipe, and Try again keeps to that recipe" {
  set_time_limit(180s)
  (name, points) = each(("apple", 25), ("cheese", 24), ("cherry", 21))
  tab = open_game()
  tab.click(css("#recipe-{name}"))
  make_tosses(tab, List.filled(5, still))
  wait(3s)
  tab.click("Try again")
  expect tab.attribute(css("#recipe-{name}"), "aria-pressed") == "true"
  expect tab.stored(:local, "bests")
    == `{"by_recipe":{"` + name + `":{"points":` + "{points}" + `,"stars":0}}}`
}

test "two tabs that finish together keep each other's bests" {
  set_time_limit(240s)
  (apple, cheese) = (open_game(), open_game())

  // The apple game will beat these points, but not the star.
  apple.store(:local, "bests", `{"by_recipe": {"apple": {"points": 20, "stars": 1}}}`)
  cheese.click(css("#recipe-cheese"))
  for tab in [apple, cheese] { set_sliders(tab, still) }
  for _ in 0..5 {
    for tab in [apple, cheese] { tab.click(css("#toss")) }
    wait(4s)
  }

  expect apple.stored(:local, "bests")
    == `{"by_recipe":{"apple":{"points":25,"stars":1},"cheese":{"points":24,"stars":0}}}`
  expect apple.is_visible("Your best is 25, out of 370.")
  expect cheese.is_visible("Your best is 24, out of 380.") and stars(cheese) == [1, 0, 0]
}

test "a damaged save is ignored" {
  set_time_limit(120s)
  tab = open_game()
  tab.store(:local, "bests", `{"by_recipe": {"apple": {"stars": 9}}}`)
  tab.reload()
  expect stars(tab) == [0, 0, 0]
}

test "one damaged best doesn't take the others with it" {
  set_time_limit(120s)
  tab = open_game()
  cheese = `"cheese":{"points":380,"stars":3}`
  tab.store(:local, "bests", `{"by_recipe":{"apple":{"stars":9},` + cheese + `}}`)
  make_tosses(tab, List.filled(5, still))
  expect tab.stored(:local, "bests")
    == `{"by_recipe":{` + cheese + `,"apple":{"points":25,"stars":0}}}`
}

test "the help button is on a narrow phone's screen" {
  set_time_limit(120s)
  tab = open_game()
  tab.resize(320, 568)
  button = tab.bounding_box("How to play")
  expect button.x + button.width <= 320.0
}
