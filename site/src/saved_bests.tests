import test_tabs { BrowserTab, css, wait }
import ./rules/plays { opening_then, perfect_tosses, still, tearing_tosses, toss_of }
import ./steps { best_score, lines, make_tosses, open_game, outcomes, save_best_game, set_sliders }

with test_tabs

fn stars(tab: BrowserTab) -> List<Int> {
  Recipe.all.map(choice => tab.count(css("#recipe-{choice.name} .earned")))
}

test "a recipe's best outlasts a reload and a worse game" {
  set_time_limit(180s)
  tab = open_game()
  tab.click(css("#recipe-cheese"))
  make_tosses(tab, perfect_tosses(:cheese))
  tab.reload()
  expect stars(tab) == [0, 3, 0]

  tab.click(css("#recipe-cheese"))
  make_tosses(tab, List.filled(5, still))
  expect stars(tab) == [0, 3, 0] and tab.is_visible("Your best is 380, out of 380.")
  tab.click("Next recipe")
  expect tab.attribute(css("#recipe-cherry"), "aria-pressed") == "true"
}

test "a result is saved under its own recipe, and Try again keeps to that recipe" {
  set_time_limit(180s)
  (name, points) = each(("apple", 25), ("cheese", 24), ("cherry", 21))
  tab = open_game()
  tab.click(css("#recipe-{name}"))
  make_tosses(tab, List.filled(5, still))
  wait(3s)
  tab.click("Try again")
  expect tab.attribute(css("#recipe-{name}"), "aria-pressed") == "true"
  expect tab.stored(:local, "bests")
    == `{"by_recipe":{"` + name + `":{"points":` + "{points}" + `,"stars":0}}}`
}

test "two tabs that finish together keep each other's bests" {
  set_time_limit(240s)
  (apple, cheese) = (open_game(), open_game())

  // The apple game will beat these points, but not the star.
  apple.store(:local, "bests", `{"by_recipe": {"apple": {"points": 20, "stars": 1}}}`)
  cheese.click(css("#recipe-cheese"))
  for tab in [apple, cheese] { set_sliders(tab, still) }
  for _ in 0..5 {
    for tab in [apple, cheese] { tab.click(css("#toss")) }
    wait(4s)
  }

  expect apple.stored(:local, "bests")
    == `{"by_recipe":{"apple":{"points":25,"stars":1},"cheese":{"points":24,"stars":0}}}`
  expect apple.is_visible("Your best is 25, out of 370.")
  expect cheese.is_visible("Your best is 24, out of 380.") and stars(cheese) == [1, 0, 0]
}

test "a damaged save is ignored" {
  set_time_limit(120s)
  tab = open_game()
  tab.store(:local, "bests", `{"by_recipe": {"apple": {"stars": 9}}}`)
  tab.reload()
  expect stars(tab) == [0, 0, 0]
}

test "one damaged best doesn't take the others with it" {
  set_time_limit(120s)
  tab = open_game()
  cheese = `"cheese":{"points":380,"stars":3}`
  tab.store(:local, "bests", `{"by_recipe":{"apple":{"stars":9},` + cheese + `}}`)
  make_tosses(tab, List.filled(5, still))
  expect tab.stored(:local, "bests")
    == `{"by_recipe":{` + cheese + `,"apple":{"points":25,"stars":0}}}`
}

test "the first finished game is the best, of its own recipe, and outlasts a reload" {
  set_time_limit(120s)
  tab = open_game()
  expect best_score(tab) == "none"
  make_tosses(tab, opening_then(toss_of(50, 23, 5, 45)))
  noted: List<Text> = [
    "1 80% 60% 45% 55° 0.408 mm",
    "2 100% 55% 85% 290° 0.276 mm",
    "3 45% 70% 80% 220° 0.194 mm",
    "4 70% 65% 55% 165° 0.134 mm",
    "5 50% 23% 5% 45° 0.131 mm",
  ]

  expect tab.attribute("This game", "aria-selected") == "true" and lines(tab) == noted
  expect tab.texts(css(".total dd")) == ["369"] and tab.is_visible("New best game")
  tab.reload()
  expect lines(tab) == []
  expect best_score(tab) == "Apple: 369 points, 2 of 3 stars" and lines(tab) == noted
  tab.click(css("#recipe-cheese"))
  expect best_score(tab) == "none" and lines(tab) == []
}

test "the best game and the best points may be different games" {
  set_time_limit(180s)
  tab = open_game()
  make_tosses(tab, List.filled(5, toss_of(80, 43, 40, 90)))
  expect best_score(tab) == "Apple: 226 points, 0 of 3 stars"
  tab.click("Start over")
  make_tosses(tab, List.filled(5, toss_of(20, 80, 40, 90)))
  expect tab.is_visible("New best game") and tab.is_visible("Your best is 226, out of 370.")
  expect best_score(tab) == "Apple: 205 points, 1 of 3 stars"

  tab.click("Start over")
  make_tosses(tab, List.filled(5, still))
  expect not tab.is_visible("New best game")
  expect best_score(tab) == "Apple: 205 points, 1 of 3 stars"
}

test "a tie keeps the older game, though another tab played it" {
  set_time_limit(240s)
  (first, second) = (open_game(), open_game())
  make_tosses(first, opening_then(toss_of(50, 55, 100, 45)))
  make_tosses(second, opening_then(toss_of(50, 55, 100, 270)))
  expect outcomes(first)[4] == "4 patches torn" and outcomes(second)[4] == "9 patches torn"
  expect first.is_visible("New best game") and not second.is_visible("New best game")
  for tab in [first, second] {
    expect tab.texts(css(".total dd")) == ["370"] and tab.count(css(".verdict .earned")) == 2
    tab.reload()
    expect best_score(tab) == "Apple: 370 points, 2 of 3 stars"
    expect outcomes(tab)[4] == "4 patches torn"
  }
}

test "a game is compared with one that's saved, even if this tab hasn't heard of it" {
  set_time_limit(120s)
  tab = open_game()
  save_best_game(tab, :apple, tearing_tosses(), is_heard: false)
  make_tosses(tab, List.filled(5, still))
  expect not tab.is_visible("New best game")
  expect best_score(tab) == "Apple: 269 points, 1 of 3 stars"
}

test "old bests stay, and a damaged game costs neither them nor another recipe's game" {
  set_time_limit(180s)
  tab = open_game()
  old_bests = `{"by_recipe":{"apple":{"points":370,"stars":3}}}`
  tab.store(:local, "bests", old_bests)
  save_best_game(tab, :cheese, List.filled(5, still))
  tab.reload()
  expect best_score(tab) == "none"
  make_tosses(tab, tearing_tosses())
  expect tab.is_visible("New best game") and tab.is_visible("Your best is 370, out of 370.")
  expect best_score(tab) == "Apple: 269 points, 1 of 3 stars"

  saved = tab.stored(:local, "best-game-apple") else panic("no game was saved")
  last = `,{"toss":{"lift":40,"spin":25,"grip":{"reach":0,"bearing":90}},"outcome":{"tore":1}}`
  for damaged in [saved.replace(last, ""), saved.replace(`"lift":40`, `"lift":101`), "\{"] {
    tab.store(:local, "best-game-apple", damaged)
    tab.reload()
    expect best_score(tab) == "none" and tab.count(css("#recipe-apple .earned")) == 3
    tab.click(css("#recipe-cheese"))
    expect best_score(tab) == "Cheese: 24 points, 0 of 3 stars"
    tab.click(css("#recipe-apple"))
  }

  make_tosses(tab, List.filled(5, still))
  expect tab.is_visible("New best game") and tab.is_visible("Your best is 370, out of 370.")
  expect tab.stored(:local, "bests") == old_bests
}

test "each recipe's game is kept in its own place" {
  set_time_limit(180s)
  (recipe, points) = each((Recipe.cheese, 24), (Recipe.cherry, 21))
  tab = open_game()
  tab.click(css("#recipe-{recipe.name}"))
  make_tosses(tab, List.filled(5, still))
  expect best_score(tab) == "{recipe.label}: {points} points, 0 of 3 stars"
  expect tab.stored_keys(:local).sorted() == ["best-game-{recipe.name}", "bests"]
}
