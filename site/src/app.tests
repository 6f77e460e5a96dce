import test_tabs { css }
import ./rules/plays { toss_of }
import ./steps { blank_tab, make_tosses, open_game, outcomes, progress, shows_cloth }

with test_tabs

const middling = toss_of(50, 50, 0, 90)

test "dough hides the middle of the cloth, and a toss spreads it further" {
  set_time_limit(120s)
  tab = open_game()
  expect not shows_cloth(tab, 500.0, 375.0) and shows_cloth(tab, 670.0, 375.0)
  make_tosses(tab, [middling])
  expect not shows_cloth(tab, 670.0, 375.0) and shows_cloth(tab, 210.0, 375.0)
}

test "nothing spills sideways at any width, while aiming or with the score" {
  set_time_limit(240s)
  tab = open_game()
  make_tosses(tab, List.filled(each(0, 5), middling))
  widths = List.filled_by(25, i => 320 + 2 * i * i)
  too_narrow = widths.filter(width => {
    [360, 1000].any(height => {
      tab.resize(width, height)
      tab.overflows_horizontally(css("html, header, section"))
    })
  })

  expect too_narrow == []
}

// These texts are in players' browsers, so they have to go on being read just as they're spelled.
test "saved bests, Mute and a half-played game still open" {
  set_time_limit(120s)
  toss = `{"lift":100,"spin":63,"grip":{"reach":36,"bearing":70}}`
  tab = blank_tab()
  tab.store(:local, "bests", `{"by_recipe":{"cherry":{"points":325,"stars":1}}}`)
  tab.store(:local, "muted", "true")
  tab.store(:session, "game", `{"recipe":"cheese","tosses":[` + toss + `],"followed":[]}`)
  tab.visit("/")
  expect progress(tab) == "Cheese, Toss 2 of 5" and outcomes(tab) == ["0.384 mm"]
  expect tab.count(css("#recipe-cherry .earned")) == 1 and tab.is_visible("Unmute")
}

test "random clicking and typing never breaks the page" {
  set_time_limit(240s)
  open_game().run_random_steps(30)
}
