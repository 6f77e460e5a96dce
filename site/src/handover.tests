import test_tabs { BrowserTab, wait }
import ./steps { blank_tab, open_game, progress, toss_as_aimed }

with test_tabs

fn session_copy(tab: BrowserTab) -> List<(Text, Text?)> {
  tab.stored_keys(:session).map(key => (key, tab.stored(:session, key)))
}

// A test's tab can't go to another page. So it leaves by closing, and this brings it back.
fn open_with_session(entries: [(Text, Text?)]) -> BrowserTab {
  tab = blank_tab()
  for (key, text) in entries { tab.store(:session, key, text) }
  tab.visit("/")
  tab
}

test "a page that's given an old copy of the session storage has the newest game, and keeps it" {
  set_time_limit(120s)
  tab = open_game()
  toss_as_aimed(tab)
  old_copy = session_copy(tab)
  toss_as_aimed(tab)
  tab.close()

  later = open_with_session(old_copy)
  expect progress(later) == "Apple, Toss 3 of 5" and later.stored_keys(:local) == []
  later.reload()
  expect progress(later) == "Apple, Toss 3 of 5"
}

test "a duplicated tab plays on separately, though both leave and come back" {
  set_time_limit(120s)
  first = open_game()
  toss_as_aimed(first)
  first.reload()
  second = open_with_session(session_copy(first))
  toss_as_aimed(second)
  copies = [first, second].map(tab => session_copy(tab))
  for tab in [first, second] {
    wait(1s)
    tab.close()
  }

  expect copies.map(entries => progress(open_with_session(entries)))
    == ["Apple, Toss 2 of 5", "Apple, Toss 3 of 5"]
}

test "a note that's a day old or damaged is thrown out, and costs no game or setting" {
  set_time_limit(120s)
  tab = open_game()
  tab.click("Mute")
  toss_as_aimed(tab)
  entries = session_copy(tab)
  tab.close()
  other = open_game()
  other.store(:local, "{note_prefix}damaged", "\{")
  wait(23h)
  other.reload()
  expect other.stored_keys(:local).size == 2
  wait(2h)
  other.reload()
  expect other.stored_keys(:local) == ["muted"]
  expect progress(open_with_session(entries)) == "Apple, Toss 2 of 5"
}
