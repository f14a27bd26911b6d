import test_tabs { css, open_tab, wait }
import ./helpers { first_years }
import ./page_helpers { census, open_game }

with test_tabs

test "years pass, outlast a reload, and can be taken back" {
  set_time_limit(120s)
  tab = open_game()
  for _ in 0..3 { tab.click("End year") }
  tab.reload()
  expect tab.is_visible("Hibernia · Year 4 of 40")
  tab.click("Undo")
  tab.click("Back a year")
  expect tab.is_visible("Hibernia · Year 2 of 40")
}

test "going back a year can be undone, even after a reload" {
  set_time_limit(120s)
  tab = open_game(plan: first_years(:hibernia, 12))
  tab.press("m")
  tab.click("Back a year")
  expect tab.texts(css("#year")) == ["Hibernia · Year 12 of 40"]
  tab.reload()
  tab.click("Undo")
  expect tab.texts(css("#year")) == ["Hibernia · Year 13 of 40"]
  expect tab.texts(css("#mirror .count")) == ["1/6"]
}

test "two tabs share one game, and can't both spend the same rations" {
  set_time_limit(120s)
  first = open_game()
  second = open_tab("/")
  second.set_frame_rate(2)
  first.type("Sleepers to wake", "100")
  second.type("Sleepers to wake", "100")
  first.click("Wake 100")
  wait(1s)

  // There are 120 rations, so the second tab drops its hundred, and offers up to the eight left.
  expect second.attribute("Sleepers to wake", "max") == "8"
  second.click("Wake 1")
  wait(1s)
  for tab in [first, second] { expect census(tab) == "113 awake + 187 asleep = 300" }
}

test "a saved game that's damaged or forged can't break the rules" {
  set_time_limit(120s)
  tab = open_game()
  forged = `{"world":"thule","orders":[{"wake":200},{"wake":-5},{"add":["farm","north_plains"]},{"wake":3}]}`
  for (saved, counted) in [
    ("\{oops", "12 awake + 288 asleep = 300"),
    (forged, "15 awake + 225 asleep = 240"),
  ] {
    tab.store(:local, "cold-planet.campaign", saved)
    tab.reload()
    expect census(tab) == counted
    expect tab.texts(css("#harvest dd"))[0] == "0"
  }
}

test "the game can be played when nothing can be saved" {
  set_time_limit(120s)
  tab = open_tab("/")
  tab.set_frame_rate(2)
  tab.set_storage_full(true)
  tab.click("Begin")
  tab.click("End year")
  tab.click("End year")
  expect tab.is_visible("Hibernia · Year 3 of 40")
}

test "random clicks never break the page or lose a colonist" {
  set_time_limit(240s)
  tab = open_game(plan: first_years(:hibernia, 12))
  for _ in 0..4 {
    tab.run_random_steps(10)
    [awake, "awake", "+", asleep, "asleep", "=", all] =
      census(tab).words().list() else panic("no census")
    expect (awake.to_int() else 0) + (asleep.to_int() else 0) == all.to_int()
  }
}
