import test_tabs { css }
import ./helpers { first_years }
import ./page_helpers { census, open_game }

with test_tabs

test "years pass, outlast a reload, and can be taken back" {
  set_time_limit(120s)
  tab = open_game()
  for _ in 0..3 { tab.click("End year") }
  tab.reload()
  expect tab.is_visible("Hibernia · Year 4 of 40")
  tab.click("Undo")
  tab.click("Back a year")
  expect tab.is_visible("Hibernia · Year 2 of 40")
}

test "going back a year can be undone, even after a reload" {
  set_time_limit(120s)
  tab = open_game(plan: first_years(:hibernia, 12))
  tab.press("m")
  tab.click("Back a year")
  expect tab.texts(css("#year")) == ["Hibernia · Year 12 of 40"]
  tab.reload()
  tab.click("Undo")
  expect tab.texts(css("#year")) == ["Hibernia · Year 13 of 40"]
  expect tab.texts(css("#mirror .count")) == ["1/6"]
}

test "random clicks never break the page or lose a colonist" {
  set_time_limit(240s)
  tab = open_game(plan: first_years(:hibernia, 12))
  for _ in 0..4 {
    tab.run_random_steps(10)
    [awake, "awake", "+", asleep, "asleep", "=", all] =
      census(tab).words().list() else panic("no census")
    expect (awake.to_int() else 0) + (asleep.to_int() else 0) == all.to_int()
  }
}
