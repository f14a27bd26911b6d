import test_tabs { css }
import ./helpers { open_game }

with test_tabs

test "a year can be played from the keyboard" {
  set_time_limit(120s)
  tab = open_game()
  for key in ["w", "d", "d", "m", "g", "g", "shift+g", "f", "e"] { tab.press(key) }
  expect tab.texts(css("#band-north_tropic .holdings > span"))
    == ["1 dust", "1 mirror", "1 greenhouse"]
  expect tab.texts(css("#credits dd"))[0] == "{120 - 12 - 40 - 48 + 12 + 24}"

  tab.press("ctrl+z")
  expect tab.is_visible("Hibernia · Year 1 of 40")
  for _ in 0..7 { tab.press("s") }
  expect tab.texts(css("#band-name")) == ["South Cap"]
}

test "keys do nothing behind a dialog" {
  set_time_limit(120s)
  tab = open_game()
  tab.click("Help")
  tab.press("e")
  tab.press("escape")
  expect tab.is_visible("Hibernia · Year 1 of 40")
  tab.press("e")
  expect tab.is_visible("Hibernia · Year 2 of 40")
}
