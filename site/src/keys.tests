import test_tabs { css }
import ./page_helpers { credits, open_game, rations }

with test_tabs

test "a year can be played from the keyboard" {
  set_time_limit(120s)
  tab = open_game()
  for key in ["w", "d", "d", "m", "g", "g", "shift+g", "f", "e"] { tab.press(key) }
  expect tab.texts(css("#band-north_tropic .holdings > span"))
    == ["1 dust", "1 mirror", "1 greenhouse"]
  expect credits(tab) == "{120 - 12 - 40 - 48 + 12 + 24}"

  tab.press("ctrl+z")
  expect tab.is_visible("Hibernia · Year 1 of 40")
  for _ in 0..7 { tab.press("s") }
  expect tab.texts(css("#band-name")) == ["South Cap"]
}

test "keys do nothing behind a dialog" {
  set_time_limit(120s)
  tab = open_game()
  tab.click("Help")
  tab.press("e")
  tab.press("escape")
  expect tab.is_visible("Hibernia · Year 1 of 40")
  tab.press("e")
  expect tab.is_visible("Hibernia · Year 2 of 40")
}

test "keys throw the chosen band's switches, even while one has the focus, and Help lists them" {
  set_time_limit(120s)
  tab = open_game()
  tab.click("Keep dusted")
  tab.press("h")
  expect tab.is_checked("Keep dusted") and tab.is_checked("Hold at 12°")
  tab.press("k")
  expect not tab.is_checked("Keep dusted") and tab.is_checked("Hold at 12°")
  tab.press("ctrl+z")
  expect tab.is_checked("Keep dusted")
  tab.press("w")
  expect not tab.is_checked("Keep dusted") and not tab.is_checked("Hold at 12°")

  tab.click("Help")
  expect tab.texts(css(".briefing b")) == ["Keep dusted", "Hold at 12°"]
  tab.click("Keys")
  expect tab.is_visible("Keep dusted, on or off") and tab.is_visible("Hold at 12°, on or off")
}

test "R sells rations, but not behind a dialog, and Help explains it" {
  set_time_limit(120s)
  tab = open_game()
  tab.press("r")
  tab.click("Help")
  tab.press("r")
  expect tab.has_text(
    css(".briefing"),
    "sells 10 of them, or all that are left, at a fixed price of 1 credit each.",
  )
  tab.click("Keys")
  expect tab.is_visible("Sell rations")
  tab.press("escape")
  expect rations(tab) == "110"
}
