import test_tabs { BrowserTab, css }
import ./helpers { first_years }
import ./page_helpers { credits, open_game }

with test_tabs

fn switches(tab: BrowserTab) -> (Bool, Bool) {
  (tab.is_checked("Keep dusted"), tab.is_checked("Hold at 12°"))
}

test "the switches are the chosen band's own, and are saved, undone and wound back" {
  set_time_limit(120s)
  tab = open_game()
  expect switches(tab) == (false, false)
  for step in [
    "Launch for 40", "Launch for 45", "Keep dusted", "End year", "Hold at 12°", "End year",
  ] {
    tab.click(step)
  }

  tab.reload()
  expect tab.is_visible("Hibernia · Year 3 of 40") and switches(tab) == (true, true)
  expect tab.texts(css("#band-equator .standing"))
    == ["4 dust, Keep dusted", "2 mirror, Hold at 12°"]
  tab.click(css("#band-north_tropic"))
  expect switches(tab) == (false, false)
  tab.click(css("#band-equator"))
  tab.click("Back a year")
  expect tab.is_visible("Hibernia · Year 2 of 40") and switches(tab) == (true, false)
  tab.click("Undo")
  expect tab.is_visible("Hibernia · Year 3 of 40") and switches(tab) == (true, true)
  tab.click("New game")
  tab.click(css("#world-thule"))
  expect switches(tab) == (false, false) and tab.count(css(".band .standing")) == 0
}

test "Keep dusted changes the forecasts at once, and one Undo takes back its year" {
  set_time_limit(120s)
  tab = open_game()
  for step in ["Launch for 40", "Launch for 45"] { tab.click(step) }
  expect tab.texts(css("#band-equator .outlook")) == ["Frozen"] and tab.is_visible("Dust kept up")
  expect tab.attribute(css("#chart"), "aria-label")
    == "Temperature chart. It's −31.2° now, and −25.9° in 10 years."

  tab.click("Keep dusted")
  expect tab.texts(css("#dust .count")) == ["0/5"] and credits(tab) == "35"
  expect tab.texts(css("#band-equator .outlook")) == ["Thaws in 6 years"]
    and not tab.is_visible("Dust kept up")
  expect tab.attribute(css("#chart"), "aria-label")
    == "Temperature chart. It's −31.2° now, and 17.0° in 10 years."

  // 440 watts of light will fall on ice that keeps 55% of them.
  expect tab.texts(css(".balance dd")) == ["+242 W", "−131 W", "−1 W", "45%"]
  expect tab.texts(css("#reading")) == ["−31.2° up 10.9° this year"]

  tab.click("End year")
  expect tab.texts(css("#reading strong, #dust .count")) == ["−20.3°", "4/5"]
    and credits(tab) == "29"
  tab.click("Undo")
  expect tab.is_visible("Hibernia · Year 1 of 40") and switches(tab) == (true, false)
  expect tab.texts(css("#dust .count")) == ["0/5"] and credits(tab) == "35"
  tab.click("Undo")
  expect switches(tab) == (false, false)
}

test "Hold at 12° raises the next harvest before it has moved a mirror" {
  set_time_limit(120s)
  tab = open_game(plan: "+2m4 +k4" + "\n.".repeat(5))
  expect tab.texts(css("#reading strong, #dust .count")) == ["3.0°", "4/5"]
    and credits(tab) == "119"
  for key in ["f", "f", "f", "shift+m", "shift+m"] { tab.press(key) }
  expect tab.texts(css("#harvest dd"))[0] == "18"
    and tab.is_visible("Each will grow 6 rations this year.")
  tab.click("Hold at 12°")
  expect tab.texts(css("#harvest dd"))[0] == "24"
    and tab.is_visible("Each will grow 8 rations this year.")
  expect tab.texts(css("#mirror .count, #mirror .add")) == ["0/6", "Aim (2 free)"]
}

test "holding a band takes away the warning of a flood that its mirrors would bring" {
  set_time_limit(120s)
  tab = open_game(plan: first_years(:hibernia, 5))
  expect tab.texts(css("#band-equator :is(.degrees, .outlook)")) == ["10.0°", "Floods in 3 years"]
  for key in ["h", "w", "h", "s", "s", "h"] { tab.press(key) }
  expect tab.texts(css("#band-equator .outlook")) == ["Holds unaided"]
}

test "the switches are locked once the game is over" {
  set_time_limit(120s)
  tab = open_game(plan: "+h4 w108\n.")
  tab.click("Look at the planet")
  expect tab.is_disabled("Keep dusted") and tab.is_disabled("Hold at 12°")
  for key in ["k", "h"] { tab.press(key) }
  expect switches(tab) == (false, true)
}
