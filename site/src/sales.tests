// Selling rations from the bottom bar.
import test_tabs { css }
import ./helpers { first_years }
import ./page_helpers { advice_text, census, food_note, open_game, rations_and_credits }

with test_tabs

test "a sale turns ten rations into credits at once, which the logbook doesn't count as earned" {
  set_time_limit(120s)
  tab = open_game()
  tab.click("Sell 10")
  expect rations_and_credits(tab) == ("110", "130") and food_note(tab) == "Enough for 9 years"
  expect tab.attribute("Sleepers to wake", "max") == "98"
  tab.click("End year")
  expect rations_and_credits(tab) == ("98", "154")
  tab.click("Logbook")
  expect tab.texts(css("tbody td"))[..5] == ["1", "12", "24", "0", "98"]
  tab.click("Close")
  for _ in 0..2 { tab.click("Undo") }
  expect rations_and_credits(tab) == ("120", "120")
}

test "two sales buy the greenhouse that brings the thaw a year sooner" {
  set_time_limit(120s)
  tab = open_game()
  for key in ["m", "m", "d", "d", "d", "d", "d", "k"] { tab.press(key) }
  expect rations_and_credits(tab) == ("120", "5")
  expect tab.texts(css("#band-equator .outlook")) == ["Thaws in 6 years"]
  for key in ["r", "r", "g"] { tab.press(key) }
  expect rations_and_credits(tab) == ("100", "1") and food_note(tab) == "Enough for 8 years"
  expect tab.texts(css("#band-equator .outlook")) == ["Thaws in 5 years"]
}

test "a player may sell the workers' own rations, and they then go hungry" {
  set_time_limit(120s)
  tab = open_game(plan: ".")
  for _ in 0..10 { tab.click("Sell 10") }
  expect rations_and_credits(tab) == ("8", "244") and food_note(tab) == "Short this year"
  expect tab.texts(css("#sell")) == ["Sell 8"]
  expect advice_text(tab).starts_with("There's no food for 4 of the workers.")
  tab.click("End year")
  expect census(tab) == "8 awake + 292 asleep = 300" and rations_and_credits(tab) == ("0", "244")
  expect advice_text(tab)
    == "There's no food left. Ending this year loses the game, so go back a year or more."
}

test "with no rations left, Sell is disabled and R leaves nothing to undo" {
  set_time_limit(120s)
  tab = open_game(plan: ".")
  for _ in 0..11 { tab.click(css("#sell")) }
  expect rations_and_credits(tab) == ("0", "252") and tab.is_disabled("Sell 0")
  expect advice_text(tab)
    == "There's no food left. Ending this year loses the game, so undo the sale."
  tab.press("r")
  expect rations_and_credits(tab) == ("0", "252")

  // The keys still work, though the button was disabled while it had the focus.
  tab.press("ctrl+z")
  expect rations_and_credits(tab) == ("8", "244") and not tab.is_disabled("Sell 8")
}

test "nothing is sold once the game is won" {
  set_time_limit(120s)
  tab = open_game(plan: first_years(:hibernia, 23))
  tab.click("Look at the planet")
  before = rations_and_credits(tab)
  expect tab.is_disabled("Sell 10")
  tab.press("r")
  expect rations_and_credits(tab) == before
}

test "a sale can't take the rations of those who've just been woken" {
  set_time_limit(120s)
  tab = open_game()
  tab.type("Sleepers to wake", "108")
  tab.click("Wake 108")
  tab.press("r")
  expect rations_and_credits(tab) == ("120", "120") and tab.is_disabled("Sell 10")
  tab.click("End year")
  expect census(tab) == "120 awake + 180 asleep = 300" and rations_and_credits(tab) == ("0", "360")

  // The first Undo takes back the year's end, and the second the waking.
  for _ in 0..2 { tab.click("Undo") }
  tab.click("Sell 10")
  expect census(tab) == "12 awake + 288 asleep = 300" and rations_and_credits(tab) == ("110", "130")
}

test "Sell is disabled, and the page says why, just while a sale would starve the woken" {
  set_time_limit(240s)
  (woken, sales) = each((108, 0), (99, 0), (98, 1), (3, 10))
  tab = open_game()
  tab.type("Sleepers to wake", "{woken}")
  tab.click("Wake {woken}")
  for _ in 0..sales {
    expect tab.count(css("#sale-note")) == 0
    tab.click("Sell 10")
  }

  expect tab.is_disabled("Sell 10")
  expect tab.texts(css("#sale-note"))
    == ["You woke sleepers this year, so a sale must leave {12 + woken} rations."]
  tab.click("End year")
  expect tab.count(css("#sale-note")) == 0
  if woken == 3 {
    expect census(tab) == "15 awake + 285 asleep = 300" and rations_and_credits(tab) == ("5", "250")
    tab.click("Sell 5")
    expect rations_and_credits(tab) == ("0", "255")
  }
}
