// The cost of the standing orders, which is shown by End year.
import test_tabs { css }
import ./page_helpers { bill, credits, open_game, rations_and_credits }

with test_tabs

test "the cost of the standing orders is shown while they want dust" {
  set_time_limit(120s)
  tab = open_game()
  for key in ["m", "m", "h"] { tab.press(key) }
  expect bill(tab) == ("", false)
  for key in ["h", "k"] { tab.press(key) }
  expect bill(tab) == ("Standing orders: 30 credits", false)
  tab.press("e")
  expect bill(tab) == ("Standing orders: 6 credits", false)
  tab.press("d")
  expect bill(tab) == ("", false)

  // The Equator has thawed, and has four loads.
  for _ in 2..=6 { tab.press("e") }
  expect tab.texts(css("#dust .count")) == ["4/5"] and bill(tab) == ("", false)
}

test "a bill that the credits won't stretch to is an alarm" {
  set_time_limit(120s)
  tab = open_game()
  for key in ["m", "m", "k", "w", "w", "w", "w", "g"] { tab.press(key) }
  expect bill(tab) == ("Standing orders: 6 of 30 credits", true)
  expect tab.texts(css("#band-equator .outlook")) == ["Thaws in 7 years"]
  tab.press("d")
  expect bill(tab) == ("Standing orders: 0 of 30 credits", true)

  tab.click("New game")
  tab.click(css("#world-hibernia"))
  for key in ["g", "g", "g", "k", "w", "k", "s", "s", "k"] { tab.press(key) }
  expect bill(tab) == ("Standing orders: 48 of 90 credits", true)
  tab.click("End year")
  expect bill(tab) == ("Standing orders: 24 of 54 credits", true)
  expect credits(tab) == "24"
}

test "a game that's over has no bill" {
  set_time_limit(120s)
  tab = open_game(plan: "+k4 w108")
  expect bill(tab) == ("Standing orders: 6 credits", false)
  tab.press("e")
  tab.click("Look at the planet")
  expect bill(tab) == ("", false)
}

test "the bill follows a sale, and the standing orders spend what it brought" {
  set_time_limit(120s)
  tab = open_game()
  for key in ["g", "g", "g", "k", "w", "k", "s", "s", "k"] { tab.press(key) }
  expect bill(tab) == ("Standing orders: 48 of 90 credits", true)
  for _ in 0..4 { tab.click("Sell 10") }
  expect bill(tab) == ("Standing orders: 84 of 90 credits", true)
  tab.click("Sell 10")
  expect bill(tab) == ("Standing orders: 90 credits", false)
  tab.click("End year")
  expect tab.texts(css(".band .standing")) == List.filled(3, "4 dust, Keep dusted")
  expect rations_and_credits(tab) == ("58", "32")
}
