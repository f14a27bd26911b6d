// Waking sleepers. The rest of the bottom bar is in rations.tests, sales.tests and bill.tests.
import test_tabs { css }
import ./helpers { first_years }
import ./page_helpers { census, credits, open_game, stores }

with test_tabs

test "waking people raises the pay and shortens the food, as the note says it will" {
  set_time_limit(120s)
  tab = open_game()
  expect census(tab) == "12 awake + 288 asleep = 300"
  expect stores(tab) == ["120", "+24 a year", "120", "Enough for 10 years", "0", "12 to feed"]
  expect tab.attribute("Sleepers to wake", "max") == "108"

  tab.type("Sleepers to wake", "28")
  expect tab.is_visible("+56 credits a year. Food is then enough for 3 years.")
  tab.click("Wake 28")
  expect census(tab) == "40 awake + 260 asleep = 300"
  expect (tab.count(css(".pods i")), tab.count(css(".pods .open"))) == (300, 40)

  // A second click doesn't wake another 28.
  expect tab.is_visible("Wake 1")
  tab.click("End year")
  expect stores(tab) == ["200", "+80 a year", "80", "Enough for 2 years", "0", "40 to feed"]
}

test "nobody is woken without food, and the unfed go back to sleep" {
  set_time_limit(120s)
  tab = open_game(plan: "w58")
  expect tab.is_disabled("Wake") and tab.is_disabled("Sleepers to wake")
  expect tab.is_visible("Waking one more takes 71 rations in store.")
  expect tab.is_visible("Short this year") and tab.is_visible("No pay this year")
  tab.click("End year")
  expect census(tab) == "50 awake + 250 asleep = 300"
  expect credits(tab) == "260"
}

test "the slider starts at as many as the harvest can feed" {
  set_time_limit(120s)

  // There are 30 awake and 40 rations in store, and four farms grow ten each.
  tab = open_game(plan: first_years(:hibernia, 7))
  expect tab.texts(css("#harvest dd")) == ["40", "30 to feed"]
  expect tab.is_visible("Wake 10") and tab.value("Sleepers to wake") == "10"
  expect tab.is_visible("+20 credits a year. Food is then enough for 10+ years.")
}
