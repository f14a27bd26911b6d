import test_tabs { css, wait }
import ./helpers { first_years }
import ./page_helpers { open_game }

with test_tabs

test "a year's news is shown as it ends, and kept in the logbook" {
  set_time_limit(120s)
  tab = open_game(plan: first_years(:hibernia, 4))
  tab.click("End year")
  expect tab.is_visible("The Equator thawed.")
  wait(6s)
  expect not tab.is_visible("The Equator thawed.")

  for _ in 0..2 { tab.click("Sow for 30") }
  tab.click("End year")
  tab.click("Logbook")
  expect tab.texts(css("tbody td"))[..12] == [
    "6",
    "18",
    "36",
    "20",
    "32",
    "The first harvest in a thousand years is in.",
    "5",
    "18",
    "36",
    "0",
    "30",
    "The Equator thawed.",
  ]
}

test "the logbook starts empty" {
  set_time_limit(120s)
  tab = open_game()
  tab.click("Logbook")
  expect tab.is_visible("No year has ended yet.")
}

test "the logbook puts the latest year first, until Year is clicked" {
  set_time_limit(120s)
  tab = open_game(plan: first_years(:hibernia, 8))
  tab.click("Logbook")
  years = css("tbody td:first-child")
  expect tab.texts(years) == ["8", "7", "6", "5", "4", "3", "2", "1"]
  tab.click("Year")
  expect tab.texts(years) == ["1", "2", "3", "4", "5", "6", "7", "8"]
}
