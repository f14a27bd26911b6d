// Games that earlier versions saved. The first four are written out, so that they don't follow a
// change to how games are saved.
import test_tabs { BrowserTab, css }
import ./helpers { first_years }
import ./page_helpers {
  advice_text, census, credits, open_game, open_saved_text, rations_and_credits, stores,
  unreadable_notice,
}

with test_tabs

const earlier_save = `{"world":"ember","orders":[{"add":["mirror","equator"]},{"add":["greenhouse","north_tropic"]},{"add":["dust","north_cap"]},{"add":["dust","north_cap"]},{"wake":6},"end_year",{"remove":["mirror","equator"]},{"remove":["greenhouse","north_tropic"]},"end_year",{"wake":2}],"fastest_wins":[["thule",28]],"rewinds":[{"dropped":[{"add":["mirror","south_cap"]},"end_year"],"orders_since":1}]}`

const save_with_switches = `{"world":"hibernia","orders":[{"add":["mirror","equator"]},{"switch":["keep_dusted","equator",true]},{"switch":["hold","north_tropic",true]},{"switch":["hold","south_cap",true]},{"switch":["hold","south_cap",false]},{"remove":["mirror","equator"]},"end_year"]}`

const save_with_sales =
  `{"world":"hibernia","orders":[{"wake":96},"end_year","sell_rations","sell_rations"]}`

// The sale was allowed then, and sent ten back to sleep.
const save_with_starving_sale =
  `{"world":"hibernia","orders":[{"wake":108},"sell_rations","end_year"]}`

test "a game that an earlier version saved opens as it was left, with its records and its Undo" {
  set_time_limit(120s)
  tab = open_saved_text(earlier_save)
  expect tab.texts(css("#year")) == ["Ember · Year 3 of 40"]
  expect census(tab) == "20 awake + 300 asleep = 320"
  expect stores(tab)[..3] == ["128", "+40 a year", "84"]
  expect tab.stored(:local, "cold-planet.campaign") == earlier_save
    and not tab.is_visible(unreadable_notice)
  expect not tab.is_checked("Keep dusted") and not tab.is_checked("Hold at 12°")
  expect tab.count(css(".band .standing")) == 0

  for _ in 0..2 { tab.click("Undo") }
  expect tab.texts(css("#year, #band-south_cap .holdings")) == ["Ember · Year 4 of 40", "1 mirror"]
  tab.click("New game")
  expect tab.is_visible("won in 28 years")
}

test "a saved game with standing orders opens with what they did" {
  set_time_limit(120s)
  tab = open_saved_text(save_with_switches)
  expect tab.texts(css(".band:has(.standing) :is(.name, .standing)"))
    == ["North Tropic", "1 mirror, Hold at 12°", "Equator", "4 dust, Keep dusted"]
  expect credits(tab) == "{120 - 40 - 30 + 24}"
}

test "a saved game with sales opens with what they brought, and with the advice to undo one" {
  set_time_limit(120s)
  tab = open_saved_text(save_with_sales)
  expect rations_and_credits(tab) == ("0", "{120 + 2 * 108 + 12}")
  expect advice_text(tab).ends_with("so undo the sale.")
}

test "a saved game with a sale that starved the woken opens without it" {
  set_time_limit(120s)
  tab = open_saved_text(save_with_starving_sale)
  expect tab.texts(css("#year")) == ["Hibernia · Year 2 of 40"]
  expect census(tab) == "120 awake + 180 asleep = 300"
  expect rations_and_credits(tab) == ("0", "360") and not tab.is_visible(unreadable_notice)
  for _ in 0..3 { tab.click("Undo") }
  expect census(tab) == "12 awake + 288 asleep = 300" and tab.is_disabled("Undo")
}

// The sale paid for the only farm, with which the game went on to year 17.
fn open_save_that_now_ends_sooner() -> BrowserTab {
  open_game(plan: first_years(:hibernia, 5) + "\n-2m4 +5d0 +5d8 +1d1 w3 r1 +1f4" + "\n.".repeat(10))
}

test "such a save also opens without the later orders that are then not allowed" {
  set_time_limit(120s)
  tab = open_save_that_now_ends_sooner()
  tab.click("Look at the planet")
  expect tab.texts(css("#year, #farm .count")) == ["Hibernia · After 8 years", "0/4"]
  expect not tab.is_visible(unreadable_notice)
}

test "going back in such a save counts only the years that are still played" {
  set_time_limit(120s)
  tab = open_save_that_now_ends_sooner()
  tab.click("Go back 5 years")
  expect tab.texts(css("#year")) == ["Hibernia · Year 4 of 40"]
  tab.click("Undo")
  tab.click("Look at the planet")
  tab.click("Back a year")
  expect tab.texts(css("#year")) == ["Hibernia · Year 8 of 40"]
}
