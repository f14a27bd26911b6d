// The proofs start from the saved list of orders. These tests see that the page puts in that list
// just what the player asked for.
import json
import test_tabs { BrowserTab, css, open_tab, wait }
import ./helpers { first_years, orders_in }
import ./page_helpers { SavedGame, advice_text, census, credits, open_game, open_saved_text, rations_and_credits, stores }

with test_tabs

fn saved_orders(tab: BrowserTab) -> List<Order> {
  text = tab.stored(:local, "cold-planet.campaign") else panic("a game is saved")
  json.decode<SavedGame>(text).orders
}

test "each of the shop's buttons and switches saves its own order, for the chosen band" {
  set_time_limit(240s)

  // The colony has saved up for twenty years.
  plan = first_years(:hibernia, 7) + "\n.".repeat(20)
  tab = open_game(plan: plan)
  var expected = orders_in(plan)
  for at in Latitude.all {
    tab.click(css("#band-{at.name}"))
    for button in [
      "#dust .add",
      "#mirror .add",
      "#greenhouse .add",
      "#mirror .remove",
      "#greenhouse .remove",
      "#dust input",
      "#mirror input",
      "#dust input",
    ] {
      tab.click(css(button))
    }

    expected.extend([
      Order.add(:dust, at),
      :add(:mirror, at),
      :add(:greenhouse, at),
      :remove(:mirror, at),
      :remove(:greenhouse, at),
      :switch(:keep_dusted, at, true),
      :switch(:hold, at, true),
      :switch(:keep_dusted, at, false),
    ])
    expect saved_orders(tab) == expected
  }
}

test "ending a year saves that order alone, in every year up to the last" {
  set_time_limit(240s)
  world = each(World.all)
  plan = first_years(world, 7)
  tab = open_game(world: world, plan: plan)
  for _ in 7..40 { tab.press("e") }
  expect saved_orders(tab) == orders_in(plan + "\n.".repeat(33))
}

const notice = "Your saved game couldn't be read. Playing will replace it."

test "a save that can't be read is kept, with a notice, until the player gives an order" {
  set_time_limit(120s)
  tab = open_saved_text("garbage")
  expect tab.is_visible("Hibernia · Year 1 of 40") and tab.is_visible(notice)
  tab.click(css("#band-north_tropic"))
  tab.reload()
  expect tab.is_visible(notice) and tab.stored(:local, "cold-planet.campaign") == "garbage"

  tab.click("Spread for 6")
  expect not tab.is_visible(notice)
  tab.reload()
  expect tab.texts(css("#dust .count")) == ["1/5"] and not tab.is_visible(notice)
}

test "a first visit has no notice" {
  set_time_limit(120s)
  tab = open_tab("/")
  tab.click("Begin")
  expect tab.is_visible("Hibernia · Year 1 of 40") and not tab.is_visible(notice)
}

test "nothing but an order or a choice of world replaces an unreadable save" {
  set_time_limit(240s)
  text = each("garbage", "", `{"world":"thule","orders":["end_y`, `{"world":"mars","orders":[]}`)
  tab = open_saved_text(text)

  // The rules refuse a farm on ice, and there's nothing to park, sell or undo.
  for key in ["f", "shift+m", "shift+g", "ctrl+z", "w"] { tab.press(key) }
  tab.type("Sleepers to wake", "5")
  for dialog in ["Help", "Logbook", "New game"] {
    tab.click(dialog)
    tab.press("escape")
  }

  expect tab.is_visible(notice) and tab.stored(:local, "cold-planet.campaign") == text
}

// Hibernia is the world that already stands in for the save, so choosing it changes nothing else.
test "any order or choice of world replaces an unreadable save, and takes the notice from every tab" {
  set_time_limit(240s)
  tab = open_saved_text("garbage")
  other = open_tab("/")
  other.set_frame_rate(2)
  expect tab.is_visible(notice) and other.is_visible(notice)
  choice = each("End year", "Wake 1", "hibernia", "ember")
  if World.from_name(choice) is not none {
    tab.click("New game")
    tab.click(css("#world-{choice}"))
  } else {
    tab.click(choice)
  }

  wait(1s)
  expect not tab.is_visible(notice) and not other.is_visible(notice)
  shown = (tab.texts(css("#year")), census(tab))
  tab.reload()
  expect not tab.is_visible(notice) and (tab.texts(css("#year")), census(tab)) == shown
}

test "an order ends the notice, even when there's no room to save it" {
  set_time_limit(120s)
  tab = open_saved_text("garbage")
  tab.set_storage_full(true)
  expect tab.is_visible(notice)
  tab.click("Spread for 6")
  expect tab.texts(css("#dust .count")) == ["1/5"] and not tab.is_visible(notice)
}

test "a farm on Thule's North Cap is still there after a reload" {
  set_time_limit(120s)
  tab = open_game(world: :thule, plan: first_years(:thule, 25) + "\n-3m1 -1g3 +1d0\n+1d0\n-1m7")
  tab.click(css("#band-north_cap"))
  tab.click("Sow for 30")
  tab.reload()
  tab.click(css("#band-north_cap"))
  expect tab.is_visible("Thule · Year 29 of 40")
  expect tab.texts(css("#band-north_cap .degrees, #farm .count")) == ["7.5°", "1/1"]
}

// This is written out, so that it doesn't follow a change to how games are saved.
const earlier_save = `{"world":"ember","orders":[{"add":["mirror","equator"]},{"add":["greenhouse","north_tropic"]},{"add":["dust","north_cap"]},{"add":["dust","north_cap"]},{"wake":6},"end_year",{"remove":["mirror","equator"]},{"remove":["greenhouse","north_tropic"]},"end_year",{"wake":2}],"fastest_wins":[["thule",28]],"rewinds":[{"dropped":[{"add":["mirror","south_cap"]},"end_year"],"orders_since":1}]}`

test "a game that an earlier version saved opens as it was left, with its records and its Undo" {
  set_time_limit(120s)
  tab = open_saved_text(earlier_save)
  expect tab.texts(css("#year")) == ["Ember · Year 3 of 40"]
  expect census(tab) == "20 awake + 300 asleep = 320"
  expect stores(tab)[..3] == ["128", "+40 a year", "84"]
  expect tab.stored(:local, "cold-planet.campaign") == earlier_save and not tab.is_visible(notice)
  expect not tab.is_checked("Keep dusted") and not tab.is_checked("Hold at 12°")
  expect tab.count(css(".band .standing")) == 0

  for _ in 0..2 { tab.click("Undo") }
  expect tab.texts(css("#year, #band-south_cap .holdings")) == ["Ember · Year 4 of 40", "1 mirror"]
  tab.click("New game")
  expect tab.is_visible("won in 28 years")
}

// This is written out too.
const save_with_switches = `{"world":"hibernia","orders":[{"add":["mirror","equator"]},{"switch":["keep_dusted","equator",true]},{"switch":["hold","north_tropic",true]},{"switch":["hold","south_cap",true]},{"switch":["hold","south_cap",false]},{"remove":["mirror","equator"]},"end_year"]}`

test "a saved game with standing orders opens with what they did" {
  set_time_limit(120s)
  tab = open_saved_text(save_with_switches)
  expect tab.texts(css(".band:has(.standing) :is(.name, .standing)"))
    == ["North Tropic", "1 mirror, Hold at 12°", "Equator", "4 dust, Keep dusted"]
  expect credits(tab) == "{120 - 40 - 30 + 24}"
}

test "two tabs that both end a year each pay for that year's dust, and see the other's switches" {
  set_time_limit(120s)
  first = open_game()
  second = open_tab("/")
  second.set_frame_rate(2)
  first.click("Keep dusted")
  second.click("Hold at 12°")
  for tab in [first, second] { tab.click("End year") }
  wait(1s)
  for tab in [first, second] {
    expect tab.is_checked("Keep dusted") and tab.is_checked("Hold at 12°")
    expect credits(tab) == "{120 - 30 - 6 + 48}"
  }
}

test "sales are saved, outlast a reload, and are wound back with their year" {
  set_time_limit(120s)
  tab = open_game()
  tab.click("Sell 10")
  for key in ["e", "r", "r", "e"] { tab.press(key) }
  expect saved_orders(tab) == orders_in("r1\nr2")
  tab.reload()
  expect rations_and_credits(tab) == ("66", "198")
  tab.click("Back a year")
  expect rations_and_credits(tab) == ("98", "154")
  tab.click("Undo")
  expect rations_and_credits(tab) == ("66", "198") and tab.is_visible("Hibernia · Year 3 of 40")
}

// This is written out too.
const save_with_sales =
  `{"world":"hibernia","orders":[{"wake":96},"end_year","sell_rations","sell_rations"]}`

test "a saved game with sales opens with what they brought, and with the advice to undo one" {
  set_time_limit(120s)
  tab = open_saved_text(save_with_sales)
  expect rations_and_credits(tab) == ("0", "{120 + 2 * 108 + 12}")
  expect advice_text(tab).ends_with("so undo the sale.")
}

test "two tabs can't both sell the last rations" {
  set_time_limit(120s)
  first = open_game(plan: "w100")
  expect rations_and_credits(first) == ("8", "344")
  second = open_tab("/")
  second.set_frame_rate(2)
  for tab in [first, second] { tab.press("r") }
  wait(1s)
  for tab in [first, second] { expect rations_and_credits(tab) == ("0", "352") }
  expect saved_orders(first) == orders_in("w100") + [Order.sell_rations]
}

// This is written out too. The sale was allowed then, and sent ten back to sleep.
const save_with_starving_sale =
  `{"world":"hibernia","orders":[{"wake":108},"sell_rations","end_year"]}`

test "a saved game with a sale that starved the woken opens without it" {
  set_time_limit(120s)
  tab = open_saved_text(save_with_starving_sale)
  expect tab.texts(css("#year")) == ["Hibernia · Year 2 of 40"]
  expect census(tab) == "120 awake + 180 asleep = 300"
  expect rations_and_credits(tab) == ("0", "360") and not tab.is_visible(notice)
  for _ in 0..3 { tab.click("Undo") }
  expect census(tab) == "12 awake + 288 asleep = 300" and tab.is_disabled("Undo")
}

// The sale paid for the only farm, with which the game went on to year 17.
fn open_save_that_now_ends_sooner() -> BrowserTab {
  open_game(plan: first_years(:hibernia, 5) + "\n-2m4 +5d0 +5d8 +1d1 w3 r1 +1f4" + "\n.".repeat(10))
}

test "such a save also opens without the later orders that are then not allowed" {
  set_time_limit(120s)
  tab = open_save_that_now_ends_sooner()
  tab.click("Look at the planet")
  expect tab.texts(css("#year, #farm .count")) == ["Hibernia · After 8 years", "0/4"]
  expect not tab.is_visible(notice)
}

test "going back in such a save counts only the years that are still played" {
  set_time_limit(120s)
  tab = open_save_that_now_ends_sooner()
  tab.click("Go back 5 years")
  expect tab.texts(css("#year")) == ["Hibernia · Year 4 of 40"]
  tab.click("Undo")
  tab.click("Look at the planet")
  tab.click("Back a year")
  expect tab.texts(css("#year")) == ["Hibernia · Year 8 of 40"]
}
