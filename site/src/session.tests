// The proofs start from the saved list of orders. These tests see that the page puts in that list
// just what the player asked for.
import json
import test_tabs { BrowserTab, css, open_tab, wait }
import ./helpers { first_years, orders_in }
import ./page_helpers { SavedGame, census, credits, open_game, rations_and_credits }

with test_tabs

fn saved_orders(tab: BrowserTab) -> List<Order> {
  text = tab.stored(:local, "cold-planet.campaign") else panic("a game is saved")
  json.decode<SavedGame>(text).orders
}

test "each of the shop's buttons and switches saves its own order, for the chosen band" {
  set_time_limit(240s)

  // The colony has saved up for twenty years.
  plan = first_years(:hibernia, 7) + "\n.".repeat(20)
  tab = open_game(plan: plan)
  var expected = orders_in(plan)
  for at in Latitude.all {
    tab.click(css("#band-{at.name}"))
    for button in [
      "#dust .add",
      "#mirror .add",
      "#greenhouse .add",
      "#mirror .remove",
      "#greenhouse .remove",
      "#dust input",
      "#mirror input",
      "#dust input",
    ] {
      tab.click(css(button))
    }

    expected.extend([
      Order.add(:dust, at),
      :add(:mirror, at),
      :add(:greenhouse, at),
      :remove(:mirror, at),
      :remove(:greenhouse, at),
      :switch(:keep_dusted, at, true),
      :switch(:hold, at, true),
      :switch(:keep_dusted, at, false),
    ])
    expect saved_orders(tab) == expected
  }
}

test "ending a year saves that order alone, in every year up to the last" {
  set_time_limit(240s)
  world = each(World.all)
  plan = first_years(world, 7)
  tab = open_game(world: world, plan: plan)
  for _ in 7..40 { tab.press("e") }
  expect saved_orders(tab) == orders_in(plan + "\n.".repeat(33))
}

test "a farm on Thule's North Cap is still there after a reload" {
  set_time_limit(120s)
  tab = open_game(world: :thule, plan: first_years(:thule, 25) + "\n-3m1 -1g3 +1d0\n+1d0\n-1m7")
  tab.click(css("#band-north_cap"))
  tab.click("Sow for 30")
  tab.reload()
  tab.click(css("#band-north_cap"))
  expect tab.is_visible("Thule · Year 29 of 40")
  expect tab.texts(css("#band-north_cap .degrees, #farm .count")) == ["7.5°", "1/1"]
}

test "sales are saved, outlast a reload, and are wound back with their year" {
  set_time_limit(120s)
  tab = open_game()
  tab.click("Sell 10")
  for key in ["e", "r", "r", "e"] { tab.press(key) }
  expect saved_orders(tab) == orders_in("r1\nr2")
  tab.reload()
  expect rations_and_credits(tab) == ("66", "198")
  tab.click("Back a year")
  expect rations_and_credits(tab) == ("98", "154")
  tab.click("Undo")
  expect rations_and_credits(tab) == ("66", "198") and tab.is_visible("Hibernia · Year 3 of 40")
}

test "the game can be played when nothing can be saved" {
  set_time_limit(120s)
  tab = open_tab("/")
  tab.set_frame_rate(2)
  tab.set_storage_full(true)
  tab.click("Begin")
  tab.click("End year")
  tab.click("End year")
  expect tab.is_visible("Hibernia · Year 3 of 40")
}

test "two tabs share one game, and can't both spend the same rations" {
  set_time_limit(120s)
  first = open_game()
  second = open_tab("/")
  second.set_frame_rate(2)
  first.type("Sleepers to wake", "100")
  second.type("Sleepers to wake", "100")
  first.click("Wake 100")
  wait(1s)

  // There are 120 rations, so the second tab drops its hundred, and offers up to the eight left.
  expect second.attribute("Sleepers to wake", "max") == "8"
  second.click("Wake 1")
  wait(1s)
  for tab in [first, second] { expect census(tab) == "113 awake + 187 asleep = 300" }
}

test "two tabs that both end a year each pay for that year's dust, and see the other's switches" {
  set_time_limit(120s)
  first = open_game()
  second = open_tab("/")
  second.set_frame_rate(2)
  first.click("Keep dusted")
  second.click("Hold at 12°")
  for tab in [first, second] { tab.click("End year") }
  wait(1s)
  for tab in [first, second] {
    expect tab.is_checked("Keep dusted") and tab.is_checked("Hold at 12°")
    expect credits(tab) == "{120 - 30 - 6 + 48}"
  }
}

test "two tabs can't both sell the last rations" {
  set_time_limit(120s)
  first = open_game(plan: "w100")
  expect rations_and_credits(first) == ("8", "344")
  second = open_tab("/")
  second.set_frame_rate(2)
  for tab in [first, second] { tab.press("r") }
  wait(1s)
  for tab in [first, second] { expect rations_and_credits(tab) == ("0", "352") }
  expect saved_orders(first) == orders_in("w100") + [Order.sell_rations]
}
