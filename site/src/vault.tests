import test_tabs { BrowserTab, css }
import ./helpers { first_years, game_after, quiet_until }
import ./page_helpers { advice_text, bill, census, credits, food_note, open_game, rations, rations_and_credits, stores }

with test_tabs

test "waking people raises the pay and shortens the food, as the note says it will" {
  set_time_limit(120s)
  tab = open_game()
  expect census(tab) == "12 awake + 288 asleep = 300"
  expect stores(tab) == ["120", "+24 a year", "120", "Enough for 10 years", "0", "12 to feed"]
  expect tab.attribute("Sleepers to wake", "max") == "108"

  tab.type("Sleepers to wake", "28")
  expect tab.is_visible("+56 credits a year. Food is then enough for 3 years.")
  tab.click("Wake 28")
  expect census(tab) == "40 awake + 260 asleep = 300"
  expect (tab.count(css(".pods i")), tab.count(css(".pods .open"))) == (300, 40)

  // A second click doesn't wake another 28.
  expect tab.is_visible("Wake 1")
  tab.click("End year")
  expect stores(tab) == ["200", "+80 a year", "80", "Enough for 2 years", "0", "40 to feed"]
}

test "nobody is woken without food, and the unfed go back to sleep" {
  set_time_limit(120s)
  tab = open_game(plan: "w58")
  expect tab.is_disabled("Wake") and tab.is_disabled("Sleepers to wake")
  expect tab.is_visible("Waking one more takes 71 rations in store.")
  expect tab.is_visible("Short this year") and tab.is_visible("No pay this year")
  tab.click("End year")
  expect census(tab) == "50 awake + 250 asleep = 300"
  expect credits(tab) == "260"
}

test "the slider starts at as many as the harvest can feed" {
  set_time_limit(120s)

  // There are 30 awake and 40 rations in store, and four farms grow ten each.
  tab = open_game(plan: first_years(:hibernia, 7))
  expect tab.texts(css("#harvest dd")) == ["40", "30 to feed"]
  expect tab.is_visible("Wake 10") and tab.value("Sleepers to wake") == "10"
  expect tab.is_visible("+20 credits a year. Food is then enough for 10+ years.")
}

test "a colony that ran out of food isn't told that it has plenty" {
  set_time_limit(120s)
  tab = open_game(plan: "w108\n.")
  tab.click("Look at the planet")
  expect rations(tab) == "0" and food_note(tab) == "Short this year"
}

test "from year 31, food that will last through year 40 is enough to the end" {
  set_time_limit(120s)
  tab = open_game(plan: quiet_until(30))
  expect food_note(tab) == "Enough for 10+ years"
  tab.click("End year")
  expect food_note(tab) == "Enough to the end"

  for _ in 31..36 { tab.click("End year") }
  expect census(tab) == "30 awake + 270 asleep = 300"
  expect stores(tab)[2..] == ["320", "Enough to the end", "40", "30 to feed"]
  for (count, lasts) in [(60, "to the end"), (70, "for 4 years")] {
    tab.type("Sleepers to wake", "{count}")
    expect tab.texts(css("#wake-note"))
      == ["+{2 * count} credits a year. Food is then enough {lasts}."]
    tab.click("Wake {count}")
    expect food_note(tab) == "Enough {lasts}"
    tab.click("Undo")
  }
}

test "the note by Wake raises no alarm over food that lasts just to the end" {
  set_time_limit(120s)

  // There are 350 rations and a harvest of 40, which feed 195 for two years.
  tab = open_game(plan: quiet_until(39))
  tab.type("Sleepers to wake", "165")
  expect tab.is_visible("+330 credits a year. Food is then enough to the end.")
  expect tab.count(css(".vault .alarm")) == 0
  tab.type("Sleepers to wake", "166")
  expect tab.texts(css(".vault .alarm")) == ["+332 credits a year. Food is then enough for 1 year."]
}

// The game is played out first, to see whether anyone goes hungry. These run out of food in year
// 41, in year 40, and for good in year 38.
test "in each of the last years, and after them, the rations warn only of a hunger that comes" {
  set_time_limit(240s)
  plan = quiet_until(36) + each("\nw60\n.\n.\n.\n.", "\nw70\n.\n.\n.\n.", "\nw130 +6m4\n.\n.")
  past = game_after(plan).past
  first_hungry = past.find_where(year => year.unfed > 0)
  tab = open_game(plan: plan.lines()[..36].join("\n"))
  for years_over in 36..=past.size {
    if years_over > 36 { tab.press("e") }
    expected = match first_hungry.map(hungry => hungry - years_over) {
      none => "Enough to the end"
      some(years) if years > 0 => "Enough for {years.with_noun("year", "years")}"
      some(_) => "Short this year"
    }

    expect food_note(tab) == expected
    is_alarming = first_hungry is some(hungry) and hungry - years_over <= 2
    expect tab.count(css("#food .alarm")) == if is_alarming { 1 } else { 0 }
  }
}

test "the cost of the standing orders is shown while they want dust" {
  set_time_limit(120s)
  tab = open_game()
  for key in ["m", "m", "h"] { tab.press(key) }
  expect bill(tab) == ("", false)
  for key in ["h", "k"] { tab.press(key) }
  expect bill(tab) == ("Standing orders: 30 credits", false)
  tab.press("e")
  expect bill(tab) == ("Standing orders: 6 credits", false)
  tab.press("d")
  expect bill(tab) == ("", false)

  // The Equator has thawed, and has four loads.
  for _ in 2..=6 { tab.press("e") }
  expect tab.texts(css("#dust .count")) == ["4/5"] and bill(tab) == ("", false)
}

test "a bill that the credits won't stretch to is an alarm" {
  set_time_limit(120s)
  tab = open_game()
  for key in ["m", "m", "k", "w", "w", "w", "w", "g"] { tab.press(key) }
  expect bill(tab) == ("Standing orders: 6 of 30 credits", true)
  expect tab.texts(css("#band-equator .outlook")) == ["Thaws in 7 years"]
  tab.press("d")
  expect bill(tab) == ("Standing orders: 0 of 30 credits", true)

  tab.click("New game")
  tab.click(css("#world-hibernia"))
  for key in ["g", "g", "g", "k", "w", "k", "s", "s", "k"] { tab.press(key) }
  expect bill(tab) == ("Standing orders: 48 of 90 credits", true)
  tab.click("End year")
  expect bill(tab) == ("Standing orders: 24 of 54 credits", true)
  expect credits(tab) == "24"
}

test "a game that's over has no bill" {
  set_time_limit(120s)
  tab = open_game(plan: "+k4 w108")
  expect bill(tab) == ("Standing orders: 6 credits", false)
  tab.press("e")
  tab.click("Look at the planet")
  expect bill(tab) == ("", false)
}

test "the food is forecast with the harvests that standing orders will bring" {
  set_time_limit(120s)

  // There are 48 rations for 30. Three farms will grow 18 and 21 with the mirrors parked, and 24
  // and then 30 a year if the band is held.
  tab = open_game(plan: "+2m4 +k4" + "\n.".repeat(5))
  for key in ["f", "f", "f", "shift+m", "shift+m"] { tab.press(key) }
  tab.type("Sleepers to wake", "18")
  expect tab.texts(css("#wake-note")) == ["+36 credits a year. Food is then enough for 2 years."]
  tab.press("h")
  expect tab.texts(css("#wake-note")) == ["+36 credits a year. Food is then enough for 10+ years."]
  tab.click("Wake 18")
  expect food_note(tab) == "Enough for 10+ years"
  tab.press("h")
  expect food_note(tab) == "Enough for 2 years"
}

test "a sale turns ten rations into credits at once, which the logbook doesn't count as earned" {
  set_time_limit(120s)
  tab = open_game()
  tab.click("Sell 10")
  expect rations_and_credits(tab) == ("110", "130") and food_note(tab) == "Enough for 9 years"
  expect tab.attribute("Sleepers to wake", "max") == "98"
  tab.click("End year")
  expect rations_and_credits(tab) == ("98", "154")
  tab.click("Logbook")
  expect tab.texts(css("tbody td"))[..5] == ["1", "12", "24", "0", "98"]
  tab.click("Close")
  for _ in 0..2 { tab.click("Undo") }
  expect rations_and_credits(tab) == ("120", "120")
}

test "two sales buy the greenhouse that brings the thaw a year sooner" {
  set_time_limit(120s)
  tab = open_game()
  for key in ["m", "m", "d", "d", "d", "d", "d", "k"] { tab.press(key) }
  expect rations_and_credits(tab) == ("120", "5")
  expect tab.texts(css("#band-equator .outlook")) == ["Thaws in 6 years"]
  for key in ["r", "r", "g"] { tab.press(key) }
  expect rations_and_credits(tab) == ("100", "1") and food_note(tab) == "Enough for 8 years"
  expect tab.texts(css("#band-equator .outlook")) == ["Thaws in 5 years"]
}

test "the bill follows a sale, and the standing orders spend what it brought" {
  set_time_limit(120s)
  tab = open_game()
  for key in ["g", "g", "g", "k", "w", "k", "s", "s", "k"] { tab.press(key) }
  expect bill(tab) == ("Standing orders: 48 of 90 credits", true)
  for _ in 0..4 { tab.click("Sell 10") }
  expect bill(tab) == ("Standing orders: 84 of 90 credits", true)
  tab.click("Sell 10")
  expect bill(tab) == ("Standing orders: 90 credits", false)
  tab.click("End year")
  expect tab.texts(css(".band .standing")) == List.filled(3, "4 dust, Keep dusted")
  expect rations_and_credits(tab) == ("58", "32")
}

test "a player may sell the workers' own rations, and they then go hungry" {
  set_time_limit(120s)
  tab = open_game(plan: ".")
  for _ in 0..10 { tab.click("Sell 10") }
  expect rations_and_credits(tab) == ("8", "244") and food_note(tab) == "Short this year"
  expect tab.texts(css("#sell")) == ["Sell 8"]
  expect advice_text(tab).starts_with("There's no food for 4 of the workers.")
  tab.click("End year")
  expect census(tab) == "8 awake + 292 asleep = 300" and rations_and_credits(tab) == ("0", "244")
  expect advice_text(tab)
    == "There's no food left. Ending this year loses the game, so go back a year or more."
}

test "with no rations left, Sell is disabled and R leaves nothing to undo" {
  set_time_limit(120s)
  tab = open_game(plan: ".")
  for _ in 0..11 { tab.click(css("#sell")) }
  expect rations_and_credits(tab) == ("0", "252") and tab.is_disabled("Sell 0")
  expect advice_text(tab)
    == "There's no food left. Ending this year loses the game, so undo the sale."
  tab.press("r")
  expect rations_and_credits(tab) == ("0", "252")

  // The keys still work, though the button was disabled while it had the focus.
  tab.press("ctrl+z")
  expect rations_and_credits(tab) == ("8", "244") and not tab.is_disabled("Sell 8")
}

test "nothing is sold once the game is won" {
  set_time_limit(120s)
  tab = open_game(plan: first_years(:hibernia, 23))
  tab.click("Look at the planet")
  before = rations_and_credits(tab)
  expect tab.is_disabled("Sell 10")
  tab.press("r")
  expect rations_and_credits(tab) == before
}

test "a sale can't take the rations of those who've just been woken" {
  set_time_limit(120s)
  tab = open_game()
  tab.type("Sleepers to wake", "108")
  tab.click("Wake 108")
  tab.press("r")
  expect rations_and_credits(tab) == ("120", "120") and tab.is_disabled("Sell 10")
  tab.click("End year")
  expect census(tab) == "120 awake + 180 asleep = 300" and rations_and_credits(tab) == ("0", "360")

  // The first Undo takes back the year's end, and the second the waking.
  for _ in 0..2 { tab.click("Undo") }
  tab.click("Sell 10")
  expect census(tab) == "12 awake + 288 asleep = 300" and rations_and_credits(tab) == ("110", "130")
}

test "Sell is disabled, and the page says why, just while a sale would starve the woken" {
  set_time_limit(240s)
  (woken, sales) = each((108, 0), (99, 0), (98, 1), (3, 10))
  tab = open_game()
  tab.type("Sleepers to wake", "{woken}")
  tab.click("Wake {woken}")
  for _ in 0..sales {
    expect tab.count(css("#sale-note")) == 0
    tab.click("Sell 10")
  }

  expect tab.is_disabled("Sell 10")
  expect tab.texts(css("#sale-note"))
    == ["You woke sleepers this year, so a sale must leave {12 + woken} rations."]
  tab.click("End year")
  expect tab.count(css("#sale-note")) == 0
  if woken == 3 {
    expect census(tab) == "15 awake + 285 asleep = 300" and rations_and_credits(tab) == ("5", "250")
    tab.click("Sell 5")
    expect rations_and_credits(tab) == ("0", "255")
  }
}

test "Help gives the rule on selling in a year of waking" {
  set_time_limit(120s)
  tab = open_game()
  tab.click("Help")
  expect tab.has_text(
    css(".briefing"),
    "In a year in which you wake anyone, a sale has to leave a ration for everyone awake.",
  )
}
