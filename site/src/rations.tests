// The notes in the bottom bar on how long the food will last.
import test_tabs { css }
import ./helpers { game_after, quiet_until }
import ./page_helpers { census, food_note, open_game, rations, stores, wake_note }

with test_tabs

test "a colony that ran out of food isn't told that it has plenty" {
  set_time_limit(120s)
  tab = open_game(plan: "w108\n.")
  tab.click("Look at the planet")
  expect rations(tab) == "0" and food_note(tab) == "Short this year"
}

test "from year 31, food that will last through year 40 is enough to the end" {
  set_time_limit(120s)
  tab = open_game(plan: quiet_until(30))
  expect food_note(tab) == "Enough for 10+ years"
  tab.click("End year")
  expect food_note(tab) == "Enough to the end"

  for _ in 31..36 { tab.click("End year") }
  expect census(tab) == "30 awake + 270 asleep = 300"
  expect stores(tab)[2..] == ["320", "Enough to the end", "40", "30 to feed"]
  for (count, lasts) in [(60, "to the end"), (70, "for 4 years")] {
    tab.type("Sleepers to wake", "{count}")
    expect wake_note(tab) == "+{2 * count} credits a year. Food is then enough {lasts}."
    tab.click("Wake {count}")
    expect food_note(tab) == "Enough {lasts}"
    tab.click("Undo")
  }
}

test "the note by Wake raises no alarm over food that lasts just to the end" {
  set_time_limit(120s)

  // There are 350 rations and a harvest of 40, which feed 195 for two years.
  tab = open_game(plan: quiet_until(39))
  tab.type("Sleepers to wake", "165")
  expect tab.is_visible("+330 credits a year. Food is then enough to the end.")
  expect tab.count(css(".vault .alarm")) == 0
  tab.type("Sleepers to wake", "166")
  expect tab.texts(css(".vault .alarm")) == ["+332 credits a year. Food is then enough for 1 year."]
}

// The game is played out first, to see whether anyone goes hungry. These run out of food in year
// 41, in year 40, and for good in year 38.
test "in each of the last years, and after them, the rations warn only of a hunger that comes" {
  set_time_limit(240s)
  plan = quiet_until(36) + each("\nw60\n.\n.\n.\n.", "\nw70\n.\n.\n.\n.", "\nw130 +6m4\n.\n.")
  past = game_after(plan).past
  first_hungry = past.find_where(year => year.unfed > 0)
  tab = open_game(plan: plan.lines()[..36].join("\n"))
  for years_over in 36..=past.size {
    if years_over > 36 { tab.press("e") }
    expected = match first_hungry.map(hungry => hungry - years_over) {
      none => "Enough to the end"
      some(years) if years > 0 => "Enough for {years.with_noun("year", "years")}"
      some(_) => "Short this year"
    }

    expect food_note(tab) == expected
    is_alarming = first_hungry is some(hungry) and hungry - years_over <= 2
    expect tab.count(css("#food .alarm")) == if is_alarming { 1 } else { 0 }
  }
}

test "the food is forecast with the harvests that standing orders will bring" {
  set_time_limit(120s)

  // There are 48 rations for 30. Three farms will grow 18 and 21 with the mirrors parked, and 24
  // and then 30 a year if the band is held.
  tab = open_game(plan: "+2m4 +k4" + "\n.".repeat(5))
  for key in ["f", "f", "f", "shift+m", "shift+m"] { tab.press(key) }
  tab.type("Sleepers to wake", "18")
  expect wake_note(tab) == "+36 credits a year. Food is then enough for 2 years."
  tab.press("h")
  expect wake_note(tab) == "+36 credits a year. Food is then enough for 10+ years."
  tab.click("Wake 18")
  expect food_note(tab) == "Enough for 10+ years"
  tab.press("h")
  expect food_note(tab) == "Enough for 2 years"
}
