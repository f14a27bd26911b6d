import test_tabs { css }
import ./helpers { first_years, quiet_until }
import ./page_helpers { advice_text, census, open_game, rations, urgent_advice }

with test_tabs

test "a warning leads to its band, and the goals show how far the colony has come" {
  set_time_limit(120s)
  tab = open_game(plan: first_years(:hibernia, 13))
  expect tab.texts(css(".goals .met")) == ["A band holds unaided (done)", "First harvest (done)"]
  expect urgent_advice(tab) == "The North Tropic will flood in 2 years. Park a mirror."
  tab.click("Show me")
  expect tab.texts(css("#band-name")) == ["North Tropic"]
  expect not tab.is_visible("Show me")
}

test "a colony with no rations is told so, and its flood is left to the list" {
  set_time_limit(120s)
  tab = open_game(world: :ember, plan: "+2m4 +5d4 w18\n+1d4 +2g4\n+1d4 +2g4\n.")
  expect census(tab) == "30 awake + 290 asleep = 320" and rations(tab) == "0"
  expect urgent_advice(tab)
    == "There's no food left. Ending this year loses the game, so go back a year or more."
  expect tab.texts(css("#band-equator .outlook")) == ["Floods this year"]
}

test "a warning that follows the hunger still leads to its band" {
  set_time_limit(120s)
  tab = open_game(world: :ember, plan: "+2m4 +5d4 w16\n+1d4 +2g4\n+1d4 +2g4\n.")
  expect census(tab) == "28 awake + 292 asleep = 320" and rations(tab) == "8"
  expect urgent_advice(tab)
    == "There's no food for 20 of the workers. They'll go back to sleep, and nobody will earn this year. The Equator will flood this year. Park a mirror."
  tab.click(css("#band-north_cap"))
  tab.click("Show me")
  expect tab.texts(css("#band-name")) == ["Equator"]
}

test "the page says that too few years are left in years 39 and 40, and not in 38" {
  set_time_limit(120s)
  tab = open_game(plan: quiet_until(38))
  expect advice_text(tab) == "The farms can feed 10 more. Wake them, and they'll earn their keep."
  for year in [39, 40] {
    tab.click("End year")
    expect tab.is_visible("Hibernia · Year {year} of 40")
    expect advice_text(tab) == "Too few years are left to win. Go back, or start again."
  }
}

test "farms that can feed everyone wake nobody until their harvest is in store" {
  set_time_limit(120s)
  tab = open_game(plan: first_years(:hibernia, 20))

  // This takes back the end of year 20, and leaves its orders.
  tab.click("Undo")
  expect census(tab) == "230 awake + 70 asleep = 300" and rations(tab) == "230"
  expect tab.texts(css("#harvest dd"))[0] == "310"
  expect advice_text(tab)
    == "The farms can feed everyone. End the year, and store the harvest to wake more."
}
