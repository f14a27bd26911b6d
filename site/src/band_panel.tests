import test_tabs { css }
import ./helpers { first_years }
import ./page_helpers { advice_text, open_game }

with test_tabs

test "dust and mirrors show in the band's heat balance" {
  set_time_limit(120s)
  tab = open_game()
  expect tab.texts(css(".balance dd")) == ["+133 W", "−131 W", "−1 W", "65%"]
  expect tab.texts(css("#reading")) == ["−31.2° steady this year"]

  // 410 watts of light fall on ice that now keeps 43% of them.
  tab.click("Launch for 40")
  tab.click("Spread for 6")
  tab.click("Spread for 6")
  tab.click("Build for 24")
  expect tab.texts(css(".balance dd")) == ["+176 W", "−121 W", "−1 W", "57%"]
  expect tab.texts(css("#reading")) == ["−31.2° up 5.3° this year"]
  expect tab.texts(css(".offer .count")) == ["2/5", "1/6", "1/4", "0/4"]
  expect tab.is_disabled("1 credit short") and tab.is_disabled("Needs thawed ground")

  tab.click("End year")
  expect tab.texts(css("#band-equator .degrees")) == ["−25.9°"]
  expect tab.texts(css("#dust .count")) == ["1/5"]
}

test "a mirror is moved to another band, and a greenhouse is sold" {
  set_time_limit(120s)
  tab = open_game(plan: "+1m4 +1g4")
  tab.click("Park")
  tab.click("Sell +12")
  expect tab.is_disabled("Park") and tab.is_disabled("Sell +12")
  tab.click(css("#band-north_cap"))
  tab.click("Aim (1 free)")
  expect tab.texts(css("#band-north_cap .holdings")) == ["1 mirror"]
  expect tab.texts(css("#band-equator .holdings")) == [""]
  expect tab.is_visible("Launch for 45") and tab.is_disabled("No farmland here")
}

test "a thawed band takes farms until its plots run out" {
  set_time_limit(120s)
  tab = open_game(plan: first_years(:hibernia, 6))
  expect tab.is_visible("Each will grow 10 rations this year.")
  expect tab.is_visible("Does nothing here, with no ice left to darken.")
  tab.click("Sow for 30")
  expect tab.texts(css("#farm .count")) == ["4/4"]
  expect tab.is_disabled("No room for more")
}

test "a farm's crop is quoted at the temperature that the year will end on" {
  set_time_limit(120s)

  // The equator is at 10 degrees, which is worth nine rations, and is heading for 16.
  tab = open_game(plan: first_years(:hibernia, 5))
  expect tab.is_visible("Each will grow 10 rations this year.")
}

test "a band with no farmland is promised no crop" {
  set_time_limit(120s)
  tab = open_game(world: :thule, plan: "+2m4 +5d4\n+1d4\n+1d4 +1g4\n+1d4 +1g4\n+1d4")
  expect tab.texts(css("#farm p")) == ["Grows nothing here, however warm it gets."]
}

test "a flooded band grows nothing, and drains sooner with each mirror that's parked" {
  set_time_limit(120s)
  tab = open_game(plan: first_years(:hibernia, 5) + "\n+3f4\n.\n.")
  row_and_reading = css("#band-equator .outlook, #reading")
  expect tab.texts(row_and_reading) == ["Flooded", "23.0° up 1.5° this year"]
  expect tab.texts(css("#farm :is(.count, p, button)"))
    == ["2/4", "Grows up to 10 rations a year, but none this year.", "Under water"]

  tab.click("Park")
  expect tab.texts(row_and_reading) == ["Drains in 2 years", "23.0° down 0.7° this year"]
  expect advice_text(tab)
    == "The Equator is under water, and loses a farm each year. Park a mirror."

  tab.click("Park")
  expect tab.texts(row_and_reading) == ["Drains this year", "23.0° down 3.0° this year"]
  expect tab.texts(css("#harvest dd"))[0] == "20"
  expect advice_text(tab) == "The farms can feed 2 more. Wake them, and they'll earn their keep."
}
