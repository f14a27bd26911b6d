import test_tabs { BrowserTab, css, wait }
import ./helpers { first_years, quiet_until }
import ./page_helpers { open_game }
import ./worlds { Latitude }

with test_tabs

// The chart's color at a year and a temperature, on a scale that the test gives.
fn color_at(
  tab: BrowserTab,
  years: (Int, Int),
  scale: (Int, Int),
  year: Int,
  degrees: F64,
  nudge: F64 = 0.0,
) -> (Int, Int, Int) {
  wait(300ms)
  box = tab.bounding_box(css("#chart"))
  x = 34.0 + (box.width - 42.0) * F64(year - years.0) / F64(years.1 - years.0)
  y = 8.0 + (box.height - 28.0) * (F64(scale.1) - degrees) / F64(scale.1 - scale.0)
  color = tab.color_at(css("#chart"), x + nudge, y)
  (Int(color.r), Int(color.g), Int(color.b))
}

const white = (255, 255, 255)
const amber = (255, 196, 107)
const dimmed_amber = (106, 85, 56)
const red = (255, 141, 122)

// The temperatures here come from a separate model of the README's formula.
test "the chart draws a band's past, its forecast, and the year that it floods" {
  set_time_limit(120s)
  tab = open_game(plan: first_years(:hibernia, 13))
  tab.click(css("#band-north_tropic"))
  expect tab.attribute(css("#chart"), "aria-label")
    == "Temperature chart. It's 8.2° now, and 41.7° in 10 years. It floods in 2 years."
  expect color_at(tab, (6, 24), (-40, 50), 8, -28.24) == white
  expect color_at(tab, (6, 24), (-40, 50), 14, 8.21) == white
  expect color_at(tab, (6, 24), (-40, 50), 16, 28.96) == red
  expect color_at(tab, (6, 24), (-40, 50), 21, 40.72) == amber

  // Without its aid the band settles near 11 degrees, and the warnings go.
  for _ in 0..4 { tab.click("Park") }
  for _ in 0..3 { tab.click("Sell +12") }
  expect color_at(tab, (6, 24), (-40, 30), 21, 11.01) == amber
  expect tab.texts(css("#band-north_tropic .outlook")) == ["Holds unaided"]
}

test "taking the aid from a band that needs it brings a warning, which comes true" {
  set_time_limit(120s)
  tab = open_game(plan: first_years(:hibernia, 18))
  tab.click(css("#band-south_barrens"))
  expect tab.is_visible("Can't hold unaided")
  for _ in 0..6 { tab.click("Park") }
  expect tab.texts(css("#band-south_barrens .outlook")) == ["Needs aid"]
  for _ in 0..4 { tab.click("Sell +12") }
  expect tab.texts(css("#band-south_barrens .outlook")) == ["Refreezes in 3 years"]
  expect color_at(tab, (11, 29), (-50, 30), 22, -1.27) == red

  tab.click("End year")
  tab.click("End year")
  expect tab.texts(css("#band-south_barrens .outlook")) == ["Refreezes this year"]
  tab.click("End year")
  expect tab.texts(css("#band-south_barrens .outlook")) == ["Patchy ice"]
}

test "the legend lists only the forecasts that differ" {
  set_time_limit(120s)
  tab = open_game()
  expect tab.texts(css("figcaption span"))
    == ["As it stands", "Dust kept up", "Tipping point −2.6°"]
  tab.click("Launch for 40")
  expect tab.texts(css("figcaption span"))[..3] == ["As it stands", "Dust kept up", "No aid"]

  // The first band has its dust kept up already, and the second has no ice for it to darken.
  for plan in ["+2m4 +k4", first_years(:hibernia, 5)] {
    expect open_game(plan: plan).texts(css("figcaption span"))[..2] == ["As it stands", "No aid"]
  }
}

// Whether a broken line of about this color passes through a point of the third year's chart.
fn is_crossed(tab: BrowserTab, year: Int, degrees: F64, color: (Int, Int, Int)) -> Bool {
  for nudge in -4..=4 {
    (r, g, b) = color_at(tab, (1, 13), (-40, 30), year, degrees, nudge: F64(nudge))
    if (r - color.0).abs() + (g - color.1).abs() + (b - color.2).abs() < 30 { return true }
  }

  false
}

test "the other forecasts, the tipping point and the zones are drawn where they belong" {
  set_time_limit(120s)
  tab = open_game(plan: "+2m4 +5d4\n+1d4")
  expect is_crossed(tab, 12, 17.96, (201, 166, 255))
  expect is_crossed(tab, 12, -30.89, (127, 180, 240))
  expect is_crossed(tab, 12, -2.56, (143, 220, 132))

  (below, above) =
    (color_at(tab, (1, 13), (-40, 30), 7, 21.2), color_at(tab, (1, 13), (-40, 30), 7, 22.8))
  expect below.1 > below.0 + 50 and above.0 > above.1 + 50
}

// No two of these bands are alike, so a figure that's taken from the wrong one shows. The figures
// come from a separate model of the README's formula.
test "each band has its own forecast, warning and tipping point, in the list and on the chart" {
  set_time_limit(120s)
  tab = open_game(plan: first_years(:hibernia, 18) + "\n-6m7 -4g7")
  cannot = "Can't hold unaided"
  for at, (status, now, later, warning, tipping) in [
    ("Frozen", "−46.5°", "−38.1°", "", cannot),
    ("Floods in 2 years", "1.9°", "40.2°", " It floods in 2 years.", cannot),
    ("Thaws this year", "−6.2°", "30.3°", " It floods in 4 years.", "Tipping point −3.8°"),
    ("Floods in 3 years", "19.0°", "25.8°", " It floods in 3 years.", "Tipping point −5.1°"),
    ("Holds unaided", "19.3°", "20.5°", "", "Tipping point −6.9°"),
    ("Holds unaided", "18.9°", "19.5°", "", "Tipping point −6.3°"),
    ("Holds unaided", "18.1°", "16.0°", "", "Tipping point −4.0°"),
    ("Refreezes in 2 years", "5.4°", "−33.3°", " It refreezes in 2 years.", cannot),
    ("Frozen", "−44.4°", "−47.1°", "", cannot),
  ] {
    name = Latitude.all[at].name
    tab.click(css("#band-{name}"))
    expect tab.texts(css("#band-{name} .outlook")) == [status]
    expect tab.attribute(css("#chart"), "aria-label")
      == "Temperature chart. It's {now} now, and {later} in 10 years.{warning}"
    expect tab.texts(css("figcaption span")).last() == tipping
  }

  expect tab.texts(css(".band:has(.alarm) .name"))
    == ["North Barrens", "North Tropic", "South Barrens"]

  // A band that has yet to thaw is warned of its flood, and the next band that's chosen isn't.
  tab.click(css("#band-north_plains"))
  expect color_at(tab, (12, 30), (-40, 40), 24, 22.39) == red
  tab.click(css("#band-equator"))
  expect color_at(tab, (12, 30), (-20, 30), 24, 19.95) == amber
}

test "a flood at the end of year 40 is warned of, and one a year later isn't" {
  set_time_limit(120s)
  tab = open_game(plan: quiet_until(34))
  tab.press("m")
  expect tab.texts(css("#band-equator .outlook")) == ["Floods in 7 years"]
  expect tab.attribute(css("#chart"), "aria-label")
    == "Temperature chart. It's 16.5° now, and 22.2° in 10 years. It floods in 7 years."
  expect color_at(tab, (26, 44), (-20, 30), 41, 22.09) == red

  tab.click("Undo")
  tab.click("End year")
  tab.press("m")
  expect tab.texts(css("#band-equator .outlook")) == ["Holds unaided"]
  expect tab.attribute(css("#chart"), "aria-label")
    == "Temperature chart. It's 16.5° now, and 22.2° in 10 years."
  expect color_at(tab, (27, 45), (-20, 30), 42, 22.09, nudge: 2.0) == dimmed_amber
}

test "the chart keeps its line, and dims it after the end of year 40" {
  set_time_limit(120s)
  tab = open_game(plan: quiet_until(31))
  expect color_at(tab, (23, 41), (-20, 30), 41, 16.52, nudge: -3.0) == amber
  for year in 32..=40 {
    tab.click("End year")
    years = (year - 8, year + 10)
    expect color_at(tab, years, (-20, 30), 41, 16.52, nudge: -3.0) == amber
    expect color_at(tab, years, (-20, 30), 41, 16.52, nudge: 3.0) == dimmed_amber
    expect color_at(tab, years, (-20, 30), year + 10, 16.52, nudge: -3.0) == dimmed_amber
  }
}
