import test_tabs { css, open_tab }
import ./helpers { first_years, open_game }

with test_tabs

test "a new game lists nine frozen bands, warmest at the equator" {
  set_time_limit(120s)
  tab = open_game()
  expect tab.texts(css(".band .degrees"))
    == ["−49.3°", "−41.6°", "−36.0°", "−32.7°", "−31.2°", "−32.7°", "−36.0°", "−41.6°", "−49.3°"]
  expect tab.texts(css(".band .outlook")) == List.filled(9, "Frozen")
  expect tab.is_disabled("Undo") and tab.is_disabled("Back a year")
}

test "years pass, outlast a reload, and can be taken back" {
  set_time_limit(120s)
  tab = open_game()
  for _ in 0..3 { tab.click("End year") }
  tab.reload()
  expect tab.is_visible("Hibernia · Year 4 of 40")
  tab.click("Undo")
  tab.click("Back a year")
  expect tab.is_visible("Hibernia · Year 2 of 40")
}

test "the briefing greets a first visit, and not a second" {
  set_time_limit(120s)
  tab = open_tab("/")
  expect tab.is_visible("After a thousand years, dawn.")
  tab.click("Begin")
  tab.reload()
  expect not tab.is_visible("After a thousand years, dawn.")
}

test "the page fits a phone and a small laptop, with End year in reach" {
  set_time_limit(120s)
  tab = open_game(plan: first_years(:hibernia, 20))
  for (width, height) in [(360, 740), (1024, 660)] {
    tab.resize(width, height)
    expect not tab.overflows_horizontally(css("html"))
    button = tab.bounding_box("End year")
    expect button.y + button.height <= F64(height)
  }
}
