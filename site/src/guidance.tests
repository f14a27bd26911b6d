import test_tabs { BrowserTab, css }
import ./helpers { first_years, nearly_won_until, quiet_until }
import ./page_helpers { advice_text, census, open_game, rations, urgent_advice }

with test_tabs

test "a warning leads to its band, and the goals show how far the colony has come" {
  set_time_limit(120s)
  tab = open_game(plan: first_years(:hibernia, 13))
  expect tab.texts(css(".goals .met")) == ["A band holds unaided (done)", "First harvest (done)"]
  expect urgent_advice(tab) == "The North Tropic will flood in 2 years. Park a mirror."
  tab.click("Show me")
  expect tab.texts(css("#band-name")) == ["North Tropic"]
  expect not tab.is_visible("Show me")
}

test "a colony with no rations is told so, and its flood is left to the list" {
  set_time_limit(120s)
  tab = open_game(world: :ember, plan: "+2m4 +5d4 w18\n+1d4 +2g4\n+1d4 +2g4\n.")
  expect census(tab) == "30 awake + 290 asleep = 320" and rations(tab) == "0"
  expect urgent_advice(tab)
    == "There's no food left. Ending this year loses the game, so go back a year or more."
  expect tab.texts(css("#band-equator .outlook")) == ["Floods this year"]
}

test "a warning that follows the hunger still leads to its band" {
  set_time_limit(120s)
  tab = open_game(world: :ember, plan: "+2m4 +5d4 w16\n+1d4 +2g4\n+1d4 +2g4\n.")
  expect census(tab) == "28 awake + 292 asleep = 320" and rations(tab) == "8"
  expect urgent_advice(tab)
    == "There's no food for 20 of the workers. They'll go back to sleep, and nobody will earn this year. The Equator will flood this year. Park a mirror."
  tab.click(css("#band-north_cap"))
  tab.click("Show me")
  expect tab.texts(css("#band-name")) == ["Equator"]
}

test "the page says that too few years are left in years 39 and 40, and not in 38" {
  set_time_limit(120s)
  tab = open_game(plan: quiet_until(38))
  expect advice_text(tab) == "The farms can feed 10 more. Wake them, and they'll earn their keep."
  for year in [39, 40] {
    tab.click("End year")
    expect tab.is_visible("Hibernia · Year {year} of 40")
    expect advice_text(tab) == "Too few years are left to win. Go back, or start again."
  }
}

fn expect_all_in_view_on_a_phone(tab: BrowserTab) {
  tab.resize(390, 800)
  boxes = tab.bounding_boxes(css("#globe, .advisor, #sell, .onward"))
  expect boxes.size == 4
  for i, box in boxes {
    expect 0.0 <= box.x < box.x + box.width <= 390.0 and 0.0 <= box.y < box.y + box.height <= 800.0
    expect not boxes[..i].any(other => other.overlaps(box))
  }

  (text, bar) = (tab.bounding_box(css("#advice")), tab.bounding_box(css(".vault")))
  expect tab.bounding_box(css(".advisor")).y <= text.y and text.y + text.height <= bar.y
}

test "a phone shows the globe, the advice, Sell and End year at once, with or without a bill" {
  set_time_limit(120s)
  tab = open_game()
  expect_all_in_view_on_a_phone(tab)
  for key in ["g", "g", "g", "k", "w", "k", "s", "s", "k"] { tab.press(key) }
  expect tab.is_visible("Standing orders: 48 of 90 credits") and tab.is_visible("Sell 10")
  expect_all_in_view_on_a_phone(tab)
}

// The advice tells of hunger, and of a flood with the wordiest remedy, beside Show me and over a
// bill.
fn open_with_two_warnings() -> BrowserTab {
  tab = open_game(plan: nearly_won_until(26) + "\n+6m3 +6m5 +4g3 +4g5 +k0 r45")
  tab.press("w")
  tab.press("h")
  while not tab.is_visible("Short this year") { tab.press("r") }
  expect advice_text(tab).contains("There's no food for")
    and advice_text(tab).contains("all but the held mirrors")
    and tab.is_visible("Show me")
  tab
}

test "a phone shows all of a long warning, even when it's scrolled to the shop" {
  set_time_limit(240s)
  tab = open_with_two_warnings()
  expect_all_in_view_on_a_phone(tab)
  unscrolled = tab.bounding_box(css("#advice"))
  tab.focus(css("#greenhouse .remove"))
  expect tab.bounding_box(css("#globe")).y < 0.0
  expect (tab.bounding_box(css("#advice")).y - unscrolled.y).abs() < 1.0
}

test "on a small phone, Tab leaves no control behind a long warning" {
  set_time_limit(240s)
  tab = open_with_two_warnings()
  tab.resize(320, 640)
  tab.press("tab")
  while not tab.is_focused("Show me") {
    control = tab.bounding_box(css(":focus"))
    expect control.y >= 0.0 and not control.overlaps(tab.bounding_box(css(".dock")))
    tab.press("tab")
  }
}

test "in half a screen, all of a warning shows with End year, even when it's scrolled to the shop" {
  set_time_limit(240s)
  (width, height) = each((700, 700), (800, 600), (960, 700), (1000, 800))
  tab = open_game()
  tab.resize(width, height)
  for _ in 0..12 { tab.press("r") }
  expect advice_text(tab)
    == "There's no food left. Ending this year loses the game, so undo the sale."
  for is_scrolled in [false, true] {
    if is_scrolled { tab.focus(css("#greenhouse .add")) }
    (text, bar) = (tab.bounding_box(css("#advice")), tab.bounding_box(css(".vault")))
    button = tab.bounding_box("End year")
    expect (tab.bounding_box(css(".top")).y < 0.0) == is_scrolled
    expect 0.0 <= text.y and text.y + text.height <= bar.y
    expect button.y + button.height <= F64(height)
  }
}
