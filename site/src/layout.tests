// Where things are in windows of many sizes, with the usual font. style.css names the layouts, and
// test/layout.mjs tries them with other fonts.
import test_tabs { BrowserTab, css }
import ./helpers { first_years, nearly_won_until }
import ./page_helpers { advice_text, open_game, rations }
import ./sphere
import ./worlds { Latitude }

with test_tabs

test "the page fits a phone and a small laptop, with End year in reach" {
  set_time_limit(120s)
  tab = open_game(plan: first_years(:hibernia, 20))
  for (width, height) in [(360, 740), (1024, 660)] {
    tab.resize(width, height)
    expect not tab.overflows_horizontally(css("html"))
    button = tab.bounding_box("End year")
    expect button.y + button.height <= F64(height)
  }
}

test "Tab brings every control into view, whatever the window's size" {
  set_time_limit(240s)
  (width, height) = each((320, 640), (700, 600), (900, 700), (1280, 800))

  // The standing order's bill makes the bottom bar as tall as it gets.
  tab = open_game(plan: first_years(:hibernia, 13) + " +k0")
  tab.resize(width, height)
  tab.press("tab")
  var has_passed_the_greenhouses = false
  while tab.count(css(".vault :focus")) == 0 {
    control = tab.bounding_box(css(":focus"))
    expect control.y >= 0.0 and not control.overlaps(tab.bounding_box(css(".vault")))
    if tab.is_focused("Build for 24") { has_passed_the_greenhouses = true }
    tab.press("tab")
  }

  expect has_passed_the_greenhouses
}

// The globe and the list of bands.

const windows = [
  (320, 640), (390, 844), (641, 800), (900, 700), (1001, 660), (1024, 768), (1150, 700),
  (1366, 768), (1920, 1080),
]

test "the whole globe shows at every width, with each row level with its stripe but on a phone" {
  set_time_limit(240s)
  tab = open_game()
  for (width, height) in windows {
    tab.resize(width, height)
    (globe, stage) = (tab.bounding_box(css("#globe")), tab.bounding_box(css(".stage")))
    expect globe.x >= max(stage.x, 0.0) - 0.5 and globe.x + globe.width <= stage.x + stage.width
    expect globe.y >= stage.y - 0.5 and globe.y + globe.height <= stage.y + stage.height + 0.5
    expect not tab.overflows_horizontally(css("html"))
    for at in Latitude.all {
      row = tab.bounding_box(css("#band-{at.name}"))
      if width <= 640 {
        expect row.y >= globe.y + globe.height
      } else {
        stripe =
          (sphere.center_y + sphere.band_middle(Int(at))) * globe.height / sphere.scene_height
        expect row.x >= globe.x + globe.width - 0.5
        expect (row.y + row.height / 2.0 - globe.y - stripe).abs() < 1.0
      }
    }
  }
}

test "every band that has plots shows its farms out of them, at every width" {
  set_time_limit(120s)
  tab = open_game()
  for (width, height) in windows {
    tab.resize(width, height)
    expect tab.texts(css(".band .farms"))
      == [3, 5, 5, 4, 6, 4, 4].map(plots => "0/{plots} plots farmed")
    expect tab.is_visible(css("#band-equator .farms"))
    expect tab.count(css(":is(#band-north_cap, #band-south_cap) .farms")) == 0
  }
}

test "each band's standing orders are marked and named, at every width" {
  set_time_limit(120s)
  tab = open_game(plan: "+k4 +h4 +h3 +k8 +k0 -k0 +1m6")
  for (width, height) in windows {
    tab.resize(width, height)
    expect tab.texts(css(".band:has(.standing) :is(.name, .standing)")) == [
      "North Tropic", "0 mirror, Hold at 12°",
      "Equator", "4 dust, Keep dusted", "0 mirror, Hold at 12°",
      "South Cap", "4 dust, Keep dusted",
    ]
    expect tab.is_visible(css("#band-south_cap .standing"))
  }
}

test "a row has room for a long warning beside all of its aid" {
  set_time_limit(120s)
  tab = open_game(plan: first_years(:hibernia, 18) + "\n-6m7 -3g7 +k7 +h7 +6m0")
  expect tab.texts(css("#band-south_barrens :is(.outlook, .holdings > span)"))
    == ["Refreezes in 3 years", "2 dust, Keep dusted", "0 mirror, Hold at 12°", "1 greenhouse"]
  for (width, height) in windows {
    tab.resize(width, height)
    row = tab.bounding_box(css("#band-south_barrens"))
    (name, aid) = (
      tab.bounding_box(css("#band-south_barrens .name")),
      tab.bounding_box(css("#band-south_barrens .holdings")),
    )
    expect row.y <= name.y and aid.y + aid.height <= row.y + row.height
    for part in [".name", ".outlook"] {
      expect not tab.overflows_horizontally(css("#band-south_barrens {part}"))
    }
  }
}

// The advice.

fn expect_all_in_view_on_a_phone(tab: BrowserTab) {
  tab.resize(390, 800)
  boxes = tab.bounding_boxes(css("#globe, .advisor, #sell, .onward"))
  expect boxes.size == 4
  for i, box in boxes {
    expect 0.0 <= box.x < box.x + box.width <= 390.0 and 0.0 <= box.y < box.y + box.height <= 800.0
    expect not boxes[..i].any(other => other.overlaps(box))
  }

  (text, bar) = (tab.bounding_box(css("#advice")), tab.bounding_box(css(".vault")))
  expect tab.bounding_box(css(".advisor")).y <= text.y and text.y + text.height <= bar.y
}

test "a phone shows the globe, the advice, Sell and End year at once, with or without a bill" {
  set_time_limit(120s)
  tab = open_game()
  expect_all_in_view_on_a_phone(tab)
  for key in ["g", "g", "g", "k", "w", "k", "s", "s", "k"] { tab.press(key) }
  expect tab.is_visible("Standing orders: 48 of 90 credits") and tab.is_visible("Sell 10")
  expect_all_in_view_on_a_phone(tab)
}

// The advice tells of hunger, and of a flood with the wordiest remedy, beside Show me and over a
// bill.
fn open_with_two_warnings() -> BrowserTab {
  tab = open_game(plan: nearly_won_until(26) + "\n+6m3 +6m5 +4g3 +4g5 +k0 r45")
  tab.press("w")
  tab.press("h")
  while not tab.is_visible("Short this year") { tab.press("r") }
  expect advice_text(tab).contains("There's no food for")
    and advice_text(tab).contains("all but the held mirrors")
    and tab.is_visible("Show me")
  tab
}

test "a phone shows all of a long warning, even when it's scrolled to the shop" {
  set_time_limit(240s)
  tab = open_with_two_warnings()
  expect_all_in_view_on_a_phone(tab)
  unscrolled = tab.bounding_box(css("#advice"))
  tab.focus(css("#greenhouse .remove"))
  expect tab.bounding_box(css("#globe")).y < 0.0
  expect (tab.bounding_box(css("#advice")).y - unscrolled.y).abs() < 1.0
}

test "on a small phone, Tab leaves no control behind a long warning" {
  set_time_limit(240s)
  tab = open_with_two_warnings()
  tab.resize(320, 640)
  tab.press("tab")
  while not tab.is_focused("Show me") {
    control = tab.bounding_box(css(":focus"))
    expect control.y >= 0.0 and not control.overlaps(tab.bounding_box(css(".dock")))
    tab.press("tab")
  }
}

test "in half a screen, all of a warning shows with End year, even when it's scrolled to the shop" {
  set_time_limit(240s)
  (width, height) = each((700, 700), (800, 600), (960, 700), (1000, 800))
  tab = open_game()
  tab.resize(width, height)
  for _ in 0..12 { tab.press("r") }
  expect advice_text(tab)
    == "There's no food left. Ending this year loses the game, so undo the sale."
  for is_scrolled in [false, true] {
    if is_scrolled { tab.focus(css("#greenhouse .add")) }
    (text, bar) = (tab.bounding_box(css("#advice")), tab.bounding_box(css(".vault")))
    button = tab.bounding_box("End year")
    expect (tab.bounding_box(css(".top")).y < 0.0) == is_scrolled
    expect 0.0 <= text.y and text.y + text.height <= bar.y
    expect button.y + button.height <= F64(height)
  }
}

// The bottom bar.

test "the bill is beside End year at any width, and covers nothing" {
  set_time_limit(120s)
  tab = open_game(plan: "+k0 +k1 +k2 +k3 +k4 +k5 +k6 +k7 +k8")
  for (width, height) in [(320, 640), (390, 844), (900, 700), (1024, 660), (1366, 768)] {
    tab.resize(width, height)
    (note, button) = (tab.bounding_box(css("#bill")), tab.bounding_box("End year"))
    expect 0.0 <= button.y - note.y - note.height < 30.0 and button.y + button.height <= F64(height)
    expect (note.x + note.width - button.x - button.width).abs() < 2.0
    for other in [".stores", ".waking"] { expect not note.overlaps(tab.bounding_box(css(other))) }
  }
}

test "Sell is beside the rations at any width, and covers no figure" {
  set_time_limit(120s)
  tab = open_game(plan: nearly_won_until(40))
  expect rations(tab).starts_with("1,")
  for (width, height) in [(320, 640), (390, 800), (900, 700), (1001, 660), (1920, 1080)] {
    tab.resize(width, height)
    (button, figure) = (tab.bounding_box("Sell 10"), tab.bounding_boxes(css("#food dd"))[0])
    expect 0.0 < button.x - figure.x - figure.width < 30.0
    expect not tab.bounding_boxes(css("#food dd, #harvest")).any(box => box.overlaps(button))
    expect not tab.overflows_horizontally(css("html"))
  }
}

test "Sell stays where it is as the stores are emptied" {
  set_time_limit(240s)
  (width, height) = each((390, 800), (1024, 660))
  tab = open_game()
  tab.resize(width, height)
  first = tab.bounding_box(css("#sell"))
  for _ in 0..12 {
    tab.press("r")
    now = tab.bounding_box(css("#sell"))
    expect (now.x - first.x).abs() < 2.0 and (now.y - first.y).abs() < 2.0
  }
}

test "the reason for no sale is over Sell at any width, and neither moves nor covers anything" {
  set_time_limit(240s)
  (width, height) = each((390, 800), (900, 700), (1001, 660), (1920, 1080))
  tab = open_game()
  tab.resize(width, height)
  tab.press("k")
  tab.type("Sleepers to wake", "98")
  tab.click("Wake 98")
  before = tab.bounding_box(css("#sell"))
  tab.press("r")
  (note, button) = (tab.bounding_box(css("#sale-note")), tab.bounding_box(css("#sell")))
  expect (button.x - before.x).abs() < 2.0 and (button.y - before.y).abs() < 2.0
  expect 0.0 <= button.y - note.y - note.height < 30.0 and note.x < button.x < note.x + note.width
  for other in ["#census", ".stores", ".waking", "#bill", ".advisor"] {
    expect not note.overlaps(tab.bounding_box(css(other)))
  }
}
