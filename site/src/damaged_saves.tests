// Saves that can't be read, or that no game could have written.
import test_tabs { css, open_tab, wait }
import ./page_helpers { census, open_game, open_saved_text, unreadable_notice }
import ./worlds { World }

with test_tabs

test "a save that can't be read is kept, with a notice, until the player gives an order" {
  set_time_limit(120s)
  tab = open_saved_text("garbage")
  expect tab.is_visible("Hibernia · Year 1 of 40") and tab.is_visible(unreadable_notice)
  tab.click(css("#band-north_tropic"))
  tab.reload()
  expect tab.is_visible(unreadable_notice)
    and tab.stored(:local, "cold-planet.campaign") == "garbage"

  tab.click("Spread for 6")
  expect not tab.is_visible(unreadable_notice)
  tab.reload()
  expect tab.texts(css("#dust .count")) == ["1/5"] and not tab.is_visible(unreadable_notice)
}

test "a first visit has no notice" {
  set_time_limit(120s)
  tab = open_tab("/")
  tab.click("Begin")
  expect tab.is_visible("Hibernia · Year 1 of 40") and not tab.is_visible(unreadable_notice)
}

test "nothing but an order or a choice of world replaces an unreadable save" {
  set_time_limit(240s)
  text = each("garbage", "", `{"world":"thule","orders":["end_y`, `{"world":"mars","orders":[]}`)
  tab = open_saved_text(text)

  // The rules refuse a farm on ice, and there's nothing to park, sell or undo.
  for key in ["f", "shift+m", "shift+g", "ctrl+z", "w"] { tab.press(key) }
  tab.type("Sleepers to wake", "5")
  for dialog in ["Help", "Logbook", "New game"] {
    tab.click(dialog)
    tab.press("escape")
  }

  expect tab.is_visible(unreadable_notice) and tab.stored(:local, "cold-planet.campaign") == text
}

// Hibernia is the world that already stands in for the save, so choosing it changes nothing else.
test "any order or choice of world replaces an unreadable save, and takes the notice from every tab" {
  set_time_limit(240s)
  tab = open_saved_text("garbage")
  other = open_tab("/")
  other.set_frame_rate(2)
  expect tab.is_visible(unreadable_notice) and other.is_visible(unreadable_notice)
  choice = each("End year", "Wake 1", "hibernia", "ember")
  if World.from_name(choice) is not none {
    tab.click("New game")
    tab.click(css("#world-{choice}"))
  } else {
    tab.click(choice)
  }

  wait(1s)
  expect not tab.is_visible(unreadable_notice) and not other.is_visible(unreadable_notice)
  shown = (tab.texts(css("#year")), census(tab))
  tab.reload()
  expect not tab.is_visible(unreadable_notice) and (tab.texts(css("#year")), census(tab)) == shown
}

test "an order ends the notice, even when there's no room to save it" {
  set_time_limit(120s)
  tab = open_saved_text("garbage")
  tab.set_storage_full(true)
  expect tab.is_visible(unreadable_notice)
  tab.click("Spread for 6")
  expect tab.texts(css("#dust .count")) == ["1/5"] and not tab.is_visible(unreadable_notice)
}

test "a saved game that's damaged or forged can't break the rules" {
  set_time_limit(120s)
  tab = open_game()
  forged = `{"world":"thule","orders":[{"wake":200},{"wake":-5},{"add":["farm","north_plains"]},{"wake":3}]}`
  for (saved, counted) in [
    ("\{oops", "12 awake + 288 asleep = 300"),
    (forged, "15 awake + 225 asleep = 240"),
  ] {
    tab.store(:local, "cold-planet.campaign", saved)
    tab.reload()
    expect census(tab) == counted
    expect tab.texts(css("#harvest dd"))[0] == "0"
  }
}
