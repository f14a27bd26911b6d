// Opens the page for a test, and reads back the parts that many tests look at.
import json { Json }
import test_tabs { BrowserTab, css }
import ./game { Order }
import ./helpers { orders_in }
import ./worlds { World }

// A game as the browser keeps it.
pub data SavedGame { world: World, orders: List<Order> }
pub SavedGame is Json

// Opens the page on a saved game. The globe is held still, which saves drawing it.
pub fn open_game(world: World = :hibernia, plan: Str = "") -> BrowserTab {
  tab = test_tabs.open_blank_tab()
  tab.set_reduced_motion(true)
  tab.set_frame_rate(10)
  tab.visit("/")
  tab.store(:local, "cold-planet.campaign", json.encode(SavedGame {
    world,
    orders: orders_in(plan),
  }))

  tab.store(:local, "cold-planet.briefed", "true")
  tab.reload()
  tab
}

pub fn open_saved_text(text: Str) -> BrowserTab {
  tab = open_game()
  tab.store(:local, "cold-planet.campaign", text)
  tab.reload()
  tab
}

pub const unreadable_notice = "Your saved game couldn't be read. Playing will replace it."

fn only_text(tab: BrowserTab, selector: Str) -> Text {
  texts = tab.texts(css(selector))
  expect texts.size == 1
  texts[0]
}

pub fn census(tab: BrowserTab) -> Text { only_text(tab, "#census") }

pub fn credits(tab: BrowserTab) -> Text { only_text(tab, "#credits dd:not(.note)") }

pub fn rations(tab: BrowserTab) -> Text { only_text(tab, "#food dd:not(.note)") }

pub fn rations_and_credits(tab: BrowserTab) -> (Text, Text) { (rations(tab), credits(tab)) }

pub fn food_note(tab: BrowserTab) -> Text { only_text(tab, "#food .note") }

pub fn wake_note(tab: BrowserTab) -> Text { only_text(tab, "#wake-note") }

// The credits, the rations and the next harvest, each followed by its note.
pub fn stores(tab: BrowserTab) -> List<Text> { tab.texts(css(".stores dd")) }

// The bill, and whether it's an alarm.
pub fn bill(tab: BrowserTab) -> (Text, Bool) {
  (tab.texts(css("#bill")).join(""), tab.count(css("#bill.alarm")) == 1)
}

pub fn advice_text(tab: BrowserTab) -> Text { only_text(tab, "#advice") }

// This fails unless the advice is shown as a warning.
pub fn urgent_advice(tab: BrowserTab) -> Text { only_text(tab, ".urgent #advice") }
