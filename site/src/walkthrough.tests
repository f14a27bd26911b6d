// Plays the steps of "Your first years" in README.md, so the two have to change together.
import test_tabs { BrowserTab, css, open_tab }
import ./page_helpers { advice_text, bill, census, credits, food_note, rations_and_credits }

with test_tabs

fn equator(tab: BrowserTab) -> List<Text> {
  tab.texts(css("#band-equator :is(.degrees, .outlook)"))
}

test "the README's first years go as it says" {
  set_time_limit(120s)
  tab = open_tab("/")
  tab.set_reduced_motion(true)
  tab.set_frame_rate(10)

  tab.click("Begin")
  expect tab.texts(css("#year, #band-name")) == ["Hibernia · Year 1 of 40", "Equator"]
  expect equator(tab) == ["−31.2°", "Frozen"] and census(tab) == "12 awake + 288 asleep = 300"
  expect rations_and_credits(tab) == ("120", "120")

  for label in ["Launch for 40", "Launch for 45"] { tab.click(label) }
  expect credits(tab) == "35" and equator(tab)[1] == "Frozen"

  tab.click("Keep dusted")
  expect equator(tab)[1] == "Thaws in 6 years" and bill(tab).0 == "Standing orders: 30 credits"

  tab.click("End year")
  expect equator(tab)[0] == "−20.3°" and rations_and_credits(tab) == ("108", "29")

  for _ in 0..5 { tab.click("End year") }
  expect tab.is_visible("Hibernia · Year 7 of 40") and rations_and_credits(tab) == ("48", "119")
  expect equator(tab) == ["3.0°", "Holds unaided"]

  for _ in 0..3 { tab.click("Sow for 30") }
  expect credits(tab) == "29" and tab.texts(css("#harvest dd"))[0] == "24"
  expect advice_text(tab) == "The farms can feed 12 more. Wake them, and they'll earn their keep."

  for label in ["Wake 12", "End year"] { tab.click(label) }
  expect tab.is_visible("Hibernia · Year 8 of 40") and census(tab) == "24 awake + 276 asleep = 300"
  expect rations_and_credits(tab) == ("48", "77") and food_note(tab) == "Enough for 10+ years"
  expect tab.texts(css(".goals .met")) == ["A band holds unaided (done)", "First harvest (done)"]
}
