import test_tabs { css }
import ./helpers { first_years, open_game }

with test_tabs

test "a warning leads to its band, and the goals show how far the colony has come" {
  set_time_limit(120s)
  tab = open_game(plan: first_years(:hibernia, 13))
  expect tab.texts(css(".goals .met")) == ["A band holds unaided (done)", "First harvest (done)"]
  expect tab.texts(css(".urgent p")) == ["The North Tropic will flood in 2 years. Park a mirror."]
  tab.click("Show me")
  expect tab.texts(css("#band-name")) == ["North Tropic"]
  expect not tab.is_visible("Show me")
}
