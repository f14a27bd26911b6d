import test_tabs { css }
import ./helpers { first_years }
import ./page_helpers { open_game }

with test_tabs

test "a new game lists nine frozen bands, warmest at the equator" {
  set_time_limit(120s)
  tab = open_game()
  expect tab.texts(css(".band .degrees"))
    == ["−49.3°", "−41.6°", "−36.0°", "−32.7°", "−31.2°", "−32.7°", "−36.0°", "−41.6°", "−49.3°"]
  expect tab.texts(css(".band .outlook")) == List.filled(9, "Frozen")
  expect tab.is_disabled("Undo") and tab.is_disabled("Back a year")
}

test "the farms that have been sown are counted on their own band" {
  set_time_limit(120s)
  expect open_game(world: :thule, plan: first_years(:thule, 7)).texts(css(".band .farms"))
    == ["0/1", "0/6", "0/7", "2/3", "0/2", "0/5", "0/4"].map(farms => "{farms} plots farmed")
}

test "a band that relies on its neighbors' aid isn't said to have its own" {
  set_time_limit(120s)
  tab = open_game(world: :ember, plan: first_years(:ember, 21) + "\n-6m1 -4g1")
  expect tab.texts(css("#band-north_barrens :is(.farms, .holdings)")) == ["5/5 plots farmed", ""]
  expect tab.texts(css("#band-north_barrens .outlook")) == ["Needs aid"]
}
