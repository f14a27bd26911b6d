import test_tabs { BrowserTab, css }
import ./helpers { first_years, nearly_won_until, quiet_until }
import ./page_helpers { advice_text, census, open_game, wake_note }

with test_tabs

test "a win is announced, kept as a record, and followed by another world" {
  set_time_limit(120s)
  tab = open_game(plan: first_years(:hibernia, 22) + "\n")
  expect tab.is_visible("Harvests that feed all: 2/3")
  tab.click("End year")
  expect tab.is_visible("The planet is awake")
  expect tab.texts(css(".ending dd")) == ["23", "5", "0"]

  tab.click("Choose a world")
  tab.click(css("#world-thule"))
  expect tab.is_visible("Thule · Year 1 of 40")
  expect census(tab) == "12 awake + 228 asleep = 240"
  expect tab.is_disabled("Undo")

  tab.reload()
  tab.click("New game")
  expect tab.texts(css(".facts"))
    == ["300 colonists · won in 23 years", "240 colonists", "320 colonists"]
}

test "a won game meets every goal, and offers another game but no going back" {
  set_time_limit(120s)
  tab = open_game(plan: first_years(:hibernia, 23))
  expect tab.texts(css("#ending-story"))
    == ["All 300 colonists walk under Hibernia's sky, and its farms feed them."]
  expect tab.texts(css(".ending button")) == ["Look at the planet", "Choose a world"]

  tab.click("Look at the planet")
  expect (tab.count(css(".goals li")), tab.count(css(".goals .met"))) == (4, 4)
  expect advice_text(tab) == "You've won. Try for fewer years, or choose another world."
  expect wake_note(tab) == "The vault is empty."
  tab.click("Play again")
  expect tab.texts(css(".worlds h2")) == ["Choose a world"]
}

test "a crew that does nothing runs out of food, and the vault is shut" {
  set_time_limit(120s)
  tab = open_game()
  for _ in 0..11 { tab.click("End year") }
  expect tab.texts(css("#ending-story"))
    == ["The food ran out. All 300 colonists are safe in the vault, with nobody left to wake them."]
  tab.click("Look at the planet")
  expect advice_text(tab) == "This game is over. Take some years back, or start again."
  expect wake_note(tab) == "The vault is shut."
}

test "a lost game takes no more orders, but can be wound back and lost again" {
  set_time_limit(120s)
  tab = open_game(plan: "w108\n.")
  expect tab.is_visible("The last worker has gone back to sleep")
  tab.click("Look at the planet")
  expect census(tab) == "0 awake + 300 asleep = 300"
  expect tab.is_disabled("Spread for 6")
    and tab.is_disabled("Wake")
    and not tab.is_visible("End year")

  tab.click("Undo")
  tab.click("End year")
  tab.click("Go back 5 years")
  expect tab.is_visible("Hibernia · Year 1 of 40") and not tab.is_visible("Look at the planet")
}

test "going back from an ending can be undone, even from the first year" {
  set_time_limit(120s)
  tab = open_game(plan: "w108\n.")
  tab.click("Go back 5 years")
  tab.press("ctrl+z")
  expect tab.texts(css("#year")) == ["Hibernia · After 2 years"]
  expect tab.is_visible("The last worker has gone back to sleep")
}

test "canceling the choice of a world keeps the game" {
  set_time_limit(120s)
  tab = open_game(plan: ".")
  tab.click("New game")
  expect tab.is_visible("Choosing one ends the game that you're playing.")
  tab.click("Cancel")
  expect tab.is_visible("Hibernia · Year 2 of 40")
}

test "the ending counts the farms that were washed away" {
  set_time_limit(120s)
  tab = open_game(plan: first_years(:hibernia, 5) + "\n+3f4" + "\n.".repeat(5))
  expect tab.texts(css(".ending dd")) == ["11", "1", "3"]
}

test "the game ends with its fortieth year" {
  set_time_limit(120s)
  tab = open_game(plan: first_years(:hibernia, 7) + "\n.".repeat(32))
  expect tab.is_visible("Hibernia · Year 40 of 40")
  tab.click("End year")
  expect tab.is_visible("30 colonists are awake, and 270 will sleep on until another dawn.")
}

test "waking the last sleepers in year 39 leaves the colony a harvest short" {
  set_time_limit(120s)
  tab = open_game(plan: nearly_won_until(39))
  tab.click("Wake 70")
  for _ in 0..2 { tab.click("End year") }
  expect tab.texts(css("#ending-title, #ending-story")) == [
    "The vault's power has run out",
    "Everyone is awake, but the farms didn't feed them all for 3 years running.",
  ]
  tab.click("Look at the planet")
  expect tab.texts(css(".goals li")) == [
    "A band holds unaided (done)",
    "First harvest (done)",
    "Everyone awake (done)",
    "Harvests that feed all: 2/3",
  ]
  expect tab.count(css(".goals .met")) == 3
}

test "the ending speaks of a lone survivor as one colonist" {
  set_time_limit(120s)
  tab = open_game(plan: first_years(:hibernia, 5) + "\n-2m4 w11\n+1f4" + "\n.".repeat(33))
  expect tab.texts(css("#ending-story"))
    == ["1 colonist is awake, and 299 will sleep on until another dawn."]
}

const lost_game_warning = "Choosing one replaces your last game, which could still be wound back."

test "choosing a world warns that a lost game could still be wound back" {
  set_time_limit(120s)
  tab = open_game(world: :ember, plan: "+2m4 +5d4 w18\n+1d4 +2g4\n+1d4 +2g4\n.")
  tab.click("End year")
  tab.click("Choose a world")
  expect tab.texts(css(".worlds footer p")) == [lost_game_warning]
  tab.click("Cancel")
  tab.click("Undo")
  expect tab.texts(css("#year")) == ["Ember · Year 5 of 40"]
}

// Each game is a year from its end.
test "a game is never replaced without a warning, unless it's won or hasn't begun" {
  set_time_limit(240s)
  (plan, is_won) =
    each((Text("w108"), false), (quiet_until(40), false), (first_years(:hibernia, 22), true))
  playing: List<Text> = ["Choosing one ends the game that you're playing."]
  tab = open_game(plan: plan)
  expect warnings_on_new_game(tab) == playing
  tab.click("End year")
  tab.click("Look at the planet")
  expect warnings_on_new_game(tab) == if is_won { [] } else { [lost_game_warning] }

  tab.click("Back a year")
  expect warnings_on_new_game(tab) == playing
  tab.click("New game")
  tab.click(css("#world-thule"))
  expect warnings_on_new_game(tab).is_empty()
}

fn warnings_on_new_game(tab: BrowserTab) -> List<Text> {
  tab.click("New game")
  warnings = tab.texts(css(".worlds footer p"))
  tab.click("Cancel")
  warnings
}

test "the top bar counts a lost game's years in the singular or the plural" {
  set_time_limit(120s)
  (plan, date) = each(("r12", "Hibernia · After 1 year"), (".\nr11", "Hibernia · After 2 years"))
  expect open_game(plan: plan).texts(css("#year")) == [date]
}
