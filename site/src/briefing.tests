import test_tabs { css, open_tab }
import ./page_helpers { open_game }

with test_tabs

test "the briefing greets a first visit, and not a second" {
  set_time_limit(120s)
  tab = open_tab("/")
  expect tab.is_visible("After a thousand years, dawn.")
  tab.click("Begin")
  tab.reload()
  expect not tab.is_visible("After a thousand years, dawn.")
}

test "Help gives the rule on selling in a year of waking" {
  set_time_limit(120s)
  tab = open_game()
  tab.click("Help")
  expect tab.has_text(
    css(".briefing"),
    "In a year in which you wake anyone, a sale has to leave a ration for everyone awake.",
  )
}
