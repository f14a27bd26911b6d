import ./helpers { first_years, game_after }

fn last_news(plan: Str) -> Text {
  entries(game_after(plan)).last()?.news else panic("a year has passed")
}

test "a flood, its draining and a frost are each told once" {
  flood = first_years(:hibernia, 5) + "\n+3f4\n.\n."
  expect last_news(flood) == "The Equator flooded. Floods washed away 1 farm."
  expect last_news(flood + "\n.") == "Floods washed away 1 farm."
  expect last_news(flood + "\n-2m4").starts_with("The Equator drained.")

  frost = first_years(:hibernia, 18) + "\n-6m7 -4g7\n.\n."
  expect last_news(frost).contains("The South Barrens froze again.")
  expect not last_news(frost + "\n.").contains("South Barrens")
}

expect last_news("w58\n.") == "With no food for them, 20 went back to sleep."
