import ./estate { Switches }
import ./game { Order }
import ./helpers { game_after, game_with_detour, quiet_until, switching }
import ./worlds { World }

test "the harvest and the hunger that are forecast are what come" (
  world: World,
  order_count: u8,
  detour: List<Order>,
) {
  expect_food_as_forecast(game_with_detour(world, order_count, detour))
}

test "the harvest and the hunger that are forecast are what come, whichever switches are on" (
  world: World,
  order_count: u8,
  detour: List<Order>,
  switches: [Switches; 9],
) {
  expect_food_as_forecast(game_with_detour(world, order_count, detour + switching(switches)))
}

fn expect_food_as_forecast(start: Game) {
  var played = copy start
  harvest = next_harvest(played.estate)
  fed_for = years_of_food(Prospect(played)) else horizon + 1
  for year in 1..=min(fed_for + 1, horizon) {
    if not played.apply(:end_year) { return }
    record = played.past.last() else panic("a year has passed")
    if year == 1 { expect record.harvest == harvest }
    expect (record.unfed > 0) == (year == fed_for + 1)
  }
}

test "the years of food that are promised for a waking are the years that it lasts" (
  world: World,
  order_count: u8,
  detour: List<Order>,
  switches: [Switches; 9],
  count: u8,
) {
  var played = game_with_detour(world, order_count, detour + switching(switches))
  fed_for = years_of_food(Prospect(played), woken: count) else horizon + 1
  _ = played.apply(:wake(count))
  for year in 1..=min(fed_for, horizon) + 1 {
    if not played.apply(:end_year) { return }
    record = played.past.last() else panic("a year has passed")
    expect (record.unfed > 0) == (year == fed_for + 1)
  }
}

test "waking people shortens the years of food" {
  start = Prospect(Game(:hibernia))
  expect years_of_food(start) == 10
  expect years_of_food(start, woken: 28) == 3
  expect years_of_food(start, woken: 108) == 1
}

type LateYear = Int where 28 <= it <= 40

test "food is enough to the end just when nobody will go hungry, from year 31" (
  year: LateYear,
  detour: List<Order>,
  count: u8,
) {
  var played = game_after(quiet_until(year))
  for order in detour { _ = played.apply(order) }
  if played.outcome() is not none { return }
  (told, now) = (supply(played, woken: count), played.year())
  _ = played.apply(:wake(count))
  while played.apply(:end_year) {}
  fed_for = played.past[now - 1..].find_where(record => record.unfed > 0)
  expect (told == :to_the_end) == (now >= 31 and fed_for is none)
  if fed_for is some(years) and years <= horizon { expect told == :years(years) }
}
