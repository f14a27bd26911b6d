import ./estate { Switches }
import ./game { Game, Order }
import ./helpers { game_after, game_during, game_with_detour, quiet_until, switching, winning_plan }
import ./outlook
import ./worlds { World }

test "what's forecast is what happens" (world: World, order_count: u8, detour: List<Order>) {
  expect_forecasts_come_true(game_with_detour(world, order_count, detour))
}

test "what's forecast is what happens, whichever switches are on" (
  world: World,
  order_count: u8,
  detour: List<Order>,
  switches: [Switches; 9],
) {
  expect_forecasts_come_true(game_with_detour(world, order_count, detour + switching(switches)))
}

fn expect_forecasts_come_true(start: Game) {
  var played = copy start
  future = as_it_stands(Prospect(played), horizon)
  for year in 1..=horizon {
    if not played.apply(:end_year) { return }
    expect played.estate.bands == future[year]
  }
}

test "keeping the dust up is forecast as topping it up each year" {
  start = game_during("+2m4")
  played = game_after("+2m4 +5d4\n" + "+1d4\n".repeat(3))
  expect as_it_stands(with_dust_kept_up(start, :equator), 4)[4] == played.estate.bands
}

test "a forecast buys only the dust that the credits and the wages will pay for" {
  expect outlook.of_each_band(game_during("+2m4 +k4"))[4].thaws == 6
  expect outlook.of_each_band(game_during("+2m4 +k4 +1g0"))[4].thaws == 7
  played = game_during("+2m4 +k4 +1g0" + "\n.".repeat(7))
  expect played.past[6].bands[4].temperature < 0 and played.estate.bands[4].temperature is 370..=379
}

test "a forecast runs on past the end of a game, whether it's won, lost or out of time" {
  (plan, outcome) = each(
    (winning_plan(:hibernia) + " +k0", game.Outcome.won),
    ("+k0 w108\n.", game.Outcome.all_asleep),
    (quiet_until(40) + "\n+k0", game.Outcome.out_of_time),
  )
  played = game_after(plan)
  expect played.outcome() == some(outcome)
  expect as_it_stands(Prospect(played), horizon)[1..].all(bands => bands[0].aid.dust == 4)
}
