import ./farming
import ./helpers { first_years, game_after, game_during, orders_in, quiet_until, winning_plan }

fn after_years(start: Game, years: Int) -> Game {
  var game = copy start
  for _ in 0..years { expect game.apply(:end_year) }
  game
}

test "a year's work is paid, and its food is eaten" {
  game = replay(:hibernia, [:wake(8), :add(:dust, :equator), :end_year])
  expect (game.year(), game.estate.credits, game.colony.food) == (2, 120 - 6 + 40, 100)
}

test "a hungry year earns nothing" {
  game = replay(:hibernia, [:wake(58), :end_year, :end_year])
  expect game.past.map(year => (year.workers, year.unfed, year.wages))
    == [(70, 0, 140), (50, 20, 0)]
  expect (game.colony.awake, game.colony.asleep) == (50, 250)
}

test "a crew that does nothing lasts ten years, and then the game takes no more orders" {
  expect after_years(Game(:hibernia), 10).outcome() is none
  var game = after_years(Game(:hibernia), 11)
  expect game.outcome() == some(:all_asleep)
  expect not game.apply(:end_year) and not game.apply(:add(:dust, :equator))
}

test "a colony that never empties its vault runs out of time" {
  var game = Game(:hibernia)
  game.colony.store(1000)
  expect after_years(game, 39).outcome() is none
  expect after_years(game, 40).outcome() == some(:out_of_time)
}

test "stores alone don't win the game" {
  var game = Game(:hibernia)
  game.colony.store(10_000)
  expect game.apply(:wake(288))
  expect after_years(game, 5).full_harvests == 0
}

test "no orders lose a colonist or run up a debt" (world: World, orders: List<Order>) {
  game = replay(world, orders)
  expect game.colony.awake + game.colony.asleep == world.colonists
  expect game.estate.credits >= 0
}

test "every world can be won, by orders that are all allowed" {
  world = each(World.all)
  var game = Game(world)
  for order in orders_in(winning_plan(world)) { expect game.apply(order) }
  expect game.outcome() == some(:won)
  expect game.past[game.past.size - 3..].all(
    year => year.workers == world.colonists <= year.harvest
  )
}

test "a short harvest starts the count of full ones again" {
  orders = orders_in(winning_plan(:hibernia))
  var game = replay(:hibernia, orders[..orders.size - 1])
  expect game.full_harvests == 2
  while game.apply(:add(:mirror, :equator)) {}
  expect game.apply(:end_year)
  expect (game.full_harvests, game.outcome()) == (0, none)
}

fn conditions_after(plan: Str) -> List<farming.Condition> {
  game_after(plan).estate.bands.map(band => farming.condition(band.temperature))
}

test "the first budget thaws one band, and nothing if it's spread over three" {
  expect conditions_after("+2m4 +5d4\n" + "+1d4\n".repeat(7))[4] == :thawed

  spread = "+1m3 +1m5 +1d3 +2d4 +2d5\n" + "+1d3 +1d4 +1d5\n".repeat(9)
  expect conditions_after(spread).all(condition => condition == :frozen)
}

test "aid that's left on a thawed band floods it" {
  expect conditions_after("+2m4 +5d4\n" + "+1d4 +1g4\n".repeat(8))[4] == :flooded
}

test "a switch starts off, and throwing it is free and moves nothing" {
  (which, at) = (each(Standing.all), each(Latitude.all))
  start = game_during("+2m4 -1m4")
  var game = copy start
  expect not game.apply(:switch(which, at, false))
  expect game.apply(:switch(which, at, true)) and not game.apply(:switch(which, at, true))
  for other in Standing.all {
    expect Latitude.all.filter(it => game.estate.is_on(other, it))
      == if other == which { [at] } else { [] }
  }

  expect game.estate.bands == start.estate.bands
  expect (game.estate.credits, game.estate.parked_mirrors) == (35, 1)
  expect game.apply(:switch(which, at, false)) and game == start
}

test "a game that's over refuses a switch" {
  var game = after_years(game_during("+h4"), 11)
  expect not game.apply(:switch(:hold, :equator, false))
  expect not game.apply(:switch(:keep_dusted, :equator, true))
}

// A saved game is replayed, so changing either number would change it.
test "a sale is fixed at ten rations for ten credits, and changes nothing else" {
  start = game_during("+2m4 -1m4 +k3 w6", world: each(World.all))
  var game = copy start
  expect game.apply(:sell_rations)
  expect (game.colony.food, game.estate.credits) == (110, 45)
  expect (game.colony.awake, game.colony.asleep) == (18, start.colony.asleep)
  expect game.estate.bands == start.estate.bands and game.estate.parked_mirrors == 1
}

test "the last sale takes what's left, and the next is refused" {
  var game = game_during(".\nr10")
  expect (game.colony.food, game.estate.credits) == (8, 244)
  expect game.apply(:sell_rations) and not game.apply(:sell_rations)
  expect (game.colony.food, game.estate.credits) == (0, 252)
}

test "rations that were sold wake nobody, and those that woke someone can't be sold" {
  var game = game_during("r1")
  expect not game.apply(:wake(99)) and game.apply(:wake(98))
  expect not game.apply(:sell_rations) and game.colony.awake == 110
  expect after_years(game, 1).past.map(year => (year.workers, year.unfed, year.wages))
    == [(110, 0, 220)]
}

test "in a year of waking, sales stop at the last that leaves a ration for everyone awake" {
  (woken, sales) = each((108, 0), (99, 0), (98, 1), (3, 10))
  var game = game_during("w{woken}")
  for _ in 0..sales { expect game.apply(:sell_rations) }
  expect not game.apply(:sell_rations)
  expect (game.colony.food, game.estate.credits) == (120 - 10 * sales, 120 + 10 * sales)
}

test "the year after a waking, running short is the player's gamble again" {
  var game = game_during("w3 r10\n.")
  expect (game.colony.awake, game.colony.food, game.estate.credits) == (15, 5, 250)
  expect game.apply(:sell_rations) and game.colony.food == 0
}

test "a waking that's refused holds back no rations" {
  expect game_during("w109 r12").colony.food == 0
}

test "standing orders that are short of credits sell no rations" {
  game = game_during("+3g4 +k3 +k4 +k5\n.")
  expect (game.colony.food, game.estate.credits) == (108, 24)
}

test "a game that's won or out of time refuses a sale" {
  var game = game_after(each(first_years(:hibernia, 23), quiet_until(41)))
  expect game.outcome() is not none and game.colony.food > 0
  expect not game.apply(:sell_rations)
}
