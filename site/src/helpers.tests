// Plans for tests to play. A plan has a line for each year. In it, "+2m4" adds two mirrors to band
// 4, which is the equator, and "-1g3" removes a greenhouse from band 3. Dust is "d", a farm is "f",
// "w6" wakes six sleepers, and "." does nothing. "+k4" switches on Keep dusted for band 4, and
// "-h4" switches off Hold at 12°. "r3" makes three sales of rations.
import ./climate { Band }
import ./estate { Item, Standing, Switches }
import ./game { Game, Order }
import ./worlds { Latitude, World }

pub fn orders_in(plan: Str) -> List<Order> {
  var orders = List<Order>()
  for line in plan.lines() {
    for word in line.words() { orders.append(orders_in_word(word)) }
    orders.push(:end_year)
  }

  orders
}

fn orders_in_word(word: Str) -> List<Order> {
  if word == "." { return [] }
  if word.strip_prefix("w") is some(count) { return [:wake(count.to_int() else panic("{word}"))] }
  if word.strip_prefix("r") is some(count) {
    return List.filled(count.to_int() else panic("{word}"), Order.sell_rations)
  }

  if Standing.all.first_where(it => it.name[0] == word[1]) is some(which) {
    return [:switch(which, Latitude.all[Int(word[2] - '0')], word[0] == '+')]
  }

  item = Item.all.first_where(item => item.name[0] == word[2]) else panic("{word}")
  at = Latitude.all[Int(word[3] - '0')]
  List.filled(
    Int(word[1] - '0'),
    if word[0] == '+' { Order.add(item, at) } else { Order.remove(item, at) },
  )
}

// The game once each of a plan's years has been ended.
pub fn game_after(plan: Str, world: World = :hibernia) -> Game {
  game.replay(world, orders_in(plan))
}

// The game after a plan's last line, before that year is ended.
pub fn game_during(plan: Str, world: World = :hibernia) -> Game {
  orders = orders_in(plan)
  game.replay(world, orders[..orders.size - 1])
}

// A game that follows a winning plan, even to the middle of a year, and then goes its own way.
pub fn game_with_detour(world: World, order_count: u8, detour: [Order]) -> Game {
  orders = orders_in(winning_plan(world))
  game.replay(world, orders[..min(Int(order_count), orders.size)] + detour)
}

// Orders that throw each band's switches this way, from north to south.
pub fn switching(switches: [Switches]) -> List<Order> {
  Latitude.all.flat_map(at => [
    Order.switch(:keep_dusted, at, switches[Int(at)].keep_dusted),
    Order.switch(:hold, at, switches[Int(at)].hold),
  ])
}

// The bands after a hundred years in which nothing is added or taken away.
pub fn after_a_century(start: [Band]) -> List<Band> {
  var bands: List<Band> = start
  for _ in 0..100 { bands = climate.after_a_year(bands) }
  bands
}

pub fn first_years(world: World, years: Size) -> Text {
  winning_plan(world).lines()[..years].join("\n")
}

// The years before `year` in a game on Hibernia that has four safe farms, and 30 awake.
pub fn quiet_until(year: Size) -> Text { first_years(:hibernia, 7) + "\n.".repeat(year - 8) }

// The same for a game whose farms can feed everyone, but which has left the last 70 asleep.
pub fn nearly_won_until(year: Size) -> Text {
  winning_plan(:hibernia).replace(" w70", "") + "\n.".repeat(year - 24)
}

pub fn winning_plan(world: World) -> Str {
  match world {
    :hibernia => hibernia_plan
    :thule => thule_plan
    :ember => ember_plan
  }
}

const hibernia_plan = """
  +2m4 +5d4 w6
  +1d4 +1g4
  +1d4 +1g4
  +1d4 +1g4
  .
  -2m4 +3f4 +2m5 w12
  +1f4 +5d5
  +1d5 +2g5 w10
  +1d5 +1m5 +1g5
  -3m5 +3f5 +3m3
  +2f5 +3d3 w24
  -1g4 +1f5 +3d3 +3g3 w21
  -1g4 +1d3 +1m3 +5d6 +4g6 w15
  -4m3 -1g4 +5f3 +5m6 +1d6
  -1g5 +1d6 +5d7 +4g7 +1m7 w50
  -1g5 -5m6 +4f6 +5m7 +1d7 +5d1 +4g1 +1m1
  +1d7 +1d1 +3m1 +5d2 +1g2 w36
  +1d1 +2m1 +1d2 +3g2 +1m2 w4
  -1g3 -4m7 +4f7 +1d1 +5m2 +1d2
  -2m1 -5m2 -1g5 -1g6 -1m7 +3f1 +5f2 w40
  -2m1 -1m2 -1g3 +1m7 w70
  -1m1 -1g3 -1m7
  -1g2 +1m7 +1m1
  """

const thule_plan = """
  +2m3 +5d3 w3
  +1d3 +1g3
  +1d3 +1g3
  +1d3 +1g3
  +1d3 +1g3
  .
  -2m3 +2f3 +2m5 w8
  +1f3 +3d5 w2
  +3d5 +1g5 w2
  +1d5 +1m5
  +1d5 +2g5 w3
  +1d5 +1m5
  -4m5 +2f5 +4m2 +1d2
  +5d2 +1g2 w14
  +1d2 +1m2 +1g2 w2
  +1d2 +1m2
  -6m2 +3f2 +6m6 +4d6 w2
  +3f2 +1d6 w24
  +1f2 +2d6 +4g6 w24
  -6m6 +5f6 +6m7 +5d7 w3
  +1d7 +4g7 +5d1 +1m1 w35
  +1d7 +1d1 +2m1 +4g1 w5
  +1d1 +3m1 w17
  -4m7 +4f7 +2g2 +1d1 +5m0 +5d0 +1g0
  -2m1 +6f1 +1m0 +1d0 +3g0 w54
  -3m1 -1g3 +1d0 w30
  +1d0
  -1m7
  """

const ember_plan = """
  +2m4 +5d4 w24
  +1d4 +2g4
  +1d4 +2g4
  -2m4 +3f4 +2m5 +3d5
  w12
  -1g4 +2f4 w6
  -1g4 +2f4 +2d5 w20
  -1g4 +4d5 +3g5 w20
  +1d5 +5d6 +4g6
  -1g4 -2m5 +5f5 +2m6 +1d6
  -1g5 +1d6 +3m6 w50
  -2g5 -5m6 +4f6 +5m2 +5d2 +4g2
  +1d2 +1m2 +5d1 +4g1 +5d8 +1g8 w36
  -6m2 +5f2 +6m1 +1d1 +1d8 +3g8 +1m8 w4
  +1d1 +1d8 +3m8 +5d7 +2g7 w35
  +1d8 +2m8 +1d7 +2g7 +1m7 w10
  -6m1 -2g6 +5f1 +1d8 +5m7 +1d7 +2m0 +5d0 +4g0 w5
  -1m7 +1m1 +1d8 +1d0 +4m0 w50
  -1m1 -1g2 -1g6 -5m7 -1m8 +2f8 +5f7 +1d0
  -3m8 +1d0 w60
  -1m0 +2f0 +1m8
  -2m0 -1m8
  """
