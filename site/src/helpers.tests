// Plans for tests to play. A plan has a line for each year. In it, "+2m4" adds two mirrors to band
// 4, which is the equator, and "-1g3" removes a greenhouse from band 3. Dust is "d", a farm is "f",
// "w6" wakes six sleepers, and "." does nothing. "+k4" switches on Keep dusted for band 4, and
// "-h4" switches off Hold at 12°. "r3" makes three sales of rations.
//
// The scripts in test/ share the winning plans in test/plans, and read this notation in
// test/support/plans.mjs, so a change to it has to be made there too.
import ./climate { Band }
import ./estate { Item, Standing, Switches }
import ./game { Game, Order }
import ./worlds { Latitude, World }

pub fn orders_in(plan: Str) -> List<Order> {
  var orders = List<Order>()
  for line in plan.lines() {
    for word in line.words() { orders.append(orders_in_word(word)) }
    orders.push(:end_year)
  }

  orders
}

fn orders_in_word(word: Str) -> List<Order> {
  if word == "." { return [] }
  if word.strip_prefix("w") is some(count) { return [:wake(count.to_int() else panic("{word}"))] }
  if word.strip_prefix("r") is some(count) {
    return List.filled(count.to_int() else panic("{word}"), Order.sell_rations)
  }

  if Standing.all.first_where(it => it.name[0] == word[1]) is some(which) {
    return [:switch(which, Latitude.all[Int(word[2] - '0')], word[0] == '+')]
  }

  item = Item.all.first_where(item => item.name[0] == word[2]) else panic("{word}")
  at = Latitude.all[Int(word[3] - '0')]
  List.filled(
    Int(word[1] - '0'),
    if word[0] == '+' { Order.add(item, at) } else { Order.remove(item, at) },
  )
}

// The game once each of a plan's years has been ended.
pub fn game_after(plan: Str, world: World = :hibernia) -> Game {
  game.replay(world, orders_in(plan))
}

// The game after a plan's last line, before that year is ended.
pub fn game_during(plan: Str, world: World = :hibernia) -> Game {
  orders = orders_in(plan)
  game.replay(world, orders[..orders.size - 1])
}

// A game that follows a winning plan, even to the middle of a year, and then goes its own way.
pub fn game_with_detour(world: World, order_count: u8, detour: [Order]) -> Game {
  orders = orders_in(winning_plan(world))
  game.replay(world, orders[..min(Int(order_count), orders.size)] + detour)
}

// Orders that throw each band's switches this way, from north to south.
pub fn switching(switches: [Switches]) -> List<Order> {
  Latitude.all.flat_map(at => [
    Order.switch(:keep_dusted, at, switches[Int(at)].keep_dusted),
    Order.switch(:hold, at, switches[Int(at)].hold),
  ])
}

// The bands after a hundred years in which nothing is added or taken away.
pub fn after_a_century(start: [Band]) -> List<Band> {
  var bands: List<Band> = start
  for _ in 0..100 { bands = climate.after_a_year(bands) }
  bands
}

pub fn first_years(world: World, years: Size) -> Text {
  winning_plan(world).lines()[..years].join("\n")
}

// The years before `year` in a game on Hibernia that has four safe farms, and 30 awake.
pub fn quiet_until(year: Size) -> Text { first_years(:hibernia, 7) + "\n.".repeat(year - 8) }

// The same for a game whose farms can feed everyone, but which has left the last 70 asleep.
pub fn nearly_won_until(year: Size) -> Text {
  winning_plan(:hibernia).replace(" w70", "") + "\n.".repeat(year - 24)
}

pub fn winning_plan(world: World) -> Str {
  plan = match world {
    :hibernia => hibernia_plan
    :thule => thule_plan
    :ember => ember_plan
  }

  plan.trim()
}

const hibernia_plan: Str = embed "../../test/plans/hibernia.txt"
const thule_plan: Str = embed "../../test/plans/thule.txt"
const ember_plan: Str = embed "../../test/plans/ember.txt"
