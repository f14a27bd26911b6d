// A whole game, which is changed only by the player's orders. There's no chance in it, so a world
// and a list of orders are all that has to be saved.
import json { Json }
import ./climate { Band }
import ./colony { Colony }
import ./estate { Estate, Item, Standing }
import ./standing
import ./worlds { Latitude, World }

// The vault has the power to wake people until the end of this year.
pub const last_year = 40

// The game is won when this many harvests in a row have fed the whole colony, all of it awake.
pub const harvests_to_win = 3

// The credits that a worker earns in a year when nobody goes hungry.
pub const wage = 2
const first_food = 120

// The credits that a ration sells for. It's fixed, like the prices in estate.stet.
pub const ration_price = 1

pub type Order =
  | add(Item, Latitude)
  | remove(Item, Latitude)
  | wake(Int)
  | end_year
  | switch(Standing, Latitude, is_on: Bool)
  | sell_rations

pub Order is Json

pub type Outcome = won | all_asleep | out_of_time

// What happened in one year. `bands` are as they were while it ran, before their temperatures
// moved.
pub data YearRecord {
  bands: List<Band>,
  workers: Size,
  unfed: Size,
  wages: Size,
  harvest: Size,
  farms_lost: Int,
  food_left: Size,
}

pub type Game {
  pub readonly estate: Estate,
  pub readonly colony: Colony,
  pub readonly past: List<YearRecord> = [],
  pub readonly full_harvests: Size = 0,
}
  claim @colony.awake + @colony.asleep == @estate.world.colonists
  claim @past.size <= last_year
  claim every method { @estate.world == old @estate.world }
  // Temperatures change only as a year ends, by the energy balance. The stores change then by what
  // the workers ate and what the farms grew, and otherwise only by a sale.
  claim every method {
    if @past.size == old @past.size {
      (@colony.food == old @colony.food or differs_only_by_sale(old self, self))
        and estate.same_temperatures(@estate.bands, old @estate.bands)
    } else {
      @past.size == old @past.size + 1
        and @estate.bands == climate.after_a_year(standing.carried_out(old @estate).bands)
        and ate_and_harvested(old self, self)
    }
  }
  // Whatever the rule for a crop, a colony with no farms gains no food.
  claim every method {
    if (old @estate.farms).all(count => count == 0) { @colony.food <= old @colony.food }
  }
  // The stores never hold more than they did as the year began.
  claim @colony.food <= (@past.last()?.food_left else first_food)
  // Whatever else is ordered in a year in which sleepers are woken, everyone awake is fed in it.
  claim every method {
    if @past.size > old @past.size and old @has_woken_this_year() {
      @colony.awake == old @colony.awake and @past[old @past.size].unfed == 0
    }
  }
  claim if @has_woken_this_year() { @colony.food >= @colony.awake }
  // There are never fewer awake than the year began with.
  claim @colony.awake >= (@past.last()?.workers else colony.first_crew)
  // The logbook is only added to.
  claim every method { @past[..old @past.size] == old @past }
  // `full_harvests` is the length of the latest run of years that fed everyone.
  claim @full_harvests <= @past.size
  claim every year in max(@past.size - @full_harvests - 1, 0)..@past.size {
    fed_everyone(@past[year], @estate.world) == (year >= @past.size - @full_harvests)
  }
  // Once it's too late to win, no order changes that.
  claim every method {
    if old @is_too_late_to_win() { @is_too_late_to_win() }
  }

spec fn fed_everyone(year: YearRecord, world: World) -> Bool {
  year.workers == world.colonists and year.harvest >= world.colonists
}

spec fn ate_and_harvested(was: Game, now: Game) -> Bool {
  eaten = min(was.colony.awake, was.colony.food)
  harvest = estate.spec_harvest(was.estate.farms, now.estate.bands)
  now.colony.food == was.colony.food - eaten + harvest
    and estate.only_floods_took_farms(was.estate, now.estate)
    and now.past.last() is some(record)
    and record.bands == standing.carried_out(was.estate).bands
    and record.workers == eaten
    and record.harvest == harvest
}

// Ten rations, or all that there were, have become as many credits, and all else is as it was.
spec fn differs_only_by_sale(was: Game, now: Game) -> Bool {
  sold = min(was.colony.food, 10)
  now.colony.food == was.colony.food - sold
    and estate.differs_only_by_credits(was.estate, now.estate, sold)
    and (now.colony.awake, now.colony.asleep) == (was.colony.awake, was.colony.asleep)
    and now.past == was.past
    and now.full_harvests == was.full_harvests
}

pub fn Game.new(world: World) -> Game {
  claim result.estate.world == world and result.past.is_empty()
  claim result.colony.awake == 12 and result.colony.food == 120
  claim not result.has_sold_this_year() and not result.has_woken_this_year()
  claim result.estate.credits == 120 and result.estate.parked_mirrors == 0
  claim result.estate.farms.all(count => count == 0)
  claim result.estate.switches.all(it => not it.keep_dusted and not it.hold)
  claim result.estate.bands.all(band => climate.is_abandoned_ice(band))

  Game { estate: Estate(world), colony: Colony(world.colonists, first_food) }
}

pub fn Game.year(self) -> Int { @past.size + 1 }

// This year counts, until it's ended.
pub fn Game.years_left(self) -> Size { last_year - @past.size }

// Nothing but a sale leaves the stores lower than they began the year.
pub fn Game.has_sold_this_year(self) -> Bool {
  @colony.food < (@past.last()?.food_left else first_food)
}

// Nothing but a waking leaves more awake than began the year.
pub fn Game.has_woken_this_year(self) -> Bool {
  @colony.awake > (@past.last()?.workers else colony.first_crew)
}

// Whether the next sale would take rations that were counted on to wake someone this year.
pub fn Game.would_sale_starve_the_woken(self) -> Bool {
  @has_woken_this_year() and @colony.food - @colony.sellable() < @colony.awake
}

pub fn Game.can_sell(self) -> Bool {
  @outcome() is none and @colony.food > 0 and not @would_sale_starve_the_woken()
}

// A win may be out of reach sooner than this tells.
pub fn Game.is_too_late_to_win(self) -> Bool {
  claim if result { @outcome() != some(:won) }

  @full_harvests + @years_left() < harvests_to_win
}

pub fn Game.outcome(self) -> Outcome? {
  spec is_won = @past.size >= 3
    and every year in @past.size - 3..@past.size { fed_everyone(@past[year], @estate.world) }
  claim (result == some(:won)) == is_won
  claim (result == some(:all_asleep)) == (not is_won and @colony.awake == 0)
  claim (result is none) == (not is_won and @colony.awake > 0 and @past.size < 40)

  if @full_harvests >= harvests_to_win { return :won }
  if @colony.awake == 0 { return :all_asleep }
  if @past.size >= last_year { :out_of_time } else { none }
}

// Returns false if the order isn't allowed. The claims are in groups by subject, and what a year's
// end does to the food and the farms is claimed on the type.
pub fn Game.apply(edit self, order: Order) -> Bool {
  // Refusals. One changes nothing, and a game that's over refuses every order.
  claim if not result { identical(self, old self) }
  claim if old @outcome() is not none { not result }

  // The years. One can always be ended while a game is on. Temperatures move only then, and just as
  // the energy balance says.
  claim if order == :end_year { result == (old @outcome() is none) }
  claim @past.size == old @past.size + if result and order == :end_year { 1 } else { 0 }
  claim if result and order == :end_year {
    @estate.bands == climate.after_a_year(standing.carried_out(old @estate).bands)
  } else {
    estate.same_temperatures(@estate.bands, old @estate.bands)
  }

  // The colonists. Only the order to wake them wakes anyone, and it's allowed just when there are
  // that many asleep, and a year of food for everyone who'd be awake.
  claim if order is :wake(count) and old @outcome() is none {
    result == (1 <= count <= old @colony.asleep and old @colony.awake + count <= old @colony.food)
  }

  claim if result {
    @colony.awake == match order {
      :wake(count) => old @colony.awake + count
      :end_year => min(old @colony.awake, old @colony.food)
      else => old @colony.awake
    }
  }

  claim if result {
    @has_woken_this_year() == match order {
      :wake(_) => true
      :end_year => false
      else => old @has_woken_this_year()
    }
  }

  // Whatever the order, more are awake only if there's a year of food for them all, and nobody goes
  // back to sleep while there's a ration for them.
  claim if @colony.awake > old @colony.awake { @colony.food >= @colony.awake }
  claim @colony.awake >= min(old @colony.awake, old @colony.food)

  // The food. Within a year only a sale changes it, so rations can't be bought. While a game is on,
  // any can be sold, however few that leaves, except that in a year of waking there has to be one
  // left for everyone awake.
  claim if order is not :end_year | :sell_rations { @colony.food == old @colony.food }
  spec leaves_enough = not old @has_woken_this_year() or old @colony.food - 10 >= old @colony.awake
  claim if order == :sell_rations {
    result == (old @outcome() is none and old @colony.food > 0 and leaves_enough)
      and if result { differs_only_by_sale(old self, self) }
  }

  claim if result {
    @has_sold_this_year() == match order {
      :sell_rations => true
      :end_year => false
      else => old @has_sold_this_year()
    }
  }

  // Aid and farms. While a game is on, no fair purchase or removal is refused.
  claim if order is :add(item, at) and old @outcome() is none {
    result == (old @estate.obstacle(item, at) is none)
  }

  claim if order is :remove(item, at) and old @outcome() is none {
    result == (item is :mirror | :greenhouse and old @estate.count(item, at) > 0)
  }

  // Within a year, they change only where an order says, and only by what it names.
  claim if result {
    match order {
      :add(item, at) => estate.differs_only_by(old @estate, @estate, 1, item, at)
      :remove(item, at) => estate.differs_only_by(old @estate, @estate, -1, item, at)
      :wake(_) => identical(@estate, old @estate)
      :switch(which, at, is_on) =>
        estate.differs_only_by_switch(old @estate, @estate, which, at, is_on)
      :sell_rations => @estate.bands == old @estate.bands and @estate.farms == old @estate.farms
      :end_year => true
    }
  }

  // A mirror is parked only by the order to park it, or by a standing one.
  claim if result {
    @estate.parked_mirrors == match order {
      :add(:mirror, _) => max(old @estate.parked_mirrors - 1, 0)
      :remove(:mirror, _) => old @estate.parked_mirrors + 1
      :end_year => standing.carried_out(old @estate).parked_mirrors
      else => old @estate.parked_mirrors
    }
  }

  // The standing orders. A switch can always be thrown while a game is on, and nothing else throws
  // one. A year's end adds to a band only what its own switches look after.
  claim if order is :switch(which, at, is_on) {
    result == (old @outcome() is none and old @estate.is_on(which, at) != is_on)
  } else {
    @estate.switches == old @estate.switches
  }

  claim if order == :end_year {
    every item: Item {
      every at: Latitude {
        @estate.count(item, at) <= old @estate.count(item, at)
          or (item == :dust and old @estate.is_on(:keep_dusted, at))
          or (item == :mirror and old @estate.is_on(:hold, at))
      }
    }
  }

  // The credits. They come only from wages, scrap and rations, and no buying and selling within a
  // year makes the colony richer.
  claim if result {
    @estate.credits == old @estate.credits + spec_income(old self, order)
  }

  claim if order != :end_year { cash_value(self) <= cash_value(old self) }

  if @outcome() is not none { return false }
  match order {
    :add(item, at) => @estate.add(item, at)
    :remove(item, at) => @estate.remove(item, at)
    :wake(count) => @colony.wake(count)
    :switch(which, at, is_on) => @estate.switch(which, at, is_on)
    :sell_rations => @sell_rations()
    :end_year => {
      @end_year()
      true
    }
  }
}

spec fn spec_income(was: Game, order: Order) -> Int {
  match order {
    :add(item, _) => -was.estate.price(item)
    :remove(:greenhouse, _) => estate.greenhouse_refund
    :sell_rations => min(was.colony.food, 10)
    :end_year => {
      wages = if was.colony.food >= was.colony.awake { 2 * was.colony.awake } else { 0 }
      wages - (was.estate.credits - standing.carried_out(was.estate).credits)
    }
    else => 0
  }
}

// The credits that there'd be if every greenhouse and every ration were sold.
spec fn cash_value(played: Game) -> Int {
  greenhouses = played.estate.bands.sum(band => band.aid.greenhouses)
  played.estate.credits + estate.greenhouse_refund * greenhouses + played.colony.food
}

fn Game.sell_rations(edit self) -> Bool {
  if not @can_sell() { return false }
  sold = @colony.sell()
  @estate.earn(ration_price * sold)
  true
}

fn Game.end_year(edit self) {
  require @past.size < last_year
  claim @estate.bands == climate.after_a_year(standing.carried_out(old @estate).bands)
  claim @colony.awake == min(old @colony.awake, old @colony.food)

  record = run_year(edit @estate, edit @colony)
  is_full_harvest = @colony.asleep == 0 and record.harvest >= @colony.awake
  @full_harvests = if is_full_harvest { @full_harvests + 1 } else { 0 }
  @past.push(record)
}

// All that a year's end does, for the game and its forecasts alike. The standing orders come before
// the wages, and the workers eat from the stores, since the harvest doesn't come until the year is
// over.
pub fn run_year(edit owned: Estate, edit people: Colony) -> YearRecord {
  owned = standing.carried_out(owned)
  (bands, farms) = (owned.bands, owned.farms.sum())
  unfed = people.feed()
  wages = if unfed == 0 { wage * people.awake } else { 0 }
  owned.earn(wages)
  harvest = owned.pass_year()
  people.store(harvest)
  YearRecord {
    bands,
    workers: people.awake,
    unfed,
    wages,
    harvest,
    farms_lost: farms - owned.farms.sum(),
    food_left: people.food,
  }
}

// An order that's refused is skipped, so no saved list can make a game that breaks the rules.
pub fn replay(world: World, orders: [Order]) -> Game {
  claim identical(result, spec_replay(world, orders)) and result.estate.world == world

  // No band has anything on it that the player didn't order for that band, by hand or by a switch.
  claim every item: Item {
    every at: Latitude {
      result.estate.count(item, at) <= orders.count(order => order == :add(item, at))
        or has_switched_on(orders, item, at)
    }
  }

  // No scripted thaw: until the player orders some aid, no year and no world brings one.
  claim if not orders.any(order => adds_aid(order)) {
    result.estate.bands.all(band => band.temperature <= -2000)
  }

  var game = Game(world)
  for given, order in orders {
    invariant identical(game, spec_replay(world, orders[..given]))
    invariant every item: Item {
      every at: Latitude {
        game.estate.count(item, at) <= orders[..given].count(it => it == :add(item, at))
          or has_switched_on(orders[..given], item, at)
      }
    }

    invariant every at: Latitude {
      every which: Standing {
        if game.estate.is_on(which, at) { orders[..given].has(:switch(which, at, true)) }
      }
    }

    invariant if not orders[..given].any(it => adds_aid(it)) { is_untouched(game.estate) }

    proof if is_untouched(game.estate) and not adds_aid(order) { stays_untouched(game, order) }
    _ = game.apply(order)
  }

  game
}

spec fn has_switched_on(orders: [Order], item: Item, at: Latitude) -> Bool {
  (item == :dust and orders.has(:switch(:keep_dusted, at, true)))
    or (item == :mirror and orders.has(:switch(:hold, at, true)))
}

// Hold at 12° isn't among these, since it has only the mirrors that were ordered by hand.
spec fn adds_aid(order: Order) -> Bool {
  order is :add(:dust | :mirror | :greenhouse, _) | :switch(:keep_dusted, _, true)
}

spec fn is_untouched(owned: Estate) -> Bool {
  owned.bands.all(band => climate.is_abandoned_ice(band))
    and owned.parked_mirrors == 0
    and owned.switches.all(it => not it.keep_dusted)
}

proof fn stays_untouched(start: Game, order: Order) {
  require is_untouched(start.estate) and not adds_aid(order)
  claim if after_order(start, order) returns later { is_untouched(later.estate) }

  standing.no_aid_comes_from_nothing(start.estate)
  climate.ice_never_thaws_by_itself(start.estate.bands)
}

// Nothing happens in a game but its orders, each in its turn.
pub spec fn spec_replay(world: World, orders: [Order]) -> Game {
  last = orders.last() else return Game(world)
  after_order(spec_replay(world, orders[..orders.size - 1]), last)
}

// This is only for claims, which can't call a method that edits.
pub fn after_order(start: Game, order: Order) -> Game {
  var game = copy start
  _ = game.apply(order)
  game
}
