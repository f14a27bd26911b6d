// What's saved: the world, every order that was given on it, and the player's records.
import json { Json }
import ./game { Game, Order }
import ./worlds { World }

// A time that the player went back. Undo comes to it once the orders given since have been undone.
data Rewind { dropped: List<Order>, orders_since: Size = 0 }
Rewind is Json

pub type Campaign {
  pub readonly world: World = :hibernia,
  pub readonly orders: List<Order> = [],
  // The fewest years in which each world has been won.
  pub readonly fastest_wins: Map<World, Int> = Map(),
  rewinds: List<Rewind> = [],
}
  // Only `give` adds an order, and `undo` puts some back. Anything else can just drop the latest.
  claim every method except [give, undo] {
    @orders.size <= old @orders.size and @orders == (old @orders)[..@orders.size]
  }
  claim every method except [start] { @world == old @world }
  // Undo takes back anything but a new game, and leaves what came before that to be undone next.
  claim every method except [start, undo] {
    identical(self, old self) or is_same_game(after_undo(self), old self)
  }

pub Campaign is Json

// A record of a win stands, even if the win is undone.
spec fn is_same_game(a: Campaign, b: Campaign) -> Bool {
  identical(a, Campaign { ..b, fastest_wins: a.fastest_wins })
}

// This is only for claims, which can't call a method that edits.
fn after_undo(before: Campaign) -> Campaign {
  var campaign = copy before
  campaign.undo()
  campaign
}

pub fn Campaign.new() -> Campaign {
  claim not result.can_undo()

  Campaign {}
}

pub fn Campaign.game(self) -> Game {
  claim identical(result, game.spec_replay(@world, @orders))

  game.replay(@world, @orders)
}

// A refused order isn't kept, so that Undo always takes back something that happened.
pub fn Campaign.give(edit self, order: Order) -> Bool {
  claim if result { @orders == old @orders + [order] } else { identical(self, old self) }
  claim result == is_allowed(game.spec_replay(@world, old @orders), order)

  var current = @game()
  if not current.apply(order) { return false }
  @orders.push(order)
  if edit @rewinds.last() is some(latest) { latest.orders_since += 1 }
  if current.outcome() == some(:won) {
    years = current.past.size
    @fastest_wins[@world] = min(years, @fastest_wins.get(@world) else years)
  }

  true
}

// This is only for claims, which can't call a method that edits.
fn is_allowed(played: Game, order: Order) -> Bool {
  var trial = copy played
  trial.apply(order)
}

pub fn Campaign.start(edit self, world: World) {
  claim @world == world and not @can_undo()

  (@world, @orders, @rewinds) = (world, [], [])
}

pub fn Campaign.can_undo(self) -> Bool {
  claim result == (@orders.size > 0 or @rewinds.size > 0)

  not (@orders.is_empty() and @rewinds.is_empty())
}

pub fn Campaign.undo(edit self) {
  claim @orders == match (old @rewinds).last() {
    some(latest) if latest.orders_since == 0 => old @orders + latest.dropped
    else => (old @orders)[..max(old @orders.size - 1, 0)]
  }

  if edit @rewinds.last() is some(latest) {
    if latest.orders_since == 0 {
      @orders.extend(latest.dropped)
      @rewinds.pop()
      return
    }

    latest.orders_since -= 1
  }

  @orders.pop()
}

// Goes back to the start of the year that's `years` before this one, or of the first.
pub fn Campaign.rewind(edit self, years: Size) {
  spec years_over = max(game.spec_replay(old @world, old @orders).past.size - years, 0)
  claim game.spec_replay(@world, @orders).past.size == years_over
  claim @orders.count(order => order == :end_year) == years_over
  claim @orders.last() is none | some(:end_year)

  // An old save may go on ending years after its game is over, and those don't count.
  years_kept = max(@game().past.size - years, 0)
  var played = Game(@world), kept = 0
  while played.past.size < years_kept {
    invariant identical(played, game.spec_replay(@world, @orders[..kept]))
    invariant @orders[..kept].count(order => order == :end_year) == played.past.size
      or (played.outcome() is not none and played.past.size < years_kept)
    invariant kept == 0 or played.past.size < years_kept or @orders[kept - 1] == :end_year

    _ = played.apply(@orders[kept])
    kept += 1
  }

  if kept == @orders.size { return }
  @rewinds.push(Rewind { dropped: @orders[kept..] })
  @orders.truncate(kept)
}
