// What's saved: the world, every order that was given on it, and the player's records.
import json { Json }
import ./game { Game, Order }
import ./worlds { World }

pub data Campaign {
  world: World = :hibernia,
  orders: List<Order> = [],
  // The fewest years in which each world has been won.
  fastest_wins: Map<World, Int> = Map(),
}

pub Campaign is Json

pub fn Campaign.game(self) -> Game { game.replay(@world, @orders) }

// A refused order isn't kept, so that Undo always takes back something that happened.
pub fn Campaign.give(edit self, order: Order) -> Bool {
  var current = @game()
  if not current.apply(order) { return false }
  @orders.push(order)
  if current.outcome() == some(:won) {
    years = current.past.size
    @fastest_wins[@world] = min(years, @fastest_wins.get(@world) else years)
  }

  true
}

pub fn Campaign.start(edit self, world: World) { (@world, @orders) = (world, []) }

pub fn Campaign.undo(edit self) { @orders.pop() }

// Goes back to the start of the year that's `years` before this one, or of the first.
pub fn Campaign.rewind(edit self, years: Size) {
  years_kept = max(@orders.count(order => order == :end_year) - years, 0)
  var kept = 0, years_seen = 0
  while years_seen < years_kept {
    if @orders[kept] == :end_year { years_seen += 1 }
    kept += 1
  }

  @orders.truncate(kept)
}
