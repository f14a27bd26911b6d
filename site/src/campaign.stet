// A game as it's saved: the world, and every order that was given on it.
import json { Json }
import ./game { Game, Order }
import ./worlds { World }

pub data Campaign { world: World = :hibernia, orders: List<Order> = [] }
pub Campaign is Json

pub fn Campaign.game(self) -> Game { game.replay(@world, @orders) }

// A refused order isn't kept, so that Undo always takes back something that happened.
pub fn Campaign.give(edit self, order: Order) -> Bool {
  var current = @game()
  if not current.apply(order) { return false }
  @orders.push(order)
  true
}

pub fn Campaign.undo(edit self) { @orders.pop() }

// Goes back to the start of the year that's `years` before this one, or of the first.
pub fn Campaign.rewind(edit self, years: Size) {
  years_kept = max(@orders.count(order => order == :end_year) - years, 0)
  var kept = 0, years_seen = 0
  while years_seen < years_kept {
    if @orders[kept] == :end_year { years_seen += 1 }
    kept += 1
  }

  @orders.truncate(kept)
}

test "rewinding goes to the start of an earlier year" {
  var campaign = Campaign { orders: [:wake(1), :end_year, :wake(2), :end_year, :wake(3)] }
  campaign.rewind(1)
  expect campaign.orders == [:wake(1), :end_year]
  campaign.rewind(5)
  expect campaign.orders.is_empty()
}
