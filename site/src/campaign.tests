import ./helpers { orders_in, winning_plan }

test "rewinding goes to the start of an earlier year" {
  var campaign = Campaign { orders: [:wake(1), :end_year, :wake(2), :end_year, :wake(3)] }
  campaign.rewind(1)
  expect campaign.orders == [:wake(1), :end_year]
  campaign.rewind(5)
  expect campaign.orders.is_empty()
}

test "a refused order isn't kept" {
  var campaign = Campaign {}
  expect not campaign.give(:add(:farm, :equator))
  expect campaign.orders.is_empty()
}

test "only a faster win replaces a record" {
  record = each(20, 30)
  var campaign = Campaign {}
  campaign.fastest_wins[:hibernia] = record
  for order in orders_in(winning_plan(:hibernia)) { expect campaign.give(order) }
  expect campaign.fastest_wins.get(:hibernia) == if record == 20 { 20 } else { 23 }
}
