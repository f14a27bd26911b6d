import ./helpers { first_years, orders_in, winning_plan }

test "rewinding goes to the start of an earlier year" {
  var campaign = Campaign { orders: [:wake(1), :end_year, :wake(2), :end_year, :wake(3)] }
  campaign.rewind(1)
  expect campaign.orders == [:wake(1), :end_year]
  campaign.rewind(5)
  expect campaign.orders.is_empty()
}

type Step = give(Order) | end_year | rewind(u8) | undo

test "Undo retraces any run of orders and rewinds, a step at a time" (steps: List<Step>) {
  var campaign = Campaign { orders: orders_in(first_years(:hibernia, 7)) }
  var earlier =
    List.filled_by(campaign.orders.size, count => List<Order>() + campaign.orders[..count])
  for step in steps {
    before = copy campaign.orders
    match step {
      :give(order) => _ = campaign.give(order)
      :end_year => _ = campaign.give(:end_year)
      :rewind(years) => campaign.rewind(years % 9)
      :undo => {
        campaign.undo()
        expect campaign.orders == (earlier.pop() else [])
        continue
      }
    }

    if campaign.orders != before { earlier.push(before) }
  }

  for orders in reverse earlier {
    expect campaign.can_undo()
    campaign.undo()
    expect campaign.orders == orders
  }

  expect not campaign.can_undo()
}

test "a new game doesn't get the last one's orders back" {
  var campaign = Campaign { orders: [:wake(1), :end_year] }
  campaign.rewind(1)
  campaign.start(:thule)
  campaign.undo()
  expect campaign.orders.is_empty()
}

test "a refused order isn't kept" {
  var campaign = Campaign {}
  expect not campaign.give(:add(:farm, :equator))
  expect campaign.orders.is_empty()
}

test "only a faster win replaces a record" {
  record = each(20, 30)
  var campaign = Campaign {}
  campaign.fastest_wins[:hibernia] = record
  for order in orders_in(winning_plan(:hibernia)) { expect campaign.give(order) }
  expect campaign.fastest_wins.get(:hibernia) == if record == 20 { 20 } else { 23 }
}
