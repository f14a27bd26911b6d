test "the crew's rations are set aside before any sleeper's" {
  var colony = Colony(100, 20)
  expect colony.wakeable() == 8
  expect not colony.wake(9)
  expect colony.wake(8)
  expect (colony.awake, colony.asleep, colony.food) == (20, 80, 20)
}

test "the same rations can't wake two groups" {
  var colony = Colony(100, 20)
  expect colony.wake(5)
  expect not colony.wake(5)
  expect colony.wake(3)
}

test "only real sleepers can be woken" {
  var colony = Colony(15, 500)
  expect not colony.wake(each(-1, 0, 4, Int.max_value()))
}

test "those who get no ration go back to sleep" {
  var colony = Colony(100, 17)
  expect colony.feed() == 0
  expect colony.feed() == 7
  expect (colony.awake, colony.asleep, colony.food) == (5, 95, 0)
  expect colony.wakeable() == 0
}
