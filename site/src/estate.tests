import ./climate { Temperature, degree }

fn add_all(edit estate: Estate, item: Item, at: Latitude, count: Int) {
  for _ in 0..count { expect estate.add(item, at) }
}

fn estate_with_equator_at(temperature: Temperature) -> Estate {
  var estate = Estate(:hibernia)
  estate.bands[4].temperature = temperature
  estate.earn(1000)
  estate
}

test "mirrors get dearer, but a parked one is aimed again for nothing" {
  var estate = Estate(:hibernia)
  add_all(edit estate, :mirror, :equator, 2)
  expect estate.credits == 120 - 40 - 45
  expect estate.obstacle(:mirror, :north_tropic) == some(:too_dear(15))
  expect estate.remove(:mirror, :equator) and estate.add(:mirror, :north_tropic)
  expect (estate.credits, estate.parked_mirrors, estate.price(:mirror)) == (35, 0, 50)
}

test "a greenhouse sells for half its price, and dust can't be swept up" {
  var estate = Estate(:hibernia)
  expect estate.add(:greenhouse, :south_cap) and estate.add(:dust, :south_cap)
  expect estate.remove(:greenhouse, :south_cap)
  expect not estate.remove(:greenhouse, :south_cap) and not estate.remove(:dust, :south_cap)
  expect estate.credits == 120 - 6 - 12
}

test "a farm needs a free plot that's thawed and dry" {
  expect estate_with_equator_at(-1 * degree).obstacle(:farm, :equator) == some(:too_cold)
  expect estate_with_equator_at(22 * degree).obstacle(:farm, :equator) == some(:under_water)
  expect Estate(:thule).obstacle(:farm, :equator) == some(:no_farmland)

  var estate = estate_with_equator_at(0)
  add_all(edit estate, :farm, :equator, 4)
  expect estate.obstacle(:farm, :equator) == some(:no_room)
}

test "the harvest goes by the temperature at the end of the year" {
  var estate = estate_with_equator_at(1 * degree)
  add_all(edit estate, :farm, :equator, 3)

  // The equator reaches 3.3 degrees, where each farm grows five rations.
  expect estate.pass_year() == 15
}

test "a flood spoils the crop and takes one farm a year" {
  var estate = estate_with_equator_at(21 * degree)
  add_all(edit estate, :farm, :equator, 2)
  add_all(edit estate, :mirror, :equator, 6)
  for farms_left in [1, 0, 0] {
    expect estate.pass_year() == 0
    expect estate.count(:farm, :equator) == farms_left
  }
}

// A saved game is replayed, so changing any of these would change it.
test "the prices, and the room for aid on a band, are fixed" {
  var estate = Estate(each(World.all))
  estate.earn(100_000)
  expect [Item.dust, :greenhouse, :farm].map(item => estate.price(item)) == [6, 24, 30]
  expect greenhouse_refund == 12
  for at in Latitude.all {
    expect [Item.dust, :mirror, :greenhouse].map(item => Int(estate.limit(item, at))) == [5, 6, 4]
    for aimed in 0..6 {
      expect estate.price(:mirror) == 40 + 5 * (6 * Int(at) + aimed)
      expect estate.add(:mirror, at)
    }
  }
}
