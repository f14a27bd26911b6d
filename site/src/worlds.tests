import ./farming
import ./helpers { after_a_century }

test "every world starts deep frozen, and at rest" {
  dawn = each(World.all).bands_at_dawn()
  expect dawn.all(band => band.temperature <= -2000 and band.aid == climate.Aid {})
  expect after_a_century(dawn) == dawn
}

test "on every world a thawed equator holds by itself, while the rest stays frozen" {
  var bands = each(World.all).bands_at_dawn()
  bands[4].temperature = 0
  conditions = after_a_century(bands).map(band => farming.condition(band.temperature))
  expect conditions[4] == :thawed
  expect conditions.count(condition => condition == :frozen) == 8
}

test "the barrens and the caps never hold by themselves" {
  warm = each(World.all).bands_at_dawn().map(band => Band { ..band, temperature: 2000 })
  expect after_a_century(warm)[each(0, 1, 7, 8)].temperature < climate.ice_bound
}

// A saved game is replayed, so changing any of these would change it.
test "each world's colonists, plots, sunlight and first temperatures are fixed" {
  world = each(World.all)
  (colonists, plots, sunlight, temperatures) = match world {
    :hibernia => (
      300,
      [0, 3, 5, 5, 4, 6, 4, 4, 0],
      [210, 290, 338, 366, 380, 366, 338, 290, 210],
      [-4924, -4155, -3597, -3264, -3118, -3264, -3597, -4155, -4924],
    )
    :thule => (
      240,
      [1, 6, 7, 3, 0, 2, 5, 4, 0],
      [203, 281, 327, 355, 368, 355, 327, 281, 203],
      [-5009, -4260, -3722, -3393, -3255, -3393, -3722, -4260, -5009],
    )
    :ember => (
      320,
      [2, 5, 5, 4, 7, 5, 4, 5, 2],
      [224, 310, 361, 391, 406, 391, 361, 310, 224],
      [-4752, -3925, -3331, -2974, -2818, -2974, -3331, -3925, -4752],
    )
  }

  expect world.colonists == colonists
  expect Latitude.all.map(at => Int(world.plots(at))) == plots
  expect world.bands_at_dawn().map(band => Int(band.sunlight)) == sunlight
  expect world.bands_at_dawn().map(band => Int(band.temperature)) == temperatures
}
