import ./farming

fn after_a_century(start: [Band]) -> List<Band> {
  var bands: List<Band> = start
  for _ in 0..100 { bands = climate.after_a_year(bands) }
  bands
}

test "every world starts deep frozen, and at rest" {
  dawn = each(World.all).bands_at_dawn()
  expect dawn.all(band => band.temperature <= -2000 and band.aid == climate.Aid {})
  expect after_a_century(dawn) == dawn
}

test "on every world a thawed equator holds by itself, while the rest stays frozen" {
  var bands = each(World.all).bands_at_dawn()
  bands[4].temperature = 0
  conditions = after_a_century(bands).map(band => farming.condition(band.temperature))
  expect conditions[4] == :thawed
  expect conditions.count(condition => condition == :frozen) == 8
}

test "the barrens and the caps never hold by themselves" {
  warm = each(World.all).bands_at_dawn().map(band => Band { ..band, temperature: 2000 })
  expect after_a_century(warm)[each(0, 1, 7, 8)].temperature < climate.ice_bound
}
