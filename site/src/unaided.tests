import ./helpers { first_years, game_after }
import ./worlds { World }

fn bands_with_equator_at(temperature: Temperature) -> List<Band> {
  var bands = World.hibernia.bands_at_dawn()
  bands[4].temperature = temperature
  bands
}

test "a hundredth of a degree either side of the tipping point decides a band's fate" {
  point = tipping_point(bands_with_equator_at(-3000), 4) else panic("the equator has one")
  expect -500 < point < 0
  expect track(next_century(bands_with_equator_at(point)), 4)[century] > 0
  expect track(next_century(bands_with_equator_at(point - 1)), 4)[century] < 0
}

test "the plains have a tipping point only once their tropic has thawed" {
  var bands = bands_with_equator_at(1000)
  expect tipping_point(bands, 2) is none
  bands[3].temperature = 1000
  expect tipping_point(bands, 2) is not none
}

// The North Plains hold here because they're hot enough to tip the tropic beside them.
test "a flooded band that holds unaided has a tipping point, though it's above the flood" {
  plan = """
    -3m3
    .
    +5d2 +5m2 +2g3 +2g2
    +1g2 +1d2
    .
    +1g3
    +1g2
    +4m3 +1g3 +1d3
    """
  bands = game_after(first_years(:hibernia, 10) + "\n" + plan).estate.bands
  expect bands[2].temperature == 3016 and holds_unaided(bands)[2]
  expect tipping_point(bands, 2) is some(2201..=3016)
}

test "a band that's thawed only by its aid doesn't hold" {
  var bands = bands_with_equator_at(0)
  bands[1] = Band { ..bands[1], temperature: 1500, aid: climate.Aid { mirrors: 6 } }
  expect holds_unaided(bands) == [false, false, false, false, true, false, false, false, false]
}
