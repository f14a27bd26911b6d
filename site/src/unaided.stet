// The century that would follow if all the planet's aid were taken away: which bands would hold,
// and from what temperature.
import ./climate { Band, Temperature, thaw_point }
import ./farming { flood_point }
import ./forecast { Future, track }
import ./game { Game, Order }

// Long enough for a band that's near its tipping point to fall one way or the other.
pub const century = 100

// A band's temperature some years after all the planet's aid is taken away.
pub spec fn abandoned(bands: [Band], at: Int, years: Int) -> Int {
  require 0 <= at < bands.size

  climate.after_years(climate.without_aid(bands), years)[at].temperature
}

pub fn next_century(bands: [Band]) -> Future {
  claim result.size == century + 1
  claim every year, later in result {
    later == climate.after_years(climate.without_aid(bands), year)
  }

  var future: Future = [climate.without_aid(bands)]
  for year in 0..century { future.push(climate.after_a_year(future[year])) }
  future
}

// For each band, whether it's thawed and would stay so with no aid anywhere on the planet.
pub fn holds_unaided(bands: [Band]) -> List<Bool> {
  claim result.size == bands.size
  claim every at, holds in result {
    holds == every years in 0..=100 { abandoned(bands, at, years) >= 0 }
  }

  future = next_century(bands)
  List.filled_by(bands.size, at => track(future, at).all(temperature => temperature >= thaw_point))
}

// A player can rely on "Holds unaided": whatever is ordered after it's said, that band is thawed
// for the rest of the game.
pub proof fn what_holds_never_freezes(start: Game, orders: [Order], at: Size) {
  require at < start.estate.bands.size and holds_unaided(start.estate.bands)[at]
  claim if played_on(start, orders) returns later { later.estate.bands[at].temperature >= 0 }
}

// No way of playing leaves a band colder than taking all the aid away would.
fn played_on(start: Game, orders: [Order]) -> Game {
  spec bands = start.estate.bands
  spec first = start.past.size
  claim is_above_abandoned(result.estate.bands, bands, result.past.size - first)

  var played = copy start
  for order in orders {
    // Only the end of a year moves a temperature, and the abandoned planet has that year too.
    invariant is_above_abandoned(played.estate.bands, bands, played.past.size - first)

    spec was = played
    _ = played.apply(order)
    proof if played.past.size > was.past.size {
      stays_above_abandoned(played.past[was.past.size].bands, bands, was.past.size - first)
    }
  }

  played
}

spec fn is_above_abandoned(now: [Band], start: [Band], years: Int) -> Bool {
  years >= 0 and now.size == start.size and every at in 0..now.size {
    now[at].temperature >= abandoned(start, at, years) and now[at].sunlight == start[at].sunlight
  }
}

proof fn stays_above_abandoned(now: [Band], start: [Band], years: Size) {
  require is_above_abandoned(now, start, years)
  claim is_above_abandoned(climate.after_a_year(now), start, years + 1)

  floor = climate.after_years(climate.without_aid(start), years)
  prove every at in 0..now.size {
    floor[at].aid == climate.Aid {} and floor[at].sunlight == start[at].sunlight
  } by {
    climate.waiting_adds_no_aid(climate.without_aid(start), years, at)
  }

  climate.aid_never_cools_later(floor, now, 1)
}

// The lowest temperature from which a band would end up thawed with no aid anywhere, starting with
// its neighbors as they are. It's none if the band would freeze again from where it is, and from
// anywhere short of a flood.
pub fn tipping_point(bands: [Band], at: Size) -> Temperature? {
  require at < bands.size
  claim if result is some(point) {
    every from: Temperature {
      (abandoned(starting_from(bands, at, from), at, 100) >= 0) == (from >= point)
    }
  }

  claim (result is none) == every from: Temperature {
    if from <= max(2200, bands[at].temperature) {
      abandoned(starting_from(bands, at, from), at, 100) < 0
    }
  }

  // A flooded band can hold by thawing a neighbor that it couldn't thaw if it were cooler.
  var warm_enough: Temperature = max(flood_point, bands[at].temperature)
  proof warmer_ends_warmer(bands, at, warm_enough)
  if not ends_thawed(bands, at, warm_enough) { return none }
  var too_cold = climate.coldest - 1
  while warm_enough - too_cold > 1 {
    invariant abandoned(starting_from(bands, at, warm_enough), at, 100) >= 0
    invariant too_cold < climate.coldest
      or abandoned(starting_from(bands, at, too_cold), at, 100) < 0

    middle = too_cold + (warm_enough - too_cold) / 2
    if ends_thawed(bands, at, middle) { warm_enough = middle } else { too_cold = middle }
  }

  proof warmer_ends_warmer(bands, at, warm_enough)
  proof if too_cold >= climate.coldest { warmer_ends_warmer(bands, at, too_cold) }
  warm_enough
}

fn ends_thawed(bands: [Band], at: Size, from: Temperature) -> Bool {
  require at < bands.size
  claim result == (abandoned(starting_from(bands, at, from), at, 100) >= 0)

  next_century(starting_from(bands, at, from))[century][at].temperature >= thaw_point
}

fn starting_from(bands: [Band], at: Size, temperature: Temperature) -> List<Band> {
  require at < bands.size
  claim result.size == bands.size
  claim every i, band in result {
    band == if i == at { Band { ..bands[i], temperature } } else { bands[i] }
  }

  var start: List<Band> = bands
  start[at].temperature = temperature
  start
}

// This is why there's just one tipping point, and why halving finds it.
proof fn warmer_ends_warmer(bands: [Band], at: Size, from: Temperature) {
  require at < bands.size

  spec end = abandoned(starting_from(bands, at, from), at, 100)
  claim every other: Temperature {
    other_end = abandoned(starting_from(bands, at, other), at, 100)
    if other <= from { other_end <= end } else { other_end >= end }
  } by {
    climate.aid_never_cools_later(
      climate.without_aid(starting_from(bands, at, min(from, other))),
      climate.without_aid(starting_from(bands, at, max(from, other))),
      100,
    )
  }
}

// The chart never contradicts the list of bands: one that holds is at or past its tipping point.
pub proof fn what_holds_has_tipped(bands: [Band], at: Size) {
  require at < bands.size and holds_unaided(bands)[at]
  claim if tipping_point(bands, at) returns found {
    found is some(point) and point <= bands[at].temperature
  }

  prove starting_from(bands, at, bands[at].temperature) == bands
}
