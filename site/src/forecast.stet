// Looks ahead by running the game's own rules, so a forecast is exact until the player acts.
import ./climate { Band, thaw_point }
import ./colony { Colony }
import ./estate { Estate, Item, Standing }
import ./farming { flood_point }
import ./game { Game }
import ./standing
import ./worlds { Latitude }

// How far the chart looks ahead.
pub const horizon = 10

// How far the warnings look ahead, since nothing is told of a year that never comes.
fn years_in_sight(played: Game) -> Size { min(horizon, played.years_left()) }

// The planet now, and after each of the coming years.
pub type Future = List<List<Band>>

// All that a year's end works on. Unlike a game, it never stops.
pub data Prospect { estate: Estate, colony: Colony }

pub fn Prospect.new(played: Game) -> Prospect {
  Prospect { estate: played.estate, colony: played.colony }
}

pub fn a_year_later(now: Prospect) -> Prospect {
  var later = copy now
  _ = game.run_year(edit later.estate, edit later.colony)
  later
}

// How things are once the player has ended some years, and done nothing else.
pub spec fn after_ending(start: Prospect, years: Int) -> Prospect {
  if years <= 0 { start } else { a_year_later(after_ending(start, years - 1)) }
}

pub fn as_it_stands(start: Prospect, years: Size) -> Future {
  claim result.size == years + 1
  claim every year, later in result { later == after_ending(start, year).estate.bands }

  var now = copy start
  var future: Future = [now.estate.bands]
  for year in 0..years {
    invariant now == after_ending(start, year)

    now = a_year_later(now)
    future.push(now.estate.bands)
  }

  future
}

// A player who only ends years gets just the planet, credits and colony that were forecast.
pub proof fn forecasts_come_true(start: Game, years: Size) {
  claim if only_ending(start, years) returns later {
    Prospect(later) == after_ending(Prospect(start), later.past.size - start.past.size)
  }
}

// This is only for claims. It ends fewer years if the game is over first.
fn only_ending(start: Game, years: Size) -> Game {
  claim Prospect(result) == after_ending(Prospect(start), result.past.size - start.past.size)
  claim result.past.size == start.past.size + years or result.outcome() is not none

  var played = copy start
  for year in 0..years {
    invariant played.past.size == start.past.size + year
    invariant Prospect(played) == after_ending(Prospect(start), year)

    if not played.apply(:end_year) { break }
  }

  played
}

// How things would be with Keep dusted switched on for a band.
pub fn with_dust_kept_up(played: Game, at: Latitude) -> Prospect {
  claim estate.differs_only_by_switch(played.estate, result.estate, :keep_dusted, at, true)
  claim result.colony == played.colony

  var dusted = Prospect(played)
  _ = dusted.estate.switch(:keep_dusted, at, true)
  dusted
}

// One band's temperatures through a future.
pub fn track(future: [List<Band>], at: Size) -> List<Int> {
  claim result.size == future.size
  claim every year, temperature in result { temperature == future[year][at].temperature }

  future.map(bands => Int(bands[at].temperature))
}

// The first year in which a track climbs to a level from below.
pub fn first_rise(temperatures: [Int], level: Int) -> Int? {
  claim if result is some(year) { temperatures[year - 1] < level <= temperatures[year] }
  claim every year in 1..(result else temperatures.size) {
    not (temperatures[year - 1] < level <= temperatures[year])
  }

  for year in 1..temperatures.size {
    if temperatures[year - 1] < level <= temperatures[year] { return year }
  }

  none
}

// The first year in which a track drops below a level.
pub fn first_fall(temperatures: [Int], level: Int) -> Int? {
  claim if result is some(year) { temperatures[year] < level <= temperatures[year - 1] }
  claim every year in 1..(result else temperatures.size) {
    not (temperatures[year] < level <= temperatures[year - 1])
  }

  for year in 1..temperatures.size {
    if temperatures[year] < level <= temperatures[year - 1] { return year }
  }

  none
}

// How many years away each turn in a band's fortunes is, if it's coming at all.
pub data Outlook { thaws: Int?, refreezes: Int?, floods: Int?, drains: Int? }

fn outlook(temperatures: [Int]) -> Outlook {
  // A band that can be farmed now is never lost without a warning.
  claim if temperatures.size > 0 and 0 <= temperatures[0] < 2200 {
    (result.refreezes is none and result.floods is none) == temperatures.all(it => 0 <= it < 2200)
  }

  Outlook {
    thaws: first_rise(temperatures, thaw_point),
    refreezes: first_fall(temperatures, thaw_point),
    floods: first_rise(temperatures, flood_point),
    drains: first_fall(temperatures, flood_point),
  }
}

// A band's temperature some years from now, if the player does nothing but end them.
pub spec fn left_alone(played: Game, at: Int, years: Int) -> Int {
  require 0 <= at < played.estate.bands.size

  after_ending(Prospect(played), years).estate.bands[at].temperature
}

// Each turn is given for the first of the next ten years, up to year 40, in which this very band
// takes it, and is none only if there's no such year.
pub spec fn is_outlook_of(outlook: Outlook, played: Game, at: Int) -> Bool {
  require 0 <= at < played.estate.bands.size

  is_first_turn(outlook.thaws, played, at, 0, true)
    and is_first_turn(outlook.refreezes, played, at, 0, false)
    and is_first_turn(outlook.floods, played, at, 2200, true)
    and is_first_turn(outlook.drains, played, at, 2200, false)
}

spec fn is_first_turn(told: Int?, played: Game, at: Int, level: Int, is_rise: Bool) -> Bool {
  require 0 <= at < played.estate.bands.size

  last = min(10, 40 - played.past.size)
  (told is none or 1 <= (told else 0) <= last) and every year in 1..=(told else last) {
    (was, now) = (left_alone(played, at, year - 1), left_alone(played, at, year))
    (told == year) == if is_rise { was < level <= now } else { now < level <= was }
  }
}

// The outlook of each band, from north to south.
pub fn outlooks(played: Game) -> List<Outlook> {
  claim result.size == played.estate.bands.size
  claim every at, told in result { is_outlook_of(told, played, at) }

  // A band that can be farmed now is never lost without a warning.
  spec bands = played.estate.bands
  claim every at, told in result {
    if 0 <= bands[at].temperature < 2200 {
      (told.floods is none and told.refreezes is none)
        == every years in 0..=min(10, 40 - played.past.size) {
          0 <= left_alone(played, at, years) < 2200
        }
    }
  }

  future = as_it_stands(Prospect(played), years_in_sight(played))
  List.filled_by(played.estate.bands.size, at => outlook(track(future, at)))
}

// How things would be with the mirrors and greenhouses taken off a band's neighbors. Their dust
// stays, since the player can't take that back, and so do the mirrors of one that's held.
pub fn without_neighbors_aid(start: Prospect, at: Latitude) -> Prospect {
  claim result.colony == start.colony and result.estate.switches == start.estate.switches
  claim is_only_scrapped(start.estate, result.estate)
  claim every band: Latitude {
    is_stripped(start.estate, result.estate, band, are_neighbors(at, band))
  }

  var stripped = copy start
  neighbors = at.neighbors()
  for done, beside in neighbors {
    invariant every band: Latitude {
      is_stripped(start.estate, stripped.estate, band, neighbors[..done].has(band))
    }

    remove_all(edit stripped.estate, :greenhouse, beside)
    if not stripped.estate.is_on(:hold, beside) {
      remove_all(edit stripped.estate, :mirror, beside)
    }
  }

  stripped
}

fn remove_all(edit owned: Estate, item: Item, at: Latitude) {
  require item is :mirror | :greenhouse
  claim is_only_scrapped(old owned, owned) and owned.switches == old owned.switches
  claim estate.differs_only_by(old owned, owned, -old owned.count(item, at), item, at)

  loop {
    invariant is_only_scrapped(old owned, owned)
    invariant estate.differs_only_by(
      old owned,
      owned,
      owned.count(item, at) - old owned.count(item, at),
      item,
      at,
    )

    if not owned.remove(item, at) { return }
  }
}

// The same, with their standing orders switched off first.
pub fn with_bare_neighbors(played: Game, at: Latitude) -> Prospect {
  claim result.colony == played.colony and is_only_scrapped(played.estate, result.estate)
  claim every band: Latitude {
    (was, now) = (played.estate, result.estate)
    if are_neighbors(at, band) {
      now.switches[Int(band)] == estate.Switches {}
        and now.band(band).aid == climate.Aid { dust: was.band(band).aid.dust }
    } else {
      now.switches[Int(band)] == was.switches[Int(band)] and now.band(band) == was.band(band)
    }
  }

  var released = Prospect(played)
  for beside in at.neighbors() {
    for which in Standing.all { _ = released.estate.switch(which, beside, false) }
  }

  without_neighbors_aid(released, at)
}

spec fn are_neighbors(a: Latitude, b: Latitude) -> Bool { Int(a) - Int(b) is -1 | 1 }

spec fn is_stripped(was: Estate, now: Estate, at: Latitude, is_taken: Bool) -> Bool {
  had = was.band(at).aid
  now.band(at).aid
    == if is_taken {
      climate.Aid { dust: had.dust, mirrors: if was.is_on(:hold, at) { had.mirrors } else { 0 } }
    } else {
      had
    }
}

// Greenhouses that have gone were sold, and mirrors are parked. No temperature or farm has changed.
spec fn is_only_scrapped(was: Estate, now: Estate) -> Bool {
  now.credits + 12 * now.bands.sum(band => band.aid.greenhouses)
      == was.credits + 12 * was.bands.sum(band => band.aid.greenhouses)
    and standing.all_mirrors(now) == standing.all_mirrors(was)
    and estate.same_temperatures(now.bands, was.bands)
    and (now.world, now.farms) == (was.world, was.farms)
}

// Whether a change would leave a band fewer years of flood, as far ahead as the warnings look.
pub fn spares_a_flood(played: Game, changed: Prospect, at: Latitude) -> Bool {
  spec last = min(10, 40 - played.past.size)
  claim result
    == (spec_years_flooded(changed, at, last) < spec_years_flooded(Prospect(played), at, last))

  years = years_in_sight(played)
  years_flooded(changed, Int(at), years) < years_flooded(Prospect(played), Int(at), years)
}

spec fn spec_years_flooded(start: Prospect, at: Latitude, years: Int) -> Int {
  range_list(0, years + 1)
    .count(year => after_ending(start, year).estate.band(at).temperature >= 2200)
}

fn years_flooded(start: Prospect, at: Size, years: Size) -> Size {
  track(as_it_stands(start, years), at).count(temperature => temperature >= flood_point)
}
