// When each band will next thaw, refreeze, flood or drain, as things stand.
import ./climate { thaw_point }
import ./farming { flood_point }
import ./forecast { Prospect, as_it_stands, horizon, left_alone, track }
import ./game { Game }

// How many years away each turn in a band's fortunes is, if it's coming at all.
pub data Outlook { thaws: Int?, refreezes: Int?, floods: Int?, drains: Int? }

// How far the warnings look ahead, since nothing is told of a year that never comes.
pub fn years_in_sight(played: Game) -> Size { min(horizon, played.years_left()) }

// The outlook of each band, from north to south.
pub fn of_each_band(played: Game) -> List<Outlook> {
  claim result.size == played.estate.bands.size
  claim every at, told in result { is_outlook_of(told, played, at) }

  // A band that can be farmed now is never lost without a warning.
  spec bands = played.estate.bands
  claim every at, told in result {
    if 0 <= bands[at].temperature < 2200 {
      (told.floods is none and told.refreezes is none)
        == every years in 0..=min(10, 40 - played.past.size) {
          0 <= left_alone(played, at, years) < 2200
        }
    }
  }

  future = as_it_stands(Prospect(played), years_in_sight(played))
  List.filled_by(played.estate.bands.size, at => of_track(track(future, at)))
}

// Each turn is given for the first of the next ten years, up to year 40, in which this very band
// takes it, and is none only if there's no such year.
pub spec fn is_outlook_of(outlook: Outlook, played: Game, at: Int) -> Bool {
  require 0 <= at < played.estate.bands.size

  is_first_turn(outlook.thaws, played, at, 0, true)
    and is_first_turn(outlook.refreezes, played, at, 0, false)
    and is_first_turn(outlook.floods, played, at, 2200, true)
    and is_first_turn(outlook.drains, played, at, 2200, false)
}

spec fn is_first_turn(told: Int?, played: Game, at: Int, level: Int, is_rise: Bool) -> Bool {
  require 0 <= at < played.estate.bands.size

  last = min(10, 40 - played.past.size)
  (told is none or 1 <= (told else 0) <= last) and every year in 1..=(told else last) {
    (was, now) = (left_alone(played, at, year - 1), left_alone(played, at, year))
    (told == year) == if is_rise { was < level <= now } else { now < level <= was }
  }
}

fn of_track(temperatures: [Int]) -> Outlook {
  // A band that can be farmed now is never lost without a warning.
  claim if temperatures.size > 0 and 0 <= temperatures[0] < 2200 {
    (result.refreezes is none and result.floods is none) == temperatures.all(it => 0 <= it < 2200)
  }

  Outlook {
    thaws: first_rise(temperatures, thaw_point),
    refreezes: first_fall(temperatures, thaw_point),
    floods: first_rise(temperatures, flood_point),
    drains: first_fall(temperatures, flood_point),
  }
}

// The first year in which a track climbs to a level from below.
pub fn first_rise(temperatures: [Int], level: Int) -> Int? {
  claim if result is some(year) { temperatures[year - 1] < level <= temperatures[year] }
  claim every year in 1..(result else temperatures.size) {
    not (temperatures[year - 1] < level <= temperatures[year])
  }

  for year in 1..temperatures.size {
    if temperatures[year - 1] < level <= temperatures[year] { return year }
  }

  none
}

// The first year in which a track drops below a level.
pub fn first_fall(temperatures: [Int], level: Int) -> Int? {
  claim if result is some(year) { temperatures[year] < level <= temperatures[year - 1] }
  claim every year in 1..(result else temperatures.size) {
    not (temperatures[year] < level <= temperatures[year - 1])
  }

  for year in 1..temperatures.size {
    if temperatures[year] < level <= temperatures[year - 1] { return year }
  }

  none
}
