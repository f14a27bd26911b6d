// Looks ahead by running the game's own rules, so a forecast is exact until the player acts.
import ./climate { Band }
import ./colony { Colony }
import ./estate { Estate }
import ./game { Game }
import ./worlds { Latitude }

// How far the chart looks ahead.
pub const horizon = 10

// The planet now, and after each of the coming years.
pub type Future = List<List<Band>>

// All that a year's end works on. Unlike a game, it never stops.
pub data Prospect { estate: Estate, colony: Colony }

pub fn Prospect.new(played: Game) -> Prospect {
  Prospect { estate: played.estate, colony: played.colony }
}

pub fn a_year_later(now: Prospect) -> Prospect {
  var later = copy now
  _ = game.run_year(edit later.estate, edit later.colony)
  later
}

// How things are once the player has ended some years, and done nothing else.
pub spec fn after_ending(start: Prospect, years: Int) -> Prospect {
  if years <= 0 { start } else { a_year_later(after_ending(start, years - 1)) }
}

pub fn as_it_stands(start: Prospect, years: Size) -> Future {
  claim result.size == years + 1
  claim every year, later in result { later == after_ending(start, year).estate.bands }

  var now = copy start
  var future: Future = [now.estate.bands]
  for year in 0..years {
    invariant now == after_ending(start, year)

    now = a_year_later(now)
    future.push(now.estate.bands)
  }

  future
}

// A player who only ends years gets just the planet, credits and colony that were forecast.
pub proof fn forecasts_come_true(start: Game, years: Size) {
  claim if only_ending(start, years) returns later {
    Prospect(later) == after_ending(Prospect(start), later.past.size - start.past.size)
  }
}

// This is only for claims. It ends fewer years if the game is over first.
fn only_ending(start: Game, years: Size) -> Game {
  claim Prospect(result) == after_ending(Prospect(start), result.past.size - start.past.size)
  claim result.past.size == start.past.size + years or result.outcome() is not none

  var played = copy start
  for year in 0..years {
    invariant played.past.size == start.past.size + year
    invariant Prospect(played) == after_ending(Prospect(start), year)

    if not played.apply(:end_year) { break }
  }

  played
}

// How things would be with Keep dusted switched on for a band.
pub fn with_dust_kept_up(played: Game, at: Latitude) -> Prospect {
  claim estate.differs_only_by_switch(played.estate, result.estate, :keep_dusted, at, true)
  claim result.colony == played.colony

  var dusted = Prospect(played)
  _ = dusted.estate.switch(:keep_dusted, at, true)
  dusted
}

// One band's temperatures through a future.
pub fn track(future: [List<Band>], at: Size) -> List<Int> {
  claim result.size == future.size
  claim every year, temperature in result { temperature == future[year][at].temperature }

  future.map(bands => Int(bands[at].temperature))
}

// A band's temperature some years from now, if the player does nothing but end them.
pub spec fn left_alone(played: Game, at: Int, years: Int) -> Int {
  require 0 <= at < played.estate.bands.size

  after_ending(Prospect(played), years).estate.bands[at].temperature
}
