// What the temperature chart shows for one band, and where on the canvas that goes.
import ./climate { degree }
import ./forecast { Prospect, horizon, track }
import ./game { Game }
import ./outlook { Outlook }
import ./unaided
import ./worlds { Latitude }

const years_remembered = 8

// `past` ends with this year's temperature, and each forecast begins with it.
pub data Plot {
  year: Int,
  past: List<Int>,
  as_it_stands: List<Int>,
  // These two are left out where they'd lie on top of `as_it_stands`.
  with_dust_kept_up: List<Int>?,
  unaided: List<Int>?,
  tipping_point: Int?,
  outlook: Outlook,
}

pub fn Plot.new(played: Game, at: Latitude) -> Plot {
  // Every line, warning and mark on the chart is the chosen band's own.
  spec now = played.estate.bands
  claim result.year == played.past.size + 1 and result.past.size == min(played.past.size, 8) + 1
  claim every i, temperature in result.past {
    year = result.first_year() + i
    temperature
      == if year == result.year {
        now[Int(at)].temperature
      } else {
        played.past[year - 1].bands[Int(at)].temperature
      }
  }

  claim result.as_it_stands.size == 11
  claim every years, temperature in result.as_it_stands {
    temperature == forecast.left_alone(played, Int(at), years)
  }

  claim outlook.is_outlook_of(result.outlook, played, Int(at))
  claim if result.unaided is some(line) {
    line.size == 11
      and every years, temperature in line { temperature == unaided.abandoned(now, Int(at), years) }
  }

  claim (result.unaided is none) == every years, temperature in result.as_it_stands {
    (temperature - unaided.abandoned(now, Int(at), years)).abs() < 100
  }

  claim if result.with_dust_kept_up is some(line) {
    line == track(forecast.as_it_stands(forecast.with_dust_kept_up(played, at), 10), Int(at))
  }

  claim result.tipping_point == unaided.tipping_point(now, Int(at)).map(point => Int(point))

  // Nothing is told of a year that never comes.
  spec told = result.outlook
  claim every turn in [told.thaws, told.refreezes, told.floods, told.drains] {
    if turn is some(years) { played.past.size + years <= 40 }
  }

  // A band that can be farmed gets a warning if, and only if, it's about to be lost.
  claim if 0 <= now[Int(at)].temperature < 2200 {
    (result.outlook.floods is none and result.outlook.refreezes is none)
      == every years in 0..=min(10, 40 - played.past.size) {
        0 <= forecast.left_alone(played, Int(at), years) < 2200
      }
  }

  (bands, index) = (played.estate.bands, Int(at))
  remembered = played.past[max(played.past.size - years_remembered, 0)..]
  as_it_stands = track(forecast.as_it_stands(Prospect(played), horizon), index)
  Plot {
    year: played.year(),
    past: remembered.map(year => Int(year.bands[index].temperature)) + [as_it_stands[0]],
    as_it_stands,
    with_dust_kept_up: if_apart(
      track(forecast.as_it_stands(forecast.with_dust_kept_up(played, at), horizon), index),
      as_it_stands,
    ),
    unaided: if_apart(track(unaided.next_century(bands)[..=horizon], index), as_it_stands),
    tipping_point: unaided.tipping_point(bands, index).map(point => Int(point)),
    outlook: outlook.of_each_band(played)[index],
  }
}

fn if_apart(line: [Int], other: [Int]) -> List<Int>? {
  require line.size == other.size
  claim result is none or result == line
  claim (result is none) == every year in 0..line.size { -100 < line[year] - other[year] < 100 }

  is_apart = any year in 0..line.size { (line[year] - other[year]).abs() >= degree }
  if is_apart { line } else { none }
}

pub fn Plot.first_year(self) -> Int { @year - @past.size + 1 }

// The years and temperatures at the edges of the chart, and the pixels that they're drawn at.
pub data Frame {
  first_year: Int,
  last_year: Int,
  coldest: Int,
  hottest: Int,
  left: F64,
  right: F64,
  top: F64,
  bottom: F64,
}

// The scale always takes in the melt and the flood, and grows by ten degrees at a time.
pub fn Plot.frame(self, width: F64, height: F64) -> Frame {
  shown = @past + @as_it_stands + (@with_dust_kept_up else []) + (@unaided else [])
  step = 10 * degree
  Frame {
    first_year: @first_year(),
    last_year: @year + horizon,
    coldest: min((shown.min() else 0) - degree, -2 * step).floor_div(step) * step,
    hottest: max((shown.max() else 0) + degree, 3 * step).ceil_div(step) * step,
    left: 34.0,
    right: width - 8.0,
    top: 8.0,
    bottom: height - 20.0,
  }
}

pub fn Frame.x(self, year: Int) -> F64 {
  @left + (@right - @left) * F64(year - @first_year) / F64(@last_year - @first_year)
}

pub fn Frame.y(self, temperature: Int) -> F64 {
  @bottom - (@bottom - @top) * F64(temperature - @coldest) / F64(@hottest - @coldest)
}
