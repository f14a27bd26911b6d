// What the temperature chart shows for one band, and where on the canvas that goes.
import ./climate { degree }
import ./forecast { Outlook, horizon, track }
import ./game { Game }
import ./worlds { Latitude }

const years_remembered = 8

// `past` ends with this year's temperature, and each forecast begins with it.
pub data Plot {
  year: Int,
  past: List<Int>,
  as_it_stands: List<Int>,
  // These two are left out where they'd lie on top of `as_it_stands`.
  with_dust_kept_up: List<Int>?,
  unaided: List<Int>?,
  tipping_point: Int?,
}

pub fn Plot.new(played: Game, at: Latitude) -> Plot {
  (bands, index) = (played.estate.bands, Int(at))
  remembered = played.past[max(played.past.size - years_remembered, 0)..]
  as_it_stands = track(forecast.as_it_stands(bands, horizon), index)
  Plot {
    year: played.year(),
    past: remembered.map(year => Int(year.bands[index].temperature)) + [as_it_stands[0]],
    as_it_stands,
    with_dust_kept_up: if_apart(
      track(forecast.with_dust_kept_up(bands, horizon), index),
      as_it_stands,
    ),
    unaided: if_apart(track(forecast.unaided(bands)[..=horizon], index), as_it_stands),
    tipping_point: forecast.tipping_point(bands, index).map(point => Int(point)),
  }
}

fn if_apart(line: [Int], other: [Int]) -> List<Int>? {
  is_apart = any year in 0..line.size { (line[year] - other[year]).abs() >= degree }
  if is_apart { line } else { none }
}

pub fn Plot.outlook(self) -> Outlook { forecast.outlook(@as_it_stands) }

pub fn Plot.first_year(self) -> Int { @year - @past.size + 1 }

// The years and temperatures at the edges of the chart, and the pixels that they're drawn at.
pub data Frame {
  first_year: Int,
  last_year: Int,
  coldest: Int,
  hottest: Int,
  left: F64,
  right: F64,
  top: F64,
  bottom: F64,
}

// The scale always takes in the melt and the flood, and grows by ten degrees at a time.
pub fn Plot.frame(self, width: F64, height: F64) -> Frame {
  shown = @past + @as_it_stands + (@with_dust_kept_up else []) + (@unaided else [])
  step = 10 * degree
  Frame {
    first_year: @first_year(),
    last_year: @year + horizon,
    coldest: min((shown.min() else 0) - degree, -2 * step).floor_div(step) * step,
    hottest: max((shown.max() else 0) + degree, 3 * step).ceil_div(step) * step,
    left: 34.0,
    right: width - 8.0,
    top: 8.0,
    bottom: height - 20.0,
  }
}

pub fn Frame.x(self, year: Int) -> F64 {
  @left + (@right - @left) * F64(year - @first_year) / F64(@last_year - @first_year)
}

pub fn Frame.y(self, temperature: Int) -> F64 {
  @bottom - (@bottom - @top) * F64(temperature - @coldest) / F64(@hottest - @coldest)
}
