// The planets that can be played, and the nine bands that each is divided into. Their numbers
// are fixed, since saved games are replayed on them.
import json { Json }
import ./climate { Band, Sunlight }
import ./colony { Headcount }

pub const band_count = 9

// The bands have equal areas, so those near the poles span more degrees.
pub table Latitude | label: Str      | span: Str   | sunlight: Sunlight {
  north_cap        | "North Cap"     | "51°–90° N" | 210
  north_barrens    | "North Barrens" | "34°–51° N" | 290
  north_plains     | "North Plains"  | "19°–34° N" | 338
  north_tropic     | "North Tropic"  | "6°–19° N"  | 366
  equator          | "Equator"       | "6° N–6° S" | 380
  south_tropic     | "South Tropic"  | "6°–19° S"  | 366
  south_plains     | "South Plains"  | "19°–34° S" | 338
  south_barrens    | "South Barrens" | "34°–51° S" | 290
  south_cap        | "South Cap"     | "51°–90° S" | 210
}

pub Latitude is Json

pub fn Latitude.neighbors(self) -> List<Latitude> {
  Latitude.all.filter(other => (Int(other) - Int(self)).abs() == 1)
}

pub const max_plots = 7
pub type Plots = Int where 0 <= it <= max_plots

pub table World | label: Str | colonists: Headcount | sun_percent: Int | blurb: Str {
  hibernia      | "Hibernia" | 300                  | 100              | "A good first world, with farmland where the sun is strongest."
  thule         | "Thule"    | 240                  | 97               | "The sun is dimmer, and there's no farmland at all on the equator."
  ember         | "Ember"    | 320                  | 107              | "Quick to thaw, and too quick to flood. Warm neighbors are a danger."
}

pub World is Json

// How many farms there's land for, from north to south.
table plots_on(world: World) -> [Plots; 9] {
  :hibernia => [0, 3, 5, 5, 4, 6, 4, 4, 0]
  :thule    => [1, 6, 7, 3, 0, 2, 5, 4, 0]
  :ember    => [2, 5, 5, 4, 7, 5, 4, 5, 2]
}

pub fn World.plots(self, latitude: Latitude) -> Plots { plots_on(self)[Int(latitude)] }

// The bands as the first crew finds them. They've warmed from the cold of the long night as far as
// the sun alone can take them.
pub fn World.bands_at_dawn(self) -> List<Band> {
  claim result.size == band_count and result.all(band => climate.is_abandoned_ice(band))

  var bands = Latitude.all.map(latitude => Band {
    sunlight: latitude.sunlight * @sun_percent / 100,
    temperature: -60 * climate.degree,
  })

  for _ in 0..40 { bands = climate.after_a_year(bands) }

  bands
}
