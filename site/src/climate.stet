// The climate is an energy balance over a row of latitude bands of equal area. Nothing here knows
// the year or the player's progress, so a thaw can only come from the heat that a band takes in.
//
// It's all in whole numbers, so that a saved game replays exactly in any browser. Temperatures are
// hundredths of a degree Celsius, and heat is in milliwatts for each square meter.
must not panic

pub const degree = 100
pub const watt = 1000

// A band is all ice at or below the first of these, and has none left at or above the second.
pub const ice_bound = -10 * degree
pub const thaw_point = 0

// Reflection is in thousandths of the light that arrives.
const ground_reflection = 250
const ice_reflection = 650
const darkening_by_dust = 40

pub const mirror_watts = 30
pub const greenhouse_watts = 10
const loss_at_zero = 225 * watt
const loss_per_degree = 3 * watt
const exchange_per_degree = watt / 2

// A year of this much surplus heat warms a band by one degree.
const heat_per_degree = 10 * watt

pub const coldest = -75 * degree

// Nothing clamps a temperature to this range. It's proved that the balance can't leave it.
pub type Temperature = Int where coldest <= it <= 90 * degree

pub type Heat = Int where -500 * watt <= it <= 500 * watt

// Sunlight is in watts.
pub type Sunlight = Int where 0 <= it <= 420

pub const max_mirrors = 6
pub const max_dust = 5
pub const max_greenhouses = 4

pub type Mirrors = Int where 0 <= it <= max_mirrors
pub type Dust = Int where 0 <= it <= max_dust
pub type Greenhouses = Int where 0 <= it <= max_greenhouses

// What the colony has put to work on a band.
pub data Aid { mirrors: Mirrors = 0, dust: Dust = 0, greenhouses: Greenhouses = 0 }

pub data Band { sunlight: Sunlight, temperature: Temperature, aid: Aid = Aid {} }

// Where a band's heat comes from, and where it goes.
pub data Balance { absorbed: Heat, lost: Heat, from_neighbors: Heat }

pub fn Balance.net(self) -> Int { @absorbed - @lost + @from_neighbors }

// The share of a band that's under ice, in thousandths.
pub fn ice_cover(temperature: Temperature) -> Int {
  claim 0 <= result <= 1000
  claim (result == 0) == (temperature >= thaw_point)
  claim (result == 1000) == (temperature <= ice_bound)

  ((thaw_point - temperature) * 1000 / (thaw_point - ice_bound)).clamp(0, 1000)
}

// The share of its light that a band sends back to space, in thousandths. Dust darkens only ice.
pub fn Band.reflection(self) -> Int {
  claim ground_reflection <= result <= ice_reflection

  glare = ice_reflection - ground_reflection - darkening_by_dust * @aid.dust
  ground_reflection + glare * ice_cover(@temperature) / 1000
}

pub fn Band.light(self) -> Int { @sunlight + mirror_watts * @aid.mirrors }

fn Band.absorbed(self) -> Int {
  claim 0 <= result <= @light() * (1000 - ground_reflection)

  @light() * (1000 - @reflection())
}

fn Band.lost(self) -> Int {
  radiated = loss_at_zero + loss_per_degree / degree * @temperature
  radiated - greenhouse_watts * watt * @aid.greenhouses
}

fn heat_passed(from: Band, to: Band) -> Int {
  exchange_per_degree / degree * (from.temperature - to.temperature)
}

pub fn balance(bands: [Band], at: Size) -> Balance {
  require at < bands.size

  band = bands[at]
  from_north = if at > 0 { heat_passed(bands[at - 1], band) } else { 0 }
  from_south = if at + 1 < bands.size { heat_passed(bands[at + 1], band) } else { 0 }
  Balance { absorbed: band.absorbed(), lost: band.lost(), from_neighbors: from_north + from_south }
}

pub fn next_temperature(bands: [Band], at: Size) -> Temperature {
  require at < bands.size
  claim result == spec_temperature(bands, at)

  bands[at].temperature + balance(bands, at).net().floor_div(heat_per_degree / degree)
}

// The bands a year later. Snow and rain bury one load of dust in each.
pub fn after_a_year(bands: [Band]) -> List<Band> {
  claim result.size == bands.size
  claim every at, band in result {
    band.temperature == spec_temperature(bands, at) and band.sunlight == bands[at].sunlight
  }

  claim every at, band in result {
    band.aid == Aid { ..bands[at].aid, dust: max(bands[at].aid.dust - 1, 0) }
  }

  List.filled_by(bands.size, at => {
    band = bands[at]
    aid = Aid { ..band.aid, dust: max(band.aid.dust - 1, 0) }
    Band { ..band, temperature: next_temperature(bands, at), aid }
  })
}

// The README's formula, written apart from the code above and with its numbers spelled out. A pole
// stands in for its own missing neighbor, and so exchanges nothing that way.
pub spec fn spec_temperature(bands: [Band], at: Int) -> Int {
  require 0 <= at < bands.size

  spec_temperature_with(bands, at, bands[at].aid.mirrors)
}

// The same, if the band had this many mirrors.
pub spec fn spec_temperature_with(bands: [Band], at: Int, mirrors: Int) -> Int {
  require 0 <= at < bands.size

  (now, aid) = (bands[at].temperature, bands[at].aid)
  ice = min(max(-now, 0), 1000)
  kept = 750 - (400 - 40 * aid.dust) * ice / 1000
  absorbed = (bands[at].sunlight + 30 * mirrors) * kept
  lost = 225_000 + 30 * now - 10_000 * aid.greenhouses
  north = bands[max(at - 1, 0)].temperature
  south = bands[min(at + 1, bands.size - 1)].temperature
  now + (absorbed - lost + 5 * (north + south - 2 * now)).floor_div(100)
}

// The bands after some years in which nothing is added or taken away.
pub spec fn after_years(bands: [Band], years: Int) -> [Band] {
  require bands.size <= Size.max_items()
  claim result.size == bands.size

  if years <= 0 { bands } else { after_a_year(after_years(bands, years - 1)) }
}

pub proof fn waiting_adds_no_aid(bands: [Band], years: Size, at: Size) {
  require at < bands.size and bands[at].aid == Aid {}
  claim after_years(bands, years)[at].aid == Aid {}
    and after_years(bands, years)[at].sunlight == bands[at].sunlight
}

pub fn without_aid(bands: [Band]) -> List<Band> {
  claim result.size == bands.size
  claim every at, band in result { band == Band { ..bands[at], aid: Aid {} } }

  bands.map(band => Band { ..band, aid: Aid {} })
}

pub spec fn is_abandoned_ice(band: Band) -> Bool {
  band.temperature <= -20 * degree and band.aid == Aid {}
}

// Waiting is never enough: a frozen planet that gets no aid is still frozen a year later, under any
// sun that the game can have.
pub proof fn ice_never_thaws_by_itself(bands: [Band]) {
  require bands.all(band => is_abandoned_ice(band))
  claim after_a_year(bands).all(band => is_abandoned_ice(band))
}

pub spec fn is_no_warmer(a: Band, b: Band) -> Bool {
  a.sunlight == b.sunlight
    and a.temperature <= b.temperature
    and a.aid.mirrors <= b.aid.mirrors
    and a.aid.dust <= b.aid.dust
    and a.aid.greenhouses <= b.aid.greenhouses
}

// The climate never turns aid against the player: with more aid or more warmth anywhere, no band
// ends the year colder.
pub proof fn aid_never_cools(less: [Band], more: [Band], at: Size) {
  require at < less.size and less.size == more.size
  require every i in 0..less.size { is_no_warmer(less[i], more[i]) }
  claim is_no_warmer(after_a_year(less)[at], after_a_year(more)[at])

  darker_absorbs_more(less[at], more[at])
}

pub spec fn is_nowhere_warmer(a: [Band], b: [Band]) -> Bool {
  a.size == b.size and every at in 0..a.size { is_no_warmer(a[at], b[at]) }
}

// Nor does it backfire later.
pub proof fn aid_never_cools_later(less: [Band], more: [Band], years: Size) {
  require is_nowhere_warmer(less, more)
  claim is_nowhere_warmer(after_years(less, years), after_years(more, years))

  if years > 0 {
    aid_never_cools_later(less, more, years - 1)
    (colder, warmer) = (after_years(less, years - 1), after_years(more, years - 1))
    prove every at in 0..less.size {
      is_no_warmer(after_a_year(colder)[at], after_a_year(warmer)[at])
    } by {
      aid_never_cools(colder, warmer, at)
    }
  }
}

proof fn darker_absorbs_more(a: Band, b: Band) {
  require is_no_warmer(a, b)
  claim a.absorbed() <= b.absorbed()

  prove b.reflection() <= a.reflection()
}
