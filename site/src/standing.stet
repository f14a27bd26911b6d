// What the standing orders do as a year ends. This file can only change an estate by the purchases
// and moves that the player has, so they do nothing that the player couldn't.
import ./climate { Band }
import ./estate { Estate }
import ./worlds { Latitude, band_count }

const held_temperature = 12 * climate.degree

// The estate as the year will run, once the standing orders have been carried out.
pub fn carried_out(start: Estate) -> Estate {
  var owned = copy start
  keep_dusted(edit owned)
  hold(edit owned)
  owned
}

// What this year's dust will cost, and what it would if there were credits for all of it.
pub data Bill { paid: Int, wanted: Int }

pub fn bill(owned: Estate) -> Bill {
  claim result.paid == owned.credits - carried_out(owned).credits
  claim result.wanted == 6 * range_list(0, band_count).sum(at => spec_loads_wanted(owned, at))

  loads = Latitude.all.sum(at => if wants_dust(owned, at) {
    climate.max_dust - owned.band(at).aid.dust
  } else {
    0
  })

  Bill { paid: owned.credits - carried_out(owned).credits, wanted: loads * owned.price(:dust) }
}

spec fn spec_loads_wanted(owned: Estate, at: Int) -> Int {
  require 0 <= at < band_count

  band = owned.bands[at]
  if owned.switches[at].keep_dusted and band.temperature < 0 { 5 - band.aid.dust } else { 0 }
}

// The warmer band is served first, and the northern in a tie.
spec fn is_served_before(bands: [Band], first: Latitude, second: Latitude) -> Bool {
  require bands.size == band_count

  (a, b) = (bands[Int(first)].temperature, bands[Int(second)].temperature)
  a > b or (a == b and Int(first) < Int(second))
}

pub fn serving_order(owned: Estate) -> List<Latitude> {
  claim every at: Latitude { result.has(at) }
  claim every later in 0..result.size {
    every earlier in 0..later {
      is_served_before(owned.bands, result[earlier], result[later])
    }
  }

  Latitude.all.sorted_by(at => (-owned.band(at).temperature, Int(at)))
}

fn wants_dust(owned: Estate, at: Latitude) -> Bool {
  claim result == (owned.switches[Int(at)].keep_dusted and owned.bands[Int(at)].temperature < 0)

  owned.is_on(:keep_dusted, at) and owned.band(at).temperature < climate.thaw_point
}

fn keep_dusted(edit owned: Estate) {
  for at in serving_order(owned) {
    if not wants_dust(owned, at) { continue }
    while owned.add(:dust, at) {}
  }
}

// A band's year doesn't depend on the aid of any other, so each can be settled in its turn.
fn hold(edit owned: Estate) {
  for at in Latitude.all {
    if not owned.is_on(:hold, at) { continue }
    while owned.remove(:mirror, at) {}
  }

  for at in serving_order(owned) {
    if not owned.is_on(:hold, at) { continue }
    while owned.parked_mirrors > 0 and would_end_too_cold(owned, at) and owned.add(:mirror, at) {}
  }
}

fn would_end_too_cold(owned: Estate, at: Latitude) -> Bool {
  climate.next_temperature(owned.bands, Int(at)) < held_temperature
}
