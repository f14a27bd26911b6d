// Tries ways to spare a band a flood, by forecasting the planet with each.
import ./climate
import ./estate { Estate, Standing }
import ./farming { flood_point }
import ./forecast { Prospect, after_ending, as_it_stands, track }
import ./game { Game }
import ./outlook
import ./standing
import ./worlds { Latitude }

// The remedies, in the order in which they're tried. The two that strip the neighbors differ in
// whether any held mirrors are left there.
pub type Cooling = park | sell | strip | strip_unheld | switch_off | give_up

// The mirrors on a held band aren't the player's to move, since the year's end shares them out
// again.
pub fn way_to_cool(played: Game, at: Latitude) -> Cooling {
  owned = played.estate
  if owned.count(:mirror, at) > 0 and not owned.is_on(:hold, at) { return :park }
  if owned.count(:greenhouse, at) > 0 { return :sell }

  now = Prospect(played)
  if spares_a_flood(played, without_neighbors_aid(now, at), at) {
    has_held_mirrors =
      at.neighbors().any(it => owned.is_on(:hold, it) and owned.count(:mirror, it) > 0)
    return if has_held_mirrors { :strip_unheld } else { :strip }
  }

  if spares_a_flood(played, with_bare_neighbors(now, at), at) { :switch_off } else { :give_up }
}

// Even with its neighbors left bare, the band wouldn't be spared a flooded year.
pub spec fn is_beyond_help(played: Game, at: Latitude) -> Bool {
  not spares_a_flood(played, with_bare_neighbors(Prospect(played), at), at)
}

// Whether a change would leave a band fewer years of flood, as far ahead as the warnings look.
fn spares_a_flood(played: Game, changed: Prospect, at: Latitude) -> Bool {
  spec last = min(10, 40 - played.past.size)
  claim result
    == (spec_years_flooded(changed, at, last) < spec_years_flooded(Prospect(played), at, last))

  years = outlook.years_in_sight(played)
  years_flooded(changed, Int(at), years) < years_flooded(Prospect(played), Int(at), years)
}

spec fn spec_years_flooded(start: Prospect, at: Latitude, years: Int) -> Int {
  range_list(0, years + 1)
    .count(year => after_ending(start, year).estate.band(at).temperature >= 2200)
}

fn years_flooded(start: Prospect, at: Size, years: Size) -> Size {
  track(as_it_stands(start, years), at).count(temperature => temperature >= flood_point)
}

// How things would be with the mirrors and greenhouses taken off a band's neighbors. Their dust
// stays, since the player can't take that back, and so do the mirrors of one that's held.
fn without_neighbors_aid(start: Prospect, at: Latitude) -> Prospect {
  claim result.colony == start.colony and result.estate.switches == start.estate.switches
  claim is_only_scrapped(start.estate, result.estate)
  claim every band: Latitude {
    is_stripped(start.estate, result.estate, band, are_neighbors(at, band))
  }

  var stripped = copy start
  neighbors = at.neighbors()
  for done, beside in neighbors {
    invariant every band: Latitude {
      is_stripped(start.estate, stripped.estate, band, neighbors[..done].has(band))
    }

    stripped.estate.remove_all(:greenhouse, beside)
    if not stripped.estate.is_on(:hold, beside) { stripped.estate.remove_all(:mirror, beside) }
  }

  stripped
}

// How things would be with a band's neighbors' standing orders switched off, and then all of their
// mirrors and greenhouses taken away.
fn with_bare_neighbors(start: Prospect, at: Latitude) -> Prospect {
  claim result.colony == start.colony and is_only_scrapped(start.estate, result.estate)
  claim every band: Latitude {
    (was, now) = (start.estate, result.estate)
    if are_neighbors(at, band) {
      now.switches[Int(band)] == estate.Switches {}
        and now.band(band).aid == climate.Aid { dust: was.band(band).aid.dust }
    } else {
      now.switches[Int(band)] == was.switches[Int(band)] and now.band(band) == was.band(band)
    }
  }

  var released = copy start
  for beside in at.neighbors() {
    for which in Standing.all { _ = released.estate.switch(which, beside, false) }
  }

  without_neighbors_aid(released, at)
}

spec fn are_neighbors(a: Latitude, b: Latitude) -> Bool { Int(a) - Int(b) is -1 | 1 }

spec fn is_stripped(was: Estate, now: Estate, at: Latitude, is_taken: Bool) -> Bool {
  had = was.band(at).aid
  now.band(at).aid
    == if is_taken {
      climate.Aid { dust: had.dust, mirrors: if was.is_on(:hold, at) { had.mirrors } else { 0 } }
    } else {
      had
    }
}

// Greenhouses that have gone were sold, and mirrors are parked. No temperature or farm has changed.
spec fn is_only_scrapped(was: Estate, now: Estate) -> Bool {
  now.credits + 12 * now.bands.sum(band => band.aid.greenhouses)
      == was.credits + 12 * was.bands.sum(band => band.aid.greenhouses)
    and standing.all_mirrors(now) == standing.all_mirrors(was)
    and estate.same_temperatures(now.bands, was.bands)
    and (now.world, now.farms) == (was.world, was.farms)
}
