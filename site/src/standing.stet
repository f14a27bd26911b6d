// What the standing orders do as a year ends. They work by the purchases and moves that the player
// has, so they do nothing that the player couldn't.
import ./climate
import ./estate { Estate }
import ./worlds { Latitude, band_count }

const held_temperature = 12 * climate.degree

// The estate as the year will run, once the standing orders have been carried out.
pub fn carried_out(start: Estate) -> Estate {
  claim leaves_the_rest(start, result)
  claim is_dusted(start, result)
  claim is_shared_out(start, result)

  // A game with no switch on, as every one was before there were any, is left as it is.
  claim if start.switches.all(it => not it.keep_dusted and not it.hold) { result == start }

  var owned = copy start
  keep_dusted(edit owned)
  hold(edit owned)
  owned
}

// Holding a band is no use to a colony that has no mirrors.
pub proof fn no_aid_comes_from_nothing(start: Estate) {
  require start.parked_mirrors == 0 and start.switches.all(it => not it.keep_dusted)
  require start.bands.all(band => band.aid == climate.Aid {})
  claim if carried_out(start) returns prepared {
    prepared.bands == start.bands and prepared.parked_mirrors == 0
  }
}

// No mirror is launched or lost, and no temperature, greenhouse, farm or switch changes.
pub spec fn leaves_the_rest(was: Estate, now: Estate) -> Bool {
  all_mirrors(now) == all_mirrors(was)
    and estate.same_temperatures(now.bands, was.bands)
    and (now.world, now.farms, now.switches) == (was.world, was.farms, was.switches)
    and every at in 0..band_count {
      now.bands[at].aid.greenhouses == was.bands[at].aid.greenhouses
    }
}

pub spec fn all_mirrors(owned: Estate) -> Int {
  owned.parked_mirrors + owned.bands.sum(band => band.aid.mirrors)
}

// The README's rule for Keep dusted. Each load is paid for, and nothing else is.
pub spec fn is_dusted(was: Estate, now: Estate) -> Bool {
  is_paid_for(was, now) and every at in 0..band_count {
    0 <= loads_added(was, now, at) <= loads_wanted(was, at) and got_its_dust(was, now, at)
  }
}

// A band goes short only if no load can be afforded, and then those served after it get none.
spec fn got_its_dust(was: Estate, now: Estate, at: Int) -> Bool {
  require 0 <= at < band_count

  is_last_served = every later in 0..band_count {
    if is_served_before(was, at, later) { loads_added(was, now, later) == 0 }
  }

  loads_added(was, now, at) >= loads_wanted(was, at) or (now.credits < 6 and is_last_served)
}

spec fn is_paid_for(was: Estate, now: Estate) -> Bool {
  now.credits + 6 * now.bands.sum(band => band.aid.dust)
    == was.credits + 6 * was.bands.sum(band => band.aid.dust)
}

spec fn loads_added(was: Estate, now: Estate, at: Int) -> Int {
  require 0 <= at < band_count

  now.bands[at].aid.dust - was.bands[at].aid.dust
}

spec fn loads_wanted(owned: Estate, at: Int) -> Int {
  require 0 <= at < band_count

  band = owned.bands[at]
  if owned.switches[at].keep_dusted and band.temperature < 0 { 5 - band.aid.dust } else { 0 }
}

// The README's rule for Hold at 12°.
pub spec fn is_shared_out(was: Estate, now: Estate) -> Bool {
  every at in 0..band_count {
    if was.switches[at].hold {
      got_its_mirrors(was, now, at)
    } else {
      now.bands[at].aid.mirrors == was.bands[at].aid.mirrors
    }
  }
}

// A held band has no mirror that it could do without. It goes short only if none is left parked,
// and then those served after it get none.
spec fn got_its_mirrors(was: Estate, now: Estate, at: Int) -> Bool {
  require 0 <= at < band_count

  has_none_to_spare(now, at)
    and if is_short(now, at) {
      now.parked_mirrors == 0 and every later in 0..band_count {
        if was.switches[later].hold and is_served_before(was, at, later) {
          now.bands[later].aid.mirrors == 0
        }
      }
    }
}

spec fn has_none_to_spare(owned: Estate, at: Int) -> Bool {
  require 0 <= at < band_count

  every fewer in 0..owned.bands[at].aid.mirrors {
    climate.spec_temperature_with(owned.bands, at, fewer) < 1200
  }
}

spec fn is_short(owned: Estate, at: Int) -> Bool {
  require 0 <= at < band_count

  owned.bands[at].aid.mirrors < 6 and climate.spec_temperature(owned.bands, at) < 1200
}

// The warmer band is served first, and the northern in a tie.
spec fn is_served_before(owned: Estate, first: Int, second: Int) -> Bool {
  require 0 <= first < band_count and 0 <= second < band_count

  (a, b) = (owned.bands[first].temperature, owned.bands[second].temperature)
  a > b or (a == b and first < second)
}

pub fn serving_order(owned: Estate) -> List<Latitude> {
  claim every at: Latitude { result.has(at) }
  claim every later in 0..result.size {
    every earlier in 0..later {
      is_served_before(owned, Int(result[earlier]), Int(result[later]))
    }
  }

  Latitude.all.sorted_by(at => (-owned.band(at).temperature, Int(at)))
}

fn wants_dust(owned: Estate, at: Latitude) -> Bool {
  owned.is_on(:keep_dusted, at) and owned.band(at).temperature < climate.thaw_point
}

fn keep_dusted(edit owned: Estate) {
  claim leaves_the_rest(old owned, owned) and is_dusted(old owned, owned)
  claim same_mirrors(old owned, owned)

  turns = serving_order(owned)
  for turn, at in turns {
    invariant leaves_the_rest(old owned, owned) and same_mirrors(old owned, owned)
    invariant is_paid_for(old owned, owned)
    invariant every band in 0..band_count {
      0 <= loads_added(old owned, owned, band) <= loads_wanted(old owned, band)
    }

    invariant every later in turn..turns.size {
      loads_added(old owned, owned, Int(turns[later])) == 0
    }

    invariant every served in 0..turn { got_its_dust(old owned, owned, Int(turns[served])) }

    if wants_dust(owned, at) { top_up(edit owned, at) }
  }
}

spec fn same_mirrors(was: Estate, now: Estate) -> Bool {
  now.parked_mirrors == was.parked_mirrors
    and every at in 0..band_count { now.bands[at].aid.mirrors == was.bands[at].aid.mirrors }
}

fn top_up(edit owned: Estate, at: Latitude) {
  spec loads = min(5 - old owned.count(:dust, at), old owned.credits / 6)
  claim estate.differs_only_by(old owned, owned, loads, :dust, at)
  claim owned.credits == old owned.credits - 6 * loads and is_paid_for(old owned, owned)
  claim leaves_the_rest(old owned, owned) and same_mirrors(old owned, owned)

  loop {
    invariant 0 <= loads_added(old owned, owned, Int(at)) <= loads
    invariant estate.differs_only_by(
      old owned,
      owned,
      loads_added(old owned, owned, Int(at)),
      :dust,
      at,
    )
    invariant owned.credits == old owned.credits - 6 * loads_added(old owned, owned, Int(at))
    invariant is_paid_for(old owned, owned)
      and leaves_the_rest(old owned, owned)
      and same_mirrors(old owned, owned)

    if not owned.add(:dust, at) { return }
  }
}

// A band's year doesn't depend on the aid of any other, so each can be settled in its turn.
fn hold(edit owned: Estate) {
  claim moves_only_mirrors(old owned, owned) and is_shared_out(old owned, owned)

  for done, at in Latitude.all {
    invariant every band in 0..band_count {
      owned.bands[band].aid.mirrors
        == if band < done and owned.switches[band].hold {
          0
        } else {
          (old owned).bands[band].aid.mirrors
        }
    }

    if owned.is_on(:hold, at) { owned.remove_all(:mirror, at) }
  }

  turns = serving_order(owned)
  for turn, at in turns {
    invariant every band in 0..band_count {
      owned.switches[band].hold
        or owned.bands[band].aid.mirrors == (old owned).bands[band].aid.mirrors
    }

    invariant every later in turn..turns.size {
      if owned.is_on(:hold, turns[later]) { owned.count(:mirror, turns[later]) == 0 }
    }

    invariant every served in 0..turn {
      if owned.is_on(:hold, turns[served]) { got_its_mirrors(old owned, owned, Int(turns[served])) }
    }

    if not owned.is_on(:hold, at) { continue }
    spec before = owned
    prove every band: Latitude {
      if owned.is_on(:hold, band) and is_served_before(old owned, Int(at), Int(band)) {
        owned.count(:mirror, band) == 0
      }
    }

    aim_enough(edit owned, at)
    prove got_its_mirrors(old owned, owned, Int(at))
    prove every band in 0..band_count {
      if band != Int(at) and got_its_mirrors(old owned, before, band) {
        got_its_mirrors(old owned, owned, band)
      }
    }
  }
}

spec fn moves_only_mirrors(was: Estate, now: Estate) -> Bool {
  leaves_the_rest(was, now)
    and now.credits == was.credits
    and every at in 0..band_count { loads_added(was, now, at) == 0 }
}

fn aim_enough(edit owned: Estate, at: Latitude) {
  proved require owned.count(:mirror, at) == 0
  claim moves_only_mirrors(old owned, owned)
    and owned.parked_mirrors == old owned.parked_mirrors - owned.count(:mirror, at)
  claim estate.differs_only_by(old owned, owned, owned.count(:mirror, at), :mirror, at)
  claim has_none_to_spare(owned, Int(at))
    and if is_short(owned, Int(at)) { owned.parked_mirrors == 0 }

  while owned.parked_mirrors > 0
      and climate.next_temperature(owned.bands, Int(at)) < held_temperature {
    if not owned.add(:mirror, at) { break }
  }
}

// What this year's dust will cost, and what it would if there were credits for all of it.
pub data Bill { paid: Int, wanted: Int }

pub fn bill(owned: Estate) -> Bill {
  claim result.paid == owned.credits - carried_out(owned).credits
  claim result.wanted == 6 * Latitude.all.sum(at => loads_wanted(owned, Int(at)))

  // The alarm is raised just when the credits won't stretch.
  claim 0 <= result.paid <= result.wanted
    and (result.paid < result.wanted) == (owned.credits < result.wanted)

  loads = Latitude.all.sum(at => if wants_dust(owned, at) {
    climate.max_dust - owned.band(at).aid.dust
  } else {
    0
  })

  prepared = carried_out(owned)

  // With this, what's paid and what's wanted can be compared a band at a time.
  prove owned.credits - prepared.credits
    == 6 * Latitude.all.sum(at => loads_added(owned, prepared, Int(at)))
  prove prepared.credits < 6 or every at: Latitude {
    loads_added(owned, prepared, Int(at)) == loads_wanted(owned, Int(at))
  }

  Bill { paid: owned.credits - prepared.credits, wanted: loads * owned.price(:dust) }
}
