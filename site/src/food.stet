// What the next harvest will be, and how long the food will last.
import ./climate
import ./estate { Estate }
import ./forecast { Prospect, a_year_later, after_ending, horizon }
import ./game { Game }
import ./standing

pub fn next_harvest(now: Estate) -> Size {
  claim result
    == estate.spec_harvest(now.farms, climate.after_a_year(standing.carried_out(now).bands))

  var later = standing.carried_out(now)
  later.pass_year()
}

// How many years everyone is fed for, if `woken` more are woken now and nothing else is done. It's
// none if the food lasts past the horizon.
fn years_of_food(today: Prospect, woken: Int = 0) -> Int? {
  spec start = after_waking(today, woken)
  claim is_fed_for(start, result else 11)
  claim if result is some(years) { 0 <= years <= 10 and not is_fed_for(start, years + 1) }

  // Food is said to last if, and only if, there are workers and this year's rations for them.
  claim if woken == 0 {
    (result != some(0)) == (1 <= today.colony.awake <= today.colony.food)
  }

  var now = after_waking(today, woken)
  for year in 0..=horizon {
    invariant now == after_ending(start, year) and is_fed_for(start, year)

    if not (1 <= now.colony.awake <= now.colony.food) { return year }
    now = a_year_later(now)
  }

  none
}

fn after_waking(start: Prospect, count: Int) -> Prospect {
  var woken = copy start
  _ = woken.colony.wake(count)
  woken
}

// Each of these years begins with workers, and with a ration for every one of them.
spec fn is_fed_for(start: Prospect, years: Int) -> Bool {
  every year in 0..years {
    1 <= after_ending(start, year).colony.awake <= after_ending(start, year).colony.food
  }
}

// What the player is told of the food. `years(0)` means that it's short this year.
pub type Supply = years(Int) | past_horizon | to_the_end

pub fn supply(played: Game, woken: Int = 0) -> Supply {
  // No hunger is told of a year that never comes, and the end isn't promised from beyond the
  // horizon.
  claim if result is :years(count) and count > 0 { played.year() + count <= 40 }
  claim if result == :to_the_end { played.year() >= 31 }
  claim if result == :past_horizon { played.year() <= 30 }
  claim if woken == 0 and played.year() <= 40 {
    (result != :years(0)) == (1 <= played.colony.awake <= played.colony.food)
  }

  // The food lasts for as long as is said, and a number of years is the most that it lasts.
  spec start = after_waking(Prospect(played), woken)
  claim if played.year() <= 40 {
    match result {
      :years(count) => is_fed_for(start, count) and not is_fed_for(start, count + 1)
      :past_horizon => is_fed_for(start, 11)
      :to_the_end => is_fed_for(start, 40 - played.past.size)
    }
  }

  // There's no year to come, so this says how the last one went.
  if played.years_left() == 0 {
    return if played.past[game.last_year - 1].unfed == 0 { :to_the_end } else { :years(0) }
  }

  match years_of_food(Prospect(played), woken: woken) {
    some(count) if count < played.years_left() => :years(count)
    else => if played.years_left() <= horizon { :to_the_end } else { :past_horizon }
  }
}
