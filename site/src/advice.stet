// The one thing that most needs the player's attention. advice_words.stet puts it into words.
import ./climate { Aid }
import ./estate { Estate, Standing }
import ./farming
import ./food
import ./game { Game }
import ./outlook { Outlook }
import ./remedies { Cooling }
import ./standing
import ./unaided
import ./worlds { Latitude }

// Trouble that's further off than this is left to the list of bands.
const years_of_notice = 3

// The kinds of advice, in the order in which they're tried.
pub type Advice =
  | won
  | lost
  | no_food(is_from_a_sale: Bool)
  | too_late
  | hunger(unfed: Int, Danger?)
  | danger(Danger)
  | first_thaw(ThawTip, has_rival: Bool)
  | growing(GrowingTip)

pub data Danger { at: Latitude, threat: Threat }

pub type Threat =
  | flood(years: Int, Cooling)
  | under_water(Cooling)
  | frost(years: Int, is_held: Bool)

pub type ThawTip =
  | about_to_thaw(Latitude)
  | begin(Latitude)
  | no_farmland(Latitude, instead: Latitude)
  | cannot_hold(Latitude, instead: Latitude)
  | top_up_dust(Latitude)
  | add_warmth(Latitude)
  | spread_thin

pub type GrowingTip =
  | keep_safe(harvests_left: Int)
  | sow(Latitude)
  | wake(Int)
  | store_the_harvest
  | save_for_farms(Latitude)
  | grow_more(harvest: Int, needed: Int, WayToGrow)

pub type WayToGrow = await_thaw(Latitude, years: Int) | thaw | thaw_or_warm

pub fn Advice.is_urgent(self) -> Bool {
  // A tip is never shown as a warning.
  claim if self is :first_thaw(_, _) | :growing(_) { not result }

  self is :no_food(_) | :too_late | :hunger(_, _) | :danger(_)
}

// The band that it concerns, if any.
pub fn Advice.about(self) -> Latitude? {
  match self {
    :first_thaw(tip, _) => tip.about()
    :growing(:sow(at) | :save_for_farms(at)) => at
    else => @warning()?.at
  }
}

// The danger to a band that it tells of, by itself or after the hunger.
pub fn Advice.warning(self) -> Danger? {
  match self {
    :hunger(_, danger) => danger
    :danger(danger) => danger
    else => none
  }
}

fn ThawTip.about(self) -> Latitude? {
  match self {
    :about_to_thaw(at) | :begin(at) | :top_up_dust(at) | :add_warmth(at) => at
    :no_farmland(_, instead) | :cannot_hold(_, instead) => instead
    :spread_thin => none
  }
}

pub spec fn gives_up(warning: Danger?) -> Bool {
  warning?.threat is some(:flood(_, :give_up) | :under_water(:give_up))
}

pub fn advise(played: Game, outlooks: [Outlook]) -> Advice {
  spec is_on = played.outcome() is none

  // A player who has any food is told to give up just when three full harvests no longer fit.
  spec is_too_late = played.colony.food > 0 and played.full_harvests + 40 - played.past.size < 3
  claim if is_on { (result.is_urgent() and result == :too_late) == is_too_late }

  // Otherwise nobody goes back to sleep without a warning. The game is said to be about to be lost
  // just when everyone would go.
  claim if is_on and not is_too_late {
    if game.after_order(played, :end_year) returns later {
      (result.is_urgent() and result is :no_food(_) | :hunger(_, _))
          == (later.colony.awake < played.colony.awake)
        and (result is :no_food(_)) == (later.colony.awake == 0)
    }
  }

  // Empty stores are blamed on a sale just when there's been one this year.
  claim if is_on and played.colony.food == 0 { result == :no_food(played.has_sold_this_year()) }

  // With food and time left, it points at a band that's about to be lost, and none is lost sooner.
  claim if is_on and played.colony.food > 0 and not is_too_late {
    every at: Latitude {
      every years in 1..=3 {
        if is_lost_in(played, outlooks, at, years) {
          result.is_urgent()
            and result.about() is some(named)
            and any sooner in 1..=years { is_lost_in(played, outlooks, named, sooner) }
        }
      }
    }
  }

  // It never gives up on a band that would be spared a flooded year with its neighbors left bare.
  claim if gives_up(result.warning()) {
    result.about() is some(at) and remedies.is_beyond_help(played, at)
  }

  if played.outcome() is some(outcome) {
    return if outcome == :won { :won } else { :lost }
  }

  if played.colony.food == 0 { return :no_food(played.has_sold_this_year()) }
  if played.is_too_late_to_win() { return :too_late }

  danger = band_in_danger(played, outlooks)
  unfed = played.colony.awake - played.colony.food
  if unfed > 0 { return :hunger(unfed, danger) }
  if danger is some(warning) { return :danger(warning) }

  has_thawed = played.estate.bands.any(band => band.temperature >= climate.thaw_point)
  if has_thawed {
    :growing(on_growing(played, outlooks))
  } else {
    on_the_first_thaw(played.estate, outlooks)
  }
}

spec fn is_lost_in(played: Game, outlooks: [Outlook], at: Latitude, years: Int) -> Bool {
  Int(at) < outlooks.size
    and 0 <= played.estate.bands[Int(at)].temperature < 2200
    and (outlooks[Int(at)].floods == years or outlooks[Int(at)].refreezes == years)
}

// Of the bands that are about to be lost, the one that has least time.
fn band_in_danger(played: Game, outlooks: [Outlook]) -> Danger? {
  claim if result is some(danger) and gives_up(danger) {
    remedies.is_beyond_help(played, danger.at)
  }

  claim every at: Latitude {
    every years in 1..=3 {
      if is_lost_in(played, outlooks, at, years) {
        result is some(danger)
          and any sooner in 1..=years { is_lost_in(played, outlooks, danger.at, sooner) }
      }
    }
  }

  for years in 1..=years_of_notice {
    invariant every sooner in 1..years {
      every at: Latitude { not is_lost_in(played, outlooks, at, sooner) }
    }

    for at in Latitude.all {
      if farming.condition(played.estate.band(at).temperature) != :thawed { continue }
      if outlooks[Int(at)].floods == years {
        return Danger { at, threat: :flood(years, remedies.way_to_cool(played, at)) }
      }

      if outlooks[Int(at)].refreezes == years {
        return Danger { at, threat: :frost(years, played.estate.is_on(:hold, at)) }
      }
    }
  }

  at = try Latitude.all.first_where(
    at => played.estate.count(:farm, at) > 0
      and outlooks[Int(at)].drains != 1
      and farming.condition(played.estate.band(at).temperature) == :flooded
  )
  Danger { at, threat: :under_water(remedies.way_to_cool(played, at)) }
}

fn on_the_first_thaw(owned: Estate, outlooks: [Outlook]) -> Advice {
  // Whatever the tip, it doesn't leave another band's Keep dusted to spend the credits unmentioned.
  claim result is :first_thaw(_, is_rival_told) and every other: Latitude {
    if owned.is_on(:keep_dusted, other) and other != result.about() { is_rival_told }
  }

  prepared = standing.carried_out(owned)
  tip = thaw_tip(owned, prepared, outlooks)

  // The tip on dust has no rival. It asks for no mirrors, which are all that a hold could take, and
  // it's only given while Keep dusted is off on every band.
  :first_thaw(tip, tip is not :top_up_dust(_) and has_rival(prepared, tip.about()))
}

// What counts is where the aid will be in `prepared`, once the standing orders have moved it.
fn thaw_tip(owned: Estate, prepared: Estate, outlooks: [Outlook]) -> ThawTip {
  farmland = Latitude.all.filter(at => owned.limit(:farm, at) > 0)
  if farmland.first_where(at => outlooks[Int(at)].thaws is some(1..=2)) is some(at) {
    return :about_to_thaw(at)
  }

  best = farmland.max_by(at => (at.sunlight, owned.limit(:farm, at)))
    else panic("every world has farmland")
  aided =
    Latitude.all.filter(at => prepared.band(at).aid != Aid {} or owned.is_on(:keep_dusted, at))
  match aided {
    [] => :begin(best)
    [at] if not farmland.has(at) => :no_farmland(at, best)
    [at] if unaided.tipping_point(owned.bands, Int(at)) is none => :cannot_hold(at, best)
    [at] if owned.obstacle(:dust, at) is none and not owned.is_on(:keep_dusted, at) =>
      :top_up_dust(at)
    [at] => :add_warmth(at)
    else => :spread_thin
  }
}

// Whether a standing order on another band takes credits or mirrors that are meant for this one.
// Until the player has chosen a band, any standing order might.
fn has_rival(prepared: Estate, chosen: Latitude?) -> Bool {
  claim every other: Latitude {
    if prepared.is_on(:keep_dusted, other) and other != chosen { result }
  }

  var is_ahead = true
  for other in standing.serving_order(prepared) {
    if other == chosen {
      is_ahead = false
      continue
    }

    is_first_to_mirrors = is_ahead and (chosen.map(at => prepared.is_on(:hold, at)) else true)
    takes_mirrors = is_first_to_mirrors or prepared.count(:mirror, other) > 0
    if prepared.is_on(:keep_dusted, other) or (prepared.is_on(:hold, other) and takes_mirrors) {
      return true
    }
  }

  false
}

fn on_growing(played: Game, outlooks: [Outlook]) -> GrowingTip {
  (estate, colony) = (played.estate, played.colony)
  harvest = food.next_harvest(estate)
  if harvest >= colony.original and colony.asleep == 0 {
    return :keep_safe(game.harvests_to_win - played.full_harvests)
  }

  if harvest < colony.original
      and Latitude.all.first_where(at => estate.obstacle(:farm, at) is none) is some(at) {
    return :sow(at)
  }

  spare = min(harvest - colony.awake, colony.wakeable())
  if spare > 0 { return :wake(spare) }
  if harvest >= colony.original { return :store_the_harvest }
  if Latitude.all.first_where(at => estate.obstacle(:farm, at) is some(:too_dear(_))) is some(at) {
    return :save_for_farms(at)
  }

  :grow_more(harvest, colony.original, way_to_grow(estate, outlooks))
}

fn way_to_grow(owned: Estate, outlooks: [Outlook]) -> WayToGrow {
  farmland = Latitude.all.filter(at => owned.limit(:farm, at) > 0)
  for at in farmland.filter(it => owned.band(it).temperature < climate.thaw_point) {
    if outlooks[Int(at)].thaws is some(years) and Standing.all.any(it => owned.is_on(it, at)) {
      return :await_thaw(at, years)
    }
  }

  cool = farmland.filter(
    at => climate.thaw_point <= owned.band(at).temperature < farming.best_crop_point
  )
  if not cool.is_empty() and cool.all(at => owned.is_on(:hold, at)) { :thaw } else { :thaw_or_warm }
}
