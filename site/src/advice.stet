// The one thing that most needs the player's attention.
import ./climate { Aid }
import ./estate { Estate, Standing }
import ./farming
import ./food
import ./forecast { Prospect }
import ./game { Game }
import ./outlook { Outlook }
import ./remedies
import ./standing
import ./unaided
import ./words
import ./worlds { Latitude }

// Trouble that's further off than this is left to the list of bands.
const years_of_notice = 3

// `about` is the band that it concerns, if any.
pub data Advice { text: Text, about: Latitude? = none, is_urgent: Bool = false }

pub fn advise(played: Game, outlooks: [Outlook]) -> Advice {
  // A player who has any food is told to give up just when three full harvests no longer fit.
  spec is_too_late = played.colony.food > 0 and played.full_harvests + 40 - played.past.size < 3
  claim if played.outcome() is none {
    (result.is_urgent and result.text == "Too few years are left to win. Go back, or start again.")
      == is_too_late
  }

  // Otherwise nobody goes back to sleep without a warning, and it's the first thing that's said.
  // The game is said to be about to be lost just when everyone would go.
  claim if played.outcome() is none and not is_too_late {
    if game.after_order(played, :end_year) returns later {
      (result.is_urgent and result.text.starts_with("There's no food"))
          == (later.colony.awake < played.colony.awake)
        and (result.is_urgent and result.text.starts_with("There's no food left"))
          == (later.colony.awake == 0)
    }
  }

  // Empty stores are blamed on a sale just when there's been one this year.
  claim if played.outcome() is none and played.colony.food == 0 {
    (result.text == "There's no food left. Ending this year loses the game, so undo the sale.")
      == played.has_sold_this_year()
  }

  // With food and time left, it points at a band that's about to be lost, and none is lost sooner.
  claim if played.outcome() is none and played.colony.food > 0 and not is_too_late {
    every at: Latitude {
      every years in 1..=3 {
        if is_lost_in(played, outlooks, at, years) {
          result.is_urgent
            and result.about is some(named)
            and any sooner in 1..=years { is_lost_in(played, outlooks, named, sooner) }
        }
      }
    }
  }

  claim gives_up_only_if_nothing_helps(played, result)

  match played.outcome() {
    some(:won) => return Advice {
      text: "You've won. Try for fewer years, or choose another world.",
    }
    some(_) => return Advice { text: "This game is over. Take some years back, or start again." }
    none => {}
  }

  if played.colony.food == 0 {
    text = if played.has_sold_this_year() {
      "There's no food left. Ending this year loses the game, so undo the sale."
    } else {
      "There's no food left. Ending this year loses the game, so go back a year or more."
    }

    return Advice { text, is_urgent: true }
  }

  if played.is_too_late_to_win() {
    return Advice {
      text: "Too few years are left to win. Go back, or start again.",
      is_urgent: true,
    }
  }

  danger = band_in_danger(played, outlooks)
  unfed = played.colony.awake - played.colony.food
  if unfed > 0 {
    hunger = "There's no food for {unfed} of the workers. They'll go back to sleep, and nobody will earn this year."

    // This is where it parts from "There's no food left".
    prove hunger[16] == 'f'
    warning = danger else return Advice { text: hunger, is_urgent: true }
    return Advice { ..warning, text: "{hunger} {warning.text}" }
  }

  if danger is some(warning) { return warning }
  has_thawed = played.estate.bands.any(band => band.temperature >= climate.thaw_point)
  if has_thawed { on_growing(played, outlooks) } else { on_the_first_thaw(played, outlooks) }
}

// It never gives up on a band that would be spared a flooded year if its neighbors were left bare.
spec fn gives_up_only_if_nothing_helps(played: Game, told: Advice) -> Bool {
  if told.is_urgent
      and told.about is some(at)
      and told.text.ends_with("in time, so farm elsewhere.") {
    not remedies.spares_a_flood(played, remedies.with_bare_neighbors(Prospect(played), at), at)
  }
}

spec fn is_lost_in(played: Game, outlooks: [Outlook], at: Latitude, years: Int) -> Bool {
  Int(at) < outlooks.size
    and 0 <= played.estate.bands[Int(at)].temperature < 2200
    and (outlooks[Int(at)].floods == years or outlooks[Int(at)].refreezes == years)
}

// Of the bands that are about to be lost, the one that has least time.
fn band_in_danger(played: Game, outlooks: [Outlook]) -> Advice? {
  claim if result is some(warning) { warning.is_urgent and warning.text.starts_with("The ") }
  claim if result is some(warning) { gives_up_only_if_nothing_helps(played, warning) }
  claim every at: Latitude {
    every years in 1..=3 {
      if is_lost_in(played, outlooks, at, years) {
        result is some(warning)
          and warning.about is some(named)
          and any sooner in 1..=years { is_lost_in(played, outlooks, named, sooner) }
      }
    }
  }

  for years in 1..=years_of_notice {
    invariant every sooner in 1..years {
      every at: Latitude { not is_lost_in(played, outlooks, at, sooner) }
    }

    for at in Latitude.all {
      if farming.condition(played.estate.band(at).temperature) != :thawed { continue }
      (outlook, when) = (outlooks[Int(at)], words.in_years(years))
      if outlook.floods == years { return flood_warning(played, at, "will flood {when}") }

      if outlook.refreezes == years {
        return urgent("The {at.label} will freeze again {when}. {way_to_warm(played, at)}", at)
      }
    }
  }

  at = try Latitude.all.first_where(
    at => played.estate.count(:farm, at) > 0
      and outlooks[Int(at)].drains != 1
      and farming.condition(played.estate.band(at).temperature) == :flooded
  )
  flood_warning(played, at, "is under water, and loses a farm each year")
}

fn urgent(text: Str, about: Latitude) -> Advice { Advice { text, about, is_urgent: true } }

table Cooling  | text: Str {
  park         | "Park a mirror."
  sell         | "Sell a greenhouse."
  strip        | "The aid on its neighbors is warming it, so take that away or farm elsewhere."
  strip_unheld | "The aid on its neighbors is warming it, so take away all but the held mirrors, or farm elsewhere."
  switch_off   | "Switch off its neighbors' standing orders and take away their aid, or farm elsewhere."
  give_up      | "Nothing nearby can cool it in time, so farm elsewhere."
}

fn flood_warning(played: Game, at: Latitude, trouble: Str) -> Advice {
  claim gives_up_only_if_nothing_helps(played, result)

  remedy = way_to_cool(played, at)
  text = "The {at.label} {trouble}. {remedy.text}"

  // Each of the other remedies parts from giving up at one of these two letters.
  prove remedy == :give_up or text[text.size - 3] != 'r' or text[text.size - 18] != 's'

  urgent(text, at)
}

// The mirrors on a held band aren't the player's to move, since the year's end shares them out
// again.
fn way_to_cool(played: Game, at: Latitude) -> Cooling {
  estate = played.estate
  if estate.count(:mirror, at) > 0 and not estate.is_on(:hold, at) { return :park }
  if estate.count(:greenhouse, at) > 0 { return :sell }
  now = Prospect(played)
  if remedies.spares_a_flood(played, remedies.without_neighbors_aid(now, at), at) {
    has_held_mirrors =
      at.neighbors().any(it => estate.is_on(:hold, it) and estate.count(:mirror, it) > 0)
    return if has_held_mirrors { :strip_unheld } else { :strip }
  }

  if remedies.spares_a_flood(played, remedies.with_bare_neighbors(now, at), at) {
    :switch_off
  } else {
    :give_up
  }
}

// A held band that's going to freeze will have had every mirror that's left for it.
fn way_to_warm(played: Game, at: Latitude) -> Str {
  if played.estate.is_on(:hold, at) {
    "Give it greenhouses, or launch more mirrors for the held bands to share."
  } else {
    "Give it mirrors or greenhouses."
  }
}

fn on_the_first_thaw(played: Game, outlooks: [Outlook]) -> Advice {
  claim not result.is_urgent

  // Whatever the tip, it doesn't leave another band's Keep dusted to spend the credits unmentioned.
  claim every other: Latitude {
    if played.estate.is_on(:keep_dusted, other) and other != result.about {
      result.text.ends_with("Switch off the other bands' standing orders first.")
    }
  }

  estate = played.estate
  farmland = Latitude.all.filter(at => estate.limit(:farm, at) > 0)

  // What counts is where the aid will be once the standing orders have moved it.
  prepared = standing.carried_out(estate)
  if farmland.first_where(at => outlooks[Int(at)].thaws is some(1..=2)) is some(at) {
    text = "The {at.label} is about to thaw. Save some credits for farms."
    return minding_rivals(prepared, Advice { text, about: at })
  }

  best = farmland.max_by(at => (at.sunlight, estate.limit(:farm, at)))
    else panic("every world has farmland")
  aided =
    Latitude.all.filter(at => prepared.band(at).aid != Aid {} or estate.is_on(:keep_dusted, at))
  tip = match aided {
    [] => Advice {
      text: "Ice reflects most of the light. Put all you have on one band: try five loads of dust and two mirrors on the {best.label}.",
      about: best,
    }
    [at] if not farmland.has(at) => Advice {
      text: "The {at.label} has no farmland. Put all you have on the {best.label} instead.",
      about: best,
    }
    [at] if unaided.tipping_point(estate.bands, Int(at)) is none => Advice {
      text: "The {at.label} can't hold unaided. Put all you have on the {best.label} instead.",
      about: best,
    }
    [at]
      if estate.obstacle(:dust, at) is none
        and not estate.is_on(:keep_dusted, at) => return Advice {
          text: "Keep the dust on the {at.label} at five loads, since one is buried each year. Switch on Keep dusted to have that done for you.",
          about: at,
        }
    [at] => Advice {
      text: "Add what warmth you can afford to the {at.label}, and end the year. Once it passes the tipping point, the melt feeds itself.",
      about: at,
    }
    else => Advice {
      text: "Warmth that's spread thin leaks away. Put it all on one band until that thaws.",
    }
  }

  minding_rivals(prepared, tip)
}

fn minding_rivals(prepared: Estate, take tip: Advice) -> Advice {
  if not has_rival(prepared, tip.about) { return tip }
  Advice { ..tip, text: "{tip.text} Switch off the other bands' standing orders first." }
}

// Whether a standing order on another band takes credits or mirrors that are meant for this one.
// Until the player has chosen a band, any standing order might.
fn has_rival(prepared: Estate, chosen: Latitude?) -> Bool {
  claim every other: Latitude {
    if prepared.is_on(:keep_dusted, other) and other != chosen { result }
  }

  var is_ahead = true
  for other in standing.serving_order(prepared) {
    if other == chosen {
      is_ahead = false
      continue
    }

    is_first_to_mirrors = is_ahead and (chosen.map(at => prepared.is_on(:hold, at)) else true)
    takes_mirrors = is_first_to_mirrors or prepared.count(:mirror, other) > 0
    if prepared.is_on(:keep_dusted, other) or (prepared.is_on(:hold, other) and takes_mirrors) {
      return true
    }
  }

  false
}

fn on_growing(played: Game, outlooks: [Outlook]) -> Advice {
  claim not result.is_urgent

  (estate, colony) = (played.estate, played.colony)
  harvest = food.next_harvest(estate)
  if harvest >= colony.original and colony.asleep == 0 {
    left = game.harvests_to_win - played.full_harvests
    return Advice {
      text: "Everyone is awake. Keep the farms safe for {left.with_noun("more harvest", "more harvests")}.",
    }
  }

  if harvest < colony.original
      and Latitude.all.first_where(at => estate.obstacle(:farm, at) is none) is some(at) {
    return Advice { text: "The {at.label} has open ground. Sow farms there.", about: at }
  }

  spare = min(harvest - colony.awake, colony.wakeable())
  if spare > 0 {
    return Advice {
      text: "The farms can feed {spare} more. Wake them, and they'll earn their keep.",
    }
  }

  if harvest >= colony.original {
    return Advice {
      text: "The farms can feed everyone. End the year, and store the harvest to wake more.",
    }
  }

  if Latitude.all.first_where(at => estate.obstacle(:farm, at) is some(:too_dear(_))) is some(at) {
    return Advice {
      text: "The {at.label} has room for more farms, once you can pay for them.",
      about: at,
    }
  }

  Advice {
    text: "The farms grow {harvest} of the {colony.original} rations that you need. {way_to_grow(estate, outlooks)}",
  }
}

fn way_to_grow(owned: Estate, outlooks: [Outlook]) -> Text {
  farmland = Latitude.all.filter(at => owned.limit(:farm, at) > 0)
  for at in farmland.filter(it => owned.band(it).temperature < climate.thaw_point) {
    if outlooks[Int(at)].thaws is some(years) and Standing.all.any(it => owned.is_on(it, at)) {
      return "With its standing orders, the {at.label} will thaw {words.in_years(years)}."
    }
  }

  cool = farmland.filter(
    at => climate.thaw_point <= owned.band(at).temperature < farming.best_crop_point
  )
  if not cool.is_empty() and cool.all(at => owned.is_on(:hold, at)) {
    "Thaw another band with dust and mirrors."
  } else {
    "Thaw another band with dust and mirrors, or warm a cool one to 12° for a full crop."
  }
}
