// What the player reads for each kind of advice.
import ./advice { Advice, Danger, GrowingTip, ThawTip, WayToGrow }
import ./remedies { Cooling }
import ./words { in_years }

pub fn text(told: Advice) -> Text {
  // advice.stet proves when each kind is given. These carry that to the words: each is said for its
  // own kind, and for no other.
  claim (result == "Too few years are left to win. Go back, or start again.") == (told == :too_late)
  claim opens(result, "There's no food") == (told is :no_food(_) | :hunger(_, _))
  claim opens(result, "There's no food left") == (told is :no_food(_))
  claim (result == "There's no food left. Ending this year loses the game, so undo the sale.")
    == (told == :no_food(true))
  claim closes(result, "in time, so farm elsewhere.") == advice.gives_up(told.warning())
  claim closes(result, "Switch off the other bands' standing orders first.")
    == (told is :first_thaw(_, true))

  match told {
    :won => "You've won. Try for fewer years, or choose another world."
    :lost => "This game is over. Take some years back, or start again."
    :no_food(true) => "There's no food left. Ending this year loses the game, so undo the sale."
    :no_food(false) =>
      "There's no food left. Ending this year loses the game, so go back a year or more."
    :too_late => "Too few years are left to win. Go back, or start again."
    :hunger(unfed, none) => hunger(unfed)
    :hunger(unfed, some(danger)) => "{hunger(unfed)} {warning(danger)}"
    :danger(danger) => warning(danger)
    :first_thaw(tip, false) => thaw_tip(tip)
    :first_thaw(tip, true) => "{thaw_tip(tip)} Switch off the other bands' standing orders first."
    :growing(tip) => growing_tip(tip)
  }
}

// These are starts_with and ends_with, in a form with which the prover finds for itself where two
// sentences differ.
spec fn opens(said: [u8], words: [u8]) -> Bool {
  said.size >= words.size and every i in 0..words.size { said[i] == words[i] }
}

spec fn closes(said: [u8], words: [u8]) -> Bool {
  said.size >= words.size
    and every i in 0..words.size { said[said.size - words.size + i] == words[i] }
}

fn hunger(unfed: Int) -> Text {
  "There's no food for {unfed} of the workers. They'll go back to sleep, and nobody will earn this year."
}

fn warning(danger: Danger) -> Text {
  band = danger.at.label
  match danger.threat {
    :flood(years, remedy) => "The {band} will flood {in_years(years)}. {way_to_cool(remedy)}"
    :under_water(remedy) =>
      "The {band} is under water, and loses a farm each year. {way_to_cool(remedy)}"
    :frost(years, is_held) =>
      "The {band} will freeze again {in_years(years)}. {way_to_warm(is_held)}"
  }
}

table way_to_cool(remedy: Cooling) -> Str {
  :park         => "Park a mirror."
  :sell         => "Sell a greenhouse."
  :strip        => "The aid on its neighbors is warming it, so take that away or farm elsewhere."
  :strip_unheld => "The aid on its neighbors is warming it, so take away all but the held mirrors, or farm elsewhere."
  :switch_off   => "Switch off its neighbors' standing orders and take away their aid, or farm elsewhere."
  :give_up      => "Nothing nearby can cool it in time, so farm elsewhere."
}

// A held band that's going to freeze will have had every mirror that's left for it.
table way_to_warm(is_held: Bool) -> Str {
  true  => "Give it greenhouses, or launch more mirrors for the held bands to share."
  false => "Give it mirrors or greenhouses."
}

fn thaw_tip(tip: ThawTip) -> Text {
  match tip {
    :about_to_thaw(at) => "The {at.label} is about to thaw. Save some credits for farms."
    :begin(at) => "Ice reflects most of the light. Put all you have on one band: try five loads of dust and two mirrors on the {at.label}."
    :no_farmland(at, instead) =>
      "The {at.label} has no farmland. Put all you have on the {instead.label} instead."
    :cannot_hold(at, instead) =>
      "The {at.label} can't hold unaided. Put all you have on the {instead.label} instead."
    :top_up_dust(at) => "Keep the dust on the {at.label} at five loads, since one is buried each year. Switch on Keep dusted to have that done for you."
    :add_warmth(at) => "Add what warmth you can afford to the {at.label}, and end the year. Once it passes the tipping point, the melt feeds itself."
    :spread_thin => "Warmth that's spread thin leaks away. Put it all on one band until that thaws."
  }
}

fn growing_tip(tip: GrowingTip) -> Text {
  match tip {
    :keep_safe(left) => "Everyone is awake. Keep the farms safe for {left.with_noun("more harvest", "more harvests")}."
    :sow(at) => "The {at.label} has open ground. Sow farms there."
    :wake(count) => "The farms can feed {count} more. Wake them, and they'll earn their keep."
    :store_the_harvest =>
      "The farms can feed everyone. End the year, and store the harvest to wake more."
    :save_for_farms(at) => "The {at.label} has room for more farms, once you can pay for them."
    :grow_more(harvest, needed, way) =>
      "The farms grow {harvest} of the {needed} rations that you need. {way_to_grow(way)}"
  }
}

fn way_to_grow(way: WayToGrow) -> Text {
  match way {
    :await_thaw(at, years) =>
      "With its standing orders, the {at.label} will thaw {in_years(years)}."
    :thaw => "Thaw another band with dust and mirrors."
    :thaw_or_warm =>
      "Thaw another band with dust and mirrors, or warm a cool one to 12° for a full crop."
  }
}
