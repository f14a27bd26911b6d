// How numbers and forecasts are put into words.
import ./climate
import ./estate { Obstacle }
import ./farming
import ./outlook { Outlook }

// This rounds down, so that a band never reads 0.0° before it has thawed, or 22.0° before it
// floods.
pub fn degrees(temperature: Int) -> Text { "{tenths(temperature.floor_div(10))}°" }

pub fn whole_degrees(temperature: Int) -> Text { degrees(temperature).replace(".0", "") }

fn tenths(count: Int) -> Text {
  sign = if count < 0 { "−" } else { "" }
  "{sign}{count.abs() / 10}.{count.abs() % 10}"
}

// Heat in whole watts, with its sign.
pub fn signed_watts(watts: Int) -> Text {
  if watts == 0 { "0" } else if watts > 0 { "+{watts}" } else { "−{-watts}" }
}

// How far a temperature that's shown will move.
pub fn change(from: Int, to: Int) -> Text {
  step = to.floor_div(10) - from.floor_div(10)
  if step == 0 {
    "steady"
  } else if step > 0 {
    "up {tenths(step)}°"
  } else {
    "down {tenths(-step)}°"
  }
}

pub fn obstacle(reason: Obstacle) -> Text {
  match reason {
    :no_room => "No room for more"
    :no_farmland => "No farmland here"
    :too_cold => "Needs thawed ground"
    :under_water => "Under water"
    :too_dear(short_by) => "{short_by.with_noun("credit", "credits")} short"
  }
}

pub fn in_years(years: Int) -> Text {
  if years == 1 { "this year" } else { "in {years} years" }
}

// A few words on a band, and whether they're a warning.
pub data Status { text: Text, is_warning: Bool = false }

// Says the next thing that will happen to a band, or else how it stands.
pub fn status(temperature: climate.Temperature, outlook: Outlook, holds_unaided: Bool) -> Status {
  spec is_farmable = 0 <= temperature < 2200
  spec is_in_danger = outlook.floods is not none or outlook.refreezes is not none
  claim result.is_warning == (temperature >= 2200 or (is_farmable and is_in_danger))
  claim (result.text == "Holds unaided") == (is_farmable and holds_unaided and not is_in_danger)

  // This isn't told whose aid keeps a band thawed, so it doesn't say.
  claim (result.text == "Needs aid") == (is_farmable and not holds_unaided and not is_in_danger)

  // The warning is of whichever danger comes first.
  claim if is_farmable
      and outlook.floods is some(years)
      and years <= (outlook.refreezes else years) {
    result.text == "Floods {in_years(years)}"
  }

  claim if is_farmable
      and outlook.refreezes is some(years)
      and years < (outlook.floods else years + 1) {
    result.text == "Refreezes {in_years(years)}"
  }

  match farming.condition(temperature) {
    :flooded if outlook.drains is some(years) => warning("Drains {in_years(years)}")
    :flooded => warning("Flooded")
    :thawed if outlook.floods is some(years) and years <= (outlook.refreezes else years) =>
      warning("Floods {in_years(years)}")
    :thawed if outlook.refreezes is some(years) => warning("Refreezes {in_years(years)}")
    :thawed => Status { text: if holds_unaided { "Holds unaided" } else { "Needs aid" } }
    :frozen | :melting if outlook.thaws is some(years) => Status { text: "Thaws {in_years(years)}" }
    :melting => Status { text: "Patchy ice" }
    :frozen => Status { text: "Frozen" }
  }
}

fn warning(text: Str) -> Status { Status { text, is_warning: true } }

expect [-3121, -1, 0, 9, 2199].map(t => degrees(t)) == ["−31.3°", "−0.1°", "0.0°", "0.0°", "21.9°"]
