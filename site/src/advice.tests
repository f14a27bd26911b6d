import ./advice_words
import ./estate { Item, Standing, Switches }
import ./helpers {
  first_years, game_after, game_during, game_with_detour, nearly_won_until, quiet_until, switching,
}
import ./words
import ./worlds { World }

// What the page shows of the advice, which is all that these tests go by.
data Told { text: Text, about: Latitude? = none, is_urgent: Bool = false }

fn told_in(played: Game) -> Told {
  given = advise(played, outlook.of_each_band(played))
  Told { text: advice_words.text(given), about: given.about(), is_urgent: given.is_urgent() }
}

// The advice after a plan's last line, before that year is ended.
fn advice_after(plan: Str, world: World = :hibernia) -> Told {
  told_in(game_during(plan, world: world))
}

fn advice_in_year(year: Size, orders: Str = ".") -> Text {
  advice_after(first_years(:hibernia, year - 1) + "\n" + orders).text
}

test "the first advice points at the sunniest band that has farmland" {
  expect advice_after(".").about == some(:equator)
  expect advice_after(".", world: :thule).about == some(:north_tropic)
}

test "the advice follows the opening" {
  expect advice_after("+1d3 +1d4").text.starts_with("Warmth that's spread thin")
  expect advice_after("+4d4").text.starts_with("Keep the dust on the Equator")
  expect advice_after("+5d4").text.starts_with("Add what warmth you can afford to the Equator")
  expect advice_in_year(5).starts_with("The Equator is about to thaw.")
}

test "the opening advice steers the player off a band that would waste their credits" {
  no_farmland = "The Equator has no farmland. Put all you have on the North Tropic instead."
  expect advice_after("+2m4 +5d4", world: :thule).text == no_farmland
  about_to_thaw = "+2m4 +5d4\n+1d4\n+1d4 +1g4\n+1d4 +1g4\n+1d4\n."
  expect advice_after(about_to_thaw, world: :thule).text == no_farmland
  expect advice_after("+5d1").text
    == "The North Barrens can't hold unaided. Put all you have on the Equator instead."
}

test "the advice follows the colony's growth" {
  expect advice_in_year(6) == "The Equator will flood in 3 years. Park a mirror."
  expect advice_in_year(6, orders: "-2m4") == "The Equator has open ground. Sow farms there."
  expect advice_in_year(6, orders: "-2m4 +3f4").starts_with("The farms can feed 12 more.")
  expect advice_in_year(6, orders: "-2m4 +3f4 w12").contains("once you can pay")
  expect advice_in_year(8, orders: "w10").starts_with("The farms grow 40 of the 300")
}

test "the nearest danger comes first" {
  // The North Tropic floods in two years, and the Equator in four.
  expect advice_in_year(14) == "The North Tropic will flood in 2 years. Park a mirror."
  expect advice_after("w58\n.").text.starts_with("There's no food for 20 of the workers.")
  expect advice_in_year(6, orders: "+3f4\n.\n.\n.").starts_with("The Equator is under water")
}

test "a flood that the sun alone brings isn't blamed on the neighbors' aid" {
  // Both of Ember's tropics have thawed. They're cooler than the equator, and no aid is left.
  plan = first_years(:ember, 11) + "\n-5m6 -2g5 -4g6 +5m3 +5d3\n+1d3\n-5m3\n.\n.\n.\n."
  expect advice_after(plan, world: :ember).text
    == "The Equator is under water, and loses a farm each year. Nothing nearby can cool it in time, so farm elsewhere."
}

// Over the next ten years, or as many of them as the game has.
fn floods_to_come(played: Game, at: Latitude) -> Int {
  var owned = copy played.estate, people = copy played.colony, floods = 0
  for _ in played.year()..=min(played.year() + 9, 40) {
    _ = game.run_year(edit owned, edit people)
    if owned.band(at).temperature >= 2200 { floods += 1 }
  }

  floods
}

const strip_neighbors =
  "Switch off its neighbors' standing orders and take away their aid, or farm elsewhere."

// Does what the advice says about a flood, and returns false if there's nothing to do.
fn follow_flood_advice(edit played: Game) -> Bool {
  told = told_in(played)
  at = told.about else return false
  if not (told.text.contains("will flood") or told.text.contains("under water")) { return false }
  for (remedy, item) in [("Park a mirror", Item.mirror), ("Sell a greenhouse", :greenhouse)] {
    if told.text.contains(remedy) {
      expect not (item == :mirror and played.estate.is_on(:hold, at))
      expect played.apply(:remove(item, at))
      return true
    }
  }

  for (remedy, is_switching_off) in [("The aid on its neighbors", false), (strip_neighbors, true)] {
    stripped = after_stripping_neighbors(played, at, is_switching_off)
    helps = floods_to_come(stripped, at) < floods_to_come(played, at)
    expect told.text.contains(remedy) == helps
    if helps {
      played = stripped
      return true
    }
  }

  expect told.text.ends_with("Nothing nearby can cool it in time, so farm elsewhere.")
  false
}

// The player takes all that they can off a band's neighbors, but for mirrors that are still held.
fn after_stripping_neighbors(played: Game, at: Latitude, is_switching_off: Bool) -> Game {
  var stripped = copy played
  for beside in Latitude.all.filter(it => (Int(it) - Int(at)).abs() == 1) {
    if is_switching_off {
      for which in Standing.all { _ = stripped.apply(:switch(which, beside, false)) }
    }

    for item in Item.all {
      if item == :mirror and stripped.estate.is_on(:hold, beside) { continue }
      while stripped.apply(:remove(item, beside)) {}
    }
  }

  stripped
}

// The player leaves a winning plan, piles aid on one band, and then does as the advice says.
test "the advice on a flood can be followed, and blames the neighbors just when that helps" (
  world: World,
  order_count: u8,
  heated: Latitude,
) {
  heat_and_follow_advice(game_with_detour(world, order_count, []), heated)
}

test "the advice on a flood can be followed whichever switches are on" (
  world: World,
  order_count: u8,
  heated: Latitude,
  switches: [Switches; 9],
) {
  heat_and_follow_advice(game_with_detour(world, order_count, switching(switches)), heated)
}

fn heat_and_follow_advice(start: Game, heated: Latitude) {
  var played = copy start
  for year in 0..12 {
    if year < 4 {
      for item in [Item.dust, :mirror, :greenhouse] {
        while played.apply(:add(item, heated)) {}
      }
    }

    while follow_flood_advice(edit played) {}
    _ = played.apply(:end_year)
  }
}

// The player heats both of a band's neighbors, and leaves them a while before doing as they're
// told.
test "late in a game, the neighbors are blamed just when that helps by the end of year 40" {
  (year, years_heated) = (each(28, 33, 35, 36), each(1..=3))
  (north, south) = each((1, 3), (2, 4), (3, 5))
  heat = "\n+6m{north} +6m{south}" + "\n.".repeat(years_heated - 1)
  var played = game_after(nearly_won_until(year) + heat)
  while played.outcome() is none {
    while follow_flood_advice(edit played) {}
    expect played.apply(:end_year)
  }
}

// Keeps the dust up, and spends what's left on greenhouses, as the advice says to.
test "the opening that's advised thaws a band on every world, with food to spare" {
  world = each(World.all)
  at = advice_after(".", world: world).about else panic("it names a band")
  var played = game.replay(world, [:add(:mirror, at), :add(:mirror, at)])
  while played.estate.band(at).temperature < 0 {
    while played.apply(:add(:dust, at)) {}
    while played.apply(:add(:greenhouse, at)) {}
    expect played.apply(:end_year)
  }

  expect played.colony.food >= 3 * played.colony.awake
}

test "wherever the player begins, the opening advice points at a band that's worth thawing" {
  (world, begun) = (each(World.all), each(Latitude.all))
  var played = game.replay(world, [:add(:mirror, begun), :add(:mirror, begun)])
  while played.outcome() is none and played.estate.band(begun).temperature < 0 {
    for item in [Item.dust, :greenhouse] {
      told = told_in(played)
      if told.about is some(at) {
        expect world.plots(at) > 0
        will_thaw = outlook.of_each_band(played)[Int(at)].thaws is some(1..=2)
        expect will_thaw or unaided.tipping_point(played.estate.bands, Int(at)) is not none
      }

      while played.apply(:add(item, begun)) {}
    }

    expect played.apply(:end_year)
  }
}

test "hunger comes before a flood, and with no rations it's all that's told" {
  thaw = "\n+1d4 +2g4\n+1d4 +2g4\n.\n."
  expect advice_after("+2m4 +5d4 w18" + thaw, world: :ember) == Told {
    text: "There's no food left. Ending this year loses the game, so go back a year or more.",
    is_urgent: true,
  }

  expect advice_after("+2m4 +5d4 w16" + thaw, world: :ember) == Told {
    text: "There's no food for 20 of the workers. They'll go back to sleep, and nobody will earn this year. The Equator will flood this year. Park a mirror.",
    about: :equator,
    is_urgent: true,
  }
}

const too_late = "Too few years are left to win. Go back, or start again."

test "the advice says when too few years are left for three full harvests" {
  expect advice_after(quiet_until(38) + "\n.").text.starts_with("The farms can feed 10 more.")
  expect advice_after(quiet_until(each(39, 40)) + "\n.") == Told { text: too_late, is_urgent: true }
}

test "the full harvests so far count toward the three" {
  in_time = nearly_won_until(38) + "\nw70\n."
  expect advice_after(in_time).text == "Everyone is awake. Keep the farms safe for 2 more harvests."
  expect advice_after(in_time + "\n.").text
    == "Everyone is awake. Keep the farms safe for 1 more harvest."
  expect game_after(in_time + "\n.").outcome() == some(:won)
  expect advice_after(nearly_won_until(39) + each("\nw70", "\nw70\n.")).text == too_late
}

test "only having no rations at all outranks having too few years" {
  // The first has a flood coming, and the second has 300 awake and 80 rations.
  expect advice_after(quiet_until(39) + "\n+6m4") == Told { text: too_late, is_urgent: true }
  expect advice_after(quiet_until(38) + "\nw270\n.") == Told { text: too_late, is_urgent: true }

  // The flood spoils the harvest, and the workers have eaten all that was stored.
  expect advice_after(quiet_until(38) + "\nw270 +6m4\n.\n.").text
    .starts_with("There's no food left.")
}

test "the advice tells of no flood or draining after year 40" {
  // A mirror floods the Equator in its second year, which from year 40 never comes.
  in_time = nearly_won_until(38) + "\nw70\n"
  expect advice_after(in_time + "+1m4").text == "The Equator will flood in 2 years. Park a mirror."
  expect advice_after(in_time + ".\n+1m4").text
    == "Everyone is awake. Keep the farms safe for 1 more harvest."

  // Taking the aid off the tropics would drain the Equator, but not within three years.
  heated = "\n+6m3 +6m5 +4g3 +4g5\n.\n."
  expect advice_after(nearly_won_until(26) + heated).text
    == "The Equator will flood this year. The aid on its neighbors is warming it, so take that away or farm elsewhere."
  expect advice_after(nearly_won_until(36) + heated).text
    == "The Equator will flood this year. Nothing nearby can cool it in time, so farm elsewhere."
}

test "a held band that will flood isn't told to park a mirror" {
  plan = "+2m4 +5d4 w24\n+1d4 +2g4\n+1d4 +2g4\n+3f4 +h4\n."
  equator = game_during(plan, world: :ember).estate.band(:equator)
  expect (words.degrees(equator.temperature), equator.aid.mirrors) == ("12.2°", 1)
  expect game_during(plan + "\n.", world: :ember).estate.parked_mirrors == 2
  expect advice_after(plan + each("\n.", "\n+1m4"), world: :ember).text
    == "The Equator will flood in 3 years. Sell a greenhouse."
  expect advice_after(plan + "\n+1m4 -h4", world: :ember).text
    == "The Equator will flood in 2 years. Park a mirror."
}

test "a flood isn't blamed on mirrors that a held neighbor is about to lose" {
  heated = nearly_won_until(26) + "\n+6m3 +6m5 +4g3 +4g5\n.\n"
  expect advice_after(heated + "+h3").text
    == "The Equator will flood this year. The aid on its neighbors is warming it, so take away all but the held mirrors, or farm elsewhere."
  expect advice_after(heated + "+h3 +h5 -4g3 -4g5").text
    == "The Equator will flood this year. Nothing nearby can cool it in time, so farm elsewhere."
}

test "the advice doesn't give up on farms that a neighbor's standing order is flooding" {
  (years, detour) =
    each((13, "\n.\n.\n+3d3\n.\n.\n+k3"), (9, "\n.\n.\n+5d3\n+h3 -1g4"), (14, "\n+h3\n-6m1\n.\n."))
  plan = first_years(:ember, years) + detour
  expect advice_after(plan, world: :ember).text
    == "The Equator will flood in 3 years. {strip_neighbors}"

  var played = game_during(plan + " -k3 -h3 -6m3 -4g3 -k5 -h5 -6m5 -4g5", world: :ember)
  status = words.status(
    played.estate.band(:equator).temperature,
    outlook.of_each_band(played)[4],
    unaided.holds_unaided(played.estate.bands)[4],
  )
  expect status.text == "Holds unaided"
  for _ in 0..10 { _ = played.apply(:end_year) }
  expect played.estate.count(:farm, :equator) == 7
}

test "a held band that will freeze isn't told to aim the mirrors that it'll get anyway" {
  // The South Barrens have lost their aid, and their six mirrors are parked or on other bands.
  stripped = first_years(:hibernia, 18) + "\n-6m7 -4g7 -6m1"
  expect advice_after(stripped).text
    == "The South Barrens will freeze again in 3 years. Give it mirrors or greenhouses."
  expect not advice_after(stripped + " +h7").text.contains("freeze")
  expect advice_after(stripped + " +6m0 +6m8 +h7").text
    == "The South Barrens will freeze again in 3 years. Give it greenhouses, or launch more mirrors for the held bands to share."
}

const add_warmth = "Add what warmth you can afford to the Equator, and end the year. Once it passes the tipping point, the melt feeds itself."

test "the tip on dust names the switch, and none asks for the dust that it will buy" {
  expect advice_after("+4d4").text
    == "Keep the dust on the Equator at five loads, since one is buried each year. Switch on Keep dusted to have that done for you."

  expect advice_after(each("+k4", "+4d4 +k4", "+2m4 +k4\n.")).text == add_warmth
}

test "the opening advice goes by where the standing orders will put the aid" {
  expect advice_after("+5d4 +1m3 +1m5 +h3 +h4 +h5").text == add_warmth
  expect advice_after("+2m4 -2m4 +h4").text.starts_with("Keep the dust on the Equator")
  expect advice_after("+k3 +k4").text.starts_with("Warmth that's spread thin")
}

test "the player is told to switch off a standing order that would work against a tip" {
  // On Thule the tips are for the North Tropic, and the Equator is warmer.
  (plan, has_rival) = each(
    ("+k4", true),
    ("+2m4 +h4", true),
    ("+h3 +h4", true),
    ("+k3 +k5", true),
    ("+1m4 +h4 +1g3", true),
    ("+h4", false),
    ("+h3 +h5", false),
    ("+2m4", false),
    ("+1m4 +1g3", false),
    ("+2m3 +k3 +h3 +h5", false),
  )
  told = advice_after(plan, world: :thule).text
  expect told.ends_with(". Switch off the other bands' standing orders first.") == has_rival
}

test "another band's hold is left out of the tip on dust, and comes up in the next" {
  expect advice_after("+h4 +h3 +1d3", world: :thule).text
    == "Keep the dust on the North Tropic at five loads, since one is buried each year. Switch on Keep dusted to have that done for you."
  expect advice_after("+h4 +h3 +5d3", world: :thule).text
    == "Add what warmth you can afford to the North Tropic, and end the year. Once it passes the tipping point, the melt feeds itself. Switch off the other bands' standing orders first."
}

test "the tip to save for farms says to switch off the standing orders that spend the wages" {
  plan = "+2m4 +k4 +k3 +k5" + "\n.".repeat(3)
  save = "The Equator is about to thaw. Save some credits for farms."
  expect game_during(plan + "\n.").estate.credits == 29
  expect advice_after(plan + each("\n.", "\n-k3", "\n-k5")).text
    == "{save} Switch off the other bands' standing orders first."
  expect advice_after(plan + "\n-k3 -k5").text == save
  expect game_during(plan + "\n-k3 -k5\n.\n.").estate.credits == 65
}

test "the tip on growing doesn't ask for a thaw or a warming that standing orders will bring" {
  farmed = "+2m4 +k4" + "\n.".repeat(6) + "\n+4f4 w24"
  grow = "The farms grow 40 of the 300 rations that you need. "
  expect advice_after(farmed).text
    == grow + "Thaw another band with dust and mirrors, or warm a cool one to 12° for a full crop."
  expect advice_after(farmed + " +h4").text == grow + "Thaw another band with dust and mirrors."

  dusted = first_years(:hibernia, 7) + "\nw10 +k5"
  expect advice_after(dusted).text
    == grow + "With its standing orders, the South Tropic will thaw in 4 years."
  for years in [3, 4] {
    reached = game_during(dusted + "\n.".repeat(years)).estate.band(:south_tropic).temperature
    expect (reached >= 0) == (years == 4)
  }
}

const no_food = "There's no food left. Ending this year loses the game, so "

test "the advice is to undo a sale that emptied the stores this year, whatever came after it" {
  plan = each("r12", ".\nr11", "r1\nr10", "w8\nr10 +1g4 +k4", quiet_until(40) + "\nr36")
  expect advice_after(plan) == Told { text: no_food + "undo the sale.", is_urgent: true }
}

test "empty stores aren't blamed on last year's sale, or on one that was refused" {
  plan = each("w8 r10\n.", ".\nr10\n.", "w108\nr1")
  expect advice_after(plan).text == no_food + "go back a year or more."
}

test "the advice never suggests selling rations" (
  world: World,
  order_count: u8,
  detour: List<game.Order>,
) {
  played = game_with_detour(world, order_count, detour)
  told = told_in(played).text.lower_ascii()
  rest = told.replace("sell a greenhouse", "").replace("undo the sale", "")
  expect not rest.contains("sell") and not rest.contains("sale")
}
