import ./estate { Item, Switches }
import ./game { Game, Order }
import ./helpers { first_years, game_during, game_with_detour, quiet_until, switching }
import ./worlds { World }

// What the Equator and the two Tropics have, from north to south.
fn in_tropics(played: Game, item: Item) -> List<Int> {
  [Latitude.north_tropic, :equator, :south_tropic].map(at => Int(played.estate.count(item, at)))
}

test "Keep dusted buys five loads as the year ends, and then the one that's buried" {
  played = game_during("+2m4 +k4\n.")
  expect (played.estate.band(:equator).temperature, played.estate.credits) == (-2028, 29)
  expect in_tropics(played, :dust) == [0, 4, 0]
  expect game_during("+2m4 +k4\n.\n.").estate.credits == 29 - 6 + 24
}

test "dust is bought before the wages come, for the warmest band first and the northern in a tie" {
  played = game_during("+3g4 +k5 +k3 +k4\n.")
  expect in_tropics(played, :dust) == [2, 4, 0] and played.estate.credits == 24

  // A greenhouse has left the South Tropic the warmer.
  expect in_tropics(game_during("+1g5 +4g0\n+k3 +k5\n."), :dust) == [0, 0, 3]
}

test "on a thawed band Keep dusted buys nothing, and stays on" {
  played = game_during("+2m4 +k4" + "\n.".repeat(7))
  expect played.estate.credits == 119 + 24 and in_tropics(played, :dust) == [0, 3, 0]
  expect played.estate.is_on(:keep_dusted, :equator)
}

fn tenths(played: Game, at: Latitude) -> Int { played.estate.band(at).temperature.floor_div(10) }

test "a held band gets the fewest mirrors that bring it to 12°, and the rest are parked" {
  plan = "+2m4 +k4" + "\n.".repeat(5) + "\n+3f4 -2m4 +h4"
  var played = game_during(plan)
  for (reached, aimed) in [(93, 2), (131, 2), (132, 1)] {
    expect played.apply(:end_year)
    expect (tenths(played, :equator), in_tropics(played, :mirror)) == (reached, [0, aimed, 0])
    expect played.estate.parked_mirrors == 2 - aimed
  }

  expect played.past[6].harvest == 24 and played.estate.credits == 101
}

test "mirrors go to the warmest held band that needs them, and the northern in a tie" {
  played = game_during(first_years(:hibernia, 5) + "\n+h5 +h4 +h3\n.")
  expect in_tropics(played, :mirror) == [2, 0, 0] and played.estate.credits == 131
  expect [Latitude.north_tropic, :equator, :south_tropic].map(at => tenths(played, at))
    == [-269, 120, -290]
}

test "no mirror is launched for a held band, or taken from one that isn't held" {
  played = game_during(first_years(:hibernia, 5) + "\n+h5\n.")
  expect in_tropics(played, :mirror) == [0, 2, 0] and played.estate.credits == 131
  expect tenths(played, :equator) == 165 and played.estate.price(:mirror) == 50
}

test "a held band that can't reach 12° gets six mirrors and no more" {
  played = game_during(quiet_until(30) + "\n+6m8 +2m7 -6m8 -2m7 -2m5 +h0\n.")
  expect played.estate.count(:mirror, :north_cap) == 6 and played.estate.parked_mirrors == 4
}

// A player who reads the README, and does by hand what these switches ask. Each order is allowed.
fn do_chores(edit played: Game, switches: [Switches]) {
  var turns = List<Latitude>()
  while turns.size < 9 {
    var warmest: Latitude? = none
    for at in Latitude.all.filter(it => not turns.has(it)) {
      if warmest is some(other)
          and played.estate.band(other).temperature >= played.estate.band(at).temperature {
        continue
      }

      warmest = at
    }

    turns.push(warmest else panic("a band is left"))
  }

  for at in turns {
    if not switches[Int(at)].keep_dusted or played.estate.band(at).temperature >= 0 { continue }
    loads = min(5 - played.estate.count(:dust, at), played.estate.credits / 6)
    for _ in 0..loads { expect played.apply(:add(:dust, at)) }
  }

  held = turns.filter(at => switches[Int(at)].hold)
  var left = played.estate.parked_mirrors + held.sum(at => played.estate.count(:mirror, at))
  var shares = List<(Latitude, Int)>()
  for at in held {
    enough = [0, 1, 2, 3, 4, 5].first_where(count => year_ends_at(played, at, count) >= 1200)
    share = min(enough else 6, left)
    shares.push((at, share))
    left -= share
  }

  // Only the mirrors that have to move are moved.
  for (at, share) in shares {
    while played.estate.count(:mirror, at) > share { expect played.apply(:remove(:mirror, at)) }
  }

  for (at, share) in shares {
    while played.estate.count(:mirror, at) < share { expect played.apply(:add(:mirror, at)) }
  }
}

fn year_ends_at(played: Game, at: Latitude, mirrors: Int) -> Int {
  var bands = copy played.estate.bands
  bands[Int(at)].aid.mirrors = mirrors
  climate.after_a_year(bands)[Int(at)].temperature
}

test "years that end with standing orders go just as they would with the chores done by hand" (
  world: World,
  order_count: u8,
  detour: List<Order>,
  switches: [Switches; 9],
) {
  all_off = switching([Switches {}; 9])
  var automatic = game_with_detour(world, order_count, detour + switching(switches))
  var by_hand = game_with_detour(world, order_count, detour + all_off)
  while automatic.outcome() is none {
    do_chores(edit by_hand, switches)
    expect automatic.apply(:end_year) and by_hand.apply(:end_year)

    (a, b) = (automatic.estate, by_hand.estate)
    expect (a.bands, a.farms, a.credits) == (b.bands, b.farms, b.credits)
    expect (a.parked_mirrors, a.price(:mirror)) == (b.parked_mirrors, b.price(:mirror))
    expect automatic.colony == by_hand.colony and automatic.past == by_hand.past
  }
}
