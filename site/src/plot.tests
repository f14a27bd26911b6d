import ./game { Order }
import ./helpers { game_after, game_during, game_with_detour }
import ./worlds { World }

test "each line is the chosen band's own, and starts from this year" {
  shown = Plot(game_after("+2m4 +5d4\n+1d4"), :equator)
  expect (shown.first_year(), shown.past) == (1, [-3118, -2028, -1374])
  expect shown.as_it_stands[..4] == [-1374, -1152, -1188, -1381]
  expect (shown.unaided else [])[..4] == [-1374, -2066, -2474, -2719]

  dusted = shown.with_dust_kept_up else []
  expect dusted[..4] == [-1374, -976, -708, -304] and dusted[horizon] == 1856
}

test "the dust line is what Keep dusted would do, and goes once that's on" {
  shown = Plot(game_during("+2m4"), :equator)
  expect (shown.with_dust_kept_up else [])[horizon] == 1702

  dusted = Plot(game_during("+2m4 +k4"), :equator)
  expect dusted.as_it_stands == shown.with_dust_kept_up and dusted.with_dust_kept_up is none
  expect (dusted.unaided, dusted.tipping_point) == (shown.unaided, shown.tipping_point)
}

test "no line, warning or tipping point falls off the chart" (
  world: World,
  order_count: u8,
  detour: List<Order>,
  at: Latitude,
) {
  shown = Plot(game_with_detour(world, order_count, detour), at)
  frame = shown.frame(400.0, 200.0)
  lines =
    shown.past + shown.as_it_stands + (shown.with_dust_kept_up else []) + (shown.unaided else [])
  for temperature in lines + [0, 2200, shown.tipping_point else 0] {
    expect 8.0 <= frame.y(temperature) <= 180.0
  }

  expect (frame.x(shown.first_year()), frame.x(shown.year + horizon)) == (34.0, 392.0)
}
