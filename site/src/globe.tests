import test_tabs { BrowserTab, TestColor, css, wait }
import ./helpers { first_years }
import ./page_helpers { open_game }

with test_tabs

// The average red, green and blue along the sunlit half of a band's stripe.
fn color_of(tab: BrowserTab, at: Latitude) -> (Int, Int, Int) {
  wait(300ms)
  scale = tab.bounding_box(css("#globe")).width / scene_width
  y = sphere.band_middle(Int(at))
  colors = List.filled_by(10, step => {
    x = center_x - sphere.half_width(y) * F64(step) / 14.0
    tab.color_at(css("#globe"), x * scale, (center_y + y) * scale)
  })

  (
    colors.sum(it => Int(it.r)) / 10,
    colors.sum(it => Int(it.g)) / 10,
    colors.sum(it => Int(it.b)) / 10,
  )
}

test "the globe shows ice, dust and open ground in the bands that have them" {
  set_time_limit(120s)

  // By now the equator has thawed, and the South Tropic is under dust.
  tab = open_game(plan: first_years(:hibernia, 7))
  expect color_of(tab, :north_tropic).2 > 200
  expect color_of(tab, :south_plains).2 > 200
  expect color_of(tab, :equator).0 < 140 and color_of(tab, :equator).2 < 140

  (red, green, blue) = color_of(tab, :south_tropic)
  expect 90 < red < 170 and (red - green).abs() < 20 and (red - blue).abs() < 35
}

test "a click on the globe picks the band under it, and one on the sky does nothing" {
  set_time_limit(120s)
  tab = open_game()
  scale = tab.bounding_box(css("#globe")).width / scene_width
  for (x, y) in [(center_x, center_y + 2.0 * stripe_height), (10.0, 100.0)] {
    tab.point_at(css("#globe"), x * scale, y * scale)
    tab.pointer_down()
    tab.pointer_up()
    expect tab.texts(css(".band[aria-pressed=true] .name")) == ["South Plains"]
  }
}

fn has_beam(tab: BrowserTab, at: Latitude) -> Bool {
  wait(300ms)
  scale = tab.bounding_box(css("#globe")).width / scene_width
  y = sphere.band_middle(Int(at))
  color = tab.color_at(
    css("#globe"),
    (center_x - sphere.half_width(y) - 32.0) * scale,
    (center_y + y) * scale,
  )
  color.a > 20 and color.r > color.b
}

test "a mirror's beam falls on its own band, until it's parked" {
  set_time_limit(120s)
  tab = open_game(plan: "+1m4 +1m6")
  expect has_beam(tab, :equator) and has_beam(tab, :south_plains)
  expect not has_beam(tab, :north_plains) and not has_beam(tab, :south_tropic)
  tab.click("Park")
  expect not has_beam(tab, :equator)
}

test "with motion allowed, the globe turns, and a change fades in" {
  set_time_limit(120s)
  tab = open_game()
  tab.set_reduced_motion(false)
  before = color_of(tab, :equator)
  wait(1s)
  expect color_of(tab, :equator) != before

  for _ in 0..5 { tab.press("d") }
  wait(1s)
  expect before.2 > 200 and color_of(tab, :equator).2 < 170
}

test "a flood turns a band's lowlands to water" {
  set_time_limit(120s)
  tab = open_game(plan: first_years(:hibernia, 5) + "\n+3f4\n.")
  dry = color_of(tab, :equator)
  tab.click("End year")
  expect color_of(tab, :equator).2 > dry.2 + 15
}

// The bands whose stripes have such a color, between two shares of the way from the globe's middle
// to its eastern edge. The lines between the stripes are left out.
fn bands_showing(
  tab: BrowserTab,
  from: F64,
  to: F64,
  spacing: Size,
  is_sought: fn(TestColor) -> Bool,
) -> List<Latitude> {
  wait(300ms)
  scale = tab.bounding_box(css("#globe")).width / scene_width
  var found = List<Latitude>()
  for at in Latitude.all {
    for row in -21..=21 by spacing {
      y = sphere.band_middle(Int(at)) + F64(row)
      var x = from * sphere.half_width(y)
      while x < to * sphere.half_width(y) and not found.has(at) {
        color = tab.color_at(css("#globe"), (center_x + x) * scale, (center_y + y) * scale)
        if is_sought(color) { found.push(at) }
        x += F64(spacing)
      }
    }
  }

  found
}

// A frozen planet has nothing else that's green.
fn bands_with_domes(tab: BrowserTab) -> List<Latitude> {
  bands_showing(tab, -0.9, 0.6, 4, color => color.g > color.r + 40 and color.g > color.b)
}

// The night side has nothing else that's so bright and warm. Fields at dusk have a red of
// about 100.
fn bands_with_lights(tab: BrowserTab) -> List<Latitude> {
  bands_showing(tab, 0.7, 0.98, 3, color => color.r > 140 and color.r > color.b + 25)
}

test "domes stand on the bands that have greenhouses, and on no other" {
  set_time_limit(240s)
  tab = open_game()
  for _ in 0..4 { tab.click("Build for 24") }
  expect bands_with_domes(tab) == [:equator]
  expect bands_with_domes(open_game(plan: "+3g2 +1m6")) == [:north_plains]
}

test "towns are lit on the bands that have farms, or round the vault while there are none" {
  set_time_limit(240s)

  // The North Tropic has thawed too, but hasn't been sown.
  expect bands_with_lights(open_game(plan: first_years(:hibernia, 13))) == [:equator, :south_tropic]

  // It takes some four dozen people for a band to be sure of a light on this side of the planet.
  crowded = first_years(:thule, 8) + "\n.".repeat(8) + "\nw23"
  expect bands_with_lights(open_game(world: :thule, plan: crowded)) == [:north_tropic]
  expect bands_with_lights(open_game(plan: "w36")) == [:equator]
}
