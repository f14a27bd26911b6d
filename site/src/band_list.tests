import test_tabs { css }
import ./helpers { first_years }
import ./page_helpers { open_game }
import ./sphere

with test_tabs

const windows = [
  (320, 640), (390, 844), (641, 800), (900, 700), (1001, 660), (1024, 768), (1150, 700),
  (1366, 768), (1920, 1080),
]

test "every band that has plots shows its farms out of them, at every width" {
  set_time_limit(120s)
  tab = open_game()
  for (width, height) in windows {
    tab.resize(width, height)
    expect tab.texts(css(".band .farms"))
      == [3, 5, 5, 4, 6, 4, 4].map(plots => "0/{plots} plots farmed")
    expect tab.is_visible(css("#band-equator .farms"))
    expect tab.count(css(":is(#band-north_cap, #band-south_cap) .farms")) == 0
  }

  expect open_game(world: :thule, plan: first_years(:thule, 7)).texts(css(".band .farms"))
    == ["0/1", "0/6", "0/7", "2/3", "0/2", "0/5", "0/4"].map(farms => "{farms} plots farmed")
}

test "each band's standing orders are marked and named, at every width" {
  set_time_limit(120s)
  tab = open_game(plan: "+k4 +h4 +h3 +k8 +k0 -k0 +1m6")
  for (width, height) in windows {
    tab.resize(width, height)
    expect tab.texts(css(".band:has(.standing) :is(.name, .standing)")) == [
      "North Tropic", "0 mirror, Hold at 12°",
      "Equator", "4 dust, Keep dusted", "0 mirror, Hold at 12°",
      "South Cap", "4 dust, Keep dusted",
    ]
    expect tab.is_visible(css("#band-south_cap .standing"))
  }
}

test "the whole globe shows at every width, with each row level with its stripe but on a phone" {
  set_time_limit(240s)
  tab = open_game()
  for (width, height) in windows {
    tab.resize(width, height)
    (globe, stage) = (tab.bounding_box(css("#globe")), tab.bounding_box(css(".stage")))
    expect globe.x >= max(stage.x, 0.0) - 0.5 and globe.x + globe.width <= stage.x + stage.width
    expect globe.y >= stage.y - 0.5 and globe.y + globe.height <= stage.y + stage.height + 0.5
    expect not tab.overflows_horizontally(css("html"))
    for at in Latitude.all {
      row = tab.bounding_box(css("#band-{at.name}"))
      if width <= 640 {
        expect row.y >= globe.y + globe.height
      } else {
        stripe =
          (sphere.center_y + sphere.band_middle(Int(at))) * globe.height / sphere.scene_height
        expect row.x >= globe.x + globe.width - 0.5
        expect (row.y + row.height / 2.0 - globe.y - stripe).abs() < 1.0
      }
    }
  }
}

test "a row has room for a long warning beside all of its aid" {
  set_time_limit(120s)
  tab = open_game(plan: first_years(:hibernia, 18) + "\n-6m7 -3g7 +k7 +h7 +6m0")
  expect tab.texts(css("#band-south_barrens :is(.outlook, .holdings > span)"))
    == ["Refreezes in 3 years", "2 dust, Keep dusted", "0 mirror, Hold at 12°", "1 greenhouse"]
  for (width, height) in windows {
    tab.resize(width, height)
    row = tab.bounding_box(css("#band-south_barrens"))
    (name, aid) = (
      tab.bounding_box(css("#band-south_barrens .name")),
      tab.bounding_box(css("#band-south_barrens .holdings")),
    )
    expect row.y <= name.y and aid.y + aid.height <= row.y + row.height
    for part in [".name", ".outlook"] {
      expect not tab.overflows_horizontally(css("#band-south_barrens {part}"))
    }
  }
}
