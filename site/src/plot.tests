import ./helpers { orders_in }

test "each line is the chosen band's own, and starts from this year" {
  shown = Plot(game.replay(:hibernia, orders_in("+2m4 +5d4\n+1d4")), :equator)
  expect (shown.first_year(), shown.past) == (1, [-3118, -2028, -1374])
  expect shown.as_it_stands[..4] == [-1374, -1152, -1188, -1381]
  expect (shown.unaided else [])[..4] == [-1374, -2066, -2474, -2719]

  dusted = shown.with_dust_kept_up else []
  expect dusted[..2] == [-1374, -1152] and dusted[horizon] > 0
}
