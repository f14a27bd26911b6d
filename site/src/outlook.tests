test "an outlook gives the first year of each crossing" {
  expect of_track([-50, 0, 2199, 2200, 2199, 0, -1, 0])
    == Outlook { thaws: 1, floods: 3, drains: 4, refreezes: 6 }

  nothing = Outlook { thaws: none, floods: none, drains: none, refreezes: none }
  expect of_track(each([], [5], [-3000, -1, -3000])) == nothing
}
