test "a band that will both freeze and flood is warned of whichever comes first" {
  outlook = Outlook { thaws: 3, refreezes: 1, floods: 9, drains: none }
  expect status(10, outlook, false) == warning("Refreezes this year")
  expect status(10, Outlook { ..outlook, refreezes: 10 }, false) == warning("Floods in 9 years")
}
