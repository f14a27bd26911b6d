import ./helpers { after_a_century }

fn band(sunlight: Sunlight, degrees: Int, aid: Aid = Aid {}) -> Band {
  Band { sunlight, temperature: degrees * degree, aid }
}

test "a year's balance matches one worked out by hand" {
  aid = Aid { mirrors: 2, dust: 5, greenhouses: 1 }
  bands = [band(300, -30), band(380, -5, aid: aid), band(300, 10)]

  // Half of the band is dusty ice that reflects 45%, so it keeps 65% of 440 watts.
  expect balance(bands, 1) == Balance { absorbed: 286_000, lost: 200_000, from_neighbors: -5000 }
  expect after_a_year(bands)[1].temperature == 310
}

test "the same sun holds a frozen band frozen and a thawed band thawed" {
  expect after_a_century([band(380, -12)])[0].temperature is -3070..=-3060
  expect after_a_century([band(380, -2)])[0].temperature is 1990..=2000
}

test "dust does nothing for open ground" {
  expect band(380, 3, aid: Aid { dust: 5 }).reflection() == 250
  expect band(380, -30, aid: Aid { dust: 5 }).reflection() == 450
  expect band(380, -30).reflection() == 650
}

test "neighbors only move heat about, and make none" (bands: List<Band>) {
  expect List.filled_by(bands.size, at => balance(bands, at).from_neighbors).sum() == 0
}
