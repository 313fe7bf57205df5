import ./helpers { said, unread }

test "winds, in both units" {
  (group, us, metric) = each(
    ("27015KT", "West wind at 17 mph", "West wind at 28 km/h"),
    ("36010MPS", "North wind at 22 mph", "North wind at 36 km/h"),
    ("02001KMH", "North wind at 1 mph", "North wind at 1 km/h"),
    ("03005KT 350V070", "Northeast wind at 6 mph", "Northeast wind at 9 km/h"),
    ("VRB03KT", "Variable wind at 3 mph", "Variable wind at 6 km/h"),
    ("///10KT", "Wind at 12 mph", "Wind at 19 km/h"),
    ("00000KT", "Calm winds", "Calm winds"),
    ("00000G15KT", "Gusts to 17 mph", "Gusts to 28 km/h"),
    (
      "140105G130KT",
      "Gusts to 150 mph, southeast wind at 121 mph",
      "Gusts to 241 km/h, southeast wind at 194 km/h",
    ),
  )
  expect said(group, each(:us, :uk)) == us
  expect said(group, :metric) == metric
  expect unread(group) == []
}

test "a gale outranks the temperature, and a breeze doesn't" {
  expect said("27020G40KT 10/05", length: 13) == "Gusts 46 mph"
  expect said("27010KT 10/05", length: 13) == "50°F"
}

test "a missing wind isn't calm" {
  group = each("/////KT", "270//KT", "/////MPS")
  expect said(group) == "No readings available"
  expect unread(group) == []
}

test "a garbled or impossible wind is unread" {
  group =
    each("27015", "2705KT", "37015KT", "27025G15KT", "27015GKT", "270999KT", "KT", "27éKT", "240V")
  expect said(group) == "No readings available"
  expect unread(group) == [group]
}

test "every speed is shown to the nearest unit, and none but a calm as zero" {
  (code, km_per_hour, fastest) = each(("KT", 1.852, 250), ("MPS", 3.6, 128), ("KMH", 1.0, 463))
  (units, name, km) = each((Units.us, "mph", 1.609344), (Units.metric, "km/h", 1.0))
  for speed in 1..=fastest {
    shown = (F64(speed) * km_per_hour / km).round().to_int_clamped(0, 1_000)
    expect shown > 0
    expect said("///{speed.zero_pad(2)}{code}", units) == "Wind at {shown} {name}"
    expect said("00000G{speed.zero_pad(2)}{code}", units) == "Gusts to {shown} {name}"
  }
}

test "each direction has its point of the compass" {
  (first, last, word, letters) = each(
    (340, 360, "North", "N"),
    (10, 20, "North", "N"),
    (30, 60, "Northeast", "NE"),
    (70, 110, "East", "E"),
    (120, 150, "Southeast", "SE"),
    (160, 200, "South", "S"),
    (210, 240, "Southwest", "SW"),
    (250, 290, "West", "W"),
    (300, 330, "Northwest", "NW"),
  )
  group = "{each(first, last).zero_pad(3)}10KT"
  expect said(group) == "{word} wind at 12 mph"
  expect said(group, length: 14) == "Wind {letters} 12 mph"
}
