import ./helpers { said, unread }

test "winds, in both units" {
  (group, us, metric) = each(
    ("27015KT", "West wind at 17 mph", "West wind at 28 km/h"),
    ("36010MPS", "North wind at 22 mph", "North wind at 36 km/h"),
    ("02001KMH", "North wind at 1 mph", "North wind at 1 km/h"),
    ("03005KT 350V070", "Northeast wind at 6 mph", "Northeast wind at 9 km/h"),
    ("VRB03KT", "Variable wind at 3 mph", "Variable wind at 6 km/h"),
    ("///10KT", "Wind at 12 mph", "Wind at 19 km/h"),
    ("00000KT", "Calm winds", "Calm winds"),
    ("00000G15KT", "Gusts to 17 mph", "Gusts to 28 km/h"),
    (
      "140105G130KT",
      "Gusts to 150 mph, southeast wind at 121 mph",
      "Gusts to 241 km/h, southeast wind at 194 km/h",
    ),
  )
  expect said(group, each(:us, :uk)) == us
  expect said(group, :metric) == metric
  expect unread(group) == []
}

test "a gale outranks the temperature, and a breeze doesn't" {
  expect said("27020G40KT 10/05", length: 13) == "Gusts 46 mph"
  expect said("27010KT 10/05", length: 13) == "50°F"
}

test "a missing wind isn't calm" {
  group = each("/////KT", "270//KT", "/////MPS")
  expect said(group) == "No readings available"
  expect unread(group) == []
}

test "a garbled or impossible wind is unread" {
  group =
    each("27015", "2705KT", "37015KT", "27025G15KT", "27015GKT", "270999KT", "KT", "27éKT", "240V")
  expect said(group) == "No readings available"
  expect unread(group) == [group]
}
