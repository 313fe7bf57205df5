import ./helpers { said, said_after, unread }

test "winds, in both units" {
  (group, us, metric) = each(
    ("27015KT", "West wind at 17 mph", "West wind at 28 km/h"),
    ("36010MPS", "North wind at 22 mph", "North wind at 36 km/h"),
    ("02001KMH", "North wind at 1 mph", "North wind at 1 km/h"),
    ("03005KT 350V070", "Northeast wind at 6 mph", "Northeast wind at 9 km/h"),
    ("VRB03KT", "Variable wind at 3 mph", "Variable wind at 6 km/h"),
    ("///10KT", "Wind at 12 mph", "Wind at 19 km/h"),
    ("00000KT", "Calm winds", "Calm winds"),
    ("00000G15KT", "Gusts to 17 mph", "Gusts to 28 km/h"),
    (
      "140105G130KT",
      "Gusts to 150 mph, southeast wind at 121 mph",
      "Gusts to 241 km/h, southeast wind at 194 km/h",
    ),
  )
  expect said(group, each(:us, :uk)) == us
  expect said(group, :metric) == metric
  expect unread(group) == []
}

test "a gale outranks the temperature, and a breeze doesn't" {
  expect said("27020G40KT 10/05", length: 13) == "Gusts 46 mph"
  expect said("27010KT 10/05", length: 13) == "50°F"
}

test "a missing wind isn't calm" {
  group = each("/////KT", "270//KT", "/////MPS")
  expect said(group) == "No readings available"
  expect unread(group) == []
}

test "a garbled or impossible wind is unread" {
  group =
    each("27015", "2705KT", "37015KT", "27025G15KT", "27015GKT", "270999KT", "KT", "27éKT", "240V")
  expect said(group) == "No readings available"
  expect unread(group) == [group]
}

test "every speed is shown to the nearest unit, and none but a calm as zero" {
  (code, km_per_hour, fastest) = each(("KT", 1.852, 250), ("MPS", 3.6, 128), ("KMH", 1.0, 463))
  (units, name, km) = each((Units.us, "mph", 1.609344), (Units.metric, "km/h", 1.0))
  for speed in 1..=fastest {
    shown = (F64(speed) * km_per_hour / km).round().to_int_clamped(0, 1_000)
    expect shown > 0
    expect said("///{speed.zero_pad(2)}{code}", units) == "Wind at {shown} {name}"
    expect said("00000G{speed.zero_pad(2)}{code}", units) == "Gusts to {shown} {name}"
  }
}

test "each direction has its point of the compass" {
  (first, last, word, letters) = each(
    (340, 360, "North", "N"),
    (10, 20, "North", "N"),
    (30, 60, "Northeast", "NE"),
    (70, 110, "East", "E"),
    (120, 150, "Southeast", "SE"),
    (160, 200, "South", "S"),
    (210, 240, "Southwest", "SW"),
    (250, 290, "West", "W"),
    (300, 330, "Northwest", "NW"),
  )
  group = "{each(first, last).zero_pad(3)}10KT"
  expect said(group) == "{word} wind at 12 mph"
  expect said(group, length: 14) == "Wind {letters} 12 mph"
}

// Each unit's mark for a speed past its limit, and how that's shown in miles and in kilometers.
const limits = [("P99", "KT", "115+ mph", "185+ km/h"), ("P49", "MPS", "111+ mph", "180+ km/h")]

test "a speed or a gust past the limit is read, and keeps its plus in every wording" {
  (mark, code, in_miles, in_km) = each(limits)
  (units, shown) = each((Units.us, in_miles), (Units.uk, in_miles), (Units.metric, in_km))
  direction = each("270", "VRB", "///")
  for speeds in [mark, "{mark}G{mark}", "00G{mark}", "40G{mark}"] {
    group = direction + speeds + code
    expect unread(group) == []
    expect said(group, units).contains(shown)
    for length in 1..60 {
      caption = said(group, units, length)
      expect caption.count(shown[..3]) == caption.count(shown)
      if length >= "Gusts {shown}".size { expect caption.contains(shown) }
    }
  }
}

test "a speed past the limit, beside one in figures" {
  (group, caption) = each(
    ("270P99G120KT", "Gusts to 138 mph, west wind at 115+ mph"),
    ("270P99G100KT", "West wind at 115+ mph"),
    ("270P99GP99KT", "West wind at 115+ mph"),
    ("270100GP99KT", "Gusts to 115+ mph, west wind at 115 mph"),
    ("270105GP99KT", "Gusts to 115+ mph, west wind at 121 mph"),
    ("27030GP49MPS", "Gusts to 111+ mph, west wind at 67 mph"),
  )
  expect said(group) == caption
}

test "no other speed has a P, and no gust is under the limit when the wind is past it" {
  group = each(
    "270P49KT",
    "270P99MPS",
    "270P99KMH",
    "270P98KT",
    "270P100KT",
    "270PP99KT",
    "27020GP49KT",
    "270P99G85KT",
  )
  expect said(group) == "No readings available"
  expect unread(group) == [group]
}

test "no change is said to or from a speed past the limit" {
  past = each("270P99KT", "270P49MPS", "270P99G130KT")
  other = each("00000KT", "27020KT", "27085GP99KT", "270150KT", "270P99KT", "270P49MPS")
  expect said_after(past, other) == said(other)
  expect said_after(other, past) == said(past)
}

test "a gust past the limit doesn't hide a change in the steady wind" {
  expect said_after("27040KT", "27085GP99KT") == "West wind increasing to 98 mph, gusts to 115+ mph"
  expect said_after("27085GP99KT", "27040KT") == "West wind easing to 46 mph"
}
