import ./helpers { said, said_after }

test "a change in a reading is mentioned once it's large enough" {
  (before, now, caption) = each(
    ("10/05", "08/05", "46°F"),
    ("10/05", "07/05", "45°F, down 5° in an hour"),
    ("M02/M05", "05/M05", "41°F, up 13° in an hour"),
    ("27010KT", "27019KT", "West wind at 22 mph"),
    ("27010KT", "31020KT", "Northwest wind increasing to 23 mph"),
    ("27020KT", "VRB03KT", "Variable wind easing to 3 mph"),
    ("27020KT", "00000KT", "Winds now calm"),
    ("10SM", "5SM", "Visibility 5 miles"),
    ("10SM", "3SM", "Visibility down to 3 miles"),
    ("9999", "5000", "Visibility down to 3 miles"),
    ("9000", "5000", "Visibility 3 miles"),
    ("/////KT 0800", "/////KT 0400", "Visibility down to under 1/4 mile"),
    ("/////KT 0700", "/////KT 0350", "Visibility under 1/4 mile"),
    ("10SM", "1/2SM", "Visibility down to 1/2 mile"),
    ("M1/4SM", "2SM", "Visibility improving to 2 miles"),
    ("M1/4SM", "1/16SM", "Visibility under 1/4 mile"),
  )
  expect said_after(before, now) == caption
}

test "a change in temperature says how long it took" {
  (gap, words) = each(
    (1m, "1 minute"),
    (20m, "20 minutes"),
    (56m, "an hour"),
    (90m, "90 minutes"),
    (3h, "3 hours"),
  )
  expect said_after("10/05", "06/05", :metric, gap: gap) == "6°C, down 4° in {words}"
}

test "what has changed wins the room" {
  expect said_after("27026KT 02/00", "27026KT 02/00", length: 16) == "Wind W 30 mph"
  expect said_after("27026KT 10/00", "27026KT 02/00", length: 16) == "36°F, down 14°"
}

test "a missing reading is never compared as zero" {
  (whole, missing) = ("27030KT 10SM 25/10", each("", "/////KT //// /////", "2X030KT 1OSM 2X/10"))
  expect said_after(missing, whole) == said(whole)
  expect said_after(whole, missing) == "No readings available"
}

test "the snow is mentioned before the visibility that it takes away" {
  expect said_after("3SM -SN OVC020", "M1/4SM +SN VV002", length: 20) == "Heavy snow"
  expect said_after("3SM FG OVC020", "1/4SM FG VV002", length: 12) == "Fog"
}
