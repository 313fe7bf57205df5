import ./helpers { said, unread }

test "visibilities, in both units" {
  (group, miles, metric) = each(
    ("10SM", "10 miles", "16 km"),
    ("P6SM", "6+ miles", "9+ km"),
    ("1SM", "1 mile", "1.6 km"),
    ("1 1/2SM", "1 1/2 miles", "2.4 km"),
    ("3/4SM", "3/4 mile", "1.2 km"),
    ("1/4SM", "1/4 mile", "400 meters"),
    ("M1/4SM", "under 1/4 mile", "under 450 meters"),
    ("1/16SM", "under 1/4 mile", "100 meters"),
    ("0SM", "under 1/4 mile", "under 150 meters"),
    ("9999NDV", "6+ miles", "10+ km"),
    ("4000 1500SW", "2 1/2 miles", "4 km"),
    ("0800", "1/2 mile", "800 meters"),
    ("0000", "under 1/4 mile", "under 50 meters"),
  )
  expect said("/////KT {group}", each(:us, :uk)) == "Visibility {miles}"
  expect said("/////KT {group}", :metric) == "Visibility {metric}"
  expect unread("/////KT {group}") == []
}

test "a missing visibility isn't zero" {
  group = each("////", "////SM")
  expect said(group) == "No readings available"
  expect unread(group) == []
}

test "a garbled visibility is unread" {
  group = each(
    "SM",
    "1/0SM",
    "11/2SM",
    "0/4SM",
    "1/3SM",
    "P0SM",
    "1 M1/4SM",
    "100SM",
    "999",
    "2705",
    "1",
    "080é",
  )
  expect said("/////KT {group}") == "No readings available"
  expect unread("/////KT {group}") == [group]
}

test "no visibility in meters is rounded to zero" {
  caption = said("/////KT {(50 * each(0..200)).zero_pad(4)}", each(:us, :metric))
  expect caption.trim_prefix("Visibility ").trim_prefix("under ")[0] is '1'..='9'
}

test "no visibility in miles is rounded to zero" {
  bound = each("", "M")
  amount = each("0", "00", "1/16", "1/8", "3/16", "1/4", "5/16", "15/16", "1", "99")
  caption = said("{bound}{amount}SM", each(:us, :metric))
  expect caption.trim_prefix("Visibility ").trim_prefix("under ")[0] is '1'..='9'
}

test "a visibility that comes first is read unless it could be the start of a wind" {
  for group in ["3650", "4000", "9999", "0800NDV", "1/2SM", "CAVOK"] {
    expect said(group) == said("/////KT {group}")
    expect unread(group) == []
  }

  expect (said("3600 9999"), unread("3600 9999")) == ("Visibility 6+ miles", ["3600"])
}
