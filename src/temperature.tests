import ./helpers { said, unread }

test "temperatures, in both scales" {
  (body, celsius, fahrenheit) = each(
    ("22/10", "22°C", "72°F"),
    ("M05/M12", "-5°C", "23°F"),
    ("M00/M01", "0°C", "32°F"),
    ("M18/", "-18°C", "0°F"),
    ("M40///", "-40°C", "-40°F"),
    ("M01/M02 RMK AO2 T10061017", "-1°C", "31°F"),
    ("M01/ RMK T1015", "-1°C", "29°F"),
    ("22/10 RMK T00000000", "22°C", "72°F"),
  )
  expect said(body, each(:metric, :uk)) == celsius
  expect said(body, :us) == fahrenheit
  expect unread(body) == []
}

test "a missing temperature isn't zero" {
  body = each("", "/////", "///05", "M/M", "XX/XX", "///// RMK T00000000")
  expect said(body, each(Units.all)) == "No readings available"
  expect unread(body) == []
}

test "a garbled or impossible temperature is unread" {
  group = each("5/3", "2X/10", "22/1O", "99/99", "-5/-7", "MM05/01", "22", "é/10")
  expect said(group) == "No readings available"
  expect unread(group) == [group]
}

test "every temperature is shown as it was reported, or as the nearest degree Fahrenheit" {
  for celsius in -95..=60 {
    group = "{if celsius < 0 { "M" } else { "" }}{celsius.abs().zero_pad(2)}/"
    expect said(group, :metric) == "{celsius}°C"
    expect said(group, :us) == "{(F64(celsius) * 1.8 + 32.0).round().to_int_clamped(-200, 200)}°F"
  }
}
