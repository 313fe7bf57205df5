import ./helpers { said, unread }

test "weather groups" {
  (body, caption) = each(
    ("-RA BR", "Light rain, mist"),
    ("+RASN", "Heavy rain, snow"),
    ("-SNRA", "Light snow, light rain"),
    ("RADZ", "Rain"),
    ("+TSRAGR", "Thunderstorms, hail, heavy rain"),
    ("TS", "Thunderstorms"),
    ("VCTS", "Thunderstorms nearby"),
    ("-VCTSRA", "Thunderstorms nearby, light rain"),
    ("VCSH", "Showers nearby"),
    ("-SHSN BLSN", "Blowing snow, light snow showers"),
    ("-FZRAPL", "Light freezing rain, light sleet"),
    ("-SNFZRA", "Light freezing rain, light snow"),
    ("FZDZRA", "Freezing rain"),
    ("+FZDZ -FZRA", "Light freezing rain"),
    ("FZSHRA", "Freezing rain"),
    ("TSFZRA", "Thunderstorms, freezing rain"),
    ("RA FZFG", "Freezing fog, rain"),
    ("BCFG", "Patchy fog"),
    ("+FC +TSRA", "Tornado, thunderstorms, heavy rain"),
    ("FC", "Funnel cloud"),
  )
  expect said(body) == caption
  expect unread(body) == []
}

test "a storm that's past, forecast or only in the remarks isn't reported as happening" {
  body = each("22/10 RETSRA", "22/10 TEMPO TSRA", "22/10 RMK TS OHD FZRANO", "// 22/10 RE//")
  expect said(body) == "72°F"
  expect unread(body) == []
}

test "a garbled weather group is unread" {
  group = each("+", "VC", "FZ", "SNFZ", "TSR", "TSNO", "FZRANO", "++RA", "RéA")
  expect said(group) == "No readings available"
  expect unread(group) == [group]
}

const thunder = ["TS", "-TSRA", "+TSRAGR", "VCTS", "TSSN"]
const ice = ["FZRA", "-FZRA", "+FZRA", "-FZDZ", "+FZDZ", "FZUP", "-SNFZRA"]

// It has the most interesting routine details that there are.
fn blizzard(groups: Str) -> Text { "36060G80KT M1/4SM +SN +GR {groups} VA FZFG VV001 M20/M22" }

test "from 29 characters up, every warning is in the caption" {
  caption =
    said(blizzard("{each(ice)} {each(thunder)} +FC"), length: each(29, 30, 45, 80)).lower_ascii()
  expect caption.starts_with("tornado")
  expect caption.contains("thunder") or caption.contains("t-storms")
  expect [
    "freezing rain", "freezing drizzle", "freezing prec", "icy rain", "icy drizzle", "icing",
  ].any(words => caption.contains(words))
}

test "a caption that's too short for the warning doesn't show the temperature instead" {
  expect said("{each(thunder)} 22/10", length: each(1..7)) == ""
  expect said("{each(thunder)} 22/10", length: 7) == "Thunder"
  expect said("-FZRA M01/M02", length: each(1..8)) == ""
  expect said("-FZRA M01/M02", length: 8) == "Icy rain"
}
