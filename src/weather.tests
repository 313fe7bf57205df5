import ./helpers { said, unread }

test "weather groups" {
  (body, caption) = each(
    ("-RA BR", "Light rain, mist"),
    ("+RASN", "Heavy rain, snow"),
    ("-SNRA", "Light snow, light rain"),
    ("RADZ", "Rain"),
    ("+TSRAGR", "Thunderstorms, hail, heavy rain"),
    ("TS", "Thunderstorms"),
    ("VCTS", "Thunderstorms nearby"),
    ("-VCTSRA", "Thunderstorms nearby, light rain"),
    ("VCSH", "Showers nearby"),
    ("-SHSN BLSN", "Blowing snow, light snow showers"),
    ("-FZRAPL", "Light freezing rain, light sleet"),
    ("-SNFZRA", "Light freezing rain, light snow"),
    ("FZDZRA", "Freezing rain"),
    ("+FZDZ -FZRA", "Light freezing rain"),
    ("FZSHRA", "Freezing rain"),
    ("TSFZRA", "Thunderstorms, freezing rain"),
    ("RA FZFG", "Freezing fog, rain"),
    ("BCFG", "Patchy fog"),
    ("BCFZFG", "Freezing fog"),
    ("MIBR", "Mist"),
    ("SNBLSN", "Snow, blowing snow"),
    ("BLPY", "Spray"),
    ("+FC +TSRA", "Tornado, thunderstorms, heavy rain"),
    ("FC", "Funnel cloud"),
  )
  expect said(body) == caption
  expect unread(body) == []
}

test "a storm that's past, forecast or only in the remarks isn't reported as happening" {
  body = each("22/10 RETSRA", "22/10 TEMPO TSRA", "22/10 RMK TS OHD FZRANO", "// 22/10 RE//")
  expect said(body) == "72°F"
  expect unread(body) == []
}

test "a garbled weather group is unread" {
  group = each("+", "VC", "FZ", "SNFZ", "TSR", "TSNO", "FZRANO", "++RA", "RéA", "BLRA", "TSDR")
  expect said(group) == "No readings available"
  expect unread(group) == [group]
}

const thunder = ["TS", "-TSRA", "+TSRAGR", "VCTS", "TSSN"]
const ice = ["FZRA", "-FZRA", "+FZRA", "-FZDZ", "+FZDZ", "FZUP", "-SNFZRA"]

// It has the most interesting routine details that there are.
fn blizzard(groups: Str) -> Text { "36060G80KT M1/4SM +SN +GR {groups} VA FZFG VV001 M20/M22" }

test "from 29 characters up, every warning is in the caption" {
  caption =
    said(blizzard("{each(ice)} {each(thunder)} +FC"), length: each(29, 30, 45, 80)).lower_ascii()
  expect caption.starts_with("tornado")
  expect caption.contains("thunder") or caption.contains("t-storms")
  expect [
    "freezing rain", "freezing drizzle", "freezing prec", "icy rain", "icy drizzle", "icing",
  ].any(words => caption.contains(words))
}

test "a caption that's too short for the warning doesn't show the temperature instead" {
  expect said("{each(thunder)} 22/10", length: each(1..7)) == ""
  expect said("{each(thunder)} 22/10", length: 7) == "Thunder"
  expect said("-FZRA M01/M02", length: each(1..8)) == ""
  expect said("-FZRA M01/M02", length: 8) == "Icy rain"
}

// Each kind of weather, with its fullest and its shortest wording.
const kinds = [
  ("+FC", "Tornado", "Tornado"),
  ("FC", "Funnel cloud", "Funnel"),
  ("TS", "Thunderstorms", "Thunder"),
  ("FZRA", "Freezing rain", "Icy rain"),
  ("FZDZ", "Freezing drizzle", "Icy drizzle"),
  ("FZUP", "Freezing precipitation", "Icing"),
  ("GR", "Hail", "Hail"),
  ("GS", "Small hail", "Small hail"),
  ("PL", "Sleet", "Sleet"),
  ("PE", "Sleet", "Sleet"),
  ("SN", "Snow", "Snow"),
  ("SHSN", "Snow showers", "Snow"),
  ("SG", "Snow grains", "Snow"),
  ("IC", "Ice crystals", "Ice crystals"),
  ("RA", "Rain", "Rain"),
  ("SHRA", "Showers", "Rain"),
  ("DZ", "Drizzle", "Drizzle"),
  ("UP", "Precipitation", "Precip"),
  ("BLSN", "Blowing snow", "Blowing snow"),
  ("DRSN", "Drifting snow", "Drifting snow"),
  ("SQ", "Squalls", "Squalls"),
  ("FZFG", "Freezing fog", "Icy fog"),
  ("FG", "Fog", "Fog"),
  ("MIFG", "Patchy fog", "Some fog"),
  ("PRFG", "Patchy fog", "Some fog"),
  ("BR", "Mist", "Mist"),
  ("PY", "Spray", "Spray"),
  ("HZ", "Haze", "Haze"),
  ("FU", "Smoke", "Smoke"),
  ("VA", "Volcanic ash", "Ash"),
  ("DS", "Dust storm", "Dust storm"),
  ("SS", "Sandstorm", "Sandstorm"),
  ("BLDU", "Dust in the air", "Dust"),
  ("DRSA", "Sand in the air", "Sand"),
  ("PO", "Dust devils", "Dust devils"),
]

test "each kind of weather has its own words, and with less room than they need there's nothing" {
  (group, full, shortest) = each(kinds)
  expect said(group) == full
  expect said(group, length: shortest.size) == shortest
  expect said(group, length: shortest.size - 1) == ""
}

test "no kind of weather is missing from that list" {
  kind = each(Kind.all)
  expect kinds.any(((group, _, _)) => read(group) is some([only]) and only.kind == kind)
}

test "a word that stands for a missing reading isn't taken for weather" {
  word = each("MISG", "MISS")
  expect said("{word} CLR 22/10") == "72°F, clear skies"
  expect unread("{word} CLR 22/10") == [word]
}
