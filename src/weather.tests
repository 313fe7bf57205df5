import ./helpers { said, said_after, unread }

test "weather groups" {
  (body, caption) = each(
    ("-RA BR", "Light rain, mist"),
    ("+RASN", "Heavy rain, snow"),
    ("-SNRA", "Light snow, light rain"),
    ("RADZ", "Rain"),
    ("+TSRAGR", "Thunderstorms, hail, heavy rain"),
    ("TS", "Thunderstorms"),
    ("VCTS", "Thunderstorms nearby"),
    ("-VCTSRA", "Thunderstorms nearby, light rain"),
    ("VCSH", "Showers nearby"),
    ("-SHSN BLSN", "Blowing snow, light snow showers"),
    ("-FZRAPL", "Light freezing rain, light sleet"),
    ("-SNFZRA", "Light freezing rain, light snow"),
    ("FZDZRA", "Freezing rain"),
    ("+FZDZ -FZRA", "Heavy freezing drizzle"),
    ("FZSHRA", "Freezing rain"),
    ("TSFZRA", "Thunderstorms, freezing rain"),
    ("RA FZFG", "Freezing fog, rain"),
    ("BCFG", "Patchy fog"),
    ("BCFZFG", "Freezing fog"),
    ("MIBR", "Mist"),
    ("SNBLSN", "Snow, blowing snow"),
    ("BLPY", "Spray"),
    ("+FC +TSRA", "Tornado, thunderstorms, heavy rain"),
    ("FC", "Funnel cloud"),
  )
  expect said(body) == caption
  expect unread(body) == []
}

test "a storm that's past, forecast or only in the remarks isn't reported as happening" {
  body = each("22/10 RETSRA", "22/10 TEMPO TSRA", "22/10 RMK TS OHD FZRANO", "// 22/10 RE//")
  expect said(body) == "72°F"
  expect unread(body) == []
}

test "a garbled weather group is unread" {
  group = each("+", "VC", "FZ", "SNFZ", "TSR", "TSNO", "FZRANO", "++RA", "RéA", "BLRA", "TSDR")
  expect said(group) == "No readings available"
  expect unread(group) == [group]
}

const thunder = ["TS", "-TSRA", "+TSRAGR", "VCTS", "TSSN"]
const ice = ["FZRA", "-FZRA", "+FZRA", "-FZDZ", "+FZDZ", "FZUP", "-SNFZRA"]

// It has the most interesting routine details that there are.
fn blizzard(groups: Str) -> Text { "36060G80KT M1/4SM +SN +GR {groups} VA FZFG VV001 M20/M22" }

test "from 29 characters up, every warning is in the caption" {
  caption =
    said(blizzard("{each(ice)} {each(thunder)} +FC"), length: each(29, 30, 45, 80)).lower_ascii()
  expect caption.starts_with("tornado")
  expect caption.contains("thunder") or caption.contains("t-storms")
  expect [
    "freezing rain", "freezing drizzle", "freezing prec", "icy rain", "icy drizzle", "icing",
  ].any(words => caption.contains(words))
}

test "a caption that's too short for the warning doesn't show the temperature instead" {
  expect said("{each(thunder)} 22/10", length: each(1..7)) == ""
  expect said("{each(thunder)} 22/10", length: 7) == "Thunder"
  expect said("-FZRA M01/M02", length: each(1..8)) == ""
  expect said("-FZRA M01/M02", length: 8) == "Icy rain"
}

// Each kind of weather, with its fullest and its shortest wording.
const kinds = [
  ("+FC", "Tornado", "Tornado"),
  ("FC", "Funnel cloud", "Funnel"),
  ("TS", "Thunderstorms", "Thunder"),
  ("FZRA", "Freezing rain", "Icy rain"),
  ("FZDZ", "Freezing drizzle", "Icy drizzle"),
  ("FZUP", "Freezing precipitation", "Icing"),
  ("GR", "Hail", "Hail"),
  ("GS", "Small hail", "Small hail"),
  ("PL", "Sleet", "Sleet"),
  ("PE", "Sleet", "Sleet"),
  ("SN", "Snow", "Snow"),
  ("SHSN", "Snow showers", "Snow"),
  ("SG", "Snow grains", "Snow"),
  ("IC", "Ice crystals", "Ice crystals"),
  ("RA", "Rain", "Rain"),
  ("SHRA", "Showers", "Rain"),
  ("SH", "Showers", "Showers"),
  ("DZ", "Drizzle", "Drizzle"),
  ("UP", "Precipitation", "Precip"),
  ("BLSN", "Blowing snow", "Blowing snow"),
  ("DRSN", "Drifting snow", "Drifting snow"),
  ("SQ", "Squalls", "Squalls"),
  ("FZFG", "Freezing fog", "Icy fog"),
  ("FG", "Fog", "Fog"),
  ("MIFG", "Patchy fog", "Some fog"),
  ("PRFG", "Patchy fog", "Some fog"),
  ("BR", "Mist", "Mist"),
  ("PY", "Spray", "Spray"),
  ("HZ", "Haze", "Haze"),
  ("FU", "Smoke", "Smoke"),
  ("VA", "Volcanic ash", "Ash"),
  ("DS", "Dust storm", "Dust storm"),
  ("SS", "Sandstorm", "Sandstorm"),
  ("BLDU", "Dust in the air", "Dust"),
  ("DRSA", "Sand in the air", "Sand"),
  ("PO", "Dust devils", "Dust devils"),
]

test "each kind of weather has its own words, and with less room than they need there's nothing" {
  (group, full, shortest) = each(kinds)
  expect said(group) == full
  expect said(group, length: shortest.size) == shortest
  expect said(group, length: shortest.size - 1) == ""
}

test "no kind of weather is missing from that list" {
  kind = each(Kind.all)
  expect kinds.any(((group, _, _)) => read(group) is some([only]) and only.kind == kind)
}

test "a word that stands for a missing reading isn't taken for weather" {
  word = each("MISG", "MISS")
  expect said("{word} CLR 22/10") == "72°F, clear skies"
  expect unread("{word} CLR 22/10") == [word]
}

test "a storm or snow at the station isn't called nearby" {
  rest = "77°F, mostly cloudy, south wind at 12 mph, visibility 5 miles"
  expect said("18010KT 5SM -TSRA BKN040CB 25/20 A2990") == "Thunderstorms, light rain, {rest}"
  expect said("18010KT 5SM VCTS TS BKN040CB 25/20 A2990") == "Thunderstorms, {rest}"
  expect said("18010KT 5SM VCSN +SN OVC010 M01/M02 A2990").starts_with("Heavy snow, 30°F")
}

// The codes for each kind of weather, without a sign.
fn all_codes() -> List<Text> { kinds.map(((group, _, _)) => group.trim_prefix("+")) }

test "nothing is called nearby without a VC, or light without a minus, at any length" {
  (sign, thunder_code) = (each("-", "", "+"), each("", "TS"))
  for codes in all_codes() {
    body = "{sign}{thunder_code}{codes} OVC010"
    for before in ["", "OVC010", "PL OVC010"] {
      for length in [8, 12, 16, 20, 30, 500] {
        caption = said_after(before, body, length: length).lower_ascii()
        expect not caption.contains("nearby")
        expect sign == "-" or not caption.contains("light")
      }
    }
  }
}

test "what falls from a nearby thunderstorm is at the station" {
  sign = each("-", "", "+")
  for codes in all_codes().filter(codes => codes is not "TS" | "FC" | "SH") {
    expect read("{sign}VCTS{codes}")?.last() == read("{sign}{codes}")?.last()
  }
}

// From the weakest to the strongest.
const strengths = ["VC", "-", "", "+"]

test "a weaker group changes nothing that's said of a stronger one for the same weather" {
  (weaker, stronger) = each((0, 1), (0, 2), (0, 3), (1, 2), (1, 3), (2, 3))
  showers = [("RA", "SHRA"), ("SHRA", "RA"), ("SN", "SHSN"), ("SHSN", "SN"), ("SH", "RA")]
  for (codes, like) in all_codes().map(codes => (codes, codes))
      + showers.map(((a, b)) => ("{a}", "{b}")) {
    (weak, strong) = (strengths[weaker] + codes, strengths[stronger] + like)
    for before in ["", "OVC010"] {
      for length in [12, 500] {
        alone = said_after(before, "{strong} OVC010", length: length)
        for both in ["{weak} {strong}", "{strong} {weak}", "{weak} {strong} {weak}"] {
          expect said_after(before, "{both} OVC010", length: length) == alone
        }
      }
    }
  }
}

// The codes that a word for what's falling needs. Drizzle ends as rain, as anything that freezes
// ends as freezing rain.
const codes_for: [(Str, List<Text>); 5] = [
  ("rain", ["RA", "DZ", "FZUP"]),
  ("drizzle", ["DZ"]),
  ("snow", ["SN", "SG"]),
  ("sleet", ["PL", "PE"]),
  ("hail", ["GR", "GS"]),
]

test "no caption says what's falling, or what fell, unless a report does" {
  strength = each(strengths)
  for codes in all_codes() {
    body = "{strength}{codes} OVC010"
    for (before, now) in [("", body), ("OVC010", body), (body, "OVC010")] {
      for length in 1..=40 {
        words = said_after(before, now, length: length).lower_ascii().replace(",", "")
        for (word, needed) in codes_for {
          if words.words().has(word) { expect needed.any(code => codes.contains(code)) }
        }
      }
    }
  }
}

// In the order that they're chosen when none is passed over.
const freezing = [
  "+FZRA", "FZRA", "-FZRA", "+FZDZ", "+FZUP", "FZDZ", "FZUP", "-FZDZ", "VCFZRA", "-FZUP", "VCFZDZ",
  "VCFZUP",
]

type Freezing = Int where 0 <= it < 12

test "of all that freezes, one kind is worded and ranked as if it were alone" (
  first: Freezing,
  more: [Freezing],
) {
  picks = [first] + more.first_items(3)
  groups = picks.map(at => freezing[at])
  has_heavy = groups.any(group => group.starts_with("+"))
  is_here = groups.any(group => not group.starts_with("VC"))
  chosen = freezing.first_where(group => {
    groups.has(group)
      and not (has_heavy and group.starts_with("-"))
      and not (is_here and group.starts_with("VC"))
  }) else panic("one is always left")

  for before in ["", "OVC010", "-RA OVC010"] {
    for length in [12, 20, 30, 500] {
      expect said_after(before, "VCTS {groups.join(" ")} GR OVC010", length: length)
        == said_after(before, "VCTS {chosen} GR OVC010", length: length)
    }
  }
}
