import ./helpers { said_after }

test "weather that starts, changes or ends" {
  (before, now, caption) = each(
    ("", "-SN", "Light snow starting"),
    ("VCTS", "+TSRA", "Thunderstorms starting, heavy rain"),
    ("-RA", "-FZRA", "Changing to light freezing rain"),
    ("RA", "RASN", "Snow starting, rain"),
    ("DZ", "RA", "Rain"),
    ("UP", "SN", "Snow"),
    ("SN", "UP", "Precipitation"),
    ("", "VCSH", "Showers nearby"),
    ("-FZRA", "", "Freezing rain has ended"),
    ("SHGR", "", "Hail has ended"),
    ("PL", "", "Sleet has ended"),
    ("-SHSN", "", "Snow has ended"),
    ("DZ", "", "Rain has ended"),
    ("-SHRA", "", "Rain has ended"),
    ("SH", "", "Showers have ended"),
    ("UP", "", "Precipitation has ended"),
    ("IC HZ", "", ""),
    ("TSRA", "-RA", "Light rain, storms have passed"),
    ("TS", "VCTS", "Thunderstorms nearby"),
    ("FG", "2SM BR", "Fog has lifted, mist, visibility 2 miles"),
    ("VCSH", "", ""),
  )
  expected = if caption.is_empty() { "Overcast" } else { caption + ", overcast" }
  expect said_after("{before} OVC010", "{now} OVC010") == expected
}

test "a report that may have left out its weather neither ends nor starts any" {
  doubtful = each(
    "",
    "27010KT 10SM",
    "// OVC010",
    "+TSRX OVC010",
    "OVC010 RMK AO2 TSNO",
    "OVC010 RMK PWINO",
    "OVC010 RMK FZRANO",
    "OVC010 RMK AO1",
    "3SM //// OVC010",
    "3SM /// OVC010 10/05",
    "OVC010 RMKS TSNO",
    "OVC010 NOSIG TSNO",
    "OVC010 RMK A01",
    "OVC010 RMK AO1A",
    "OVC010 RMK AO2 PWINO$",
    "OVC010 RMK PCPN MISG",
    "OVC010 RMK TS/LTNG TEMPO UNAVBL",
  )
  after = said_after("TSRA OVC010", doubtful).lower_ascii()
  expect not after.contains("passed") and not after.contains("ended")
  expect said_after(doubtful, "TSRA OVC010") == "Thunderstorms, rain, overcast"
}

test "other remarks and missing readings don't keep weather from ending" {
  complete = each("/////KT ////SM OVC010 /////", "OVC010 RMK AO2 SLP013 P0001 $", "OVC010 RMKS A02")
  expect said_after("TS OVC010", complete) == "Storms have passed, overcast"
}

test "weather isn't said to have changed to another kind while the first may still be falling" {
  doubtful = each("SN FZRX OVC010", "SN OVC010 RMK FZRANO", "SN")
  expect said_after("FZRA OVC010", doubtful).starts_with("Snow starting")
}

test "fog hasn't lifted just because the visibility sensor has failed" {
  expect said_after("1/4SM FG VV001", "////SM VV001") == "Sky obscured"
}

test "fog has lifted only when one can see a kilometer" {
  (visibility, has_lifted) = each(
    ("", false),
    ("////SM", false),
    ("0000", false),
    ("0950", false),
    ("1/2SM", false),
    ("M1SM", false),
    ("1000", true),
    ("5/8SM", true),
    ("P6SM", true),
    ("CAVOK", true),
  )
  before = "/////KT 0200 {each("FG", "FZFG", "BCFG")} OVC001"
  caption = said_after(before, "/////KT {visibility} {each("", "BR", "+SN")} OVC001").lower_ascii()
  expect caption.contains("fog has lifted") == has_lifted
}

test "freezing rain hasn't changed to snow while something unidentified still falls" {
  expect said_after("FZRA OVC010", "SN UP OVC010") == "Snow starting, precipitation, overcast"
}

const falling = ["RA", "-DZ", "SHRA", "SN", "SG", "PL", "GR", "GS", "FZRA", "FZDZ", "FZUP", "UP"]

test "nothing is said to be over if it's still reported, or may be what's unidentified" {
  for earlier in falling {
    for still in [earlier, "UP"] {
      for other in falling {
        caption = said_after("{earlier} OVC010", "{other} {still} OVC010").lower_ascii()
        expect not caption.contains("changing") and not caption.contains("ended")
      }
    }
  }
}

// From the lowest to the highest, and none is under a kilometer.
const rising = ["1000", "3/4SM", "1SM", "1650", "1 1/2SM", "5000", "6SM", "P6SM", "9999", "10SM"]

test "fog has lifted just when the visibility is no lower than before, and the sky isn't hidden" {
  (fog, sky) = (each("FG", "FZFG", "MIFG"), each("CLR", "OVC001", "VV002", "FEW001 VV///"))
  for was, earlier in rising {
    for at, visibility in rising {
      caption = said_after("00000KT {earlier} {fog} 08/08", "00000KT {visibility} BR {sky} 08/08")
      expect caption.lower_ascii().contains("lifted") == (at >= was and not sky.contains("VV"))
    }
  }
}

test "other weather still ends when the fog can't be said to have lifted" {
  expect said_after("2SM FZFG -RA OVC001", "1 1/2SM OVC001")
    == "Rain has ended, visibility 1 1/2 miles, overcast"
}

test "what's nearby is never starting or changed to, and leaves that to what's at the station" {
  (before, sign) = (each("", "RA", "SN", "FZRA", "VCTS"), each("-", "", "+", "VC"))
  codes = falling[..] + ["TS", "TSRA", "SH", "SHSN", "IC"]
  for near in codes {
    for other in codes {
      for now in ["VC{near} {sign}{other}", "{sign}{other} VC{near}"] {
        phrases = said_after("{before} OVC010", "{now} OVC010").lower_ascii().split(',').list()
        news = phrases.filter(phrase => phrase.contains("starting") or phrase.contains("changing"))
        expect not news.any(phrase => phrase.contains("nearby"))
      }
    }
  }

  expect said_after("OVC010", "VCSN -SG -DZ OVC010")
    == "Light drizzle starting, snow nearby, overcast"
}

test "only storms, fog and what falls have an ending" {
  kind = each(Kind.all)
  expect (ending_of(kind) is not none)
    == (is_falling(kind) or kind is :thunderstorm | :fog | :freezing_fog | :patchy_fog)
}
