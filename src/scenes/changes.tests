// What's said to have changed, started or ended since a station's previous report.
import server/scenarios
import ./client {
  cold_day, cold_day_caption, file, fine, fine_caption, gusty_storm, round_up, storm, with_server,
}

with scenarios

test "each station is compared with its own previous report, if that's recent" {
  with_server(() => {
    expect file("KORD 010351Z 20/05").caption == "68°F"
    expect file("KJFK 010651Z 30/05").caption == "86°F"
    expect file("KORD 010751Z 10/05").caption == "50°F"
    expect file("KORD 010851Z 05/05").caption == "41°F, down 9° in an hour"

    // Neither a repeat nor a correction is compared with the report that it stands for.
    expect file("KORD 010851Z 05/05").caption == "41°F, down 9° in an hour"
    expect file("KORD 010851Z COR 15/05").caption == "59°F, up 9° in an hour"
  })
}

test "a storm isn't said to have passed because a report dated just after it was sent early" {
  with_server(() => {
    _ = file("KORD 281200Z {fine}")
    for clock in ["1155", "1145"] {
      reply = file("KORD 28{clock}Z {gusty_storm}")
      expect (reply.status, reply.caption) == ("older", fine_caption)
    }

    earlier = file("KORD 281144Z {gusty_storm}")
    expect earlier.status == "older"
    expect earlier.caption.contains("storms have passed")

    _ = file("KJFK 281155Z {gusty_storm}")
    expect file("KJFK 281200Z {fine}").caption.contains("storms have passed")
  })
}

test "only one ending is said" {
  with_server(() => {
    _ = file("KORD 010750Z 00000KT 1/4SM TSRA FG OVC002 20/20 A2990")
    reply = file("KORD 010850Z 00000KT 10SM OVC020 20/18 A2990")
    expect reply.caption
      == "68°F, storms have passed, overcast, calm winds, visibility improving to 10 miles"
    expect reply.omitted == []
  })
}

test "a later NIL replaces a storm, and the report after it has nothing to be compared with" {
  with_server(() => {
    _ = file("KORD 010650Z {storm}")
    nil = file("KORD 010750Z NIL")
    expect (nil.status, nil.caption) == ("new", "No readings available")
    expect file("KORD 010850Z {fine}").caption == fine_caption
  })
}

// The storm's readings, with the thunder gone and this weather in its place.
fn after_storm(weather: Str) -> Text { "27020KT 5SM {weather} BKN020CB 21/19 A2980" }

test "storms aren't said to have ended beside a tornado or a funnel cloud" {
  with_server(() => {
    for station in ["KICT", "KIAB", "KAAO", "KBEC"] { _ = file("{station} 010750Z {storm}") }

    rest = "70°F, west wind at 23 mph, mostly cloudy, visibility improving to 5 miles"
    for (station, group, words) in [
      ("KICT", "+FC", "Tornado"),
      ("KIAB", "FC", "Funnel cloud"),
      ("KAAO", "VCFC", "Funnel cloud nearby"),
    ] {
      reply = file("{station} 010850Z {after_storm(group)}", "Wichita")
      expect reply.caption == "Wichita: {words}, {rest}"
      expect reply.omitted == []
    }

    short = file("KICT 010850Z {after_storm("+FC")}", "Wichita", length: 36)
    expect short.caption == "Wichita: Tornado, 70°F, wind 23 mph"
    expect short.omitted == ["sky", "visibility"]
    expect round_up(["KICT Wichita"], 36).caption == "Wichita: Tornado, 70°F, wind 23 mph"
    expect file("KBEC 010850Z {after_storm("")}", "Wichita", length: 36).caption
      == "Wichita: 70°F, storms ended, cloudy"
  })
}

test "weather may be changing to another kind beside a tornado" {
  with_server(() => {
    _ = file("KICT 010750Z -RA OVC010")
    expect file("KICT 010850Z +FC GR OVC010").caption == "Tornado, changing to hail, overcast"
  })
}

test "fog isn't said to have lifted as it thickens" {
  with_server(() => {
    (earlier, newest, caption) = each(
      (
        "00000KT 10SM MIFG CLR 08/08 A3010",
        "00000KT 3/4SM BR VV002 08/08 A3010",
        "46°F, visibility down to 3/4 mile, mist, sky obscured, calm winds",
      ),
      (
        "00000KT 9999 BCFG NSC 08/08 Q1010",
        "00000KT 1000 BR NSC 08/08 Q1010",
        "46°F, visibility down to 1/2 mile, mist, no low clouds, calm winds",
      ),
      (
        "00000KT 1/4SM FG VV001 08/08 A3010",
        "00000KT 3SM BR BKN005 08/08 A3010",
        "46°F, fog has lifted, visibility improving to 3 miles, mist, mostly cloudy, calm winds",
      ),
    )
    _ = file("KFAT 010750Z {earlier}")
    reply = file("KFAT 010850Z {newest}")
    expect reply.caption == caption
    expect reply.omitted == []
    expect round_up(["KFAT"], 200).caption == "KFAT: {caption}"
  })
}

test "snow that's only nearby isn't starting" {
  with_server(() => {
    for (station, earlier) in [("KERI", cold_day()), ("KBUF", cold_day("-RA"))] {
      _ = file("{station} 010750Z {earlier}")
      expect file("{station} 010850Z {cold_day("VCSN -SG")}").caption
        == "Snow nearby, {cold_day_caption}"
    }

    expect round_up(["KERI"], 200).caption == "KERI: Snow nearby, {cold_day_caption}"
  })
}
