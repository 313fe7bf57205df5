// What's read from a report, and what's listed as missing or unread.
import server/scenarios
import ./client { cold_day, cold_day_caption, file, with_server }

with scenarios

test "a hurricane has a wind" {
  with_server(() => {
    hurricane = "KMIA 281200Z 27085GP99KT 1/4SM +RA OVC004 25/25 A2790"
    reply = file(hurricane)
    expect reply.caption
      == "Gusts to 115+ mph, west wind at 98 mph, heavy rain, visibility 1/4 mile, 77°F, overcast"
    expect reply.missing == [] and reply.unread == []
    expect file(hurricane, length: 14).caption == "Gusts 115+ mph"

    _ = file("KORD 281100Z 27020MPS")
    expect file("KORD 281200Z 270P49MPS").caption == "West wind at 111+ mph"
    expect file("KORD 281200Z 270P49MPS", units: "metric").caption == "West wind at 180+ km/h"
  })
}

test "routine groups for pilots don't make the weather missing" {
  with_server(() => {
    _ = file("KORD 281100Z 16010KT 3000 FZRA BKN030 M01/M02 Q1013 RF00.4/000.4")
    reply = file("KORD 281200Z 16010KT 3000 BKN030 M01/M02 Q1013 WS ALL RWY W09/S5 RF00.0/000.4")
    expect reply.caption.contains("freezing rain has ended")
    expect reply.missing == [] and reply.unread == []
  })
}

// Where the observation ends.

test "another station's storm isn't shown, even if no \"=\" comes before its report" {
  with_server(() => {
    reply = file("KORD 010851Z CLR 22/10 A2992\nKJFK 010851Z +TSRA OVC008")
    expect reply.caption == "72°F, clear skies"
    expect reply.unread == ["KJFK", "010851Z", "+TSRA", "OVC008"]
  })
}

test "a forecast whose mark is garbled or unknown isn't captioned as happening" {
  with_server(() => {
    observed = "26012KT 9999 SCT025 12/06 Q1015"
    caption = "54°F, partly cloudy, west wind at 14 mph, visibility 6+ miles"
    military = file("EGXC 281200Z {observed} WHT 27015G25KT 4000 TSRA BKN010CB")
    expect military.caption == caption
    expect military.missing == ["weather"]
    expect military.unread == ["WHT", "27015G25KT", "4000", "TSRA", "BKN010CB"]

    expect file("EGLL 281200Z {observed} TEMP0 3000 TSRA BKN010CB").caption == caption
    expect file("EGKK 281200Z {observed} TSRA").caption == "Thunderstorms, rain, {caption}"
  })
}

test "remarks that have lost their RMK don't spoil the sky" {
  with_server(() => {
    reply = file("KORD 281200Z 18010KT 10SM BKN040CB 30/20 A2990 AO2 SLP120")
    expect reply.caption == "86°F, mostly cloudy, south wind at 12 mph, visibility 10 miles"
    expect reply.missing == ["weather"]
    expect reply.unread == ["AO2", "SLP120"]
  })
}

// Pieces of groups.

// A report's body, and the caption, the missing readings and the unread groups that it gives.
type Decoded = (Text, Text, List<Text>, List<Text>)

test "four figures where the wind belongs aren't a visibility" {
  with_server(() => {
    all: List<Text> = ["wind", "visibility", "weather", "sky", "temperature"]
    cases: List<Decoded> = [
      ("0000", "No readings available", all, ["0000"]),
      ("AUTO 0900", "No readings available", all, ["0900"]),
      (
        "0000 0KT 10SM CLR 10/05 A3000",
        "50°F, clear skies, visibility 10 miles",
        ["wind", "weather"],
        ["0000", "0KT"],
      ),
    ]
    (body, caption, missing, unread) = each(cases)
    _ = file("KFAT 010750Z 00000KT 10SM CLR 10/05 A3000")
    reply = file("KFAT 010850Z {body}")
    expect (reply.caption, reply.missing, reply.unread) == (caption, missing, unread)

    expect file("EGLL 010850Z /////KT 0800 FG VV001 10/10 Q1013").caption
      == "Fog, 50°F, visibility 1/2 mile, sky obscured"
    expect file("EGKK 010850Z 9999 NSC 10/05 Q1013").caption
      == "50°F, no low clouds, visibility 6+ miles"
  })
}

test "what follows a stray space in a group isn't a reading, unless it's a warning" {
  with_server(() => {
    cases: List<Decoded> = [
      (cold_day("FZ RA"), cold_day_caption, ["weather"], ["FZ", "RA"]),
      (cold_day("FZ RA BR"), cold_day_caption, ["weather"], ["FZ", "RA", "BR"]),
      (cold_day("+ TSRA"), "Thunderstorms, rain, {cold_day_caption}", [], ["+"]),
      (
        cold_day(visibility: "1 0SM"),
        "30°F, overcast, east wind at 12 mph",
        ["visibility", "weather"],
        ["1", "0SM"],
      ),
      (
        cold_day(visibility: "1 1/2SM"),
        "30°F, visibility 1 1/2 miles, overcast, east wind at 12 mph",
        [],
        [],
      ),
    ]
    (body, caption, missing, unread) = each(cases)
    reply = file("KERI 010850Z {body}")
    expect (reply.caption, reply.missing, reply.unread) == (caption, missing, unread)
  })
}
