// What `temperature_first` does to a report's caption, and to a roundup.
import server/scenarios
import ./client {
  chicago, file, fine, gusty_storm, madison, milwaukee, rockford, round_up, with_region,
  with_server,
}

with scenarios

const bitter = "KDEN 010850Z 33022G34KT 10SM CLR M17/M24 A2990"

test "the temperature goes first, for just the request that asks" {
  with_server(() => {
    expect file(bitter, "Denver", length: 25, temperature_first: true).caption
      == "Denver: 1°F, gusts 39 mph"
    reply = file(bitter, "Denver", length: 24, temperature_first: true)
    expect reply.caption == "Denver: 1°F, wind 25 mph"
    expect reply.omitted == ["gusts", "sky", "visibility"]

    usual = "Denver: Gusts to 39 mph"
    expect file(bitter, "Denver", length: 24).caption == usual
    expect file(bitter, "Denver", length: 24, temperature_first: false).caption == usual
  })
}

test "the name gives way to a temperature that goes first" {
  with_server(() => {
    expect file(bitter, "Denver", length: 11, temperature_first: true).caption == "Denver: 1°F"
    expect file(bitter, "Denver", length: 10, temperature_first: true).caption == "1°F, clear"
    reply = file(bitter, "Denver", length: 2, temperature_first: true)
    expect reply.caption == ""
    expect reply.omitted == ["temperature", "gusts", "wind", "sky", "visibility"]
  })
}

test "the temperature is written before a storm, and never in place of it" {
  with_server(() => {
    stormy = "KORD 010850Z {gusty_storm}"
    for (length, caption) in [
      (
        400,
        "Chicago: 70°F, thunderstorms, gusts to 40 mph, heavy rain, west wind at 23 mph, visibility 2 miles, mostly cloudy",
      ),
      (22, "Chicago: 70°F, thunder"),
      (21, "Chicago: T-storms"),
      (16, "Chicago: Thunder"),
      (13, "70°F, thunder"),
      (12, "T-storms"),
      (6, ""),
    ] {
      expect file(stormy, "Chicago", length: length, temperature_first: true).caption == caption
    }
  })
}

test "a change follows a temperature that goes first, if its own rank finds it room" {
  with_server(() => {
    _ = file("KPIA 010750Z {fine}", "Peoria", length: 400, temperature_first: true)
    wet = "KPIA 010850Z 18010KT 10SM +RA OVC040 21/18 A2990"
    for (length, caption) in [
      (
        400,
        "Peoria: 70°F, down 7° in an hour, heavy rain starting, overcast, south wind at 12 mph, visibility 10 miles",
      ),
      (33, "Peoria: 70°F, down 7°, heavy rain"),
      (24, "Peoria: 70°F, heavy rain"),
    ] {
      expect file(wet, "Peoria", length: length, temperature_first: true).caption == caption
    }
  })
}

test "a station with no temperature has none to put first" {
  with_server(() => {
    report = "KGYY 010850Z 18010KT 10SM -RA OVC040 ///// A2990"
    reply = file(report, "Gary", length: 400, temperature_first: true)
    expect reply.caption == "Gary: Light rain, overcast, south wind at 12 mph, visibility 10 miles"
    expect reply.missing == ["temperature"]
  })
}

test "a roundup offers room to every temperature that goes first, and then goes on in turns" {
  with_region(() => {
    _ = file(bitter, on: "feed")
    towns = ["KDEN Denver", madison, rockford]
    for (length, caption) in [
      (44, "Denver: 1°F | Madison: 23°F | Rockford: 77°F"),
      (56, "Denver: 1°F | Madison: 23°F, heavy snow | Rockford: 77°F"),
      (70, "Denver: 1°F, gusts 39 mph | Madison: 23°F, heavy snow | Rockford: 77°F"),
      (43, "Denver: 1°F | Madison: 23°F, heavy snow"),
    ] {
      expect round_up(towns, length, temperature_first: true).caption == caption
    }

    expect round_up(towns, 43, temperature_first: true).statuses() == ["shown", "shown", "no_room"]

    expect round_up([madison], 19).caption == "Madison: Heavy snow"
    expect round_up([madison], 19, temperature_first: false).caption == "Madison: Heavy snow"
  })
}

test "no station's warning is dropped for a temperature that goes first" {
  with_region(() => {
    towns = [rockford, milwaukee, chicago]
    for (length, caption) in [
      (67, "Rockford: 77°F | Milwaukee: 30°F, icy rain | Chicago: 70°F, thunder"),
      (55, "Rockford: 77°F | Milwaukee: Icy rain | Chicago: Thunder"),
      (44, "Milwaukee: 30°F, icy rain | Chicago: Thunder"),
      (38, "Milwaukee: Icy rain | Chicago: Thunder"),
      (37, "Chicago: Thunderstorms"),
      (15, ""),
    ] {
      expect round_up(towns, length, temperature_first: true).caption == caption
    }
  })
}
