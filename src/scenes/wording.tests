// Which facts a caption has, and in which words.
import server/scenarios
import ./client { cold_day, cold_day_caption, file, round_up, with_server }

with scenarios

test "a British report is worded in Celsius, mph and miles" {
  with_server(() => {
    report = "EGLL 010850Z 24018G30KT 9999 -SHRA SCT020 BKN035 11/07 Q0998 NOSIG"
    reply = file(report, "London", "uk")
    expect reply.caption
      == "London: Light showers, gusts to 35 mph, 11°C, southwest wind at 21 mph, mostly cloudy, visibility 6+ miles"
    expect reply.omitted == [] and reply.missing == [] and reply.unread == []
  })
}

test "extreme heat or bitter cold outranks rain or snow" {
  with_server(() => {
    expect file("KPHX 010850Z RA 35/20", length: 5).caption == "95°F"
    expect file("KTUS 010850Z RA 34/20", length: 5).caption == "Rain"
    expect file("CYWG 010850Z SN M18/M20", units: "metric", length: 5).caption == "-18°C"
    expect file("CYQR 010850Z SN M17/M20", units: "metric", length: 5).caption == "Snow"
  })
}

test "showers of an unknown kind are left out rather than called rain" {
  with_server(() => {
    cold = "KBUF 010850Z 27008KT 10SM VCSH BKN025 M12/M17 A3010"
    expect file(cold, "Buffalo", length: 29).caption == "Buffalo: 10°F, showers nearby"
    for (length, caption) in [(28, "Buffalo: 10°F, mostly cloudy"), (26, "Buffalo: 10°F, cloudy")] {
      reply = file(cold, "Buffalo", length: length)
      expect reply.caption == caption
      expect reply.omitted == ["rain", "wind", "visibility"]
      expect round_up(["KBUF Buffalo"], length).caption == caption
    }

    expect file("KROC 010850Z 27008KT 10SM -SHRA BKN025 12/07 A3010", length: 10).caption
      == "Rain, 54°F"
  })
}

test "milder freezing weather doesn't hide the worse" {
  with_server(() => {
    for (station, weather, words) in [
      ("KERI", "-FZRA +FZDZ", "Heavy freezing drizzle"),
      ("KBUF", "-FZRA FZDZ", "Light freezing rain"),
      ("KROC", "FZRA +FZDZ", "Freezing rain"),
    ] {
      expect file("{station} 010850Z {cold_day(weather)}").caption == "{words}, {cold_day_caption}"
    }

    caption = "Light freezing drizzle starting, {cold_day_caption}"
    _ = file("KSYR 010750Z {cold_day()}")
    expect file("KSYR 010850Z {cold_day("VCFZRA -FZDZ")}").caption == caption
    expect round_up(["KSYR"], 200).caption == "KSYR: {caption}"
  })
}
