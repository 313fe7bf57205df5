// Roundups of several stations: what they show, and which reports they take in.
import json
import tasks
import server/scenarios { move_clock, set_disk_fault, write_bytes_until }
import ./client {
  chicago, error_for, file, fine, fine_caption, gusty_storm, madison, milwaukee, request, restart,
  rockford, round_up, roundup_request, send, with_region, with_server,
}

with scenarios

test "a roundup with room to spare has each station's whole caption" {
  with_region(() => {
    reply = round_up([rockford, chicago], 400)
    expect reply.caption
      == "Rockford: {fine_caption} | Chicago: Thunderstorms, gusts to 40 mph, heavy rain, 70°F, west wind at 23 mph, visibility 2 miles, mostly cloudy"
    expect reply.statuses() == ["shown", "shown"]
    for entry in reply.stations {
      expect entry.omitted == [] and entry.missing == [] and entry.unread == []
    }
  })
}

test "every station's warnings come before any station's routine facts" {
  with_region(() => {
    towns = [rockford, milwaukee, chicago]
    expect round_up(towns, 55).caption == "Rockford: 77°F | Milwaukee: Icy rain | Chicago: Thunder"

    both = round_up(towns, 38)
    expect both.caption == "Milwaukee: Icy rain | Chicago: Thunder"
    expect both.statuses() == ["no_room", "shown", "shown"]
    expect both.stations[0].omitted == ["temperature", "sky", "wind", "visibility"]

    one = round_up(towns, 37)
    expect one.caption == "Chicago: Thunderstorms"
    expect one.stations[1].omitted == ["freezing_rain", "temperature", "sky", "wind", "visibility"]

    neither = round_up(towns, 15)
    expect neither.caption == ""
    expect neither.statuses() == ["no_room", "no_room", "no_room"]
  })
}

test "routine facts go in turns" {
  with_region(() => {
    expect round_up([rockford, madison], 19).caption == "Madison: Heavy snow"
    expect round_up([rockford, madison], 36).caption == "Rockford: 77°F | Madison: Heavy snow"
    expect round_up([rockford, madison], 42).caption == "Rockford: 77°F | Madison: Heavy snow, 23°F"
    expect round_up([chicago, rockford], 33).caption == "Chicago: Thunder | Rockford: 77°F"
  })
}

test "names are shown as given, even if two are the same or one has a bar in it" {
  with_region(() => {
    expect round_up(["KRFD Portland", "KMKE Portland"], 35, "metric").caption
      == "Portland: 25°C | Portland: Icy rain"
    expect round_up(["KRFD A | B", "KMKE C"], 25, "metric").caption == "A | B: 25°C | C: Icy rain"
  })
}

// Stale and unknown stations.

test "a stale storm takes no room" {
  with_region(() => {
    _ = file("KDPA 010720Z {gusty_storm}", on: "feed")
    usual = round_up(["KDPA Wheaton", rockford], 16)
    expect usual.caption == "Rockford: 77°F"
    expect usual.statuses() == ["stale", "shown"]
    expect usual.stations[0].observed == "2027-03-01T07:20:00.000Z"

    patient = round_up(["KDPA Wheaton", rockford], 16, max_age: 120)
    expect patient.caption == "Wheaton: Thunder"
    expect patient.statuses() == ["shown", "no_room"]
  })
}

test "a station goes stale as the clock runs" {
  with_region(() => {
    move_clock(79m)
    expect round_up([chicago], 60).statuses() == ["shown"]
    move_clock(1m)
    expect round_up([chicago], 60).statuses() == ["stale"]
  })
}

test "asking about an unknown station doesn't file it" {
  with_region(() => {
    towns = ["KUGN", "KGYY Gary", "krfd"]
    reply = round_up(towns, 10)
    expect reply.caption == "KRFD: 77°F"
    expect reply.statuses() == ["unknown", "no_readings", "shown"]
    expect reply.stations.map(entry => entry.station) == ["KUGN", "KGYY", "KRFD"]
    expect reply.stations[1].missing == ["wind", "visibility", "weather", "sky", "temperature"]
    expect round_up(towns, 10) == reply
    expect file("KUGN 010850Z {fine}").status == "new"
  })
}

// Which reports a roundup takes in.

test "a roundup compares with a report that's stale itself, even after a restart or a late report" {
  with_region(() => {
    _ = file("KPIA 010700Z {fine}", on: "feed")
    _ = file("KPIA 010850Z /////KT 10SM -RA OVC040 XX9 24/18 A2990", on: "feed")
    reply = round_up(["KPIA Peoria"], 100)
    expect reply.caption == "Peoria: Light rain starting, 75°F, overcast, visibility 10 miles"
    expect reply.stations[0].missing == ["wind"]
    expect reply.stations[0].unread == ["XX9"]

    restart()
    expect round_up(["KPIA Peoria"], 100, on: "b") == reply
    expect file("KPIA 010630Z {gusty_storm}", on: "b").status == "older"
    expect round_up(["KPIA Peoria"], 100, on: "b") == reply
  })
}

test "a roundup takes in what was sent just before it on its connection, and nothing sent after" {
  with_server(() => {
    set_disk_fault(:slow(1s))
    asked = roundup_request([chicago], 16)
    (mild, stormy) = (request("KORD 010850Z 22/10"), request("KORD 010855Z {gusty_storm}"))
    lines = [asked, mild, asked, stormy, asked]
    replies = write_bytes_until("a", "{lines.join("\n")}\n", 20s, reply => {
      reply.bytes().count(byte => byte == '\n') == 5
    })

    captions =
      replies.bytes().utf8_lossy().lines().map(reply => json.parse(reply).at("caption").text())
    expect [captions[0], captions[2], captions[4]] == ["", "Chicago: 72°F", "Chicago: Thunder"]
  })
}

test "a roundup takes in a report that was answered as a repeat of one still being saved" {
  with_server(() => {
    set_disk_fault(:slow(2s))
    captions = simulate(only: [], () => tasks.map_index(3, i => {
      _ = file("KORD 010850Z {gusty_storm}", on: "feed-{i}")
      round_up([chicago], 16, on: "air-{i}").caption
    }))

    expect captions.all(caption => caption == "Chicago: Thunder")
  })
}

test "whatever fails, a roundup takes in a report that was answered" {
  with_server(() => {
    _ = file("KORD 010840Z 22/10")
    answer = simulate(() => send(request("KORD 010850Z {gusty_storm}")))
    caption = round_up([chicago], 16, max_age: 1_440, on: "b").caption
    was_answered = answer.contains(`"status":"new"`)
    expect caption == "Chicago: Thunder" or (caption == "Chicago: 72°F" and not was_answered)
  })
}

test "a roundup is answered while the disk is full, and shows nothing that wasn't saved" {
  with_region(() => {
    set_disk_fault(:full)
    expect error_for(request("KRFD 010855Z {gusty_storm}")) == "unavailable"
    expect round_up([rockford], 17).caption == "Rockford: 77°F"
  })
}
