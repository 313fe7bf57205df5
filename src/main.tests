// These tests run the real main on a simulated network, disk and clock. The clock starts just after
// 09:00 UTC on 2027-03-01.
import json
import tasks
import server/scenarios {
  move_clock, power_loss, set_disk_fault, start, wait, write_bytes, write_bytes_until,
}

with scenarios

fn with_server(scenario: fn()) {
  scenarios.run(main, settings: ["--listen", "127.0.0.1:8090"], scenario)
}

// Sends a line on the named connection, which stays open. The reply is empty if there wasn't one.
fn send(connection: Str, line: Str) -> Text {
  write_bytes(connection, "{line}\n", 10s).bytes().utf8_lossy().trim_end()
}

fn request(report: Str, name: Str = "", units: Str = "us", length: Int = 80) -> Text {
  json.object()
    .put("report", report)
    .put("name", name)
    .put("units", units)
    .put("length", length)
    .finish()
}

fn file(connection: Str, report: Str) -> Text { send(connection, request(report)) }

fn field(reply: Str, name: Str) -> Text { json.parse(reply).at(name).text() }

test "a bad request is refused, and the stream goes on" {
  with_server(() => {
    expect field(send("a", `{"report":`), "error") == "bad_request"
    expect field(send("a", `{"reprot":"KORD 010851Z"}`), "error") == "bad_request"
    expect field(file("a", "KORD"), "error") == "bad_report"
    expect field(file("a", "KORD 011851Z"), "error") == "future"
    expect field(send("a", "\r\n{request("KORD 010851Z")}\r"), "observed")
      == "2027-03-01T08:51:00.000Z"
  })
}

test "a line that isn't JSON, or is too long, closes the connection" {
  with_server(() => {
    (line, error) = each(("HELLO", "not_json"), ("x".repeat(4_097), "too_long"))
    reply = write_bytes("stranger", "{line}\n{request("KORD 010851Z")}\n", 1s)
    expect field(reply.bytes().utf8_lossy(), "error") == error
    expect reply.is_closed()
    expect field(file("a", "KORD 010751Z"), "observed") == "2027-03-01T07:51:00.000Z"
  })
}

test "a connection stays open from one hour's reports to the next" {
  with_server(() => {
    _ = file("a", "KORD 010851Z")
    wait(2h, jumps: 10)
    expect not write_bytes("a", "", 1s).is_closed()
  })
}

test "a request with a bad name, units or length is refused, and its report isn't kept" {
  with_server(() => {
    report = "KORD 010851Z 22/10"
    for line in [
      request(report, name: "two\nlines"),
      request(report, units: "kelvin"),
      request(report, length: 0),
      `{"report":"KORD 010851Z 22/10","units":"us"}`,
    ] {
      expect field(send("a", line), "error") == "bad_request"
    }

    expect field(send("a", request(report, length: Int.max_value())), "status") == "new"
  })
}

const fine = "18010KT 10SM SCT040 25/18 A2990"
const storm = "27020G35KT 2SM +TSRA BKN020CB 21/19 A2992"

// Each town is a station's code and then its name, if it has one.
fn roundup_request(towns: [Str], length: Int, max_age: Int? = none) -> Text {
  stations = towns.map(town => {
    (station, name) = town.cut(' ')
    listed = json.object().text("station", station)
    if name is some(given) { listed.text("name", given).finish() } else { listed.finish() }
  })

  asked = json.object().raw_list("stations", stations).put("units", "us").put("length", length)
  if max_age is some(minutes) { asked.put("max_age", minutes).finish() } else { asked.finish() }
}

fn round_up(towns: [Str], length: Int, max_age: Int? = none) -> Text {
  send("a", roundup_request(towns, length, max_age))
}

// One field of each station's entry, as JSON.
fn column(reply: Str, name: Str) -> List<Text> {
  json.parse(reply).at("stations").items().map(entry => entry.at(name).json())
}

fn statuses(reply: Str) -> Text { column(reply, "status").join(" ").replace(`"`, "") }

const rockford = "KRFD Rockford"
const chicago = "KORD Chicago"
const milwaukee = "KMKE Milwaukee"
const madison = "KMSN Madison"

// These reports are 10 minutes old.
fn with_region(scenario: fn()) {
  with_server(() => {
    _ = file("feed", "KRFD 010850Z {fine}")
    _ = file("feed", "KORD 010850Z {storm}")
    _ = file("feed", "KMKE 010850Z 04008KT 5SM FZRA OVC010 M01/M02 A2985")
    _ = file("feed", "KMSN 010850Z 00000KT 5SM +SN OVC010 M05/M06 A2990")
    _ = file("feed", "KGYY 010850Z NIL")
    scenario()
  })
}

test "a bad roundup is refused, and the stream goes on" {
  with_region(() => {
    codes = List.filled_by(21, at => "K{at.zero_pad(3)}")
    good = roundup_request([chicago], 60)
    with_field = [
      `"report":"KUGN 010850Z TS"`,
      `"name":"Region"`,
      `"max_age":null`,
      `"max_age":1.5`,
      `"max_age":"90"`,
      `"stations":[]`,
    ]
    for line in with_field.map(extra => "{good.trim_suffix("}")},{extra}}") + [
      roundup_request([], 60),
      roundup_request(codes.map(code => code[..]), 60),
      roundup_request(["KORD", rockford, "kord"], 60),
      roundup_request(["ORD"], 60),
      roundup_request(["1ORD"], 60),
      roundup_request(["KORD two\nlines"], 60),
      roundup_request([chicago], 0),
      roundup_request([chicago], 60, max_age: 0),
      roundup_request([chicago], 60, max_age: 1_441),
      `{"report":"KUGN 010850Z TS","units":"us","length":60,"max_age":90}`,
      `{"stations":[{"station":"KORD","nmae":"Chicago"}],"units":"us","length":60}`,
      `{"stations":[{"name":"Chicago"}],"units":"us","length":60}`,
      `{"stations":["KORD"],"units":"us","length":60}`,
      `{"stations":null,"units":"us","length":60}`,
      `{"stations":[{"station":"KORD"}],"length":60}`,
      `{"stations":[{"station":"KORD"}]`,
    ] {
      expect field(send("a", line), "error") == "bad_request"
    }

    expect statuses(round_up(["KUGN", chicago], Int.max_value(), max_age: 1_440)) == "unknown shown"
    expect column(round_up(codes[..20].map(code => code[..]), 1, max_age: 1), "status").size == 20
  })
}

// The request with a `temperature_first`, whose value is given as JSON.
fn with_first(line: Str, value: Str = "true") -> Text {
  line.trim_suffix("}") + `,"temperature_first":` + value + "}"
}

const bitter = "KDEN 010850Z 33022G34KT 10SM CLR M17/M24 A2990"
const no_temperature = "KGYY 010850Z 18010KT 10SM -RA OVC040 ///// A2990"

fn ask_first(report: Str, name: Str, length: Int) -> Text {
  send("a", with_first(request(report, name, length: length)))
}

fn caption_first(report: Str, name: Str, length: Int) -> Text {
  field(ask_first(report, name, length), "caption")
}

test "the temperature goes first, for just the request that asks" {
  with_server(() => {
    expect caption_first(bitter, "Denver", 25) == "Denver: 1°F, gusts 39 mph"
    reply = ask_first(bitter, "Denver", 24)
    expect field(reply, "caption") == "Denver: 1°F, wind 25 mph"
    expect reply.contains(`"omitted":["gusts","sky","visibility"]`)

    usual = request(bitter, "Denver", length: 24)
    for line in [usual, with_first(usual, "false")] {
      expect field(send("a", line), "caption") == "Denver: Gusts to 39 mph"
    }
  })
}

test "the name gives way to a temperature that goes first" {
  with_server(() => {
    expect caption_first(bitter, "Denver", 11) == "Denver: 1°F"
    expect caption_first(bitter, "Denver", 10) == "1°F, clear"
    expect ask_first(bitter, "Denver", 2)
      .contains(`"caption":"","omitted":["temperature","gusts","wind","sky","visibility"]`)
  })
}

test "the temperature is written before a storm, and never in place of it" {
  with_server(() => {
    for (length, caption) in [
      (
        400,
        "Chicago: 70°F, thunderstorms, gusts to 40 mph, heavy rain, west wind at 23 mph, visibility 2 miles, mostly cloudy",
      ),
      (22, "Chicago: 70°F, thunder"),
      (21, "Chicago: T-storms"),
      (16, "Chicago: Thunder"),
      (13, "70°F, thunder"),
      (12, "T-storms"),
      (6, ""),
    ] {
      expect caption_first("KORD 010850Z {storm}", "Chicago", length) == caption
    }
  })
}

test "a change follows a temperature that goes first, if its own rank finds it room" {
  with_server(() => {
    _ = ask_first("KPIA 010750Z {fine}", "Peoria", 400)
    wet = "KPIA 010850Z 18010KT 10SM +RA OVC040 21/18 A2990"
    expect caption_first(wet, "Peoria", 400)
      == "Peoria: 70°F, down 7° in an hour, heavy rain starting, overcast, south wind at 12 mph, visibility 10 miles"
    expect caption_first(wet, "Peoria", 33) == "Peoria: 70°F, down 7°, heavy rain"
    expect caption_first(wet, "Peoria", 24) == "Peoria: 70°F, heavy rain"
  })
}

test "a station with no temperature has none to put first" {
  with_server(() => {
    reply = ask_first(no_temperature, "Gary", 400)
    expect field(reply, "caption")
      == "Gary: Light rain, overcast, south wind at 12 mph, visibility 10 miles"
    expect reply.contains(`"missing":["temperature"]`)
  })
}

test "a temperature_first that isn't true or false is refused, and its report isn't kept" {
  with_server(() => {
    line = request("KUGN 010850Z {fine}")
    for value in [`"yes"`, "1", "null", `"true"`] {
      for asked in [line, roundup_request([chicago], 60)] {
        expect field(send("a", with_first(asked, value)), "error") == "bad_request"
      }
    }

    expect field(send("a", line), "status") == "new"
  })
}

fn round_up_first(towns: [Str], length: Int) -> Text {
  send("a", with_first(roundup_request(towns, length)))
}

test "a roundup offers room to every temperature that goes first, and then goes on in turns" {
  with_region(() => {
    _ = file("feed", bitter)
    towns = ["KDEN Denver", madison, rockford]
    for (length, caption) in [
      (44, "Denver: 1°F | Madison: 23°F | Rockford: 77°F"),
      (56, "Denver: 1°F | Madison: 23°F, heavy snow | Rockford: 77°F"),
      (70, "Denver: 1°F, gusts 39 mph | Madison: 23°F, heavy snow | Rockford: 77°F"),
      (43, "Denver: 1°F | Madison: 23°F, heavy snow"),
    ] {
      expect field(round_up_first(towns, length), "caption") == caption
    }

    expect statuses(round_up_first(towns, 43)) == "shown shown no_room"

    usual = roundup_request([madison], 19)
    for line in [usual, with_first(usual, "false")] {
      expect field(send("a", line), "caption") == "Madison: Heavy snow"
    }
  })
}

test "no station's warning is dropped for a temperature that goes first" {
  with_region(() => {
    for (length, caption) in [
      (67, "Rockford: 77°F | Milwaukee: 30°F, icy rain | Chicago: 70°F, thunder"),
      (55, "Rockford: 77°F | Milwaukee: Icy rain | Chicago: Thunder"),
      (44, "Milwaukee: 30°F, icy rain | Chicago: Thunder"),
      (38, "Milwaukee: Icy rain | Chicago: Thunder"),
      (37, "Chicago: Thunderstorms"),
      (15, ""),
    ] {
      expect field(round_up_first([rockford, milwaukee, chicago], length), "caption") == caption
    }
  })
}
