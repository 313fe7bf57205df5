// What the scenes share. A scene runs the real main on a simulated network, disk and clock. The
// clock starts just after 09:00 UTC on 2027-03-01, so a report for 010850Z is 10 minutes old, and
// one for 281200Z is yesterday's.
import json { Json }
import server/scenarios { power_loss, start, write_bytes }
import ../main

pub const fine = "18010KT 10SM SCT040 25/18 A2990"
pub const fine_caption = "77°F, partly cloudy, south wind at 12 mph, visibility 10 miles"
pub const storm = "27020KT 2SM +TSRA BKN020CB 21/19 A2992"
pub const gusty_storm: Text = storm.replace("KT", "G35KT")

pub fn cold_day(weather: Str = "", visibility: Str = "3SM") -> Text {
  "09010KT {visibility} {weather} OVC004 M01/M02 A2990"
}

pub const cold_day_caption = "30°F, visibility 3 miles, overcast, east wind at 12 mph"

// The replies are written from README.md, and not shared with the server, so a slip there shows.
pub data Reply is Json {
  station: Text,
  status: Text,
  observed: Text,
  caption: Text,
  omitted: List<Text>,
  missing: List<Text>,
  unread: List<Text>,
}

pub data Roundup is Json { caption: Text, stations: List<Entry> }

pub data Entry is Json {
  station: Text,
  status: Text,
  observed: Text?,
  omitted: List<Text>,
  missing: List<Text>,
  unread: List<Text>,
}

pub fn Roundup.statuses(self) -> List<Text> { @stations.map(entry => entry.status) }

pub fn with_server(scene: fn()) {
  scenarios.run(main.main, settings: ["--listen", "127.0.0.1:8090"], scene)
}

pub const rockford = "KRFD Rockford"
pub const chicago = "KORD Chicago"
pub const milwaukee = "KMKE Milwaukee"
pub const madison = "KMSN Madison"

// A server that has a report for each of those towns, and a NIL for Gary.
pub fn with_region(scene: fn()) {
  with_server(() => {
    _ = file("KRFD 010850Z {fine}", on: "feed")
    _ = file("KORD 010850Z {gusty_storm}", on: "feed")
    _ = file("KMKE 010850Z 04008KT 5SM FZRA OVC010 M01/M02 A2985", on: "feed")
    _ = file("KMSN 010850Z 00000KT 5SM +SN OVC010 M05/M06 A2990", on: "feed")
    _ = file("KGYY 010850Z NIL", on: "feed")
    scene()
  })
}

// Cuts the power, and starts the server again. Connections from before can't be used after this.
pub fn restart() {
  power_loss()
  start([])
}

// Sends a line on the named connection, which stays open. The reply is empty if there wasn't one.
pub fn send(line: Str, on: Str = "a") -> Text {
  write_bytes(on, "{line}\n", 10s).bytes().utf8_lossy().trim_end()
}

// Sends a line that should be refused, and returns the reason.
pub fn error_for(line: Str) -> Text { json.parse(send(line)).at("error").text() }

pub fn request(report: Str, name: Str = "", units: Str = "us", length: Int = 200) -> Text {
  json.object()
    .put("report", report)
    .put("name", name)
    .put("units", units)
    .put("length", length)
    .finish()
}

// Each town is a station's code and then its name, if it has one.
pub fn roundup_request(towns: [Str], length: Int, units: Str = "us", max_age: Int? = none) -> Text {
  stations = towns.map(town => {
    (station, name) = town.cut(' ')
    listed = json.object().text("station", station)
    if name is some(given) { listed.text("name", given).finish() } else { listed.finish() }
  })

  asked = json.object().raw_list("stations", stations).put("units", units).put("length", length)
  if max_age is some(minutes) { asked.put("max_age", minutes).finish() } else { asked.finish() }
}

// The request with one more field, whose value is given as JSON.
pub fn with_field(line: Str, name: Str, value: Str) -> Text {
  "{line.trim_suffix("}")},\"{name}\":{value}}"
}

// Sends a report that should be accepted.
pub fn file(
  report: Str,
  name: Str = "",
  units: Str = "us",
  length: Int = 200,
  temperature_first: Bool? = none,
  on: Str = "a",
) -> Reply {
  line = with_temperature_first(request(report, name, units, length), temperature_first)
  json.decode_strict<Reply>(send(line, on))
}

// Asks for a roundup that should be given.
pub fn round_up(
  towns: [Str],
  length: Int,
  units: Str = "us",
  max_age: Int? = none,
  temperature_first: Bool? = none,
  on: Str = "a",
) -> Roundup {
  line = with_temperature_first(roundup_request(towns, length, units, max_age), temperature_first)
  json.decode_strict<Roundup>(send(line, on))
}

fn with_temperature_first(line: Str, choice: Bool?) -> Text {
  if choice is some(value) { with_field(line, "temperature_first", "{value}") } else { line }
}
