// What the scenes share. A scene runs the real main on a simulated network, disk and clock. The
// clock starts just after 09:00 UTC on 2027-03-01, so a report for 010850Z is 10 minutes old, and
// one for 281200Z is yesterday's.
import json { Json }
import server/scenarios { power_loss, start, write_bytes }
import ../main

pub const fine = "18010KT 10SM SCT040 25/18 A2990"
pub const fine_caption = "77°F, partly cloudy, south wind at 12 mph, visibility 10 miles"
pub const storm = "27020KT 2SM +TSRA BKN020CB 21/19 A2992"
pub const gusty_storm: Text = storm.replace("KT", "G35KT")

// This is written from README.md, and not shared with the server, so that a slip there shows.
pub data Reply is Json {
  station: Text,
  status: Text,
  observed: Text,
  caption: Text,
  omitted: List<Text>,
  missing: List<Text>,
  unread: List<Text>,
}

pub fn with_server(scene: fn()) {
  scenarios.run(main.main, settings: ["--listen", "127.0.0.1:8090"], scene)
}

// Cuts the power, and starts the server again. Connections from before can't be used after this.
pub fn restart() {
  power_loss()
  start([])
}

// Sends a line on the named connection, which stays open. The reply is empty if there wasn't one.
pub fn send(line: Str, on: Str = "a") -> Text {
  write_bytes(on, "{line}\n", 10s).bytes().utf8_lossy().trim_end()
}

// Sends a line that should be refused, and returns the reason.
pub fn error_for(line: Str) -> Text { json.parse(send(line)).at("error").text() }

pub fn request(report: Str, name: Str = "", units: Str = "us", length: Int = 200) -> Text {
  json.object()
    .put("report", report)
    .put("name", name)
    .put("units", units)
    .put("length", length)
    .finish()
}

// The request with one more field, whose value is given as JSON.
pub fn with_field(line: Str, name: Str, value: Str) -> Text {
  "{line.trim_suffix("}")},\"{name}\":{value}}"
}

// Sends a report that should be accepted.
pub fn file(
  report: Str,
  name: Str = "",
  units: Str = "us",
  length: Int = 200,
  temperature_first: Bool? = none,
  on: Str = "a",
) -> Reply {
  line = with_temperature_first(request(report, name, units, length), temperature_first)
  json.decode_strict<Reply>(send(line, on))
}

fn with_temperature_first(line: Str, choice: Bool?) -> Text {
  if choice is some(value) { with_field(line, "temperature_first", "{value}") } else { line }
}
