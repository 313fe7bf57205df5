// Runs the built server, for what a simulation can't show: real sockets, a real disk, the longest
// requests and many clients.
import exec
import json
import net
import settings
import tasks
import time
import server/listener

const max_line_size = 4_096

fn start_server(port: net.Port) -> exec.Child {
  program = Env.get("PROGRAM") else panic("PROGRAM isn't set")
  command = exec.any_program(program, ["--listen", "127.0.0.1:{port}"])
  :started(server) = exec.start(command, exec.Start { output: :pipe, error: :inherit })
    else panic("the server didn't start")
  if Exec.stream(server, :output)?.next() is none { panic("the server didn't start") }
  server
}

fn request(station: Str, observed: Moment, body: Str) -> Text {
  clock = time.time_of_day(observed)
  stamp = [time.date(observed).day, clock.hour, clock.minute].map(n => n.zero_pad(2)).join("")
  `{"name":"Erie","units":"us","length":30,"report":"` + "{station} {stamp}Z {body}" + `"}`
}

fn with_first(line: Str) -> Text { line.trim_suffix("}") + `,"temperature_first":true}` }

// Streams the requests on one connection, and checks each reply's status and caption.
fn check(port: net.Port, requests: [Text], status: Str, caption: Str) {
  socket = net.connect("127.0.0.1", port)
  var connection = listener.wrap_outgoing(socket.id(), 60s)
  for line in requests { connection.send("{line}\n") }
  for _ in requests {
    line = connection.read_line(1 << 16)
    reply = json.parse(line)
    if reply.at("status").text() != status or reply.at("caption").text() != caption {
      panic("unexpected reply: {line.utf8_lossy()}")
    }
  }
}

// A hundred clients at once, each with twenty stations of its own.
fn check_crowd(port: net.Port, observed: Moment, body: Str, status: Str, caption: Str) {
  _ = tasks.map_index(100, client => {
    stations = List.filled_by(20, i => "{Char(u8('A' + i))}{client.zero_pad(3)}")
    check(port, stations.map(station => request(station, observed, body)), status, caption)
  })
}

// Twenty stations with the longest names and reports, asked for by twenty clients at once.
fn check_largest_roundup(port: net.Port, now: Moment) {
  stations = List.filled_by(20, i => "ZZ{i.zero_pad(2)}")
  readings = "27025G45KT 1/4SM +FC +TSRAGRPLSNUP FZDZ BLSN SQ FG HZ FU VA DS OVC001 M10/M11"
  room = max_line_size - request("ZZ00", now, readings).size
  body = readings + " X".repeat(room / 2)
  for observed in [now - 1h, now] {
    check(
      port,
      stations.map(station => request(station, observed, body)),
      "new",
      "Tornado, T-storms, icy drizzle",
    )
  }

  check_whole_roundup(port, stations, room / 2, temperature_first: false)
  check_whole_roundup(port, stations, room / 2, temperature_first: true)
}

fn check_whole_roundup(port: net.Port, stations: [Text], unread: Int, temperature_first: Bool) {
  name = "N".repeat(if temperature_first { 171 } else { 172 })
  lead = if temperature_first { "14°F, tornado" } else { "Tornado" }
  listed =
    stations.map(station => json.object().text("station", station).text("name", name).finish())
  usual = json.object()
    .raw_list("stations", listed)
    .put("units", "us")
    .put("length", Int.max_value())
    .finish()
  line = if temperature_first { with_first(usual) } else { usual }
  _ = tasks.map_index(20, _ => {
    socket = net.connect("127.0.0.1", port)
    var connection = listener.wrap_outgoing(socket.id(), 60s)
    connection.send("{line}\n")
    reply = json.parse(connection.read_line(1 << 20))
    is_whole = reply.at("stations").items().all(entry => {
      entry.at("omitted").items().count() == 0 and entry.at("unread").items().count() == unread
    })

    if not is_whole or reply.at("caption").text().count("{name}: {lead}, ") != 20 {
      panic("unexpected roundup: {reply.at("caption").text()}")
    }
  })
}

fn main() {
  port = settings.port("PORT") else panic("PORT isn't set")
  now = Clock.now()
  first = start_server(port)
  check_crowd(port, now, "-FZRA M01/M02", "new", "Erie: Freezing rain, 30°F")

  // The longest requests, filled with weather and with groups that can't be read.
  room = max_line_size - request("KERI", now, "").size
  fillers = [
    ("KERI", "TS "),
    ("KERJ", "TS"),
    ("KERK", "TS X 1 "),
    ("KERL", "TS WS ALL RWY WS R34L W09/S5 RF00.4/012.6 "),
    ("KERM", "TS Q1013 WS +FC 22/10 "),
    ("KERO", "TS BL SN RA SN "),
    ("KERP", "TS = METAR COR "),
  ]
  for (station, filler) in fillers {
    body = filler.repeat(room / filler.size).pad_end(room)
    lines = [request(station, now - 1h, body), request(station, now, body)]
    check(port, lines, "new", "Erie: Thunderstorms")
  }

  // The most kinds of ice that fit, and the longest run of words before a second report's station.
  ice = "+FZDZ -FZ" + "RA".repeat((room - 9) / 2)
  check(port, [request("KERQ", now, ice)], "new", "Erie: Heavy freezing drizzle")
  marks = "TS " + "COR ".repeat((room - 15) / 4) + "KJFK 010000Z"
  check(port, [request("KERR", now, marks)], "new", "Erie: Thunderstorms")

  first_room = max_line_size - with_first(request("KERN", now, "22/10 ")).size
  longest = request("KERN", now, "22/10 " + "TS ".repeat(first_room / 3).pad_end(first_room))
  check(port, [with_first(longest)], "new", "Erie: 72°F, thunderstorms")

  check_largest_roundup(port, now)

  _ = exec.stop(first, :kill, 10s)
  second = start_server(port)
  check_crowd(port, now - 1h, "M01/M02 RMK AO1", "older", "Erie: Freezing rain, 30°F")
  if exec.stop(second, :term, 10s) is not :exited(0) { panic("the server didn't stop cleanly") }
}
