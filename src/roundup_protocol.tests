import ./helpers { body_of, moment, Picks }
import ./protocol
import ./refusal { Refusal }
import ./report

fn noon() -> Moment { moment("2027-01-06T12:00:00Z") }

fn state_with(reports: [Text]) -> State {
  var state = State()
  for text in reports {
    (station, sent) = report.parse(text, noon())
    _ = state.file(station, sent)
  }

  state
}

fn request_for(
  stations: [(Code, Name)],
  length: Length,
  units: Units = :us,
  temperature_first: Bool = false,
) -> Request {
  Request {
    stations: stations.map(((station, name)) => Listed { station, name }),
    units,
    length,
    temperature_first,
  }
}

test "each station has an entry with the first status that applies" {
  state = state_with([
    "KOLD 061029Z TS XX9",
    "KNIL 061150Z XX9",
    "KBIG 061150Z CLR 22/10 XX9",
    "KORD 061150Z 27010KT 22/10",
  ])
  stations: List<(Code, Name)> = [
    ("KNEW", ""),
    ("KOLD", ""),
    ("KNIL", ""),
    ("KBIG", "Big Bear City"),
    ("kOrd", " \u{a0}"),
  ]
  sent = reply(request_for(stations, 10), state, noon())
  expect sent.caption == "KORD: 72°F"
  expect sent.stations.map(entry => json.encode(entry)) == [
    `{"station":"KNEW","status":"unknown","observed":null,"omitted":[],"missing":[],"unread":[]}`,
    `{"station":"KOLD","status":"stale","observed":"2027-01-06T10:29:00.000Z","omitted":[],"missing":[],"unread":[]}`,
    `{"station":"KNIL","status":"no_readings","observed":"2027-01-06T11:50:00.000Z","omitted":[],"missing":["wind","visibility","weather","sky","temperature"],"unread":["XX9"]}`,
    `{"station":"KBIG","status":"no_room","observed":"2027-01-06T11:50:00.000Z","omitted":["temperature","sky"],"missing":["wind","visibility","weather"],"unread":["XX9"]}`,
    `{"station":"KORD","status":"shown","observed":"2027-01-06T11:50:00.000Z","omitted":["wind"],"missing":["visibility","sky"],"unread":[]}`,
  ]
}

test "a report is stale only once it's more than max_age old" {
  state = state_with(["KORD 061200Z TS"])
  usual = request_for([("KORD", " Chicago ")], 30)
  (request, limit) = each(
    (usual, 90m),
    (Request { ..usual, max_age: 1 }, 1m),
    (Request { ..usual, max_age: 1_440 }, 24h),
  )
  expect reply(request, state, noon() - 15m).caption == "Chicago: Thunderstorms"
  expect reply(request, state, noon() + limit).caption == "Chicago: Thunderstorms"
  expect reply(request, state, noon() + limit + 1ms).caption == ""
}

type Room = Int where 1 <= it <= 200

test "a roundup of one station is its own caption, wherever that has the name" (
  before: Picks,
  now: Picks,
  units: Units,
  length: Room,
) {
  temperature_first = each(false, true)
  state = state_with(["KORD 060950Z {body_of(before)}", "KORD 061150Z {body_of(now)}"])
  history = state.history("KORD") else panic("it was just filed")
  own = protocol.reply(
    protocol.Request { report: "", name: "Erie", units, length, temperature_first },
    "KORD",
    :new,
    history,
  )
  sent = reply(request_for([("KORD", "Erie")], length, units, temperature_first), state, noon())
  entry = sent.stations[0]
  expect (entry.observed, entry.missing, entry.unread) == (own.observed, own.missing, own.unread)
  if own.caption.contains("No ") or own.omitted.has(:no_readings) {
    expect (sent.caption, entry.status) == ("", :no_readings)
  } else if own.caption.starts_with("Erie: ") {
    expect (sent.caption, entry.omitted) == (own.caption, own.omitted)
  }
}

test "the rules hold of the roundup that goes on the air" (
  reports: [(Picks, Bool); 4],
  length: Room,
) {
  codes: List<Code> = ["KAAA", "KBBB", "KCCC", "KDDD"]
  state = state_with(List.filled_by(4, at => {
    "{codes[at]} 06{if reports[at].1 { "1150" } else { "1020" }}Z {body_of(reports[at].0)}"
  }))

  temperature_first = each(false, true)
  request = request_for(codes.map(code => (code, "")), length, :us, temperature_first)
  text = reply(request, state, noon()).caption
  expect text.char_count() <= length

  parts = text.split('|').map(part => part.trim().lower_ascii()).filter(part => part != "")
  expect parts.is_sorted()
  expect parts.all(part => codes.any(code => part.starts_with("{code.lower_ascii()}: ")))
  for at, (picks, is_fresh) in reports {
    body = if is_fresh { body_of(picks) } else { "" }
    part = parts.first_where(part => part.starts_with(codes[at].lower_ascii())) else ""
    if not is_fresh { expect part == "" }
    if part.contains("snow") { expect body.contains("SN") }
    if part.contains("°") {
      expect ["M25/M30", "05/01", "41/20"].any(group => body.contains(group))
      if temperature_first { expect part.cut(',').0.ends_with("°f") }
    }

    says_storm = part.contains("thunder") or part.contains("t-storms")
    says_ice = part.contains("freezing") or part.contains("icy")
    if says_storm { expect body.contains("TS") }
    if says_ice { expect body.contains("FZ") }
    if (body.contains("TS") and not says_storm) or (body.contains("FZ") and not says_ice) {
      expect not text.bytes.any(c => c.is_digit())
      expect not ["snow", "fog", "cloud", "clear", "calm"].any(
        word => text.lower_ascii().contains(word)
      )
    }
  }
}

test "a roundup with a repeated field is refused as a roundup" {
  line = `{"stations":[{"station":"KORD"}],"units":"us","length":5,"length":6}`
  expect is_request(line)
  expect parse_request(line) fails Refusal { error: :bad_request, .. }
}
