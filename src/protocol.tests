import ./helpers { body_of, moment, pick, temperatures, visibilities, winds, Picks }
import ./report

// The reply to the second report, which comes an hour after the first.
fn reply_after(
  before: Str,
  body: Str,
  name: Name,
  units: Units,
  length: Length,
  temperature_first: Bool = false,
) -> Reply {
  now = moment("2027-01-06T18:00:00Z")
  var history = History(report.parse("KORD 061651Z {before}", now).1)
  text = "KORD 061751Z {body}"
  (station, sent) = report.parse(text, now)
  status = history.file(sent)
  reply(Request { report: text, name, units, length, temperature_first }, station, status, history)
}

const fair = "18012KT 10SM BKN040 24/19 A2980"
const stormy = "27025G45KT 1 1/2SM R28L/2400FT +TSRA BKN008CB 17/16 A2992 XX9 RMK AO2 T01720161"

test "a whole report, at several lengths" {
  (length, caption) = each(
    (
      200,
      "Chicago: Thunderstorms, gusts to 52 mph, heavy rain, 63°F, down 12° in an hour, west wind increasing to 29 mph, visibility down to 1 1/2 miles, mostly cloudy",
    ),
    (60, "Chicago: T-storms, gusts 52 mph, heavy rain, 63°F, down 12°"),
    (30, "Chicago: Thunder, gusts 52 mph"),
    (22, "Chicago: Thunder, 63°F"),
    (13, "Thunder, 63°F"),
    (8, "T-storms"),
  )
  expect reply_after("{fair} RMK TSNO", stormy, "Chicago", :us, length).caption == caption
}

test "a reply says what was left out, missing and unread" {
  sent = reply_after(fair, "/////KT 2SM -FZRA XX9 OVC006 M01/M01", "Erie", :metric, 24)
  expect json.encode(sent)
    == `{"station":"KORD","status":"new","observed":"2027-01-06T17:51:00.000Z","caption":"Erie: Icy rain, -1°C","omitted":["temperature_change","visibility","sky"],"missing":["wind"],"unread":["XX9"]}`
}

// Every word that a caption of `body_of` may have, apart from numbers. It's written out here so
// that a word that was cut can't be in it.
const vocabulary = """
  saint louis thunderstorms t-storms thunder nearby freezing icy rain drizzle heavy light snow hail
  fog starting changing to has have ended passed lifted storms west wind w winds calm now at mph km/h
  gusts increasing easing visibility vis under down up improving mile miles mi meters m km in an hour
  clear skies cloudy mostly overcast no readings available data
  """

type Room = Int where 1 <= it <= 120

test "the rules hold of the text that goes on the air" (
  before: Picks,
  now: Picks,
  units: Units,
  length: Room,
  temperature_first: Bool,
) {
  body = body_of(now)
  sent = reply_after(body_of(before), body, "Saint Louis", units, length, temperature_first)
  caption = sent.caption.lower_ascii()
  expect caption.char_count() <= length

  words = caption.replace(",", "").replace(":", "").words().map(word => "{word}")
  for word in words {
    expect vocabulary.words().has(word) or word.trim_prefix("-")[0].is_digit()
  }

  // "Thunder, icy drizzle" has 20 characters. With less room, there may be no routine details.
  lacks_storm =
    body.contains("TS") and not (caption.contains("thunder") or caption.contains("t-storms"))
  lacks_ice = body.contains("FZ") and not (words.has("freezing") or words.has("icy"))
  if lacks_storm or lacks_ice {
    expect length < 20
    expect not caption.has(',')
      and not caption.has(':')
      and not caption.bytes.any(c => c.is_digit())
  }

  if pick(temperatures, now[6]) is "" | "/////" { expect not caption.contains("°") }
  if pick(winds, now[0]) is "" | "/////KT" {
    expect not words.any(word => word is "calm" | "wind" | "gusts")
  }

  if pick(visibilities, now[1]) is "" | "////" { expect not caption.contains("vis") }
  expect not words.has("0")
}

test "a temperature that goes first leads, and gives way only to warnings and the name beside them" (
  before: Picks,
  now: Picks,
  units: Units,
) {
  for length in 1..=60 {
    usual = reply_after(body_of(before), body_of(now), "Erie", units, length)
    sent =
      reply_after(body_of(before), body_of(now), "Erie", units, length, temperature_first: true)
    expect sent == Reply { ..usual, caption: sent.caption, omitted: sent.omitted }
    expect sent.omitted.filter(topic => topic.is_warning)
      == usual.omitted.filter(topic => topic.is_warning)

    has_storm_or_ice = body_of(now).contains("TS") or body_of(now).contains("FZ")
    if sent.missing.has(:temperature) {
      expect sent == usual
    } else if sent.omitted.has(:temperature) {
      // The most that it needs is "Erie: -25°C, thunder, icy drizzle", or else "-25°C".
      expect length < if has_storm_or_ice { 33 } else { 5 }
      expect usual.omitted.has(:temperature)
    } else {
      lead = sent.caption.trim_prefix("Erie: ").cut(',').0
      expect lead.ends_with("°F") or lead.ends_with("°C")
    }
  }
}

test "a damaged report still gets a caption that fits" (
  edits: [(u8, Char)],
  junk: Text,
  units: Units,
  length: Room,
) {
  var chars = stormy.char_list()
  for (at, char) in edits { chars[Int(at) % chars.size] = char }
  var body = ""
  for char in chars { body.push_char(char) }

  expect reply_after(junk, body, "Chicago", units, length).caption.char_count() <= length
  expect reply_after(body, junk, "Chicago", units, length).caption.char_count() <= length
}

// Another report's heading. Some stations' codes are also codes for weather.
const other_headings = ["KJFK 061751Z", "KORD 061651Z", "FZRA 061800Z COR", "K1G4 312355Z AUTO"]
const endings = ["", "A2992", "NOSIG", "RMK AO2"]
const partings = [" ", "\r\n", "=", "=\n", " = "]

test "a second report is all unread, and adds nothing to the first" (
  first: Picks,
  second: Picks,
  joint: [u8; 3],
) {
  own = "{body_of(first)} {pick(endings, joint[0])}"
  other = "{pick(other_headings, joint[1])} {body_of(second)}"
  alone = reply_after("", own, "", :us, 500)
  both = reply_after("", own + pick(partings, joint[2]) + other, "", :us, 500)
  expect both.caption == alone.caption
  expect both.unread == alone.unread + other.words().map(word => "{word}")
}

test "a repeated heading, or the time of the next report, doesn't begin another" {
  (body, unread) = each(
    ("KORD 061751Z TS 22/10", "KORD 061751Z"),
    ("TS 22/10 RMK LAST STFD OBS NEXT 071200Z SLP132", ""),
  )
  sent = reply_after("", body, "", :us, 500)
  expect (sent.caption, sent.unread.join(" ")) == ("Thunderstorms, 72°F", unread)
}

const pressures = ["A2992", "Q1013", "A////", "Q////", "Q1013 A2992", "Q1013 -SN RETS"]

// What may come where a forecast or the remarks begin. Some look like a layer, or are a second
// wind.
const unread_marks = ["TEMP0", "WHT", "BLU+", "RKM", "SLP120", "OVC02", "09005KT"]

test "nothing that follows an unread group after the pressure is captioned, or compared with" (
  observed: Picks,
  forecast: Picks,
  other: Picks,
  joint: [u8; 2],
) {
  own = "27010KT {body_of(observed)} {pick(pressures, joint[0])}"
  (alone, both) = ("{own} XX9", "{own} {pick(unread_marks, joint[1])} {body_of(forecast)}")
  as_newest = [alone, both].map(body => reply_after(body_of(other), body, "", :us, 500))
  expect as_newest[1].caption == as_newest[0].caption
  expect as_newest[1].missing == as_newest[0].missing
  expect reply_after(both, body_of(other), "", :us, 500)
    == reply_after(alone, body_of(other), "", :us, 500)
}

test "wherever a wind is cut short, what's left of it is unread, and gives no reading" {
  (heading, ending) = each(("", ""), ("AUTO ", "="), ("COR AUTO ", " KJFK 061751Z 0800"))
  speed = each("00KT", "09G20KT", "105KT", "55KMH", "05MPS")
  for direction in 0..=360 {
    wind = direction.zero_pad(3) + speed
    for size in 1..wind.size {
      sent = reply_after(fair, heading + wind[..size] + ending, "", :us, 500)
      expect sent.caption == "No readings available"
      expect sent.unread.first() == wind[..size]
    }
  }
}
