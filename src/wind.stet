// The wind group, such as 27015G25KT: from 270 degrees at 15 knots, with gusts to 25.
import ./fact { Fact, Wordings }
import ./grammar
import ./units { nearest, Units }
import ./vocabulary { is_made_of, is_worded_from }

// Speeds are in meters per hour, which holds each of the reported units exactly.
const knot = 1_852
const meter_per_second = 3_600
const speed_units: [(Str, Int); 3] = [("KT", knot), ("MPS", meter_per_second), ("KMH", 1_000)]

const notable_change = 10 * knot

// The strongest gust on record was 220 knots.
type Rate = Int where 0 <= it <= 250 * knot

// Past the code's limit, as in P99KT, the rate is only the least that it can be.
pub data Speed { rate: Rate, is_past_limit: Bool }

table Point | word: Str   | letters: Str {
  north     | "north"     | "N"
  northeast | "northeast" | "NE"
  east      | "east"      | "E"
  southeast | "southeast" | "SE"
  south     | "south"     | "S"
  southwest | "southwest" | "SW"
  west      | "west"      | "W"
  northwest | "northwest" | "NW"
}

type Direction = from(Point) | variable | unknown

pub type Wind { direction: Direction, pub readonly speed: Speed, pub readonly gust: Speed? }

// Whether the word has this wind's speed in it, as 00 only for a calm and with a P only past the
// limit, and its gust if it has one.
pub spec fn Wind.is_given_by(self, word: [u8]) -> Bool {
  grammar.gives_wind(word)
    and (@speed.rate == 0) == grammar.gives_calm(word)
    and @speed.is_past_limit == (word[3] == 'P')
    and (@gust is none or grammar.gives_gust(word))
}

pub fn read(group: Str) -> Wind? {
  claim if result is some(wind) { wind.is_given_by(group.bytes) }

  (digits, unit) = try without_unit(group)
  direction = try read_direction(try digits.slice(0, 3))
  (steady, peak) = digits[3..].cut('G')
  speed = try read_speed(steady, unit)
  gust = try read_speed(peak else steady, unit)
  if gust.rate < speed.rate and not gust.is_past_limit { return none }
  may_be_faster = gust.rate > speed.rate or (gust.is_past_limit and not speed.is_past_limit)
  Wind { direction, speed, gust: if may_be_faster { gust } else { none } }
}

// Whether the group says that the speed wasn't measured.
pub fn is_placeholder(group: Str) -> Bool {
  (digits, _) = without_unit(group) else return false
  digits.strip_suffix("//") is some(direction) and read_direction(direction) is not none
}

// Whether it's a direction and one more figure, as 0900 is of 09008KT.
pub fn may_be_cut_short(group: Str) -> Bool {
  claim result == grammar.may_be_cut_wind(group.bytes)

  group.size == 4 and group.parse_digits(10) is some(figures) and figures <= 3_609
}

// No other start of a wind spells a visibility.
pub proof fn cut_to_visibility(left: [u8], whole: Str) {
  require read(whole) is not none, left.is_prefix_of(whole.bytes), grammar.gives_visibility(left)
  claim grammar.may_be_cut_wind(left)
}

// A range of directions, such as 240V300.
pub fn is_variation(group: Str) -> Bool {
  (first, last) = group.cut('V')
  read_direction(first) is not none and read_direction(last else "") is not none
}

fn without_unit(group: Str) -> (Str, Int)? {
  for (suffix, unit) in speed_units {
    if group.strip_suffix(suffix) is some(digits) { return (digits, unit) }
  }

  none
}

fn read_direction(text: Str) -> Direction? {
  if text == "VRB" { return :variable }
  if text is "///" | "000" { return :unknown }  // North is 360, and 000 goes with a calm.
  degrees = try text.parse_digits(10)
  if text.size != 3 or degrees > 360 { return none }
  :from(Point.all[nearest(degrees, 45) % 8])
}

fn read_speed(digits: Str, unit: Int) -> Speed? {
  if digits == "P99" and unit == knot { return Speed { rate: 100 * knot, is_past_limit: true } }
  if digits == "P49" and unit == meter_per_second {
    return Speed { rate: 50 * meter_per_second, is_past_limit: true }
  }

  if digits.size is not 2 | 3 { return none }
  Speed { rate: try Rate.of(unit * try digits.parse_digits(10)), is_past_limit: false }
}

fn spoken(speed: Speed, units: Units) -> Text {
  claim is_made_of(result.bytes, ["mph", "km/h"])

  (millimeters, name) = if units.uses_miles { (1_609_344, "mph") } else { (1_000_000, "km/h") }
  if speed.is_past_limit {
    "{speed.rate * 1_000 / millimeters}+ {name}"  // Rounding down keeps it true.
  } else {
    "{nearest(speed.rate * 1_000, millimeters)} {name}"
  }
}

// 34 knots is a gale, and 50 is the threshold for a severe storm.
table interest(knots: Int) -> Int {
  0..=14  => 25
  15..=24 => 45
  25..=33 => 60
  34..=49 => 76
  else    => 84
}

pub fn facts(wind: Wind, before: Wind?, units: Units) -> List<Fact> {
  claim every fact in result {
    fact.topic is :wind or (fact.topic is :gusts and wind.gust is not none)
  }

  claim every fact in result {
    is_worded_from(fact, vocabulary.of_wind(wind, vocabulary.can_compare(wind, before)))
  }

  claim if wind.gust is not none { result[0].topic is :gusts }
  claim if wind.speed.rate > 0 or wind.gust is none { result[result.size - 1].topic is :wind }

  spec words = vocabulary.of_wind(wind, vocabulary.can_compare(wind, before))
  var found = List<Fact>()
  if wind.gust is some(gust) {
    speed = spoken(gust, units)
    prove is_made_of(speed.bytes, words)
    proof vocabulary.linked("gusts", "to", speed.bytes, words)
    proof vocabulary.joined("gusts", speed.bytes, words)
    found.push(Fact {
      topic: :gusts,
      interest: interest(gust.rate / knot),
      wordings: ["gusts to {speed}", "gusts {speed}"],
    })

    if wind.speed.rate == 0 { return found }  // It would be odd to call that calm.
  }

  var steady = Fact {
    topic: :wind,
    interest: interest(wind.speed.rate / knot),
    wordings: wordings(wind, units),
  }

  prove every fact in found { is_worded_from(fact, words) }
  prove every word in vocabulary.of_wind(wind, false) { words.has(word) }
  prove is_worded_from(steady, words)
  if before is some(earlier) and is_notable_change(earlier.speed, wind.speed) {
    steady.note_change(wording_of_change(wind, earlier, units))
  }

  prove is_worded_from(steady, words)
  found + [steady]
}

// A speed past the limit isn't known, so neither is how much it changed.
fn is_notable_change(before: Speed, now: Speed) -> Bool {
  not before.is_past_limit
    and not now.is_past_limit
    and (now.rate - before.rate).abs() >= notable_change
}

fn wordings(wind: Wind, units: Units) -> Wordings {
  claim if wind.speed.rate > 0 or wind.gust is none {
    every wording in result { is_made_of(wording.bytes, vocabulary.of_wind(wind, false)) }
  }

  spec words = vocabulary.of_wind(wind, false)
  proof vocabulary.joined("calm", "winds", words)
  if wind.speed.rate == 0 { return ["calm winds", "calm"] }
  speed = spoken(wind.speed, units)
  full = "{subject(wind.direction)} at {speed}"
  proof vocabulary.linked(subject(wind.direction).bytes, "at", speed.bytes, words)
  proof vocabulary.joined("wind", speed.bytes, words)
  prove is_made_of(full.bytes, words)
  if wind.direction is :from(point) {
    proof vocabulary.linked("wind", point.letters.bytes, speed.bytes, words)
    return [full, "wind {point.letters} {speed}", "wind {speed}"]
  }

  [full, "wind {speed}"]
}

fn wording_of_change(wind: Wind, before: Wind, units: Units) -> Text {
  claim if wind.speed.rate > 0 or wind.gust is none {
    is_made_of(result.bytes, vocabulary.of_wind(wind, true))
  }

  spec words = vocabulary.of_wind(wind, true)
  proof if wind.speed.rate == 0 and wind.gust is none {
    vocabulary.linked("winds", "now", "calm", words)
  }

  if wind.speed.rate == 0 { return "winds now calm" }
  verb = if wind.speed.rate > before.speed.rate { "increasing" } else { "easing" }
  proof vocabulary.linked(subject(wind.direction).bytes, verb.bytes, "to", words)
  proof vocabulary.joined(
    subject(wind.direction) + " " + verb + " to",
    spoken(wind.speed, units).bytes,
    words,
  )
  "{subject(wind.direction)} {verb} to {spoken(wind.speed, units)}"
}

fn subject(direction: Direction) -> Text {
  claim is_made_of(result.bytes, vocabulary.directions() + ["variable", "wind"])

  match direction {
    :from(point) => "{point.word} wind"
    :variable => "variable wind"
    :unknown => "wind"
  }
}
