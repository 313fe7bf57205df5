// The visibility group: meters as in 0800, or statute miles as in 10SM, 1 1/2SM and M1/4SM.
import ./fact { Fact }
import ./grammar
import ./units { nearest, Units }
import ./vocabulary { is_made_of, is_worded_from }

// Distances are in millimeters, which holds a sixteenth of a mile exactly.
const meter = 1_000
const kilometer = 1_000_000
const mile = 1_609_344
const quarter_mile = mile / 4

// It's never zero. A reported zero means less than the smallest step that can be reported.
pub type Distance = Int where 0 < it <= 100 * mile
type Bound = under | about | at_least  // In order, for the same distance.

pub type Visibility { bound: Bound, pub readonly distance: Distance }

// What 9999 and CAVOK mean.
pub const unrestricted = Visibility { bound: :at_least, distance: 10 * kilometer }

pub fn read(group: Str) -> Visibility? {
  claim if result is not none { grammar.gives_visibility(group.bytes) }

  if group.strip_suffix("SM") is some(miles) {
    read_miles(miles)
  } else {
    read_meters(group.trim_suffix("NDV"))
  }
}

pub fn is_placeholder(group: Str) -> Bool { group is "////" | "////SM" | "////NDV" }

// The visibility in the worst direction, such as 1500SW.
pub fn is_directional(group: Str) -> Bool {
  digits = group.slice(0, 4) else return false
  read_meters(digits) is not none
    and group[4..] is "N" | "NE" | "E" | "SE" | "S" | "SW" | "W" | "NW"
}

// Whether these two words are whole miles and their fraction, as in 1 1/2SM.
pub fn is_mixed_number(whole: Str, fraction: Str) -> Bool {
  claim if result { grammar.are_miles(whole.bytes, fraction.bytes) }

  whole.bytes is ['1'..='9'] and fraction.has('/') and read(fraction) is not none
}

fn read_meters(digits: Str) -> Visibility? {
  if digits.size != 4 { return none }
  meters = try digits.parse_digits(10)
  if meters == 9_999 { return unrestricted }
  if meters < 50 { return Visibility { bound: :under, distance: 50 * meter } }
  if meters % 50 != 0 { return none }  // It's more likely a piece of some other group.
  Visibility { bound: :about, distance: try Distance.of(meters * meter) }
}

fn read_miles(text: Str) -> Visibility? {
  if text.strip_prefix("P") is some(whole) {
    return Visibility { bound: :at_least, distance: try Distance.of(mile * try read_number(whole)) }
  }

  distance = try read_mixed_number(text.trim_prefix("M"))
  if distance == 0 { return Visibility { bound: :under, distance: mile / 16 } }
  Visibility {
    bound: if text.starts_with("M") { :under } else { :about },
    distance: try Distance.of(distance),
  }
}

fn read_mixed_number(text: Str) -> Int? {
  if not text.has('/') { return mile * try read_number(text) }
  (first, second) = text.cut(' ')
  whole = if second is none { 0 } else { try read_number(first) }
  (top, bottom) = (second else first).cut('/')
  (numerator, denominator) = (try read_number(top), try read_number(try bottom))
  if denominator is not 2 | 4 | 8 | 16 or not (0 < numerator < denominator) { return none }
  mile * whole + mile * numerator / denominator
}

fn read_number(digits: Str) -> Int? {
  if digits.size <= 2 { digits.parse_digits(10) } else { none }
}

// Rounds in whichever direction keeps the bound true.
fn Visibility.in_steps(self, step: Distance) -> Int {
  match @bound {
    :about => nearest(@distance, step)
    :under => @distance.ceil_div(step)
    :at_least => @distance / step
  }
}

spec fn is_amount(amount: (Text, Text, Text)) -> Bool {
  words = vocabulary.of_visibility(false)
  is_made_of(amount.0.bytes, words)
    and is_made_of(amount.0.bytes + "+", words)
    and is_made_of(amount.1.bytes, words)
    and is_made_of(amount.2.bytes, words)
}

// These return the number, and its unit in full and in short.
fn in_miles(visibility: Visibility) -> (Text, Text, Text) {
  claim if visibility.distance >= quarter_mile { is_amount(result) }

  if visibility.distance >= 3 * mile { return ("{visibility.in_steps(mile)}", "miles", "mi") }
  quarters = visibility.in_steps(quarter_mile)
  whole: Text = if quarters >= 4 { "{quarters / 4}" } else { "" }
  fraction = ["", "1/4", "1/2", "3/4"][quarters % 4]
  ("{whole} {fraction}".trim(), if quarters <= 4 { "mile" } else { "miles" }, "mi")
}

fn in_meters(visibility: Visibility) -> (Text, Text, Text) {
  claim is_amount(result)

  if visibility.distance < kilometer {
    return ("{50 * visibility.in_steps(50 * meter)}", "meters", "m")
  }

  if visibility.distance >= 5 * kilometer {
    return ("{visibility.in_steps(kilometer)}", "km", "km")
  }

  tenths = visibility.in_steps(100 * meter)
  ("{tenths / 10}.{tenths % 10}".trim_suffix(".0"), "km", "km")
}

// Even when it has dropped, it ranks below the fog or snow that causes it.
table interest(meters: Int) -> Int {
  0..=450       => 51
  451..=1_650   => 37
  1_651..=5_000 => 33
  else          => 10
}

// Fog is what keeps the visibility under a kilometer.
pub fn Visibility.rules_out_fog(self) -> Bool { @bound is not :under and @distance >= kilometer }

// Whether it's at all lower as it was reported, so 6SM is below P6SM, which is below 7SM.
pub fn Visibility.is_below(self, other: Visibility) -> Bool {
  (@distance, Int(@bound)) < (other.distance, Int(other.bound))
}

// Whether it's poor, and surely no more than half of the other.
fn Visibility.is_far_below(self, other: Visibility) -> Bool {
  is_comparable = @bound is not :at_least and other.bound is not :under
  is_comparable
    and @distance <= 5 * kilometer
    and other.distance - @distance >= max(@distance, 400 * meter)
}

pub fn facts(visibility: Visibility, before: Visibility?, units: Units) -> List<Fact> {
  claim result.size == 1
  claim every fact in result { fact.topic is :visibility }
  claim every fact in result {
    is_worded_from(fact, vocabulary.of_visibility(before is not none))
  }

  shown = if units.uses_miles and visibility.distance < quarter_mile {
    Visibility { bound: :under, distance: quarter_mile }
  } else {
    visibility
  }

  (number, unit, short_unit) = if units.uses_miles { in_miles(shown) } else { in_meters(shown) }
  spec words = vocabulary.of_visibility(before is not none)
  prove is_made_of(number.bytes, words) and is_made_of(number.bytes + "+", words)
  prove is_made_of(unit.bytes, words) and is_made_of(short_unit.bytes, words)
  proof vocabulary.joined("under", number.bytes, words)
  amount = match shown.bound {
    :about => number
    :under => "under {number}"
    :at_least => "{number}+"
  }

  prove is_made_of(amount.bytes, words)
  proof vocabulary.joined(amount.bytes, unit.bytes, words)
  proof vocabulary.joined(amount.bytes, short_unit.bytes, words)
  proof vocabulary.joined("visibility", amount + " " + unit, words)
  proof vocabulary.joined("visibility", amount + " " + short_unit, words)
  proof vocabulary.joined("vis", amount + " " + short_unit, words)
  var fact = Fact {
    topic: :visibility,
    interest: interest(visibility.distance / meter),
    wordings: [
      "visibility {amount} {unit}",
      "visibility {amount} {short_unit}",
      "vis {amount} {short_unit}",
    ],
  }

  prove is_worded_from(fact, words)
  if before is some(earlier) {
    proof vocabulary.linked("visibility", "down", "to", words)
    proof vocabulary.linked("visibility", "improving", "to", words)
    proof vocabulary.linked("visibility down to", amount.bytes, unit.bytes, words)
    proof vocabulary.linked("visibility improving to", amount.bytes, unit.bytes, words)
    if visibility.is_far_below(earlier) { fact.note_change("visibility down to {amount} {unit}") }
    if earlier.is_far_below(visibility) {
      fact.note_change("visibility improving to {amount} {unit}")
    }
  }

  [fact]
}
