// The temperature group, such as 05/M03, whose second half is the dew point.
import ./fact { Fact }
import ./grammar
import ./units { nearest, Units }
import ./vocabulary { is_made_of, is_worded_from }

// In tenths of a degree Celsius. The range is a little wider than the world's records.
pub type Temperature = Int where -950 <= it <= 600

const bitter_cold = -180  // About 0°F.
const extreme_heat = 350  // 95°F.
const notable_change = 30
const sharp_change = 60

pub fn read(group: Str) -> Temperature? {
  claim if result is some(tenths) {
    grammar.degrees_in(group.bytes) is some(whole) and tenths == 10 * whole
  }

  (air, dew_point) = group.cut('/')
  if not is_dew_point(try dew_point) { return none }
  Temperature.of(10 * try read_degrees(air))
}

// Whether the group says that the temperature wasn't measured.
pub fn is_placeholder(group: Str) -> Bool {
  ["///", "M/", "XX/"].any(start => {
    group.strip_prefix(start) is some(rest) and is_dew_point(rest)
  })
}

fn is_dew_point(text: Str) -> Bool {
  text is "" | "//" | "M" | "XX" or read_degrees(text) is not none
}

fn read_degrees(text: Str) -> Int? {
  digits = text.trim_prefix("M")
  if digits.size != 2 { return none }
  degrees = try digits.parse_digits(10)
  if text.starts_with("M") { -degrees } else { degrees }
}

// North American remarks give tenths, as in T10061017 for -0.6. Whole degrees Celsius can put the
// Fahrenheit figure off by one, so this is used when it agrees with the main group.
pub fn refine(rounded: Temperature, remarks: [Str]) -> Temperature {
  claim (result - rounded).abs() <= 5

  for remark in remarks {
    if read_tenths(remark) is some(exact) and (exact - rounded).abs() <= 5 { return exact }
  }

  rounded
}

fn read_tenths(remark: Str) -> Temperature? {
  digits = try remark.strip_prefix("T")
  if digits.size is not 4 | 8 { return none }
  number = try digits.parse_digits(10)
  air = if digits.size == 8 { number / 10_000 } else { number }
  match air / 1_000 {
    0 => Temperature.of(air)
    1 => Temperature.of(1_000 - air)
    else => none
  }
}

fn degrees(temperature: Temperature, units: Units) -> Int {
  if units.uses_fahrenheit { 32 + nearest(temperature * 9, 50) } else { nearest(temperature, 10) }
}

// `before` is an earlier reading, and how much earlier it was.
pub fn facts(newest: Temperature, before: (Temperature, Duration)?, units: Units) -> List<Fact> {
  claim not result.is_empty() and result[0].topic is :temperature
  claim every fact in result {
    fact.topic is :temperature or (fact.topic is :temperature_change and before is not none)
  }

  claim every fact in result {
    is_worded_from(fact, vocabulary.of_temperature(before is not none))
  }

  is_sharp = before is some((earlier, _)) and (newest - earlier).abs() >= sharp_change
  interest = if is_sharp or newest <= bitter_cold or newest >= extreme_heat { 72 } else { 50 }
  scale = if units.uses_fahrenheit { "F" } else { "C" }
  reading = Fact { topic: :temperature, interest, wordings: ["{degrees(newest, units)}°{scale}"] }

  spec words = vocabulary.of_temperature(before is not none)
  proof vocabulary.degrees(degrees(newest, units), "°" + scale, words)
  prove is_worded_from(reading, words)

  (earlier, gap) = before else return [reading]
  if (newest - earlier).abs() < notable_change { return [reading] }

  // This subtracts the rounded figures, so it agrees with what viewers saw last time.
  rise = degrees(newest, units) - degrees(earlier, units)
  change = "{if rise > 0 { "up" } else { "down" }} {rise.abs()}°"
  proof vocabulary.degrees(rise.abs(), "°", words)
  proof vocabulary.joined(
    if rise > 0 { "up" } else { "down" },
    signed_decimal(rise.abs()) + "°",
    words,
  )
  prove is_made_of(change.bytes, words)
  proof vocabulary.joined("in", spoken(gap).bytes, words)
  proof vocabulary.joined(change.bytes, "in " + spoken(gap), words)
  [
    reading,
    Fact { topic: :temperature_change, interest, wordings: ["{change} in {spoken(gap)}", change] },
  ]
}

fn spoken(gap: Duration) -> Text {
  claim is_made_of(result.bytes, vocabulary.of_temperature(true))

  minutes = gap.seconds() / 60
  if minutes < 50 { return minutes.with_noun("minute", "minutes") }
  if minutes <= 70 { return "an hour" }
  if minutes < 110 { "{minutes} minutes" } else { "{nearest(minutes, 60)} hours" }
}
