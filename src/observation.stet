// Decodes the body of a report. A reading that wasn't given, or couldn't be read, is none.
import json { Json }
import ./fact { Topic }
import ./grammar
import ./sky { Cover }
import ./temperature { Temperature }
import ./visibility { Visibility }
import ./weather { Condition }
import ./wind { Wind }

pub type Reading = wind | visibility | weather | sky | temperature

pub Reading is Json

pub data Observation {
  wind: Wind? = none,
  visibility: Visibility? = none,
  weather: List<Condition> = [],
  lists_all_weather: Bool = false,  // Whether weather that isn't listed can be taken as absent.
  sky: Cover? = none,
  temperature: Temperature? = none,
  unread: List<Text> = [],
}

// It has each warning that the text reports, and no other.
pub spec fn Observation.has_warnings_of(self, body: [u8]) -> Bool {
  every topic: Topic {
    weather.warns_of(@weather, topic) == grammar.reports(body, topic)
  }
}

// Each reading that it has is spelled out by one of the words, so none is a default.
pub spec fn Observation.is_given_by(self, words: [[u8]]) -> Bool {
  (if @wind is some(reading) {
    any word in words { reading.is_given_by(word) }
  })
    and (if @visibility is not none {
      any word in words { grammar.gives_visibility(word) }
    })
    and (if @sky is some(cover) {
      any word in words { grammar.gives_cover(word, cover) }
    })
    and (if @temperature is some(tenths) {
      any word in words {
        grammar.degrees_in(word) is some(whole) and (tenths - 10 * whole).abs() <= 5
      }
    })
}

// The group is listed as unread, or its reading was taken, or it's of a kind that has none to take.
// A cloud layer's reading may give way to another's.
spec fn Observation.accounts_for(self, group: Str) -> Bool {
  @unread.has(group)
    or (@wind is not none and @wind == wind.read(group))
    or (@visibility is not none and @visibility == visibility.read(group))
    or (group == "CAVOK" and @visibility == visibility.unrestricted)
    or (@temperature is some(tenths)
      and temperature.read(group) is some(rounded)
      and (tenths - rounded).abs() <= 5)
    or weather.read(group) is not none
    or sky.read(group) is not none
    or is_placeholder(group)
    or is_only_for_pilots(group)
}

// If the group can be read, there's a reading of its kind, whatever the other groups are.
spec fn Observation.makes_use_of(self, group: Str) -> Bool {
  (if wind.read(group) is not none { @wind is not none })
    and (if visibility.read(group) is not none or group == "CAVOK" { @visibility is not none })
    and (if temperature.read(group) is not none { @temperature is not none })
    and (if weather.read(group) is some(conditions) {
      every condition in conditions { @weather.has(condition) }
    })
}

pub fn decode(body: Str) -> Observation {
  claim result.has_warnings_of(body.bytes)
  claim result.is_given_by(grammar.observed_words(body.bytes))

  // **Unread groups.** None is dropped in silence, and none spoils the rest.
  claim every group in sections(body).groups {
    result.accounts_for(group) and result.makes_use_of(group)
  }

  claim every word in (body.cut('=').1 else "").bytes.word_list() {
    any group in result.unread { group.bytes == word }
  }

  // A layer is used too, unless one that isn't known may cover more.
  claim every group in sections(body).groups {
    if sky.read(group) is some(layer) and result.sky is none {
      not layer.is_total() and any other in sections(body).groups {
        sky.is_placeholder(other) or (result.unread.has(other) and sky.is_garbled_layer(other))
      }
    }
  }

  // Weather is only known to be absent if nothing was unread or marked as not measured.
  claim if result.lists_all_weather {
    result.unread.is_empty()
      and (every word in grammar.observed_words(body.bytes) { not grammar.may_blank_weather(word) })
      and (result.sky is not none or result.temperature is not none)
  }

  // A note about a sensor counts wherever it comes after the observation.
  claim if result.lists_all_weather {
    every word in body.cut('=').0.words().list()[grammar.observed_words(body.bytes).size..] {
      not weather.is_sensor_missing(word)
    }
  }

  Sections { groups, remarks, stray } = sections(body)
  var observation = read_groups(groups)
  spec words = grammar.observed_words(body.bytes)
  prove every topic: Topic {
    (any group in groups { grammar.is_warning_group(group.bytes, topic) })
      == grammar.reports(body.bytes, topic)
  } by {
    grammar.joining_keeps_warnings(groups, words, topic)
  }

  prove observation.is_given_by(words) by { joining_adds_no_reading(observation, groups, words) }
  prove if observation.temperature is some(tenths) {
    any word in words {
      grammar.degrees_in(word) is some(whole) and tenths == 10 * whole
    }
  }

  // A layer that isn't known may cover more than those that are.
  hides_a_layer = groups.any(group => sky.is_placeholder(group))
    or observation.unread.any(group => sky.is_garbled_layer(group))
  if hides_a_layer and observation.sky?.is_total() == false { observation.sky = none }

  for group in stray.words() { observation.unread.push(group) }
  prove every word in stray.bytes.word_list() {
    any group in observation.unread { group.bytes == word }
  }

  observation.temperature =
    observation.temperature.map(rounded => temperature.refine(rounded, remarks))

  prove every word in words {
    if grammar.may_blank_weather(word) {
      any group in groups { weather.may_be_placeholder(group) }
    }
  } by {
    grammar.joining_keeps_blanks(groups, words)
  }

  // The weather comes before these groups, so without them the report may have been cut short.
  is_whole = observation.sky is not none or observation.temperature is not none
  observation.lists_all_weather = is_whole
    and observation.unread.is_empty()
    and not groups.any(group => weather.may_be_placeholder(group))
    and not remarks.any(remark => weather.is_sensor_missing(remark))
  observation
}

proof fn joining_adds_no_reading(observation: Observation, groups: [[u8]], words: [[u8]]) {
  require grammar.are_groups_of(groups, words), observation.is_given_by(groups)
  claim observation.is_given_by(words)
}

data Sections {
  groups: List<Text>,  // The observation itself.
  remarks: List<Str>,  // These include any forecast.
  stray: Str,  // What follows an "=" belongs to another report, which may be another station's.
}

fn sections(body: Str) -> Sections {
  claim grammar.are_groups_of(result.groups, grammar.observed_words(body.bytes))
  claim result.remarks == body.cut('=').0.words().list()[grammar.observed_words(body.bytes).size..]
  claim result.stray == (body.cut('=').1 else "")

  (own, stray) = body.cut('=')
  words = own.words().list()
  observed = words[..words.find_where(word => ends_observation(word)) else words.size]
  Sections {
    groups: rejoined(observed),
    remarks: copy words[observed.size..],
    stray: stray else "",
  }
}

// Remarks and forecasts use the same codes, but not for the weather that's there now.
fn ends_observation(group: Str) -> Bool {
  claim result == grammar.begins_remarks_or_forecast(group.bytes)

  group is "RMK" | "RMKS" | "NOSIG" | "TEMPO" | "BECMG" | "INTER" | "PROB30" | "PROB40"
    or has_number_after("FM", group)
}

fn rejoined(words: [Str]) -> List<Text> {
  claim grammar.are_groups_of(result, words)

  var groups = List<Text>()
  for at, word in words {
    invariant every i in 0..at {
      grammar.is_in_groups(groups, words, i)
        or (i == at - 1 and at < words.size and visibility.is_split(words[i], words[at]))
    }

    if at > 0 and visibility.is_split(words[at - 1], word) {
      groups.push("{words[at - 1]} {word}")
    } else if not visibility.is_split(word, words.get(at + 1) else "") {
      groups.push(word)
    }
  }

  groups
}

spec fn Observation.has_layer_of(self, group: Str) -> Bool {
  if sky.read(group) is some(layer) { @sky is some(cover) and Int(cover) >= Int(layer) }
}

fn read_groups(groups: [Text]) -> Observation {
  claim every topic: Topic {
    weather.warns_of(result.weather, topic)
      == any group in groups { grammar.is_warning_group(group.bytes, topic) }
  }

  claim result.is_given_by(groups)
  claim if result.temperature is some(tenths) { tenths % 10 == 0 }
  claim every group in groups { result.accounts_for(group) and result.makes_use_of(group) }
  claim every group in groups { result.has_layer_of(group) }
  claim every group in result.unread { groups.has(group) }

  var observation = Observation {}
  for at, group in groups {
    invariant every topic: Topic {
      weather.warns_of(observation.weather, topic)
        == any done in groups[..at] { grammar.is_warning_group(done.bytes, topic) }
    }

    if not observation.read(group) { observation.unread.push(group) }
  }

  observation
}

// Returns false if the group wasn't understood. That includes a second group for the same reading.
fn Observation.read(edit self, group: Str) -> Bool {
  claim every topic: Topic {
    weather.warns_of(@weather, topic)
      == (weather.warns_of(old @weather, topic) or grammar.is_warning_group(group.bytes, topic))
  }

  claim @makes_use_of(group) and @has_layer_of(group)
  claim if result { @accounts_for(group) }

  if @wind is none and wind.read(group) is some(reading) {
    @wind = reading
  } else if @visibility is none and visibility.read(group) is some(reading) {
    @visibility = reading
  } else if @visibility is none and group == "CAVOK" {
    @visibility = visibility.unrestricted
    @sky = sky.fuller(:nothing_low, @sky)
  } else if weather.read(group) is some(conditions) {
    @weather.extend(conditions)
  } else if sky.read(group) is some(layer) {
    @sky = sky.fuller(layer, @sky)
  } else if @temperature is none and temperature.read(group) is some(reading) {
    @temperature = reading
  } else {
    return is_placeholder(group) or is_only_for_pilots(group)
  }

  true
}

fn is_placeholder(group: Str) -> Bool {
  wind.is_placeholder(group)
    or visibility.is_placeholder(group)
    or weather.is_placeholder(group)
    or sky.is_placeholder(group)
    or temperature.is_placeholder(group)
}

// Pressure, conditions on a runway or in one direction, shifts in the wind, recent weather and the
// maintenance mark.
fn is_only_for_pilots(group: Str) -> Bool {
  is_pressure =
    group is "A////" | "Q////" or has_number_after("A", group) or has_number_after("Q", group)
  is_pressure
    or is_about_runway(group)
    or visibility.is_directional(group)
    or wind.is_variation(group)
    or weather.is_recent(group)
    or group == "$"
}

const trend_marks = ascii_set("/UDN")

// How far a runway can be seen, as in R06L/M0600V1000FT/U, or its surface, as in R24/290050. The
// whole group is looked at, since a lost space may have joined the weather to it.
fn is_about_runway(group: Str) -> Bool {
  (runway, rest) = group.cut('/')
  state = rest else return false
  if runway.bytes is not ['R', '0'..='9', '0'..='9', ..] { return false }
  figures = state.trim_prefix("CLRD").trim_end_chars(trend_marks).trim_suffix("FT")
  runway.bytes[3..].all(c => c is 'L' | 'C' | 'R')
    and (state == "SNOCLO" or figures.bytes.all(c => c is '0'..='9' | '/' | 'M' | 'P' | 'V'))
}

fn has_number_after(prefix: Str, group: Str) -> Bool {
  group.strip_prefix(prefix) is some(digits)
    and digits.size == 4
    and digits.parse_digits(10) is not none
}

pub fn Observation.missing(self) -> List<Reading> {
  claim result.has(:wind) == (@wind is none)
  claim result.has(:visibility) == (@visibility is none)
  claim result.has(:weather) == (@weather.is_empty() and not @lists_all_weather)
  claim result.has(:sky) == (@sky is none)
  claim result.has(:temperature) == (@temperature is none)

  var readings = List<Reading>()
  if @wind is none { readings.push(:wind) }
  if @visibility is none { readings.push(:visibility) }
  if @weather.is_empty() and not @lists_all_weather { readings.push(:weather) }
  if @sky is none { readings.push(:sky) }
  if @temperature is none { readings.push(:temperature) }
  readings
}
