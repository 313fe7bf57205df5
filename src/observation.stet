// Decodes the body of a report. A reading that wasn't given, or couldn't be read, is none.
import json { Json }
import ./fact { Topic }
import ./grammar
import ./sections { Sections }
import ./sky { Cover }
import ./pieces
import ./pilots
import ./temperature { Temperature }
import ./visibility { Visibility }
import ./weather { Condition }
import ./wind { Wind }

pub type Reading = wind | visibility | weather | sky | temperature

pub Reading is Json

pub data Observation {
  wind: Wind? = none,
  visibility: Visibility? = none,
  weather: List<Condition> = [],
  lists_all_weather: Bool = false,  // Whether weather that isn't listed can be taken as absent.
  sky: Cover? = none,
  temperature: Temperature? = none,
  unread: List<Text> = [],
}

// How many of the groups are the observation's: those before the first unread one after the
// pressure.
spec fn observed_count(groups: [Text]) -> Int {
  opaque

  claim 0 <= result <= groups.size

  range_list(0, groups.size).find_where(at => is_unread_after_pressure(groups, at)) else groups.size
}

spec fn is_unread_after_pressure(groups: [Text], at: Int) -> Bool {
  opaque
  0 <= at < groups.size
    and (any earlier in groups[..at] { grammar.is_pressure(earlier.bytes) })
    and is_unread(groups, at)
}

spec fn is_unread(groups: [Text], at: Int) -> Bool {
  0 <= at < groups.size
    and (is_piece(groups, at)
      or not (gives_reading(groups[at], intact_groups(groups, at)) or is_passed_over(groups, at)))
}

// It may be only a piece of a group, even if it's well formed.
spec fn is_piece(groups: [Text], at: Int) -> Bool {
  if not (0 <= at < groups.size) { return false }
  if at == 0 { return grammar.may_be_cut_wind(groups[0].bytes) }
  is_unread(groups, at - 1) and pieces.is_rest_of(groups[at - 1], groups[at])
}

// The groups before `end` that aren't pieces.
spec fn intact_groups(groups: [Text], end: Int) -> [Text] {
  claim every group in result {
    any at in 0..min(end, groups.size) { groups[at] == group }
  }

  if not (0 < end <= groups.size) { return [] }
  earlier = intact_groups(groups, end - 1)
  if is_piece(groups, end - 1) { earlier } else { earlier + [groups[end - 1]] }
}

// There may be any amount of weather and cloud, but only one of each other reading.
spec fn gives_reading(group: Str, earlier: [Text]) -> Bool {
  weather.read(group) is not none
    or sky.read(group) is not none
    or (is_wind(group) and not any other in earlier { is_wind(other) })
    or (is_visibility(group) and not any other in earlier { is_visibility(other) })
    or (is_temperature(group) and not any other in earlier { is_temperature(other) })
}

spec fn is_wind(group: Str) -> Bool { wind.read(group) is not none }
spec fn is_visibility(group: Str) -> Bool { visibility.read(group) is not none or group == "CAVOK" }
spec fn is_temperature(group: Str) -> Bool { temperature.read(group) is not none }

pub spec fn observed_groups(body: Str) -> [Text] {
  groups = sections.of(body).groups
  groups[..observed_count(groups)]
}

// Each reading that it has is spelled out by one of the words, so none is a default.
pub spec fn Observation.is_given_by(self, words: [[u8]]) -> Bool {
  (if @wind is some(reading) {
    any word in words { reading.is_given_by(word) }
  })
    and (if @visibility is not none {
      any word in words { grammar.gives_visibility(word) }
    })
    and (if @sky is some(cover) {
      any word in words { grammar.gives_cover(word, cover) }
    })
    and (if @temperature is some(tenths) {
      any word in words {
        grammar.degrees_in(word) is some(whole) and (tenths - 10 * whole).abs() <= 5
      }
    })
}

spec fn Observation.has_only_weather_of(self, groups: [Text]) -> Bool {
  every condition in @weather {
    any group in groups {
      weather.read(group) is some(conditions) and conditions.has(condition)
    }
  }
}

// The group is listed as unread, or its reading was taken. A layer's may give way to another's.
spec fn Observation.accounts_for(self, group: Str) -> Bool {
  @unread.has(group)
    or (@wind is not none and @wind == wind.read(group))
    or (@visibility is not none and @visibility == visibility.read(group))
    or (group == "CAVOK" and @visibility == visibility.unrestricted)
    or (@temperature is some(tenths)
      and temperature.read(group) is some(rounded)
      and (tenths - rounded).abs() <= 5)
    or weather.read(group) is not none
    or sky.read(group) is not none
}

// If the group can be read, there's a reading of its kind, whatever the other groups are.
spec fn Observation.makes_use_of(self, group: Str) -> Bool {
  (if is_wind(group) { @wind is not none })
    and (if is_visibility(group) { @visibility is not none })
    and (if is_temperature(group) { @temperature is not none })
    and (if weather.read(group) is some(conditions) {
      every condition in conditions { @weather.has(condition) }
    })
}

pub fn decode(body: Str) -> Observation {
  spec all = sections.of(body).groups
  spec observed = observed_groups(body)
  spec intact = intact_groups(all, observed.size)

  // It has each warning that the observation reports, and no other.
  claim every topic: Topic {
    weather.warns_of(result.weather, topic) == grammar.reports(observed, topic)
  }

  claim every topic: Topic {
    if weather.warns_of(result.weather, topic) {
      grammar.reports(grammar.observed_words(body.bytes), topic)
    }
  }

  // No reading or weather comes from past its end, or from a piece of a group.
  claim result.is_given_by(intact) and result.is_given_by(grammar.observed_words(body.bytes))
  claim result.has_only_weather_of(intact)

  // **Unread groups.** None is dropped in silence, and none spoils the rest of the observation.
  claim every group in intact { result.makes_use_of(group) }
  claim every at in 0..observed.size { result.accounts_for(all[at]) or is_passed_over(all, at) }
  claim every at in 0..observed.size {
    if is_piece(all, at) { result.unread.has(all[at]) }
  }

  claim every at in observed.size..all.size {
    result.unread.has(all[at]) or is_passed_over(all, at)
  }

  claim every word in (body.cut('=').1 else "").bytes.word_list() {
    any group in result.unread { group.bytes == word }
  }

  // A layer is used too, unless one that isn't known may cover more.
  claim every group in intact {
    if sky.read(group) is some(layer) and result.sky is none {
      not layer.is_total() and any other in observed {
        sky.is_placeholder(other) or (result.unread.has(other) and sky.is_garbled_layer(other))
      }
    }
  }

  // Weather is only known to be absent if nothing was unread or marked as not measured.
  claim if result.lists_all_weather {
    result.unread.is_empty()
      and (every word in grammar.observed_words(body.bytes) { not grammar.may_blank_weather(word) })
      and (result.sky is not none or result.temperature is not none)
  }

  // A note about a sensor counts wherever it comes after the observation.
  claim if result.lists_all_weather {
    every word in body.cut('=').0.words().list()[grammar.observed_words(body.bytes).size..] {
      not weather.is_sensor_missing(word)
    }
  }

  Sections { groups, remarks, second_report } = sections.of(body)
  (readings, end) = read_groups(groups)
  var observation = readings
  spec words = grammar.observed_words(body.bytes)
  prove observed == groups[..end]
  prove if observation.temperature is some(tenths) {
    any group in intact {
      grammar.degrees_in(group.bytes) is some(whole) and tenths == 10 * whole
    }
  }

  prove every topic: Topic {
    grammar.reports(groups, topic) == grammar.reports(words, topic)
  } by {
    grammar.joining_keeps_warnings(groups, words, topic)
  }

  prove observation.is_given_by(words) by { joining_adds_no_reading(observation, groups, words) }
  prove if observation.temperature is some(tenths) {
    any word in words {
      grammar.degrees_in(word) is some(whole) and tenths == 10 * whole
    }
  }

  // A layer that isn't known may cover more than those that are.
  hides_a_layer = groups[..end].any(group => sky.is_placeholder(group))
    or observation.unread.any(group => sky.is_garbled_layer(group))
  if hides_a_layer and observation.sky?.is_total() == false { observation.sky = none }

  spec unread_before = observation.unread
  observation.unread.append(unread_after_end(groups, end, second_report))
  prove every group in unread_before { observation.unread.has(group) }

  observation.temperature =
    observation.temperature.map(rounded => temperature.refine(rounded, remarks))

  prove every word in words {
    if grammar.may_blank_weather(word) {
      any group in groups { weather.may_be_placeholder(group) }
    }
  }

  // The weather comes before these groups, so without them the report may have been cut short.
  is_whole = observation.sky is not none or observation.temperature is not none
  observation.lists_all_weather = is_whole
    and observation.unread.is_empty()
    and not groups.any(group => weather.may_be_placeholder(group))
    and not remarks.any(remark => weather.is_sensor_missing(remark))
  observation
}

// A report that's cut short in its wind gives no visibility.
pub proof fn cut_wind_is_no_visibility(body: Str, left: [u8], whole: Str) {
  require grammar.observed_words(body.bytes) == [left]
  require is_wind(whole), left.is_prefix_of(whole.bytes)
  claim decode(body).visibility is none

  groups = sections.of(body).groups
  prove every group in groups { group.bytes == left }
  prove groups.size == 1
  if grammar.gives_visibility(left) { wind.cut_to_visibility(left, whole) }
}

fn unread_after_end(groups: [Text], end: Size, second_report: Str) -> List<Text> {
  claim every at in end..groups.size { result.has(groups[at]) or is_passed_over(groups, at) }
  claim every word in second_report.bytes.word_list() {
    any group in result { group.bytes == word }
  }

  var unread = List<Text>(), was_unread = false
  for at in end..groups.size {
    was_unread = not is_passed_over(groups, at) or pieces.may_be_piece(groups, at, was_unread)
    if was_unread { unread.push(groups[at]) }
  }

  for group in second_report.words() { unread.push(group) }
  unread
}

proof fn joining_adds_no_reading(observation: Observation, groups: [[u8]], words: [[u8]]) {
  require grammar.are_groups_of(groups, words), observation.is_given_by(groups)
  claim observation.is_given_by(words)
}

spec fn Observation.has_layer_of(self, group: Str) -> Bool {
  if sky.read(group) is some(layer) { @sky is some(cover) and Int(cover) >= Int(layer) }
}

// Also returns where the observation ends. The pressure is its last group, so an unread one after
// that may be the garbled or unknown mark of a forecast, as in TEMP0 TSRA.
fn read_groups(groups: [Text]) -> (Observation, Int) {
  spec observed = groups[..result.1]
  spec intact = intact_groups(groups, result.1)
  claim result.1 == observed_count(groups)
  claim every topic: Topic {
    weather.warns_of(result.0.weather, topic) == grammar.reports(observed, topic)
  }

  claim result.0.is_given_by(intact) and result.0.has_only_weather_of(intact)
  claim if result.0.temperature is some(tenths) { tenths % 10 == 0 }
  claim every at in 0..result.1 {
    result.0.accounts_for(groups[at]) or is_passed_over(groups, at)
  }

  claim every group in intact {
    result.0.makes_use_of(group) and result.0.has_layer_of(group)
  }

  claim every at in 0..result.1 {
    if is_piece(groups, at) { result.0.unread.has(groups[at]) }
  }

  claim every group in result.0.unread { observed.has(group) }

  var observation = Observation {}, is_after_pressure = false, was_unread = false
  for at, group in groups {
    invariant was_unread == is_unread(groups, at - 1)
    invariant is_after_pressure == any done in groups[..at] { grammar.is_pressure(done.bytes) }
    invariant (observation.wind is not none)
      == any done in intact_groups(groups, at) { is_wind(done) }
    invariant (observation.visibility is not none)
      == any done in intact_groups(groups, at) { is_visibility(done) }
    invariant (observation.temperature is not none)
      == any done in intact_groups(groups, at) { is_temperature(done) }

    // What has been read so far comes from the intact groups, and uses all of them.
    invariant observation.is_given_by(intact_groups(groups, at))
      and observation.has_only_weather_of(intact_groups(groups, at))
      and every done in intact_groups(groups, at) {
        observation.makes_use_of(done) and observation.has_layer_of(done)
      }

    invariant if observation.temperature is some(tenths) { tenths % 10 == 0 }
    invariant every i in 0..at {
      observation.accounts_for(groups[i]) or is_passed_over(groups, i)
    }

    invariant every i in 0..at {
      if is_piece(groups, i) { observation.unread.has(groups[i]) }
    }

    may_be_piece = pieces.may_be_piece(groups, at, was_unread)
    prove may_be_piece == is_piece(groups, at)
    prove intact_groups(groups, at + 1)
      == if may_be_piece { intact_groups(groups, at) } else { intact_groups(groups, at) + [group] }
    was_unread = may_be_piece or (not observation.read(group) and not is_passed_over(groups, at))
    prove was_unread == is_unread(groups, at)
    if was_unread {
      if is_after_pressure {
        proof ends_at(groups, at)
        return (observation, at)
      }

      observation.unread.push(group)
    }

    if pilots.is_pressure(group) { is_after_pressure = true }
  }

  (observation, groups.size)
}

proof fn ends_at(groups: [Text], end: Int) {
  require end == groups.size or is_unread_after_pressure(groups, end)
  require every at in 0..end { not is_unread_after_pressure(groups, at) }
  claim observed_count(groups) == end
}

// Returns false if the group gave no reading. That includes a second group for the same one.
fn Observation.read(edit self, group: Str) -> Bool {
  claim every topic: Topic {
    weather.warns_of(@weather, topic)
      == (weather.warns_of(old @weather, topic) or grammar.is_warning_group(group.bytes, topic))
  }

  claim @makes_use_of(group) and @has_layer_of(group)
  claim if result { @accounts_for(group) }
  claim @weather == old @weather + (weather.read(group) else [])
  claim (@wind is none) == (old @wind is none and not is_wind(group))
  claim (@visibility is none) == (old @visibility is none and not is_visibility(group))
  claim (@temperature is none) == (old @temperature is none and not is_temperature(group))
  claim result
    == (weather.read(group) is not none
      or sky.read(group) is not none
      or (is_wind(group) and old @wind is none)
      or (is_visibility(group) and old @visibility is none)
      or (is_temperature(group) and old @temperature is none))

  proof gives_one_kind(group)
  if @wind is none and wind.read(group) is some(reading) {
    @wind = reading
  } else if @visibility is none and visibility.read(group) is some(reading) {
    @visibility = reading
  } else if @visibility is none and group == "CAVOK" {
    @visibility = visibility.unrestricted
    @sky = sky.fuller(:nothing_low, @sky)
  } else if weather.read(group) is some(conditions) {
    @weather.extend(conditions)
  } else if sky.read(group) is some(layer) {
    @sky = sky.fuller(layer, @sky)
  } else if @temperature is none and temperature.read(group) is some(reading) {
    @temperature = reading
  } else {
    return false
  }

  true
}

proof fn gives_one_kind(group: Str) {
  claim if is_wind(group) { not is_visibility(group) and not is_temperature(group) }
  claim if is_visibility(group) { not is_temperature(group) }
  claim if is_wind(group) or is_visibility(group) or is_temperature(group) {
    weather.read(group) is none
  }

  claim if is_wind(group) or is_visibility(group) or is_temperature(group) {
    sky.read(group) is none
  }

  claim weather.read(group) is none or sky.read(group) is none
}

// Whether it's a group of any known kind, even one that isn't captioned.
pub fn is_readable(group: Str) -> Bool {
  var blank = Observation {}
  blank.read(group)
    or is_placeholder(group)
    or pilots.is_for_pilots(group)
    or sections.ends_observation(group)
}

// Whether the group at this position is of a kind that has no reading to take.
fn is_passed_over(groups: [Text], at: Int) -> Bool {
  require 0 <= at < groups.size

  is_placeholder(groups[at])
    or pilots.is_for_pilots(groups[at])
    or pilots.is_in_wind_shear(groups, at)
}

fn is_placeholder(group: Str) -> Bool {
  wind.is_placeholder(group)
    or visibility.is_placeholder(group)
    or weather.is_placeholder(group)
    or sky.is_placeholder(group)
    or temperature.is_placeholder(group)
}

pub fn Observation.missing(self) -> List<Reading> {
  claim result.has(:wind) == (@wind is none)
  claim result.has(:visibility) == (@visibility is none)
  claim result.has(:weather) == (@weather.is_empty() and not @lists_all_weather)
  claim result.has(:sky) == (@sky is none)
  claim result.has(:temperature) == (@temperature is none)

  var readings = List<Reading>()
  if @wind is none { readings.push(:wind) }
  if @visibility is none { readings.push(:visibility) }
  if @weather.is_empty() and not @lists_all_weather { readings.push(:weather) }
  if @sky is none { readings.push(:sky) }
  if @temperature is none { readings.push(:temperature) }
  readings
}
