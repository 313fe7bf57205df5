// Decodes the body of a report. A reading that wasn't given, or couldn't be read, is none.
part specs/observation, proofs/observation

import json { Json }
import ./fact { Topic }
import ./grammar
import ./pieces
import ./pilots
import ./sections { Sections }
import ./sky { Cover }
import ./temperature { Temperature }
import ./visibility { Visibility }
import ./weather { Condition }
import ./wind { Wind }

pub type Reading = wind | visibility | weather | sky | temperature

pub Reading is Json

pub data Observation {
  wind: Wind? = none,
  visibility: Visibility? = none,
  weather: List<Condition> = [],
  lists_all_weather: Bool = false,  // Whether weather that isn't listed can be taken as absent.
  sky: Cover? = none,
  temperature: Temperature? = none,
  unread: List<Text> = [],
}

pub fn decode(body: Str) -> Observation {
  spec all = sections.of(body).groups
  spec observed = observed_groups(body)
  spec intact = intact_groups(all, observed.size)

  // It has each warning that the observation reports, and no other.
  claim every topic: Topic {
    weather.warns_of(result.weather, topic) == grammar.reports(observed, topic)
  }

  claim every topic: Topic {
    if weather.warns_of(result.weather, topic) {
      grammar.reports(grammar.observed_words(body.bytes), topic)
    }
  }

  // No reading or weather comes from past its end, or from a piece of a group.
  claim result.is_given_by(intact) and result.is_given_by(grammar.observed_words(body.bytes))
  claim result.has_only_weather_of(intact)

  // **Unread groups.** None is dropped in silence, and none spoils the rest of the observation.
  claim every group in intact { result.makes_use_of(group) }
  claim every at in 0..observed.size { result.accounts_for(all[at]) or is_passed_over(all, at) }
  claim every at in 0..observed.size {
    if is_piece(all, at) { result.unread.has(all[at]) }
  }

  claim every at in observed.size..all.size {
    result.unread.has(all[at]) or is_passed_over(all, at)
  }

  claim every word in (body.cut('=').1 else "").bytes.word_list() {
    any group in result.unread { group.bytes == word }
  }

  // A layer is used too, unless one that isn't known may cover more.
  claim every group in intact {
    if sky.read(group) is some(layer) and result.sky is none {
      not layer.is_total() and any other in observed {
        sky.is_placeholder(other) or (result.unread.has(other) and sky.is_garbled_layer(other))
      }
    }
  }

  // Weather is only known to be absent if nothing was unread or marked as not measured.
  claim if result.lists_all_weather {
    result.unread.is_empty()
      and (every word in grammar.observed_words(body.bytes) { not grammar.may_blank_weather(word) })
      and (result.sky is not none or result.temperature is not none)
  }

  // A note about a sensor counts wherever it comes after the observation.
  claim if result.lists_all_weather {
    every word in body.cut('=').0.words().list()[grammar.observed_words(body.bytes).size..] {
      not weather.is_sensor_missing(word)
    }
  }

  Sections { groups, remarks, second_report } = sections.of(body)
  (readings, end) = read_groups(groups)
  proof is_read_from_words(body, readings, end)

  var observation = readings
  if observation.has_doubtful_sky(groups[..end]) { observation.sky = none }
  list_the_rest(edit observation.unread, groups, end, second_report)
  observation.temperature =
    observation.temperature.map(rounded => temperature.refine(rounded, remarks))
  observation.lists_all_weather = observation.is_complete(groups, remarks)
  observation
}

// A layer that isn't known may cover more than those that are.
fn Observation.has_doubtful_sky(self, groups: [Text]) -> Bool {
  hides_a_layer = groups.any(group => sky.is_placeholder(group))
    or @unread.any(group => sky.is_garbled_layer(group))
  hides_a_layer and @sky?.is_total() == false
}

// Whether the report would have listed any weather that there was. Weather comes before the sky and
// the temperature, so without them the report may have been cut short.
fn Observation.is_complete(self, groups: [Text], remarks: [Str]) -> Bool {
  (@sky is not none or @temperature is not none)
    and @unread.is_empty()
    and not groups.any(group => weather.may_be_placeholder(group))
    and not remarks.any(remark => weather.is_sensor_missing(remark))
}

// Also returns where the observation ends. The pressure is its last group, so an unread one after
// that may be the garbled or unknown mark of a forecast, as in TEMP0 TSRA.
fn read_groups(groups: [Text]) -> (Observation, Int) {
  spec observed = groups[..result.1]
  claim result.1 == observed_count(groups)
  claim result.0.is_read_from(groups, result.1)
  claim every group in result.0.unread { observed.has(group) }
  claim every topic: Topic {
    weather.warns_of(result.0.weather, topic) == grammar.reports(observed, topic)
  }

  var observation = Observation {}, is_after_pressure = false, was_unread = false
  for at, group in groups {
    invariant was_unread == is_unread(groups, at - 1)
    invariant is_after_pressure == any done in groups[..at] { grammar.is_pressure(done.bytes) }
    invariant observation.is_read_from(groups, at)
    invariant observation.has_readings_of(intact_groups(groups, at))

    proof adds_one_group(groups, at, was_unread)
    was_unread = pieces.may_be_piece(groups, at, was_unread)
      or (not observation.read(group) and not is_passed_over(groups, at))
    if was_unread and is_after_pressure {
      proof ends_at(groups, at)
      return (observation, at)
    }

    if was_unread { observation.unread.push(group) }
    if pilots.is_pressure(group) { is_after_pressure = true }
  }

  (observation, groups.size)
}

// Nothing past the observation's end gives a reading, so all is unread that isn't passed over.
fn list_the_rest(edit unread: List<Text>, groups: [Text], end: Size, second_report: Str) {
  claim every group in old unread { unread.has(group) }
  claim every at in end..groups.size { unread.has(groups[at]) or is_passed_over(groups, at) }
  claim every word in second_report.bytes.word_list() {
    any group in unread { group.bytes == word }
  }

  var was_unread = false
  for at in end..groups.size {
    was_unread = not is_passed_over(groups, at) or pieces.may_be_piece(groups, at, was_unread)
    if was_unread { unread.push(groups[at]) }
  }

  for group in second_report.words() { unread.push(group) }
}

// Returns false if the group gave no reading. That includes a second group for the same one.
fn Observation.read(edit self, group: Str) -> Bool {
  claim every topic: Topic {
    weather.warns_of(@weather, topic)
      == (weather.warns_of(old @weather, topic) or grammar.is_warning_group(group.bytes, topic))
  }

  claim @makes_use_of(group) and @has_layer_of(group)
  claim if result { @accounts_for(group) }
  claim @weather == old @weather + (weather.read(group) else [])
  claim (@wind is none) == (old @wind is none and not is_wind(group))
  claim (@visibility is none) == (old @visibility is none and not is_visibility(group))
  claim (@temperature is none) == (old @temperature is none and not is_temperature(group))
  claim result
    == (weather.read(group) is not none
      or sky.read(group) is not none
      or (is_wind(group) and old @wind is none)
      or (is_visibility(group) and old @visibility is none)
      or (is_temperature(group) and old @temperature is none))

  proof gives_one_kind(group)
  if @wind is none and wind.read(group) is some(reading) {
    @wind = reading
  } else if @visibility is none and visibility.read(group) is some(reading) {
    @visibility = reading
  } else if @visibility is none and group == "CAVOK" {
    @visibility = visibility.unrestricted
    @sky = sky.fuller(:nothing_low, @sky)
  } else if weather.read(group) is some(conditions) {
    @weather.extend(conditions)
  } else if sky.read(group) is some(layer) {
    @sky = sky.fuller(layer, @sky)
  } else if @temperature is none and temperature.read(group) is some(reading) {
    @temperature = reading
  } else {
    return false
  }

  true
}

// Whether it's a group of any known kind, even one that isn't captioned.
pub fn is_readable(group: Str) -> Bool {
  var blank = Observation {}
  blank.read(group)
    or is_placeholder(group)
    or pilots.is_for_pilots(group)
    or sections.ends_observation(group)
}

// Whether the group at this position is of a kind that has no reading to take.
fn is_passed_over(groups: [Text], at: Int) -> Bool {
  require 0 <= at < groups.size

  is_placeholder(groups[at])
    or pilots.is_for_pilots(groups[at])
    or pilots.is_in_wind_shear(groups, at)
}

fn is_placeholder(group: Str) -> Bool {
  wind.is_placeholder(group)
    or visibility.is_placeholder(group)
    or weather.is_placeholder(group)
    or sky.is_placeholder(group)
    or temperature.is_placeholder(group)
}

pub fn Observation.missing(self) -> List<Reading> {
  claim result.has(:wind) == (@wind is none)
  claim result.has(:visibility) == (@visibility is none)
  claim result.has(:weather) == (@weather.is_empty() and not @lists_all_weather)
  claim result.has(:sky) == (@sky is none)
  claim result.has(:temperature) == (@temperature is none)

  var readings = List<Reading>()
  if @wind is none { readings.push(:wind) }
  if @visibility is none { readings.push(:visibility) }
  if @weather.is_empty() and not @lists_all_weather { readings.push(:weather) }
  if @sky is none { readings.push(:sky) }
  if @temperature is none { readings.push(:temperature) }
  readings
}
