// Turns an observation into a caption, by way of everything that could be said about it.
import ./caption { warning_room, Caption, Length }
import ./fact { Fact, Topic }
import ./observation { Observation }
import ./sky
import ./temperature
import ./units { Units }
import ./visibility
import ./vocabulary { is_about_weather, is_made_of }
import ./weather
import ./weather_changes
import ./wind

const no_readings = Fact {
  topic: :no_readings,
  interest: 0,
  wordings: ["no readings available", "no readings", "no data"],
}

// `before` is the observation from `gap` earlier. If there's none, pass one with no readings.
pub fn write(
  name: Str,
  now: Observation,
  before: Observation,
  gap: Duration,
  units: Units,
  length: Length,
  temperature_first: Bool = false,
) -> Caption {
  claim result.text.char_count() <= length
  claim result.is_spelled_out(name.bytes) and result.drops_only_what_it_must(length)
  claim if temperature_first { caption.leads_with_temperature(result.phrases) }

  // Every reading gets its chance.
  claim every topic: Topic {
    if has_reading(now, topic) { result.shows_or_omits(topic) }
  }

  // **Storms and ice.**
  claim every topic: Topic {
    if weather.warns_of(now.weather, topic) { protects(result, topic, length) }
  }

  // **Whole words and missing readings.** It says nothing about a reading that the report lacks.
  claim every phrase in result.phrases {
    has_grounds(phrase.text.bytes, phrase.fact.topic, now, before)
  }

  found = facts(now, before, gap, units)
  caption.write(
    name,
    if found.is_empty() { [no_readings] } else { found },
    length,
    temperature_first,
  )
}

// The warning is shown, or else there are under 29 characters, and only other warnings have any.
pub spec fn protects(written: Caption, warning: Topic, length: Int) -> Bool {
  written.shows(warning)
    or (length < 29 and written.heading == "" and every phrase in written.phrases {
      phrase.fact.topic is :tornado | :thunderstorm | :freezing_rain
    })
}

// The text is whole words about the topic, and the reports have what it takes to say them.
pub spec fn has_grounds(text: [u8], topic: Topic, now: Observation, before: Observation) -> Bool {
  match topic {
    :temperature => now.temperature is not none
      and is_made_of(text, vocabulary.of_temperature(before.temperature is not none))
    :temperature_change => now.temperature is not none
      and before.temperature is not none
      and is_made_of(text, vocabulary.of_temperature(true))
    :wind | :gusts => now.wind is some(reading)
      and (topic is :wind or reading.gust is not none)
      and is_made_of(
        text,
        vocabulary.of_wind(reading, vocabulary.can_compare(reading, before.wind)),
      )
    :visibility => now.visibility is not none
      and is_made_of(text, vocabulary.of_visibility(before.visibility is not none))
    :sky => now.sky is some(cover) and is_made_of(text, vocabulary.of_sky(cover))
    :weather_change => now.lists_all_weather
      and not before.weather.is_empty()
      and not weather.warns_of(now.weather, :tornado)
      and is_made_of(text, vocabulary.of_endings(vocabulary.may_be_clearing(now, before)))
    :no_readings => text is "no readings available" | "no readings" | "no data"
    else => (any condition in now.weather { condition.kind.topic == topic })
      and vocabulary.is_weather_wording(
        text, topic, before.lists_all_weather, now.lists_all_weather,
      )
  }
}

pub spec fn has_reading(now: Observation, topic: Topic) -> Bool {
  match topic {
    :temperature => now.temperature is not none
    :wind => now.wind is some(reading) and (reading.speed.rate > 0 or reading.gust is none)
    :gusts => now.wind is some(reading) and reading.gust is not none
    :visibility => now.visibility is not none
    :sky => now.sky is not none
    else => any condition in now.weather { condition.kind.topic == topic }
  }
}

pub spec fn is_grounded(fact: Fact, now: Observation, before: Observation) -> Bool {
  every wording in fact.wordings { has_grounds(wording.bytes, fact.topic, now, before) }
}

spec fn covers(found: [Fact], conditions: [weather.Condition]) -> Bool {
  every condition in conditions {
    any fact in found { fact.topic == condition.kind.topic }
  }
}

// Everything that could be said, which may be nothing.
pub fn facts(now: Observation, before: Observation, gap: Duration, units: Units) -> List<Fact> {
  claim every topic: Topic {
    if has_reading(now, topic) {
      any fact in result { fact.topic == topic }
    }
  }

  claim warning_room(result) - 2 <= 29
  claim every fact in result { is_grounded(fact, now, before) }

  weather_facts(now, before) + routine_facts(now, before, gap, units)
}

fn routine_facts(now: Observation, before: Observation, gap: Duration, units: Units) -> List<Fact> {
  claim every topic in [Topic.temperature, :wind, :gusts, :visibility, :sky] {
    if has_reading(now, topic) {
      any fact in result { fact.topic == topic }
    }
  }

  claim every fact in result { not fact.topic.is_warning }
  claim every fact in result { is_grounded(fact, now, before) }

  var found = List<Fact>()
  if now.temperature is some(reading) {
    found.append(temperature.facts(reading, before.temperature, gap, units))
  }

  if now.wind is some(reading) { found.append(wind.facts(reading, before.wind, units)) }
  if now.visibility is some(reading) {
    found.append(visibility.facts(reading, before.visibility, units))
  }

  if now.sky is some(cover) { found.append(sky.facts(cover)) }
  found
}

fn weather_facts(now: Observation, before: Observation) -> List<Fact> {
  claim covers(result, now.weather)
  claim warning_room(result) - 2 <= 29
  claim every fact in result { is_grounded(fact, now, before) }

  var found = weather.facts(now.weather)
  if before.lists_all_weather {
    // Saying it of the leading fact is enough.
    for edit fact in found {
      if weather_changes.note_start(edit fact, now.weather, now.lists_all_weather, before.weather) {
        break
      }
    }
  }

  if now.lists_all_weather and weather_changes.ending(now, before) is some(fact) {
    found.push(fact)
  }

  found
}
