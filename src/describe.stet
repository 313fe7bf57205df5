// Turns an observation into a caption, by way of everything that could be said about it.
import ./caption { Caption, Length }
import ./comparison { Comparison }
import ./fact { Fact, Topic }
import ./observation { Observation }
import ./room
import ./sky
import ./temperature
import ./units { Units }
import ./visibility
import ./vocabulary { is_about_weather, is_made_of }
import ./weather
import ./weather_changes
import ./wind

const no_readings = Fact {
  topic: :no_readings,
  interest: 0,
  wordings: ["no readings available", "no readings", "no data"],
}

pub fn write(
  name: Str,
  compared: Comparison,
  units: Units,
  length: Length,
  temperature_first: Bool = false,
) -> Caption {
  spec earlier = compared.earlier?.observation
  claim result.text.char_count() <= length
  claim result.is_spelled_out(name.bytes) and result.drops_only_what_it_must(length)
  claim if temperature_first { caption.leads_with_temperature(result.phrases) }

  // Every reading gets its chance.
  claim every topic: Topic {
    if has_reading(compared.newest, topic) { result.shows_or_omits(topic) }
  }

  // **Storms and ice.**
  claim every topic: Topic {
    if weather.warns_of(compared.newest.weather, topic) { protects(result, topic, length) }
  }

  // **Whole words and missing readings.** It says nothing about a reading that the report lacks.
  claim every phrase in result.phrases {
    has_grounds(phrase.text.bytes, phrase.fact.topic, compared.newest, earlier)
  }

  found = facts(compared, units)
  caption.write(
    name,
    if found.is_empty() { [no_readings] } else { found },
    length,
    temperature_first,
  )
}

// The warning is shown, or else there are under 29 characters, and only other warnings have any.
pub spec fn protects(written: Caption, warning: Topic, length: Int) -> Bool {
  written.shows(warning)
    or (length < 29 and written.heading == "" and every phrase in written.phrases {
      phrase.fact.topic is :tornado | :thunderstorm | :freezing_rain
    })
}

// The text is whole words about the topic, and the reports have what it takes to say them.
pub spec fn has_grounds(
  text: [u8],
  topic: Topic,
  newest: Observation,
  earlier: Observation?,
) -> Bool {
  match topic {
    :temperature => newest.temperature is not none
      and is_made_of(text, vocabulary.of_temperature(earlier?.temperature is not none))
    :temperature_change => newest.temperature is not none
      and earlier?.temperature is not none
      and is_made_of(text, vocabulary.of_temperature(true))
    :wind | :gusts => newest.wind is some(reading)
      and (topic is :wind or reading.gust is not none)
      and is_made_of(
        text,
        vocabulary.of_wind(reading, vocabulary.can_compare(reading, earlier?.wind)),
      )
    :visibility => newest.visibility is not none
      and is_made_of(text, vocabulary.of_visibility(earlier?.visibility is not none))
    :sky => newest.sky is some(cover) and is_made_of(text, vocabulary.of_sky(cover))
    :weather_change => newest.lists_all_weather
      and earlier is some(before)
      and not before.weather.is_empty()
      and not weather.warns_of(newest.weather, :tornado)
      and is_made_of(text, vocabulary.of_endings(vocabulary.may_be_clearing(newest, before)))
    :no_readings => text is "no readings available" | "no readings" | "no data"
    else => (any condition in newest.weather { condition.kind.topic == topic })
      and vocabulary.is_weather_wording(
        text,
        topic,
        earlier?.lists_all_weather == true,
        newest.lists_all_weather,
      )
  }
}

pub spec fn has_reading(newest: Observation, topic: Topic) -> Bool {
  match topic {
    :temperature => newest.temperature is not none
    :wind => newest.wind is some(reading) and (reading.speed.rate > 0 or reading.gust is none)
    :gusts => newest.wind is some(reading) and reading.gust is not none
    :visibility => newest.visibility is not none
    :sky => newest.sky is not none
    else => any condition in newest.weather { condition.kind.topic == topic }
  }
}

pub spec fn is_grounded(fact: Fact, newest: Observation, earlier: Observation?) -> Bool {
  every wording in fact.wordings { has_grounds(wording.bytes, fact.topic, newest, earlier) }
}

spec fn covers(found: [Fact], conditions: [weather.Condition]) -> Bool {
  every condition in conditions {
    any fact in found { fact.topic == condition.kind.topic }
  }
}

// Everything that could be said, which may be nothing.
pub fn facts(compared: Comparison, units: Units) -> List<Fact> {
  claim every topic: Topic {
    if has_reading(compared.newest, topic) {
      any fact in result { fact.topic == topic }
    }
  }

  claim room.for_warnings(result) <= 29
  claim every fact in result {
    is_grounded(fact, compared.newest, compared.earlier?.observation)
  }

  weather_facts(compared) + routine_facts(compared, units)
}

fn routine_facts(compared: Comparison, units: Units) -> List<Fact> {
  claim every topic in [Topic.temperature, :wind, :gusts, :visibility, :sky] {
    if has_reading(compared.newest, topic) {
      any fact in result { fact.topic == topic }
    }
  }

  claim every fact in result { not fact.topic.is_warning }
  claim every fact in result {
    is_grounded(fact, compared.newest, compared.earlier?.observation)
  }

  Comparison { newest, earlier } = compared
  var found = List<Fact>()
  if newest.temperature is some(reading) {
    found.append(temperature.facts(reading, compared.earlier_temperature(), units))
  }

  if newest.wind is some(reading) {
    found.append(wind.facts(reading, earlier?.observation.wind, units))
  }

  if newest.visibility is some(reading) {
    found.append(visibility.facts(reading, earlier?.observation.visibility, units))
  }

  if newest.sky is some(cover) { found.append(sky.facts(cover)) }
  found
}

fn weather_facts(compared: Comparison) -> List<Fact> {
  claim covers(result, compared.newest.weather)
  claim room.for_warnings(result) <= 29
  claim every fact in result {
    is_grounded(fact, compared.newest, compared.earlier?.observation)
  }

  newest = compared.newest
  named = weather.to_name(newest.weather)
  var found = weather.facts(named)
  earlier = compared.earlier?.observation else return found
  for at, condition in named {
    if weather_changes.start_of(condition, newest, earlier) is some(start) {
      weather_changes.note_start(edit found[at], start)
      break  // Saying it of the leading fact is enough.
    }
  }

  if weather_changes.ending(newest, earlier) is some(fact) { found.push(fact) }
  found
}
