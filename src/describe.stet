// Lists everything that a caption could say about an observation.
import ./fact { Fact }
import ./observation { Observation }
import ./sky
import ./temperature
import ./units { Units }
import ./visibility
import ./weather
import ./weather_changes
import ./wind

const no_readings = Fact {
  topic: :no_readings,
  interest: 0,
  wordings: ["no readings available", "no readings", "no data"],
}

// `before` is the observation from `gap` earlier. If there's none, pass one with no readings.
pub fn facts(now: Observation, before: Observation, gap: Duration, units: Units) -> List<Fact> {
  var found = weather_facts(now, before)
  if now.temperature is some(reading) {
    found.append(temperature.facts(reading, before.temperature, gap, units))
  }

  if now.wind is some(reading) { found.append(wind.facts(reading, before.wind, units)) }
  if now.visibility is some(reading) {
    found.append(visibility.facts(reading, before.visibility, units))
  }

  if now.sky is some(cover) { found.append(sky.facts(cover)) }
  if found.is_empty() { [no_readings] } else { found }
}

fn weather_facts(now: Observation, before: Observation) -> List<Fact> {
  var found = weather.facts(now.weather)
  if before.lists_all_weather {
    // Saying it of the leading fact is enough.
    for edit fact in found {
      if weather_changes.note_start(edit fact, now.weather, before.weather) { break }
    }
  }

  if now.lists_all_weather and weather_changes.ending(now.weather, before.weather) is some(fact) {
    found.push(fact)
  }

  found
}
