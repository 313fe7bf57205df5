// Lists everything that a caption could say about an observation.
import ./fact { Fact }
import ./observation { Observation }
import ./sky
import ./temperature
import ./units { Units }
import ./visibility
import ./weather
import ./wind

const no_readings = Fact {
  topic: :no_readings,
  interest: 0,
  wordings: ["no readings available", "no readings", "no data"],
}

// `before` is the observation from `gap` earlier. If there's none, pass one with no readings.
pub fn facts(now: Observation, before: Observation, gap: Duration, units: Units) -> List<Fact> {
  var found = weather.facts(now.weather)
  if now.temperature is some(reading) {
    found.append(temperature.facts(reading, before.temperature, gap, units))
  }

  if now.wind is some(reading) { found.append(wind.facts(reading, before.wind, units)) }
  if now.visibility is some(reading) {
    found.append(visibility.facts(reading, before.visibility, units))
  }

  if now.sky is some(cover) { found.append(sky.facts(cover)) }
  if found.is_empty() { [no_readings] } else { found }
}
