// Lists everything that a caption could say about an observation.
import ./fact { Fact }
import ./observation { Observation }
import ./sky
import ./temperature
import ./units { Units }
import ./visibility
import ./weather
import ./wind

const no_readings = Fact {
  topic: :no_readings,
  interest: 0,
  wordings: ["no readings available", "no readings", "no data"],
}

pub fn facts(now: Observation, units: Units) -> List<Fact> {
  var found = weather.facts(now.weather)
  if now.temperature is some(reading) { found.append(temperature.facts(reading, units)) }
  if now.wind is some(reading) { found.append(wind.facts(reading, units)) }
  if now.visibility is some(reading) { found.append(visibility.facts(reading, units)) }
  if now.sky is some(cover) { found.append(sky.facts(cover)) }
  if found.is_empty() { [no_readings] } else { found }
}
