// Weather that has started or ended since the previous report. Call these only when the report
// that lacks the weather is known to list all that there was.
import ./fact { Fact }
import ./observation { Observation }
import ./vocabulary { is_about_weather, is_worded_from }
import ./weather { Condition, Kind }

fn is_falling(kind: Kind) -> Bool {
  kind.topic is :freezing_rain | :hail | :sleet | :snow | :rain | :precipitation
    and kind is not :ice_crystals
}

fn is_fog(kind: Kind) -> Bool { kind is :fog | :freezing_fog | :patchy_fog }

// What's at the station itself, with the most interesting first.
fn overhead(conditions: [Condition]) -> List<Kind> {
  conditions
    .filter(condition => condition.strength is not :nearby)
    .map(condition => condition.kind)
    .sorted_by(kind => -kind.interest)
}

// Rewords the fact if it names a storm or precipitation at the station that wasn't there before.
// Saying "changing to" also ends the earlier weather, so that needs `now` to be complete too.
pub fn note_start(
  edit fact: Fact,
  now: [Condition],
  is_now_complete: Bool,
  before: [Condition],
) -> Bool {
  claim fact.topic == old fact.topic
  claim fact.shortest().char_count() <= (old fact).shortest().char_count()
  claim if is_about_weather(old fact, false, false) {
    is_about_weather(fact, true, is_now_complete)
  }

  claim result or fact == old fact

  named = weather.named_for(fact.topic, now) else return false
  if named.strength is :nearby { return false }
  if named.kind is not :thunderstorm and not is_falling(named.kind) { return false }

  (here, was_here) = (overhead(now), overhead(before))
  if was_here.any(kind => kind.topic == fact.topic) { return false }
  was_falling = was_here.filter(kind => is_falling(kind))
  if fact.topic is not :thunderstorm and not was_falling.is_empty() {
    // What a station couldn't identify may have been the same thing.
    if fact.topic is :precipitation or was_falling.has(:unknown) { return false }
    if is_now_complete
        and not here.has(:unknown)
        and not was_falling.any(earlier => here.any(kind => kind.topic == earlier.topic)) {
      proof if is_about_weather(fact, false, false) {
        vocabulary.qualified(fact.wordings[0].bytes, "to", fact.topic, true, true)
        vocabulary.qualified("to " + fact.wordings[0], "changing", fact.topic, true, true)
      }

      fact.note_change("changing to {fact.wordings[0]}")
      return true
    }
  }

  proof if is_about_weather(fact, false, false) {
    vocabulary.qualified(fact.wordings[0].bytes, "starting", fact.topic, true, is_now_complete)
  }

  fact.note_change("{fact.wordings[0]} starting")
  true
}

// The main thing that has ended, if anything has.
pub fn ending(now: Observation, before: Observation) -> Fact? {
  spec words = vocabulary.of_endings(vocabulary.may_be_clearing(now, before))
  claim if result is some(fact) {
    fact.topic is :weather_change and not before.weather.is_empty()
  }

  claim if result is some(fact) { is_worded_from(fact, words) }
  claim if weather.warns_of(now.weather, :tornado) { result is none }

  // Beside a tornado or a funnel cloud, any ending would be heard as an all-clear.
  if now.weather.any(condition => condition.kind.topic is :tornado) { return none }

  here = overhead(now.weather)
  for kind in overhead(before.weather) {
    if kind is :thunderstorm and not now.weather.any(condition => condition.kind is :thunderstorm) {
      return ended("storms have passed", "storms ended")
    }

    if is_falling(kind) and not here.any(other => is_falling(other)) {
      if kind is :unknown_showers { return ended("showers have ended", "showers ended") }
      name = kind.topic.name.replace("_", " ")
      prove vocabulary.is_made_of(name.bytes, words) by { cases kind.topic }
      proof vocabulary.linked(name.bytes, "has", "ended", words)
      proof vocabulary.joined(name.bytes, "ended", words)
      return ended("{name} has ended", "{name} ended")
    }

    if is_fog(kind) and not here.any(other => is_fog(other)) and is_clearing(now, before) {
      return ended("fog has lifted", "fog lifted")
    }
  }

  none
}

// A station works out fog from its visibility, so without that it reports none. And shallow fog
// may be reported as mist once it has thickened.
fn is_clearing(now: Observation, before: Observation) -> Bool {
  visibility = now.visibility else return false
  has_fallen = before.visibility is some(earlier) and visibility.is_below(earlier)
  visibility.rules_out_fog() and not has_fallen and now.sky is not some(:obscured)
}

fn ended(full: Str, short: Str) -> Fact {
  Fact { topic: :weather_change, interest: 48, wordings: [full, short] }
}
