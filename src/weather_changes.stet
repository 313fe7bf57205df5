// Weather that has started or ended since the earlier report. Either is only known if the report
// that lacks the weather would have listed it.
import ./fact { Fact }
import ./observation { Observation }
import ./vocabulary { is_about_weather, is_worded_from }
import ./weather { Condition, Kind }

pub type Start =
  | starting
  | changing_to  // This also says that what fell before has ended.

table Ending    | full: Str                 | short: Str {
  storms        | "storms have passed"      | "storms ended"
  freezing_rain | "freezing rain has ended" | "freezing rain ended"
  hail          | "hail has ended"          | "hail ended"
  sleet         | "sleet has ended"         | "sleet ended"
  snow          | "snow has ended"          | "snow ended"
  rain          | "rain has ended"          | "rain ended"
  showers       | "showers have ended"      | "showers ended"
  precipitation | "precipitation has ended" | "precipitation ended"
  fog           | "fog has lifted"          | "fog lifted"
}

// Other weather, such as haze, goes without a mention.
table ending_of(kind: Kind) -> Ending? {
  :thunderstorm                          => :storms
  :freezing_rain or :freezing_drizzle or :freezing_unknown => :freezing_rain
  :hail or :small_hail                   => :hail
  :sleet                                 => :sleet
  :snow or :snow_showers or :snow_grains => :snow
  :rain or :showers or :drizzle          => :rain
  :unknown_showers                       => :showers
  :unknown                               => :precipitation
  :fog or :freezing_fog or :patchy_fog   => :fog
  else                                   => none
}

fn is_falling(kind: Kind) -> Bool {
  kind.topic is :freezing_rain | :hail | :sleet | :snow | :rain | :precipitation
    and kind is not :ice_crystals
}

// What's at the station itself, with the most interesting first.
fn overhead(conditions: [Condition]) -> List<Kind> {
  conditions
    .filter(condition => condition.strength is not :nearby)
    .map(condition => condition.kind)
    .sorted_by(kind => -kind.interest)
}

// How the condition that a caption names has begun, if that's news.
pub fn start_of(named: Condition, newest: Observation, earlier: Observation) -> Start? {
  claim if result is not none { earlier.lists_all_weather }
  claim if result is some(:changing_to) { newest.lists_all_weather }

  if not earlier.lists_all_weather or not can_start(named) { return none }
  was_here = overhead(earlier.weather)
  if was_here.any(kind => may_be_the_same(kind, named.kind)) { return none }
  if is_falling(named.kind) and has_given_way(was_here, newest) { :changing_to } else { :starting }
}

fn can_start(condition: Condition) -> Bool {
  condition.strength is not :nearby
    and (condition.kind is :thunderstorm or is_falling(condition.kind))
}

// What a station couldn't identify may be anything that falls.
fn may_be_the_same(one: Kind, other: Kind) -> Bool {
  one.topic == other.topic
    or (one is :unknown and is_falling(other))
    or (other is :unknown and is_falling(one))
}

// Whether something was falling, and all of that is known to have stopped.
fn has_given_way(was_here: [Kind], newest: Observation) -> Bool {
  was_falling = was_here.filter(kind => is_falling(kind))
  if was_falling.is_empty() or not newest.lists_all_weather { return false }
  here = overhead(newest.weather)
  not here.has(:unknown) and not was_falling.any(fell => here.any(kind => kind.topic == fell.topic))
}

pub fn note_start(edit fact: Fact, start: Start) {
  claim fact.topic == old fact.topic
  claim fact.shortest().char_count() <= (old fact).shortest().char_count()
  claim if is_about_weather(old fact, false, false) {
    is_about_weather(fact, true, start is :changing_to)
  }

  proof if is_about_weather(fact, false, false) {
    vocabulary.qualified(fact.wordings[0].bytes, "starting", fact.topic, true, false)
    vocabulary.qualified(fact.wordings[0].bytes, "to", fact.topic, true, true)
    vocabulary.qualified("to " + fact.wordings[0], "changing", fact.topic, true, true)
  }

  match start {
    :starting => fact.note_change("{fact.wordings[0]} starting")
    :changing_to => fact.note_change("changing to {fact.wordings[0]}")
  }
}

// The main thing that has ended, if anything has.
pub fn ending(newest: Observation, earlier: Observation) -> Fact? {
  spec words = vocabulary.of_endings(vocabulary.may_be_clearing(newest, earlier))
  claim if result is some(fact) {
    fact.topic is :weather_change and newest.lists_all_weather and not earlier.weather.is_empty()
  }

  claim if result is some(fact) { is_worded_from(fact, words) }
  claim if weather.warns_of(newest.weather, :tornado) { result is none }

  if not newest.lists_all_weather { return none }

  // Beside a tornado or a funnel cloud, any ending would be heard as an all-clear.
  if newest.weather.any(condition => condition.kind.topic is :tornado) { return none }

  here = overhead(newest.weather)
  for kind in overhead(earlier.weather) {
    if ending_of(kind) is some(over) and is_over(over, here, newest, earlier) {
      proof is_in_vocabulary(over, vocabulary.may_be_clearing(newest, earlier))
      return Fact { topic: :weather_change, interest: 48, wordings: [over.full, over.short] }
    }
  }

  none
}

proof fn is_in_vocabulary(over: Ending, may_fog_lift: Bool) {
  spec words = vocabulary.of_endings(may_fog_lift)

  require may_fog_lift or over is not :fog

  claim vocabulary.is_made_of(over.full.bytes, words) by { cases over }
  claim vocabulary.is_made_of(over.short.bytes, words) by { cases over }
}

// A storm lasts while it's nearby, and precipitation while anything falls at the station.
fn is_over(what: Ending, here: [Kind], newest: Observation, earlier: Observation) -> Bool {
  match what {
    :storms => not newest.weather.any(condition => condition.kind is :thunderstorm)
    :fog => not here.any(kind => ending_of(kind) == :fog) and is_clearing(newest, earlier)
    :freezing_rain | :hail | :sleet | :snow | :rain | :showers | :precipitation =>
      not here.any(kind => is_falling(kind))
  }
}

// A station works out fog from its visibility, so without that it reports none. And shallow fog
// may be reported as mist once it has thickened.
fn is_clearing(newest: Observation, earlier: Observation) -> Bool {
  visibility = newest.visibility else return false
  has_fallen = earlier.visibility is some(before) and visibility.is_below(before)
  visibility.rules_out_fog() and not has_fallen and newest.sky is not some(:obscured)
}
