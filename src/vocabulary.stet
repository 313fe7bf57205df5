// Every word that a caption may have after the name, and what must be known before it's said. Only
// claims use this. It's spelled out afresh, so a word that the code cut or misspelled isn't in it.
import ./fact { Fact, Topic }
import ./observation { Observation }
import ./sky { Cover }
import ./wind { Wind }

// Whether the text is figures and words from the list, with one space between them.
pub spec fn is_made_of(text: [u8], words: [[u8]]) -> Bool {
  opaque
  every word in text.parts(' ') {
    words.has(word) or is_figure(word) or is_in_degrees(word, words)
  }
}

pub spec fn is_worded_from(fact: Fact, words: [[u8]]) -> Bool {
  every wording in fact.wordings { is_made_of(wording.bytes, words) }
}

// Such as -5, 1.6, 3/4 or 10+.
pub spec fn is_figure(word: [u8]) -> Bool {
  word.size > 0
    and word[word.size - 1] is '0'..='9' | '+'
    and every c in word { c is '0'..='9' | '-' | ',' | '.' | '/' | '+' }
}

spec fn is_in_degrees(word: [u8], words: [[u8]]) -> Bool {
  any unit in ["°", "°C", "°F"] {
    words.has(unit) and word.ends_with(unit) and is_figure(word[..word.size - unit.size])
  }
}

pub proof fn joined(a: [u8], b: [u8], words: [[u8]]) {
  about is_made_of(a + " " + b, words)
  claim is_made_of(a + " " + b, words) == (is_made_of(a, words) and is_made_of(b, words))
}

pub proof fn linked(a: [u8], link: [u8], b: [u8], words: [[u8]]) {
  require is_made_of(a, words), is_made_of(link, words), is_made_of(b, words)
  claim is_made_of(a + " " + link + " " + b, words)
}

pub proof fn listed(word: [u8], words: [[u8]]) {
  about is_made_of(word, words)
  claim if words.has(word) and not word.has(' ') { is_made_of(word, words) }
}

pub proof fn widened(text: [u8], fewer: [[u8]], more: [[u8]]) {
  about is_made_of(text, fewer), is_made_of(text, more)
  claim if is_made_of(text, fewer) and (every word in fewer { more.has(word) }) {
    is_made_of(text, more)
  }
}

pub proof fn figure(word: [u8], words: [[u8]]) {
  require is_figure(word)
  claim is_made_of(word, words)
}

pub proof fn degrees(number: Int, unit: [u8], words: [[u8]]) {
  require unit is "°" | "°C" | "°F", words.has(unit)
  claim is_made_of(signed_decimal(number) + unit, words)
}

pub spec fn directions() -> [[u8]] {
  ["north", "northeast", "east", "southeast", "south", "southwest", "west", "northwest"]
    + ["N", "NE", "E", "SE", "S", "SW", "W", "NW"]
}

// A change in the wind needs both speeds to be known, and one past the code's limit isn't.
pub spec fn can_compare(wind: Wind, before: Wind?) -> Bool {
  before is some(earlier) and not earlier.speed.is_past_limit and not wind.speed.is_past_limit
}

pub spec fn of_wind(wind: Wind, was_known: Bool) -> [[u8]] {
  directions()
    + ["variable", "wind", "at", "to", "mph", "km/h"]
    + (if wind.speed.rate == 0 and wind.gust is none { ["calm", "winds"] } else { [] })
    + (if wind.gust is not none { ["gusts"] } else { [] })
    + if was_known { ["increasing", "easing", "now"] } else { [] }
}

pub spec fn of_visibility(was_known: Bool) -> [[u8]] {
  ["visibility", "vis", "under", "mile", "miles", "mi", "meters", "m", "km"]
    + if was_known { ["down", "improving", "to"] } else { [] }
}

pub spec fn of_sky(cover: Cover) -> [[u8]] {
  match cover {
    :clear => ["clear", "skies"]
    :nothing_low => ["no", "low", "cloud", "clouds"]
    :few => ["mostly", "clear", "few", "clouds"]
    :scattered => ["partly", "cloudy", "some", "clouds"]
    :broken => ["mostly", "cloudy"]
    :overcast => ["overcast", "cloudy"]
    :obscured => ["sky", "obscured", "hidden"]
  }
}

pub spec fn of_temperature(was_known: Bool) -> [[u8]] {
  ["°C", "°F"]
    + if was_known {
      ["up", "down", "°", "in", "an", "hour", "hours", "minute", "minutes"]
    } else {
      []
    }
}

// Weather can only have started if the earlier report is complete, or changed if both are.
pub spec fn of_weather(topic: Topic, was_complete: Bool, is_complete: Bool) -> [[u8]] {
  names_of(topic)
    + ["light", "heavy", "nearby"]
    + (if was_complete { ["starting"] } else { [] })
    + if was_complete and is_complete { ["changing", "to"] } else { [] }
}

spec fn names_of(topic: Topic) -> [[u8]] {
  match topic {
    :tornado => ["tornado", "funnel", "cloud"]
    :thunderstorm => ["thunderstorms", "T-storms", "thunder"]
    :freezing_rain => ["freezing", "icy", "icing", "rain", "drizzle", "precipitation"]
    :hail => ["small", "hail"]
    :sleet => ["sleet"]
    :snow => ["snow", "showers", "grains", "ice", "crystals"]
    :rain => ["rain", "showers", "drizzle"]
    :precipitation => ["precipitation", "precip"]
    :blowing_snow => ["blowing", "drifting", "snow"]
    :squalls => ["squalls"]
    :fog => ["freezing", "icy", "patchy", "some", "fog", "mist", "spray"]
    :haze => ["haze"]
    :smoke => ["smoke"]
    :volcanic_ash => ["volcanic", "ash"]
    :dust => ["dust", "storm", "devils", "sand", "sandstorm", "in", "the", "air"]
    else => []
  }
}

// It's known how far one can see, that's no less than before, and the sky isn't hidden.
pub spec fn may_be_clearing(newest: Observation, earlier: Observation) -> Bool {
  newest.visibility is some(seen)
    and (if earlier.visibility is some(before) { seen.distance >= before.distance })
    and newest.sky is not some(:obscured)
}

pub spec fn of_endings(may_fog_lift: Bool) -> [[u8]] {
  ["storms", "freezing", "rain", "hail", "sleet", "snow", "showers", "precipitation"]
    + ["has", "have", "ended", "passed"]
    + if may_fog_lift { ["fog", "lifted"] } else { [] }
}

// Whether the text has the word that makes it a warning, so "rain" won't do for freezing rain.
pub spec fn names(text: [u8], warning: Topic) -> Bool {
  opaque
  any word in text.parts(' ') {
    match warning {
      :tornado => word is "tornado" | "funnel"
      :thunderstorm => word is "thunderstorms" | "T-storms" | "thunder"
      :freezing_rain => word is "freezing" | "icy" | "icing"
      else => false
    }
  }
}

// A wording for this topic, which names it if it's a warning.
pub spec fn is_weather_wording(
  text: [u8],
  topic: Topic,
  was_complete: Bool,
  is_complete: Bool,
) -> Bool {
  is_made_of(text, of_weather(topic, was_complete, is_complete))
    and (if topic.is_warning { names(text, topic) })
}

pub spec fn is_about_weather(fact: Fact, was_complete: Bool, is_complete: Bool) -> Bool {
  every wording in fact.wordings {
    is_weather_wording(wording.bytes, fact.topic, was_complete, is_complete)
  }
}

pub proof fn qualified(
  text: [u8],
  word: [u8],
  topic: Topic,
  was_complete: Bool,
  is_complete: Bool,
) {
  require is_weather_wording(text, topic, was_complete, is_complete)
  require of_weather(topic, was_complete, is_complete).has(word), not word.has(' ')
  claim is_weather_wording(word + " " + text, topic, was_complete, is_complete)
  claim is_weather_wording(text + " " + word, topic, was_complete, is_complete)
}

pub proof fn knowing_more(text: [u8], topic: Topic, was_complete: Bool, is_complete: Bool) {
  about is_weather_wording(text, topic, was_complete, is_complete)
  claim if is_weather_wording(text, topic, false, false) {
    is_weather_wording(text, topic, was_complete, is_complete)
  }
}
