// Every word that a caption may have after the name, and what must be known before it's said. Only
// claims use this. It's spelled out afresh, so a word that the code cut or misspelled isn't in it.
import ./fact { Fact }
import ./sky { Cover }
import ./wind { Wind }

// Whether the text is figures and words from the list, with one space between them.
pub spec fn is_made_of(text: [u8], words: [[u8]]) -> Bool {
  opaque
  every word in text.parts(' ') {
    words.has(word) or is_figure(word) or is_in_degrees(word, words)
  }
}

pub spec fn is_worded_from(fact: Fact, words: [[u8]]) -> Bool {
  every wording in fact.wordings { is_made_of(wording.bytes, words) }
}

// Such as -5, 1.6, 3/4 or 10+.
pub spec fn is_figure(word: [u8]) -> Bool {
  word.size > 0
    and word[word.size - 1] is '0'..='9' | '+'
    and every c in word { c is '0'..='9' | '-' | ',' | '.' | '/' | '+' }
}

spec fn is_in_degrees(word: [u8], words: [[u8]]) -> Bool {
  any unit in ["°", "°C", "°F"] {
    words.has(unit) and word.ends_with(unit) and is_figure(word[..word.size - unit.size])
  }
}

pub proof fn joined(a: [u8], b: [u8], words: [[u8]]) {
  about is_made_of(a + " " + b, words)
  claim is_made_of(a + " " + b, words) == (is_made_of(a, words) and is_made_of(b, words))

  parts_join(a, ' ', b)
}

pub proof fn linked(a: [u8], link: [u8], b: [u8], words: [[u8]]) {
  require is_made_of(a, words), is_made_of(link, words), is_made_of(b, words)
  claim is_made_of(a + " " + link + " " + b, words)

  joined(a, link, words)
  joined(a + " " + link, b, words)
}

pub proof fn listed(word: [u8], words: [[u8]]) {
  about is_made_of(word, words)
  claim if words.has(word) and not word.has(' ') { is_made_of(word, words) }
}

pub proof fn widened(text: [u8], fewer: [[u8]], more: [[u8]]) {
  about is_made_of(text, fewer), is_made_of(text, more)
  claim if is_made_of(text, fewer) and (every word in fewer { more.has(word) }) {
    is_made_of(text, more)
  }
}

pub proof fn figure(word: [u8], words: [[u8]]) {
  require is_figure(word)
  claim is_made_of(word, words)
}

pub proof fn degrees(number: Int, unit: [u8], words: [[u8]]) {
  require unit is "°" | "°C" | "°F", words.has(unit)
  claim is_made_of(signed_decimal(number) + unit, words)

  word = signed_decimal(number) + unit
  prove word[..word.size - unit.size] == signed_decimal(number)
  prove is_in_degrees(word, words)
  prove not word.has(' ')
}

pub spec fn directions() -> [[u8]] {
  ["north", "northeast", "east", "southeast", "south", "southwest", "west", "northwest"]
    + ["N", "NE", "E", "SE", "S", "SW", "W", "NW"]
}

pub spec fn of_wind(wind: Wind, was_known: Bool) -> [[u8]] {
  directions()
    + ["variable", "wind", "at", "to", "mph", "km/h"]
    + (if wind.speed == 0 and wind.gust is none { ["calm", "winds"] } else { [] })
    + (if wind.gust is not none { ["gusts"] } else { [] })
    + if was_known { ["increasing", "easing", "now"] } else { [] }
}

pub spec fn of_visibility(was_known: Bool) -> [[u8]] {
  ["visibility", "vis", "under", "mile", "miles", "mi", "meters", "m", "km"]
    + if was_known { ["down", "improving", "to"] } else { [] }
}

pub spec fn of_sky(cover: Cover) -> [[u8]] {
  match cover {
    :clear => ["clear", "skies"]
    :nothing_low => ["no", "low", "cloud", "clouds"]
    :few => ["mostly", "clear", "few", "clouds"]
    :scattered => ["partly", "cloudy", "some", "clouds"]
    :broken => ["mostly", "cloudy"]
    :overcast => ["overcast", "cloudy"]
    :obscured => ["sky", "obscured", "hidden"]
  }
}

pub spec fn of_temperature(was_known: Bool) -> [[u8]] {
  ["°C", "°F"]
    + if was_known {
      ["up", "down", "°", "in", "an", "hour", "hours", "minute", "minutes"]
    } else {
      []
    }
}
