// The terms that a caption's claims are written in.
part of caption

// The text is just the heading and the phrases, and it never stops at the name.
pub spec fn Caption.is_spelled_out(self, name: [u8]) -> Bool {
  (@heading == "" or (@heading == name + ": " and not @phrases.is_empty()))
    and @text.bytes == spelled(@heading, @phrases)
}

// What's left out wouldn't fit with everything at its shortest, or is routine and a warning didn't.
pub spec fn Caption.drops_only_what_it_must(self, length: Int) -> Bool {
  every fact in @omitted {
    if fact.topic.is_warning or not has_warning(@omitted) { @shortest_length_with(fact) > length }
  }
}

// How long the caption would be with this fact too, and everything at its shortest.
spec fn Caption.shortest_length_with(self, fact: Fact) -> Int {
  @heading.char_count()
    + room.at_shortest(@phrases)
    + fact.shortest().char_count()
    + room.for_commas(@phrases.size + 1)
}

// No other fact comes before a temperature, and only a temperature before a change in it.
pub spec fn leads_with_temperature(phrases: [Phrase]) -> Bool {
  every at in 0..phrases.size {
    every earlier in 0..at {
      match phrases[at].fact.topic {
        :temperature => phrases[earlier].fact.topic is :temperature
        :temperature_change => phrases[earlier].fact.topic is :temperature | :temperature_change
        else => true
      }
    }
  }
}

pub spec fn Caption.shows_or_omits(self, topic: Topic) -> Bool {
  @shows(topic) or any fact in @omitted { fact.topic == topic }
}

pub spec fn Caption.shows(self, topic: Topic) -> Bool {
  any phrase in @phrases { phrase.fact.topic == topic }
}

pub spec fn is_shown(phrases: [Phrase], fact: Fact) -> Bool {
  any phrase in phrases { phrase.fact == fact }
}

spec fn has_warning(facts: [Fact]) -> Bool {
  any fact in facts { fact.topic.is_warning }
}

pub spec fn spelled(heading: Str, phrases: [Phrase]) -> [u8] {
  last = phrases.last() else return heading.bytes
  if phrases.size == 1 { return heading.bytes + with_capital(last.text.bytes) }
  spelled(heading, phrases[..phrases.size - 1]) + ", ".bytes + last.text.bytes
}

spec fn with_capital(text: [u8]) -> [u8] {
  if text.size > 0 and 'a' <= text[0] <= 'z' { [text[0] - 32] + text[1..] } else { text }
}

// They're the same phrases, and so take the same room.
pub spec fn is_rearranged(phrases: [Phrase], before: [Phrase]) -> Bool {
  phrases.size == before.size
    and (every phrase in phrases { before.has(phrase) })
    and (every phrase in before { phrases.has(phrase) })
    and room.as_worded(phrases) == room.as_worded(before)
    and room.at_shortest(phrases) == room.at_shortest(before)
}
