// The terms that a roundup's claims are written in.
part of roundup

// Each part that has a phrase is its whole name and then its phrases. The others aren't there.
pub spec fn spelled(parts: [Part]) -> [u8] {
  last = parts.last() else return []
  earlier = spelled(parts[..parts.size - 1])
  if last.phrases.is_empty() { return earlier }
  own = last.name.bytes + ": ".bytes + caption.spelled("", last.phrases)
  if earlier.is_empty() { own } else { earlier + " | ".bytes + own }
}

// It shows or omits each of this town's facts, and no other.
pub spec fn Part.accounts_for(self, town: Town) -> Bool {
  @name == town.name
    and (every phrase in @phrases {
      town.facts.has(phrase.fact) and phrase.fact.wordings.has(phrase.text)
    })
    and (every fact in @omitted { town.facts.has(fact) })
    and every fact in town.facts { is_shown(@phrases, fact) or @omitted.has(fact) }
}

pub spec fn Part.shows(self, topic: Topic) -> Bool {
  any phrase in @phrases { phrase.fact.topic == topic }
}

pub spec fn lead_with_temperatures(parts: [Part]) -> Bool {
  every part in parts { caption.leads_with_temperature(part.phrases) }
}

// If any town's warning is left out, no town has a routine fact.
pub spec fn Roundup.puts_warnings_first(self) -> Bool {
  if @omits_warning() {
    every part in @parts {
      every phrase in part.phrases { is_protected(phrase.fact) }
    }
  }
}

// This doesn't use the table of topics, so a slip there is caught.
spec fn is_protected(fact: Fact) -> Bool { fact.topic is :tornado | :thunderstorm | :freezing_rain }

// What's left out wouldn't fit with everything at its shortest, or is routine and a warning didn't.
pub spec fn Roundup.drops_only_what_it_must(self, length: Int) -> Bool {
  every part in @parts {
    every fact in part.omitted {
      if is_protected(fact) or not @omits_warning() { @shortest_length_with(part, fact) > length }
    }
  }
}

spec fn Roundup.omits_warning(self) -> Bool {
  any part in @parts {
    any fact in part.omitted { is_protected(fact) }
  }
}

// How long the caption would be with this fact in this part too, and everything at its shortest.
spec fn Roundup.shortest_length_with(self, part: Part, fact: Fact) -> Int {
  joint = if part.phrases.is_empty() { part.name_and_divider() } else { room.comma() }
  parts_at_shortest(@parts) + joint + fact.shortest().char_count()
}

// The shown parts in a row, at their shortest. The last has no divider after it.
spec fn parts_at_shortest(parts: [Part]) -> Int {
  parts.sum(part => part.frame() + room.at_shortest(part.phrases)) - room.divider()
}

// All the characters that a part takes besides its wordings, which is none unless it's shown.
spec fn Part.frame(self) -> Int {
  if @phrases.is_empty() { 0 } else { @name_and_divider() + room.for_commas(@phrases.size) }
}

spec fn Part.name_and_divider(self) -> Int { @name.char_count() + room.colon() + room.divider() }
