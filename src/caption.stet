// Fits facts into a caption. It chooses the facts by their shortest wordings, and only then spends
// what's left on fuller ones. Nothing is ever cut. Lengths count characters, not bytes.
import ./fact { Fact, Topic }

const separator = ", "
pub const separator_width = 2

pub type Length = Int where it >= 1

// A station as viewers know it.
pub type Name = Text
  where not it.chars.any(c => c.is_unsafe_to_print()), "can't have control characters"

// A fact, and the wording that was chosen for it.
pub data Phrase { fact: Fact, text: Text }

pub data Caption {
  heading: Text,  // The station's name and a colon, or nothing.
  phrases: List<Phrase>,
  omitted: List<Fact>,
  text: Text,
}

// Facts of the same interest stay in the order given. An empty name is left out.
pub fn write(name: Str, facts: [Fact], length: Length, temperature_first: Bool = false) -> Caption {
  // **Length.** A caption is never longer than was asked for.
  claim result.text.char_count() <= length

  // **Whole words.** It's the whole name or none of it, and then a whole wording of each fact.
  claim result.is_spelled_out(name.bytes)
  claim every phrase in result.phrases {
    facts.has(phrase.fact) and phrase.fact.wordings.has(phrase.text)
  }

  // Each fact is either shown or listed as left out.
  claim every fact in facts { is_shown(result.phrases, fact) or result.omitted.has(fact) }

  // **Warnings.** If one is left out, no room went to the name or to anything but other warnings.
  claim if has_warning(result.omitted) {
    result.heading == "" and every phrase in result.phrases { phrase.fact.topic.is_warning }
  }

  // None is left out if there's room for them all.
  claim if warning_room(facts) - 2 <= length { not has_warning(result.omitted) }

  // **Shorter wordings first.**
  claim result.drops_only_what_it_must(length)

  // **Temperature first.** The rules above hold all the same.
  claim if temperature_first { leads_with_temperature(result.phrases) }

  (warnings, routine) = rank(facts, temperature_first)

  // The name has to leave room for every warning, or if there are none, for the leading fact.
  heading = heading_for(
    name,
    if warnings.is_empty() { routine.first_items(1) } else { warnings[..] },
    length,
  )
  var phrases = List<Phrase>()
  var omitted = add_what_fits(heading, edit phrases, warnings, length)
  if omitted.is_empty() {
    omitted = add_what_fits(heading, edit phrases, routine, length)
    prove not has_warning(omitted)
  } else {
    prove omitted[0].topic.is_warning
    prove every phrase in phrases { phrase.fact.topic.is_warning }
    omitted.extend(routine)
  }

  // Without these two steps, the search for this proof is long, and easily lost.
  prove every fact in facts { warnings.has(fact) or routine.has(fact) }
  prove every fact in facts { is_shown(phrases, fact) or omitted.has(fact) }  // The second step.
  lengthen(heading, edit phrases, length)
  if temperature_first { put_temperature_first(edit phrases) }

  text = join(heading, phrases)
  Caption { heading, phrases, omitted, text }
}

// The warnings and the routine facts, each with the most interesting first. A temperature that's
// asked for first leads only the routine facts, so that it never takes a warning's room.
pub fn rank(facts: [Fact], temperature_first: Bool) -> (List<Fact>, List<Fact>) {
  claim every fact in result.0 { facts.has(fact) and fact.topic.is_warning }
  claim every fact in result.1 { facts.has(fact) and not fact.topic.is_warning }
  claim every fact in facts { result.0.has(fact) or result.1.has(fact) }
  claim least_room(result.0) == warning_room(facts)

  ranked = facts.sorted_by(fact => (not is_promoted(fact, temperature_first), -fact.interest))
  warnings = ranked.filter(fact => fact.topic.is_warning)
  (warnings, ranked.filter(fact => not fact.topic.is_warning))
}

// Whether it's offered room before the other routine facts, whatever their interest.
pub fn is_promoted(fact: Fact, temperature_first: Bool) -> Bool {
  temperature_first and fact.topic is :temperature
}

// The text is just the heading and the phrases, and it never stops at the name.
pub spec fn Caption.is_spelled_out(self, name: [u8]) -> Bool {
  (@heading == "" or (@heading == name + ": " and not @phrases.is_empty()))
    and @text.bytes == spelled(@heading, @phrases)
}

// What's left out wouldn't fit with everything at its shortest, or is routine and a warning didn't.
pub spec fn Caption.drops_only_what_it_must(self, length: Int) -> Bool {
  every fact in @omitted {
    if fact.topic.is_warning or not has_warning(@omitted) {
      tightest(@heading, @phrases) + fact.shortest().char_count() > length
    }
  }
}

// No other fact comes before a temperature, and only a temperature before a change in it.
pub spec fn leads_with_temperature(phrases: [Phrase]) -> Bool {
  every at in 0..phrases.size {
    every earlier in 0..at {
      match phrases[at].fact.topic {
        :temperature => phrases[earlier].fact.topic is :temperature
        :temperature_change => phrases[earlier].fact.topic is :temperature | :temperature_change
        else => true
      }
    }
  }
}

pub spec fn Caption.shows_or_omits(self, topic: Topic) -> Bool {
  @shows(topic) or any fact in @omitted { fact.topic == topic }
}

pub spec fn Caption.shows(self, topic: Topic) -> Bool {
  any phrase in @phrases { phrase.fact.topic == topic }
}

pub spec fn is_shown(phrases: [Phrase], fact: Fact) -> Bool {
  any phrase in phrases { phrase.fact == fact }
}

spec fn has_warning(facts: [Fact]) -> Bool {
  any fact in facts { fact.topic.is_warning }
}

// The room that these take at their shortest, with a comma and a space after each.
pub spec fn tightest(heading: Str, phrases: [Phrase]) -> Int {
  heading.char_count() + phrases.sum(phrase => phrase.fact.shortest().char_count() + 2)
}

pub spec fn spelled(heading: Str, phrases: [Phrase]) -> [u8] {
  last = phrases.last() else return heading.bytes
  if phrases.size == 1 { return heading.bytes + with_capital(last.text.bytes) }
  spelled(heading, phrases[..phrases.size - 1]) + ", ".bytes + last.text.bytes
}

spec fn with_capital(text: [u8]) -> [u8] {
  if text.size > 0 and 'a' <= text[0] <= 'z' { [text[0] - 32] + text[1..] } else { text }
}

spec fn least_room(facts: [Fact]) -> Int { facts.sum(fact => fact.shortest().char_count() + 2) }

// The room that the warnings among these take at their shortest, with a separator after each.
pub spec fn warning_room(facts: [Fact]) -> Int {
  facts.sum(fact => if fact.topic.is_warning { fact.shortest().char_count() + 2 } else { 0 })
}

fn heading_for(name: Str, essential: [Fact], length: Length) -> Text {
  claim result == "" or result == name + ": "
  claim result == ""
    or (not essential.is_empty() and result.char_count() + least_room(essential) - 2 <= length)

  if name.is_empty() or essential.is_empty() { return "" }
  heading = name + ": "
  needed =
    heading.char_count() + essential.sum(fact => fact.shortest().char_count() + separator_width)
  if needed - separator_width <= length { heading } else { "" }
}

// Adds each fact that still fits, in its shortest wording. Returns the others.
fn add_what_fits(
  heading: Str,
  edit phrases: List<Phrase>,
  facts: [Fact],
  length: Length,
) -> List<Fact> {
  require every phrase in phrases { phrase.text == phrase.fact.shortest() }
  claim every phrase in phrases { phrase.text == phrase.fact.shortest() }
  claim every phrase in phrases { (old phrases).has(phrase) or facts.has(phrase.fact) }
  claim every phrase in old phrases { phrases.has(phrase) }
  claim every fact in facts { is_shown(phrases, fact) or result.has(fact) }
  claim every fact in result {
    facts.has(fact) and tightest(heading, phrases) + fact.shortest().char_count() > length
  }

  claim phrases == old phrases or taken(heading, phrases) - 2 <= length
  claim if not facts.is_empty()
      and tightest(heading, old phrases) + facts[0].shortest().char_count() <= length {
    not phrases.is_empty()
  }

  claim if tightest(heading, old phrases) + least_room(facts) - 2 <= length { result.is_empty() }

  var omitted = List<Fact>()
  for at, fact in facts {
    invariant tightest(heading, phrases) <= tightest(heading, old phrases) + least_room(facts[..at])

    text = fact.shortest()
    if room_taken(heading, phrases) + text.char_count() <= length {
      phrases.push(Phrase { fact, text })
    } else {
      omitted.push(fact)
    }
  }

  omitted
}

// Every fact is offered its short wordings before any is offered its fullest, so that the caption
// reads evenly. The leading facts get the first offer.
pub fn lengthen(heading: Str, edit phrases: List<Phrase>, length: Length) {
  claim phrases.size == old phrases.size
  claim every fact: Fact {
    if is_shown(old phrases, fact) { is_shown(phrases, fact) }
  }

  claim every at in 0..phrases.size { phrases[at].fact == (old phrases)[at].fact }
  claim every at in 0..phrases.size {
    phrases[at].text == (old phrases)[at].text or phrases[at].fact.wordings.has(phrases[at].text)
  }

  claim taken(heading, phrases) <= max(taken(heading, old phrases), length + 2)
  claim tightest(heading, phrases) == tightest(heading, old phrases)

  most_wordings = phrases.map(phrase => phrase.fact.wordings.size).max() else return
  for level in reverse 0..most_wordings {
    for at in 0..phrases.size {
      fuller = phrases[at].fact.wordings.get(level) else continue
      growth = fuller.char_count() - phrases[at].text.char_count()
      if room_taken(heading, phrases) - separator_width + growth <= length {
        phrases[at].text = fuller
      }
    }
  }
}

// The sort is stable, so the other phrases stay in their order.
pub fn put_temperature_first(edit phrases: List<Phrase>) {
  claim leads_with_temperature(phrases)
  claim is_rearranged(phrases, old phrases)

  phrases.sort_by(phrase => place(phrase.fact.topic))
}

// They're the same phrases, and so take the same room.
pub spec fn is_rearranged(phrases: [Phrase], before: [Phrase]) -> Bool {
  phrases.size == before.size
    and (every phrase in phrases { before.has(phrase) })
    and (every phrase in before { phrases.has(phrase) })
    and taken("", phrases) == taken("", before)
    and tightest("", phrases) == tightest("", before)
}

table place(topic: Topic) -> Int {
  :temperature        => 0
  :temperature_change => 1
  else                => 2
}

pub spec fn taken(heading: Str, phrases: [Phrase]) -> Int {
  heading.char_count() + phrases.sum(phrase => phrase.text.char_count() + 2)
}

// This counts a separator after every phrase, though the last has none.
pub fn room_taken(heading: Str, phrases: [Phrase]) -> Int {
  claim result == taken(heading, phrases)

  heading.char_count() + phrases.sum(phrase => phrase.text.char_count() + separator_width)
}

pub fn join(heading: Str, phrases: [Phrase]) -> Text {
  claim result.bytes == spelled(heading, phrases)
  claim result.char_count() == taken(heading, phrases) - if phrases.is_empty() { 0 } else { 2 }

  var text: Text = heading
  for at, phrase in phrases {
    invariant text.char_count() == taken(heading, phrases[..at]) - if at == 0 { 0 } else { 2 }

    if at == 0 { text.add(capitalized(phrase.text)) } else { text.add(separator + phrase.text) }
  }

  text
}

fn capitalized(text: Str) -> Text {
  claim result.bytes == with_capital(text.bytes)
  claim result.char_count() == text.char_count()

  if text.get(0) is not some('a'..='z') { return text }
  capital = text[..1].upper_ascii()
  prove text.bytes == text[..1].bytes + text[1..].bytes
  capital + text[1..]
}
