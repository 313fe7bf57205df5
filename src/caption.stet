// Fits facts into a caption. It chooses the facts by their shortest wordings, and only then spends
// what's left on fuller ones. Nothing is ever cut. Lengths count characters, not bytes.
part specs/caption

import ./fact { Fact, Topic }
import ./room

pub const separator = ", "

pub type Length = Int where it >= 1

// A station as viewers know it.
pub type Name = Text
  where not it.chars.any(c => c.is_unsafe_to_print()), "can't have control characters"

// A fact, and the wording that was chosen for it.
pub data Phrase { fact: Fact, text: Text }

pub data Caption {
  heading: Text,  // The station's name and a colon, or nothing.
  phrases: List<Phrase>,
  omitted: List<Fact>,
  text: Text,
}

// Facts of the same interest stay in the order given. An empty name is left out.
pub fn write(name: Str, facts: [Fact], length: Length, temperature_first: Bool = false) -> Caption {
  // **Length.** A caption is never longer than was asked for.
  claim result.text.char_count() <= length

  // **Whole words.** It's the whole name or none of it, and then a whole wording of each fact.
  claim result.is_spelled_out(name.bytes)
  claim every phrase in result.phrases {
    facts.has(phrase.fact) and phrase.fact.wordings.has(phrase.text)
  }

  // Each fact is either shown or listed as left out.
  claim every fact in facts { is_shown(result.phrases, fact) or result.omitted.has(fact) }

  // **Warnings.** If one is left out, no room went to the name or to anything but other warnings.
  claim if has_warning(result.omitted) {
    result.heading == "" and every phrase in result.phrases { phrase.fact.topic.is_warning }
  }

  // None is left out if there's room for them all.
  claim if room.for_warnings(facts) <= length { not has_warning(result.omitted) }

  // **Shorter wordings first.**
  claim result.drops_only_what_it_must(length)

  // **Temperature first.** The rules above hold all the same.
  claim if temperature_first { leads_with_temperature(result.phrases) }

  (warnings, routine) = rank(facts, temperature_first)

  // The name has to leave room for every warning, or if there are none, for the leading fact.
  heading = heading_for(
    name,
    if warnings.is_empty() { routine.first_items(1) } else { warnings[..] },
    length,
  )
  var phrases = List<Phrase>(), spare = length - heading.char_count()
  var omitted = add_what_fits(edit phrases, edit spare, warnings)
  if omitted.is_empty() {
    omitted = add_what_fits(edit phrases, edit spare, routine)
  } else {
    prove omitted[0].topic.is_warning
    prove every phrase in phrases { phrase.fact.topic.is_warning }
    omitted.extend(routine)
  }

  // Without these two steps, the search for this proof is long, and easily lost.
  prove every fact in facts { warnings.has(fact) or routine.has(fact) }
  prove every fact in facts { is_shown(phrases, fact) or omitted.has(fact) }  // The second step.
  lengthen(edit phrases, spare)
  if temperature_first { put_temperature_first(edit phrases) }

  text = join(heading, phrases)
  Caption { heading, phrases, omitted, text }
}

// The warnings and the routine facts, each with the most interesting first. A temperature that's
// asked for first leads only the routine facts, so that it never takes a warning's room.
pub fn rank(facts: [Fact], temperature_first: Bool) -> (List<Fact>, List<Fact>) {
  claim every fact in result.0 { facts.has(fact) and fact.topic.is_warning }
  claim every fact in result.1 { facts.has(fact) and not fact.topic.is_warning }
  claim every fact in facts { result.0.has(fact) or result.1.has(fact) }
  claim room.for_facts(result.0) == room.for_warnings(facts)

  ranked = facts.sorted_by(fact => (not is_promoted(fact, temperature_first), -fact.interest))
  warnings = ranked.filter(fact => fact.topic.is_warning)
  (warnings, ranked.filter(fact => not fact.topic.is_warning))
}

// Whether it's offered room before the other routine facts, whatever their interest.
pub fn is_promoted(fact: Fact, temperature_first: Bool) -> Bool {
  temperature_first and fact.topic is :temperature
}

fn heading_for(name: Str, essential: [Fact], length: Length) -> Text {
  claim result == "" or result == name + ": "
  claim result == ""
    or (not essential.is_empty() and result.char_count() + room.for_facts(essential) <= length)

  if name.is_empty() or essential.is_empty() { return "" }
  heading = name + ": "
  wordings = essential.sum(fact => fact.shortest().char_count())
  separators = (essential.size - 1) * separator.char_count()
  if heading.char_count() + wordings + separators <= length { heading } else { "" }
}

// Adds each fact that still fits, in its shortest wording, and takes its room from the characters
// that are spare. Returns the other facts.
fn add_what_fits(edit phrases: List<Phrase>, edit spare: Int, facts: [Fact]) -> List<Fact> {
  require every phrase in phrases { phrase.text == phrase.fact.shortest() }
  require spare >= 0
  claim every phrase in phrases { phrase.text == phrase.fact.shortest() }
  claim every phrase in phrases { (old phrases).has(phrase) or facts.has(phrase.fact) }
  claim every phrase in old phrases { phrases.has(phrase) }
  claim every fact in facts { is_shown(phrases, fact) or result.has(fact) }
  claim every fact in result {
    facts.has(fact) and lead_in(phrases) + fact.shortest().char_count() > spare
  }

  claim spare >= 0
  claim spare + room.as_worded(phrases) + room.for_commas(phrases.size)
    == old spare + room.as_worded(old phrases) + room.for_commas(old phrases.size)

  claim if not facts.is_empty()
      and lead_in(old phrases) + facts[0].shortest().char_count() <= old spare {
    not phrases.is_empty()
  }

  claim if lead_in(old phrases) + room.for_facts(facts) <= old spare { result.is_empty() }

  var omitted = List<Fact>()
  for at, fact in facts {
    invariant spare - lead_in(phrases) + room.for_facts(facts[..at]) + room.comma()
      >= old spare - lead_in(old phrases)

    text = fact.shortest()
    needed = lead_in(phrases) + text.char_count()
    if needed <= spare {
      phrases.push(Phrase { fact, text })
      spare -= needed
    } else {
      omitted.push(fact)
    }
  }

  omitted
}

// How many characters come between these phrases and one more.
fn lead_in(phrases: [Phrase]) -> Int {
  if phrases.is_empty() { 0 } else { separator.char_count() }
}

// Spends the spare characters on fuller wordings. Every fact is offered its short wordings before
// any is offered its fullest, so that the caption reads evenly. The leading facts get the first
// offer.
pub fn lengthen(edit phrases: List<Phrase>, spare: Int) {
  require spare >= 0
  claim phrases.size == old phrases.size
  claim every fact: Fact {
    if is_shown(old phrases, fact) { is_shown(phrases, fact) }
  }

  claim every at in 0..phrases.size { phrases[at].fact == (old phrases)[at].fact }
  claim every at in 0..phrases.size {
    phrases[at].text == (old phrases)[at].text or phrases[at].fact.wordings.has(phrases[at].text)
  }

  claim room.as_worded(phrases) <= room.as_worded(old phrases) + spare
  claim room.at_shortest(phrases) == room.at_shortest(old phrases)

  most_wordings = phrases.map(phrase => phrase.fact.wordings.size).max() else return
  var spent = 0
  for level in reverse 0..most_wordings {
    for at in 0..phrases.size {
      invariant spent <= spare and room.as_worded(phrases) == room.as_worded(old phrases) + spent

      fuller = phrases[at].fact.wordings.get(level) else continue
      growth = fuller.char_count() - phrases[at].text.char_count()
      if spent + growth <= spare {
        phrases[at].text = fuller
        spent += growth
      }
    }
  }
}

// The sort is stable, so the other phrases stay in their order.
pub fn put_temperature_first(edit phrases: List<Phrase>) {
  claim leads_with_temperature(phrases)
  claim is_rearranged(phrases, old phrases)

  phrases.sort_by(phrase => place(phrase.fact.topic))
}

table place(topic: Topic) -> Int {
  :temperature        => 0
  :temperature_change => 1
  else                => 2
}

pub fn join(heading: Str, phrases: [Phrase]) -> Text {
  claim result.bytes == spelled(heading, phrases)
  claim result.char_count()
    == heading.char_count() + room.as_worded(phrases) + room.for_commas(phrases.size)

  var text: Text = heading
  for at, phrase in phrases {
    if at == 0 { text.add(capitalized(phrase.text)) } else { text.add(separator + phrase.text) }
  }

  text
}

fn capitalized(text: Str) -> Text {
  claim result.bytes == with_capital(text.bytes)
  claim result.char_count() == text.char_count()

  if text.get(0) is not some('a'..='z') { return text }
  capital = text[..1].upper_ascii()
  prove text.bytes == text[..1].bytes + text[1..].bytes
  capital + text[1..]
}
