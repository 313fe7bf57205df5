// Fits several stations' facts into one caption. As for one station, it chooses the facts by their
// shortest wordings, and only then spends what's left on fuller ones. But a name never gives way.
part specs/roundup, proofs/roundup

import ./caption { is_promoted, is_shown, Length, Phrase }
import ./fact { Fact, Topic }
import ./room

const divider = " | "

// A station as viewers know it. One with no facts takes no room.
pub data Town { name: Text, facts: List<Fact> }

// What became of one town's facts. The part is shown only if it has a phrase.
pub data Part { name: Text, phrases: List<Phrase> = [], omitted: List<Fact> = [] }

pub data Roundup {
  parts: List<Part>,  // One for each town, in the same order.
  text: Text,
}

// A fact, its town's place in the list, and how many turns that town's earlier facts take.
data Offer { town: Size, turn: Int, fact: Fact }

// What's been decided so far, in the order that it was offered.
data Choice {
  phrases: List<Phrase> = [],
  owners: List<Size> = [],  // The town of each phrase.
  omitted: List<Offer> = [],
  spare: Int,  // The characters that are left.
}

pub fn write(towns: [Town], length: Length, temperature_first: Bool = false) -> Roundup {
  // **Length.** It covers the names and dividers too.
  claim result.text.char_count() <= length

  // **Whole words, in their own part.** Each is a wording of one of that town's facts.
  claim result.text.bytes == spelled(result.parts)
  claim result.parts.size == towns.size
  claim every at in 0..towns.size { result.parts[at].accounts_for(towns[at]) }

  // **Warnings, and shorter wordings first.**
  claim result.puts_warnings_first()
  claim result.drops_only_what_it_must(length)

  // **Temperatures first.** The rules above hold all the same.
  claim if temperature_first { lead_with_temperatures(result.parts) }

  (warnings, routine) = offers_in_order(towns, temperature_first)
  var choice = Choice { spare: length }
  choice.add_what_fits(towns, warnings)
  if choice.omitted.is_empty() {
    choice.add_what_fits(towns, routine)
  } else {
    prove choice.omitted[0].fact.topic.is_warning  // This is what shuts out the routine facts.
    choice.omitted.extend(routine)
  }

  caption.lengthen(edit choice.phrases, choice.spare)

  // Without this step, the search for the next one is long.
  prove every town in 0..towns.size {
    every fact in towns[town].facts {
      choice.shows(town, fact) or has_offer(choice.omitted, town, fact)
    }
  }

  var parts = choice.parts(towns)
  prove every at in 0..towns.size { parts[at].accounts_for(towns[at]) }
  prove Roundup { parts, text: "" }.puts_warnings_first()
  if temperature_first { put_temperatures_first(edit parts) }
  text = join(parts)
  Roundup { parts, text }
}

// The warnings, and then the routine facts in turns, after any temperatures that go first. The
// sorts are stable, so those temperatures, and any ties, go by the list.
fn offers_in_order(towns: [Town], temperature_first: Bool) -> (List<Offer>, List<Offer>) {
  claim every offer in result.0 {
    is_from(towns, offer.town, offer.fact) and offer.fact.topic.is_warning
  }

  claim every offer in result.1 {
    is_from(towns, offer.town, offer.fact) and not offer.fact.topic.is_warning
  }

  claim every town in 0..towns.size {
    every fact in towns[town].facts {
      has_offer(result.0, town, fact) or has_offer(result.1, town, fact)
    }
  }

  offers = offers_of(towns, temperature_first)
  warnings = offers.filter(offer => offer.fact.topic.is_warning)
  routine = offers.filter(offer => not offer.fact.topic.is_warning)
  (
    warnings.sorted_by(offer => -offer.fact.interest),
    routine.sorted_by(offer => {
      if is_promoted(offer.fact, temperature_first) {
        (-1, 0)
      } else {
        (offer.turn, -offer.fact.interest)
      }
    }),
  )
}

// Town by town, each ranked as for its own caption. A temperature that goes first takes no turn.
fn offers_of(towns: [Town], temperature_first: Bool) -> List<Offer> {
  claim every offer in result { is_from(towns, offer.town, offer.fact) }
  claim every town in 0..towns.size {
    every fact in towns[town].facts { has_offer(result, town, fact) }
  }

  var offers = List<Offer>()
  for town in 0..towns.size {
    invariant every done in 0..town {
      every fact in towns[done].facts { has_offer(offers, done, fact) }
    }

    (warnings, routine) = caption.rank(towns[town].facts, temperature_first)
    facts = warnings + routine
    own = List.filled_by(facts.size, at => {
      turn = facts[..at].count(earlier => not is_promoted(earlier, temperature_first))
      Offer { town, turn, fact: facts[at] }
    })

    offers.append(own)
  }

  offers
}

// Takes each fact that still fits in its shortest wording, with the name that it brings.
fn Choice.add_what_fits(edit self, towns: [Town], offers: [Offer]) {
  proved require @is_of(towns)
  proved require every offer in offers { is_from(towns, offer.town, offer.fact) }
  proved require every phrase in @phrases { phrase.text == phrase.fact.shortest() }
  proved require @omitted.is_empty() and @spare >= 0
  claim @is_of(towns)
  claim every phrase in @phrases { phrase.text == phrase.fact.shortest() }
  claim @spare >= 0 and @spare + @length(towns) == old @spare + (old self).length(towns)
  claim every town: Int, fact: Fact {
    if (old self).shows(town, fact) { @shows(town, fact) }
  }

  claim every phrase in @phrases {
    (old @phrases).has(phrase) or any offer in offers { offer.fact == phrase.fact }
  }

  claim every offer in offers { @shows(offer.town, offer.fact) or @omitted.has(offer) }
  claim every offer in @omitted {
    offers.has(offer) and @length_with(towns, offer) > @length(towns) + @spare
  }

  for offer in offers {
    text = offer.fact.shortest()
    needed = @lead_in(towns, offer.town) + text.char_count()
    if needed <= @spare {
      @phrases.push(Phrase { fact: offer.fact, text })
      @owners.push(offer.town)
      @spare -= needed
    } else {
      @omitted.push(offer)
    }
  }
}

// How many characters one more phrase for this town brings with it. A town's first phrase brings
// its heading, and a divider unless it's the caption's first. The others bring a separator.
fn Choice.lead_in(self, towns: [Town], town: Size) -> Int {
  if @owners.has(town) { return caption.separator.char_count() }
  heading(towns[town].name).char_count() + if @owners.is_empty() { 0 } else { divider.char_count() }
}

// A town's facts were offered as they're ranked for its own caption, so they stay in that order.
fn Choice.parts(self, towns: [Town]) -> List<Part> {
  proved require @is_of(towns)
  claim result.size == towns.size
  claim parts_as_worded(result) == frames(towns, @owners) + room.as_worded(@phrases)
  claim parts_at_shortest(result) == frames(towns, @owners) + room.at_shortest(@phrases)
  claim every town in 0..towns.size {
    result[town].name == towns[town].name
      and result[town].phrases.is_empty() == not @owners.has(town)
  }

  claim every town in 0..towns.size {
    every phrase in result[town].phrases {
      any at in 0..@phrases.size { @owners[at] == town and @phrases[at] == phrase }
    }
  }

  claim every town in 0..towns.size {
    every fact in result[town].omitted { has_offer(@omitted, town, fact) }
  }

  claim every at in 0..@phrases.size { result[@owners[at]].phrases.has(@phrases[at]) }
  claim every offer in @omitted { result[offer.town].omitted.has(offer.fact) }

  var parts = towns.map(town => Part { name: town.name })
  for at, phrase in @phrases {
    invariant every town in 0..towns.size {
      parts[town].name == towns[town].name
        and parts[town].phrases.is_empty() == not @owners[..at].has(town)
    }

    invariant parts_as_worded(parts)
      == frames(towns, @owners[..at]) + room.as_worded(@phrases[..at])
    invariant parts_at_shortest(parts)
      == frames(towns, @owners[..at]) + room.at_shortest(@phrases[..at])

    parts[@owners[at]].phrases.push(phrase)
  }

  for offer in @omitted { parts[offer.town].omitted.push(offer.fact) }
  parts
}

fn put_temperatures_first(edit parts: List<Part>) {
  claim lead_with_temperatures(parts)
  claim parts.size == old parts.size
  claim parts_as_worded(parts) == parts_as_worded(old parts)
  claim parts_at_shortest(parts) == parts_at_shortest(old parts)
  claim every at in 0..parts.size {
    parts[at].name == (old parts)[at].name
      and parts[at].omitted == (old parts)[at].omitted
      and caption.is_rearranged(parts[at].phrases, (old parts)[at].phrases)
  }

  for edit part in parts { caption.put_temperature_first(edit part.phrases) }
}

fn heading(name: Str) -> Text { name + ": " }

fn join(parts: [Part]) -> Text {
  claim result.bytes == spelled(parts)
  claim result.char_count() == max(parts_as_worded(parts), 0)

  var text = ""
  for at, part in parts {
    invariant parts_as_worded(parts[..at])
      == if text.is_empty() { -room.divider() } else { text.char_count() }

    if part.phrases.is_empty() { continue }
    proof heading_comes_first(heading(part.name), part.phrases)
    if not text.is_empty() { text.add(divider) }
    text.add(caption.join(heading(part.name), part.phrases))
  }

  text
}
