// Fits several stations' facts into one caption. As for one station, it chooses the facts by their
// shortest wordings, and only then spends what's left on fuller ones. But a name never gives way.
import ./caption { Length, Phrase }
import ./fact { Fact }

const divider = " | "

// A station as viewers know it. One with no facts takes no room.
pub data Town { name: Text, facts: List<Fact> }

// What became of one town's facts. The part is shown only if it has a phrase.
pub data Part { name: Text, phrases: List<Phrase> = [], omitted: List<Fact> = [] }

pub data Roundup {
  parts: List<Part>,  // One for each town, in the same order.
  text: Text,
}

// A fact, its town's place in the list, and its own place among that town's facts.
data Offer { town: Size, turn: Size, fact: Fact }

// What's been decided so far, in the order that it was offered.
data Choice {
  phrases: List<Phrase> = [],
  owners: List<Size> = [],  // The town of each phrase.
  omitted: List<Offer> = [],
  name_room: Int = 0,  // What the caption needs beyond its phrases and a comma between them.
}

pub fn write(towns: [Town], length: Length) -> Roundup {
  (warnings, routine) = offers_in_order(towns)
  var choice = Choice {}
  choice.add_what_fits(towns, warnings, length)
  if choice.omitted.is_empty() {
    choice.add_what_fits(towns, routine, length)
  } else {
    choice.omitted.extend(routine)
  }

  caption.lengthen("", edit choice.phrases, length - choice.name_room)
  parts = choice.parts(towns)
  text = join(parts)
  Roundup { parts, text }
}

// The warnings, and then the routine facts in turns. The sorts are stable, so ties go by the list.
fn offers_in_order(towns: [Town]) -> (List<Offer>, List<Offer>) {
  var warnings = List<Offer>(), routine = List<Offer>()
  for town in 0..towns.size {
    (first, rest) = caption.rank(towns[town].facts)
    for turn, fact in first { warnings.push(Offer { town, turn, fact }) }
    for at, fact in rest { routine.push(Offer { town, turn: first.size + at, fact }) }
  }

  warnings.sort_by(offer => -offer.fact.interest)
  routine.sort_by(offer => (offer.turn, -offer.fact.interest))
  (warnings, routine)
}

// Takes each fact that still fits in its shortest wording, with the name that it brings.
fn Choice.add_what_fits(edit self, towns: [Town], offers: [Offer], length: Length) {
  for offer in offers {
    text = offer.fact.shortest()
    name_room = @name_room + @room_for_name(towns, offer.town)
    if name_room + caption.room_taken("", @phrases) + text.char_count() <= length {
      @phrases.push(Phrase { fact: offer.fact, text })
      @owners.push(offer.town)
      @name_room = name_room
    } else {
      @omitted.push(offer)
    }
  }
}

// A town's first fact brings its heading, and follows a divider where others follow a comma.
fn Choice.room_for_name(self, towns: [Town], town: Size) -> Int {
  if @owners.has(town) { return 0 }
  heading(towns[town].name).char_count()
    + if @owners.is_empty() { 0 } else { divider.char_count() - caption.separator_width }
}

// A town's facts were offered in the order of its own caption, so they stay in that order.
fn Choice.parts(self, towns: [Town]) -> List<Part> {
  var parts = towns.map(town => Part { name: town.name })
  for at, phrase in @phrases { parts[@owners[at]].phrases.push(phrase) }
  for offer in @omitted { parts[offer.town].omitted.push(offer.fact) }
  parts
}

fn heading(name: Str) -> Text { name + ": " }

fn join(parts: [Part]) -> Text {
  var text = ""
  for part in parts {
    if part.phrases.is_empty() { continue }
    if not text.is_empty() { text.add(divider) }
    text.add(caption.join(heading(part.name), part.phrases))
  }

  text
}
