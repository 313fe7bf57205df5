// Fits facts into a caption. It chooses the facts by their shortest wordings, and only then spends
// what's left on fuller ones. Nothing is ever cut. Lengths count characters, not bytes.
import ./fact { Fact }

const separator = ", "
const separator_width = 2

pub type Length = Int where it >= 1

// A fact, and the wording that was chosen for it.
pub data Phrase { fact: Fact, text: Text }

pub data Caption {
  heading: Text,  // The station's name and a colon, or nothing.
  phrases: List<Phrase>,
  omitted: List<Fact>,
  text: Text,
}

// Facts of the same interest stay in the order given. An empty name is left out.
pub fn write(name: Str, facts: [Fact], length: Length) -> Caption {
  var ranked = facts.sorted_by(fact => (not fact.topic.is_warning, -fact.interest))
  heading = heading_for(name, ranked, length)
  var (phrases, omitted) = choose(heading, ranked, length)
  lengthen(heading, edit phrases, length)
  Caption { heading, phrases, omitted, text: join(heading, phrases) }
}

// The name is shown if that leaves room for every warning, and for the leading fact in any case.
fn heading_for(name: Str, ranked: [Fact], length: Length) -> Text {
  if name.is_empty() or ranked.is_empty() { return "" }
  essential = ranked.first_items(max(ranked.count(fact => fact.topic.is_warning), 1))
  heading = "{name}: "
  if width(heading, essential.map(fact => tersely(fact))) <= length { heading } else { "" }
}

// Takes each fact that still fits. Once a warning has been left out, only warnings may follow.
fn choose(heading: Str, ranked: [Fact], length: Length) -> (List<Phrase>, List<Fact>) {
  var phrases = List<Phrase>(), omitted = List<Fact>()
  for fact in ranked {
    is_allowed = fact.topic.is_warning or not omitted.any(other => other.topic.is_warning)
    if is_allowed and width(heading, phrases + [tersely(fact)]) <= length {
      phrases.push(tersely(fact))
    } else {
      omitted.push(fact)
    }
  }

  (phrases, omitted)
}

// Every fact is offered its short wordings before any is offered its fullest, so that the caption
// reads evenly. The leading facts get the first offer.
fn lengthen(heading: Str, edit phrases: List<Phrase>, length: Length) {
  most_wordings = phrases.map(phrase => phrase.fact.wordings.size).max() else return
  for level in reverse 0..most_wordings {
    for at in 0..phrases.size {
      fuller = phrases[at].fact.wordings.get(level) else continue
      growth = fuller.char_count() - phrases[at].text.char_count()
      if width(heading, phrases) + growth <= length { phrases[at].text = fuller }
    }
  }
}

fn tersely(fact: Fact) -> Phrase { Phrase { fact, text: fact.shortest() } }

// The length of a caption that has at least one phrase.
fn width(heading: Str, phrases: [Phrase]) -> Int {
  heading.char_count()
    + phrases.sum(phrase => phrase.text.char_count() + separator_width)
    - separator_width
}

fn join(heading: Str, phrases: [Phrase]) -> Text {
  var text: Text = heading
  for at, phrase in phrases {
    if at == 0 { text.add(capitalized(phrase.text)) } else { text.add(separator + phrase.text) }
  }

  text
}

fn capitalized(text: Str) -> Text {
  if text.get(0) is some('a'..='z') { text[..1].upper_ascii() + text[1..] } else { text }
}
