// How many characters the parts of a caption take. Only claims use this. It spells out the
// punctuation afresh, so a slip in the code's own count is caught.
import ./caption { Phrase }
import ./fact { Fact }

pub spec fn comma() -> Int { ", ".size }
pub spec fn colon() -> Int { ": ".size }
pub spec fn divider() -> Int { " | ".size }

// The commas between this many phrases.
pub spec fn for_commas(count: Int) -> Int { comma() * max(count - 1, 0) }

// The phrases as they're worded, without their commas.
pub spec fn as_worded(phrases: [Phrase]) -> Int { phrases.sum(phrase => phrase.text.char_count()) }

// The same, if each had its shortest wording.
pub spec fn at_shortest(phrases: [Phrase]) -> Int {
  phrases.sum(phrase => phrase.fact.shortest().char_count())
}

// These facts in a row, at their shortest. The last has no comma after it.
pub spec fn for_facts(facts: [Fact]) -> Int {
  facts.sum(fact => fact.shortest().char_count() + comma()) - comma()
}

// The same, for just the warnings among them.
pub spec fn for_warnings(facts: [Fact]) -> Int {
  facts.sum(fact => if fact.topic.is_warning { fact.shortest().char_count() + comma() } else { 0 })
    - comma()
}
