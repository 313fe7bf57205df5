// The terms that only the proof of `write` uses.
part of roundup

// The shown parts in a row, as they're worded. The last has no divider after it.
spec fn parts_as_worded(parts: [Part]) -> Int {
  parts.sum(part => part.frame() + room.as_worded(part.phrases)) - room.divider()
}

// The frames of the parts whose phrases have these owners, without the last part's divider.
spec fn frames(towns: [Town], owners: [Size]) -> Int {
  last = owners.last() else return -room.divider()
  earlier = owners[..owners.size - 1]
  frames(towns, earlier) + joint_for(towns, earlier, last)
}

// What one more phrase for this town adds to the frames.
spec fn joint_for(towns: [Town], owners: [Size], town: Size) -> Int {
  if town >= towns.size or owners.has(town) { return room.comma() }
  towns[town].name.char_count() + room.colon() + room.divider()
}

// How long the caption is so far.
spec fn Choice.length(self, towns: [Town]) -> Int {
  if @owners.is_empty() { 0 } else { frames(towns, @owners) + room.as_worded(@phrases) }
}

// How long it would be with this fact too, in its shortest wording.
spec fn Choice.length_with(self, towns: [Town], offer: Offer) -> Int {
  frames(towns, @owners)
    + joint_for(towns, @owners, offer.town)
    + room.as_worded(@phrases)
    + offer.fact.shortest().char_count()
}

spec fn is_from(towns: [Town], town: Size, fact: Fact) -> Bool {
  town < towns.size and towns[town].facts.has(fact)
}

spec fn has_offer(offers: [Offer], town: Int, fact: Fact) -> Bool {
  any offer in offers { offer.town == town and offer.fact == fact }
}

spec fn Choice.shows(self, town: Int, fact: Fact) -> Bool {
  any at in 0..min(@owners.size, @phrases.size) {
    @owners[at] == town and @phrases[at].fact == fact
  }
}

// All that it holds is from these towns.
spec fn Choice.is_of(self, towns: [Town]) -> Bool {
  @owners.size == @phrases.size
    and (every at in 0..@phrases.size {
      is_from(towns, @owners[at], @phrases[at].fact)
        and @phrases[at].fact.wordings.has(@phrases[at].text)
    })
    and (every offer in @omitted { is_from(towns, offer.town, offer.fact) })
}

proof fn heading_comes_first(heading: Str, phrases: [Phrase]) {
  claim caption.spelled(heading, phrases) == heading.bytes + caption.spelled("", phrases)

  if phrases.size > 1 { heading_comes_first(heading, phrases[..phrases.size - 1]) }
}
