// The terms that only the proof of `write` uses.
part of roundup

// The room that the shown parts take as they're worded, with a divider after each.
spec fn room_taken(parts: [Part]) -> Int {
  parts.sum(part => part.name_room() + taken("", part.phrases))
}

// The total `name_room` of the towns that own these phrases.
spec fn names_room(towns: [Town], owners: [Size]) -> Int {
  last = owners.last() else return 0
  earlier = owners[..owners.size - 1]
  names_room(towns, earlier) + room_brought(towns, earlier, last)
}

spec fn room_brought(towns: [Town], owners: [Size], town: Size) -> Int {
  if town < towns.size and not owners.has(town) { towns[town].name.char_count() + 3 } else { 0 }
}

spec fn is_from(towns: [Town], town: Size, fact: Fact) -> Bool {
  town < towns.size and towns[town].facts.has(fact)
}

spec fn has_offer(offers: [Offer], town: Int, fact: Fact) -> Bool {
  any offer in offers { offer.town == town and offer.fact == fact }
}

spec fn Choice.shows(self, town: Int, fact: Fact) -> Bool {
  any at in 0..min(@owners.size, @phrases.size) {
    @owners[at] == town and @phrases[at].fact == fact
  }
}

// All that it holds is from these towns, and it has counted their names.
spec fn Choice.is_of(self, towns: [Town]) -> Bool {
  @owners.size == @phrases.size
    and (every at in 0..@phrases.size {
      is_from(towns, @owners[at], @phrases[at].fact)
        and @phrases[at].fact.wordings.has(@phrases[at].text)
    })
    and (every offer in @omitted { is_from(towns, offer.town, offer.fact) })
    and @name_room == names_room(towns, @owners) - if @owners.is_empty() { 0 } else { 1 }
}

// How long the caption would be with this fact too, and everything at its shortest.
spec fn Choice.length_with(self, towns: [Town], offer: Offer) -> Int {
  names_room(towns, @owners)
    + room_brought(towns, @owners, offer.town)
    + tightest("", @phrases)
    + offer.fact.shortest().char_count()
    - 1
}

proof fn heading_comes_first(heading: Str, phrases: [Phrase]) {
  claim caption.spelled(heading, phrases) == heading.bytes + caption.spelled("", phrases)

  if phrases.size > 1 { heading_comes_first(heading, phrases[..phrases.size - 1]) }
}
