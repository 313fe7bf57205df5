import ./fact { Topic }
import ./helpers { cold, ice, thunder }

const snow = Fact { topic: :snow, interest: 78, wordings: ["heavy snow"] }
const cloud = Fact { topic: :sky, interest: 30, wordings: ["mostly cloudy", "cloudy"] }

fn text_of(towns: [(Str, [Fact])], length: Length, temperature_first: Bool = false) -> Text {
  write(towns.map(((name, facts)) => Town { name, facts }), length, temperature_first).text
}

test "parts keep the list's order, and a town with nothing to say takes no room" {
  expect text_of([("Erie", [cloud, cold]), ("Gary", []), ("Zürich", [snow, ice])], Int.max_value())
    == "Erie: 31°F, mostly cloudy | Zürich: Freezing rain, heavy snow"
  expect text_of([("Erie", [cold]), ("Gary", []), ("Zürich", [cold])], 25)
    == "Erie: 31°F | Zürich: 31°F"
  expect text_of([("Gary", [])], Int.max_value()) == ""
}

test "a name never gives way, and never stands alone" {
  expect text_of([("Erie", [thunder])], 13) == "Erie: Thunder"
  expect text_of([("Erie", [thunder])], 12) == ""
}

test "if a warning doesn't fit, other warnings are still offered, but nothing routine is" {
  expect text_of([("Ada", [cold]), ("International Falls", [thunder]), ("Ely", [ice, cold])], 27)
    == "Ely: Freezing rain"
}

test "a stormy town waits for a later turn" {
  expect text_of([("Erie", [thunder, snow]), ("Gary", [cloud])], 28)
    == "Erie: Thunder | Gary: Cloudy"
}

test "a fact that doesn't fit uses up its turn" {
  expect text_of([("Erie", [snow, cold]), ("Gary", [cloud])], 12) == "Gary: Cloudy"
  expect text_of([("Erie", [snow, cold]), ("Gary", [cloud])], 11) == "Erie: 31°F"
}

test "interest decides among warnings and within a turn, and ties go by the list" {
  expect text_of([("Erie", [ice]), ("Gary", [thunder])], 14) == "Gary: T-storms"
  expect text_of([("Erie", [cold]), ("Gary", [snow])], 16) == "Gary: Heavy snow"
  expect text_of([("Gary", [ice]), ("Erie", [ice])], 14) == "Gary: Icy rain"
  expect text_of([("Gary", [cold]), ("Erie", [cold])], 14) == "Gary: 31°F"
}

test "spare room goes first to the fact that was taken first" {
  expect text_of([("Erie", [cloud]), ("Gary", [ice])], 36) == "Erie: Cloudy | Gary: Freezing rain"
}

test "temperatures that go first are offered room in the list's order, whatever their interest" {
  bitter = Fact { ..cold, interest: 72, wordings: ["-9°F"] }
  expect text_of([("Erie", [cold]), ("Gary", [snow, bitter])], 16, temperature_first: true)
    == "Erie: 31°F"
}

test "a temperature that goes first takes no turn" {
  expect text_of([("Erie", [snow, cold]), ("Ely", [cloud])], 24, temperature_first: true)
    == "Erie: 31°F, heavy snow"
}

// A slow model follows the rules one by one, and measures each caption by writing it out.

type Small = Int where 1 <= it <= 4
type Room = Int where 1 <= it <= 150
type Drawn = List<(Bool, Small, Small, Small)> where it.size <= 5
type Region = List<(Small, Drawn)> where it.size <= 6

// Few interests make for many ties. Each wording is marked with its fact's place in the list. A
// town may begin with a temperature, and then a change in it.
fn towns_of(region: Region) -> List<Town> {
  region.map(((name_size, drawn)) => Town {
    name: "Ñ".repeat(name_size * name_size),
    facts: List.filled_by(drawn.size, at => {
      (is_severe, interest, count, size) = drawn[at]
      Fact {
        topic: match at {
          _ if is_severe and size <= 2 => Topic.thunderstorm
          0 if not is_severe => :temperature
          1 if not is_severe and not drawn[0].0 => :temperature_change
          else => :rain
        },
        interest,
        wordings: List.filled_by(count, level => "{at}{"é".repeat(size * (count - level))}"),
      }
    }),
  })
}

// A temperature that goes first has a turn of -1.
data Said { town: Int, turn: Int, fact: Fact, text: Text }

fn spell(towns: [Town], said: [Said], temperature_first: Bool) -> Text {
  var parts = List<Text>()
  for at, town in towns {
    own = said.filter(one => one.town == at).sorted_by(one => one.turn)
    front =
      own.filter(one => temperature_first and one.fact.topic is :temperature | :temperature_change)
    words = (front + own.filter(one => not front.has(one))).map(one => one.text)
    if not own.is_empty() { parts.push("{town.name}: {words.join(", ")}") }
  }

  parts.join(" | ")
}

// Returns what's said, and what's left out.
fn write_slowly(towns: [Town], length: Int, temperature_first: Bool) -> (List<Said>, List<Said>) {
  var waiting = List<Said>(), said = List<Said>(), left = List<Said>()
  for town in 0..towns.size {
    var turns = 0
    for phrase in caption.write("", towns[town].facts, Int.max_value()).phrases {
      turn = if temperature_first and phrase.fact.topic is :temperature { -1 } else { turns }
      if turn >= 0 { turns += 1 }
      wordings = phrase.fact.wordings
      waiting.push(Said { town, turn, fact: phrase.fact, text: wordings[wordings.size - 1] })
    }
  }

  for next in waiting.sorted_by(one => {
    interest = if one.turn == -1 { 0 } else { one.fact.interest }
    (if one.fact.topic.is_warning { -2 } else { one.turn }, -interest, one.town, one.turn)
  }) {
    is_allowed = next.fact.topic.is_warning or not left.any(one => one.fact.topic.is_warning)
    if is_allowed and spell(towns, said + [next], temperature_first).char_count() <= length {
      said.push(next)
    } else {
      left.push(next)
    }
  }

  for level in [3, 2, 1, 0] {
    for at in 0..said.size {
      var fuller = copy said
      fuller[at].text = said[at].fact.wordings.get(level) else continue
      if spell(towns, fuller, temperature_first).char_count() <= length { said = fuller }
    }
  }

  (said, left)
}

test "any roundup agrees with the rules followed slowly" (region: Region, length: Room) {
  temperature_first = each(false, true)
  towns = towns_of(region)
  (said, left) = write_slowly(towns, length, temperature_first)
  written = write(towns, length, temperature_first)
  expect written.text == spell(towns, said, temperature_first)
  for at, part in written.parts {
    own = left
      .filter(one => one.town == at)
      .sorted_by(one => (not one.fact.topic.is_warning, one.turn))
    expect part.omitted == own.map(one => one.fact)
  }
}

test "routine facts never change which warnings are shown" (region: Region, length: Room) {
  towns = towns_of(region)
  bare = towns.map(town => Town { ..town, facts: town.facts.filter(fact => fact.topic.is_warning) })
  without = write(bare, length)
  for at, part in write(towns, length, temperature_first: each(false, true)).parts {
    expect part.omitted.filter(fact => fact.topic.is_warning) == without.parts[at].omitted
  }
}
