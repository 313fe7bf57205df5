import ./fact { Topic }
import ./helpers { cold, ice, thunder }

const wind = Fact {
  topic: :wind,
  interest: 60,
  wordings: ["west wind at 30 mph", "wind W 30 mph", "wind 30 mph"],
}

test "wordings get shorter, and then facts are dropped" {
  (length, text) = each(
    (48, "Erie: Thunderstorms, west wind at 30 mph, 31°F"),
    (45, "Erie: Thunderstorms, wind W 30 mph, 31°F"),
    (35, "Erie: T-storms, wind W 30 mph, 31°F"),
    (32, "Erie: Thunder, wind 30 mph, 31°F"),
    (31, "Erie: T-storms, wind W 30 mph"),
    (25, "Erie: Thunderstorms, 31°F"),
    (13, "Erie: Thunder"),
    (12, "T-storms"),
  )
  expect write("Erie", [cold, wind, thunder], length).text == text
}

test "the name gives way to warnings" {
  expect write("Erie", [cold, ice, thunder], 23).text == "Erie: Thunder, icy rain"
  expect write("Erie", [cold, ice, thunder], 22).text == "T-storms, icy rain"
}

test "if a warning doesn't fit, nothing routine takes its place" {
  expect write("LA", [cold, ice, thunder], 16).text == "Thunderstorms"
  caption = write("", [cold, thunder], 6)
  expect caption.text == ""
  expect caption.omitted == [thunder, cold]
}

test "a warning leads even if a routine fact has more interest" {
  expect write("", [Fact { ..cold, interest: 1_000 }, ice], 8).text == "Icy rain"
}

test "a name too long for the caption is left out whole" {
  expect write("Chicago O'Hare International", [cold], 30).text == "31°F"
  expect write("Zürich", [cold], 12).text == "Zürich: 31°F"
}

const colder = Fact {
  topic: :temperature_change,
  interest: 50,
  wordings: ["down 7° in an hour", "down 7°"],
}

test "a temperature that goes first is written ahead of a warning, but never takes its room" {
  (length, text) = each(
    (25, "Erie: 31°F, thunderstorms"),
    (19, "Erie: 31°F, thunder"),
    (18, "Erie: T-storms"),
    (12, "T-storms"),
    (6, ""),
  )
  expect write("Erie", [cold, wind, thunder], length, temperature_first: true).text == text
}

test "a change in temperature is written second, but waits for its room and its fuller wording" {
  (length, text) = each(
    (60, "31°F, down 7° in an hour, thunderstorms, west wind at 30 mph"),
    (52, "31°F, down 7°, thunderstorms, west wind at 30 mph"),
    (35, "31°F, down 7°, thunder, wind 30 mph"),
    (26, "31°F, thunder, wind 30 mph"),
    (22, "31°F, down 7°, thunder"),
  )
  expect write("", [cold, colder, wind, thunder], length, temperature_first: true).text == text
}

test "a temperature that goes first is omitted after the warnings, and before the rest" {
  expect write("", [cold, colder, wind, thunder], 6, temperature_first: true).omitted
    == [thunder, cold, wind, colder]
}

type Small = Int where 1 <= it <= 9
type Room = Int where 1 <= it <= 70

// Each wording is a run of one word, so a cut one would show.
test "any caption fits, is made of whole wordings, and drops only what it must" (
  given: [(Topic, Small, Small, Small)],
  name_size: u8,
  length: Room,
  temperature_first: Bool,
) {
  facts = given.map(((topic, interest, a, b)) => Fact {
    topic,
    interest,
    wordings: ["<{"é".repeat(a + b)}>", "<{"é".repeat(a)}>"],
  })

  name = "Ñ".repeat(name_size % 20)
  caption = write(name, facts, length, temperature_first)
  expect caption.text.char_count() <= length
  expect caption.heading == "" or caption.heading == "{name}: "
  expect caption.text == caption.heading + caption.phrases.map(phrase => phrase.text).join(", ")
  expect caption.phrases.all(phrase => phrase.fact.wordings.has(phrase.text))
  expect caption.phrases.size + caption.omitted.size == facts.size

  lost_warning = caption.omitted.any(fact => fact.topic.is_warning)
  if lost_warning {
    expect caption.heading == "" and caption.phrases.all(phrase => phrase.fact.topic.is_warning)
  }

  for fact in caption.omitted {
    if lost_warning and not fact.topic.is_warning { continue }
    tightest = caption.phrases.map(phrase => phrase.fact.wordings[1]) + [fact.wordings[1]]
    expect (caption.heading + tightest.join(", ")).char_count() > length
  }
}
