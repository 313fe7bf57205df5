import ./helpers { made, moment, pick }
import ./report

test "a correction replaces the report that it corrects, and the original can't come back" {
  var history = History(made(1))
  expect history.file(made(2, 0, "RA")) == :new
  expect history.file(made(2, 0, "RA")) == :repeat
  expect history.file(made(2, 1, "FZRA")) == :corrected
  expect history.file(made(2, 0, "RA")) == :older
  expect history.file(made(2, 1, "SN")) == :conflict
  expect history.latest == made(2, 1, "FZRA")
  expect history.previous == made(1)
}

test "a correction of an earlier report doesn't replace a later report" {
  var history = History(made(1))
  expect history.file(made(2)) == :new
  expect history.file(made(1, 1)) == :older
  expect history.latest == made(2)
  expect history.previous == made(1, 1)
}

type Small = Int where 0 <= it <= 3

test "the two newest times are kept, in any order of arrival" (
  first: (Small, Small),
  rest: [(Small, Small)],
) {
  var history = History(made(first.0, first.1))
  for (hour, revision) in rest { _ = history.file(made(hour, revision)) }

  in_order = ([first] + rest).sorted()
  newest = in_order[in_order.size - 1]
  expect history.latest == made(newest.0, newest.1)
  expect history.previous
    == in_order.last_where(sent => sent.0 < newest.0).map(sent => made(sent.0, sent.1))
}

fn sent(text: Str) -> Report {
  report.parse("KORD 061751Z {text}", moment("2027-01-06T18:00:00Z")).1
}

test "of two reports for one time, one with groups beats one with none, whichever comes first" {
  heading = each("", "AUTO", "RTD", "NIL", "COR", "CCB", "COR NIL", "AUTO NIL")
  ending = each("", "=", "==", "=\u{3}", "=\nNNNN", "= KJFK 061751Z RA", " KJFK 061751Z RA")
  (empty, real) = (sent(heading + ending), sent("{each("", "AUTO", "COR")} TS 22/10"))
  (first, second) = each((empty, real), (real, empty))
  var history = History(first)
  _ = history.file(second)
  expect history.latest == real
}

const long = "27020G35KT 1 1/2SM +TSRA BKN020CB 21/19 A2992 RMK AO2"

const trailers = [
  "",
  "=",
  " = KJFK 061751Z 18010KT 10SM SCT040 25/18 A2990 RMK AO2 SLP120 T02500180",
]

// The history of a station that was sent these, and what became of each after the first.
fn filed(reports: [Report]) -> (History, List<Filing>) {
  var history = History(reports[0]), filings = List<Filing>()
  for report in reports[1..] { filings.push(history.file(report)) }
  (history, filings)
}

test "wherever a report is cut, the whole one is kept, as the newest or as the previous" {
  text = each("", "AUTO ", "RTD ", "COR ", "CCB AUTO ") + long
  (whole, trailer) = (sent(text + each(trailers)), each(trailers))
  next = Report { ..whole, observed: whole.observed + 1h }
  for at in 0..text.size {
    cut = sent(text[..at] + trailer)
    expect filed([cut, whole, cut]) == (History(whole), [:corrected, :older])
    for order in [[cut, whole, next], [cut, next, whole], [whole, next, cut], [next, cut, whole]] {
      expect filed(order).0 == History { latest: next, previous: whole }
    }
  }
}

test "a longer report isn't newer if it only adds another's groups, or differs before it goes on" {
  (first, second) = each(
    ("TS 22/10", "TS 22/10 = KJFK 061751Z RA"),
    ("TS 22/10 = KJFK 061751Z", "TS 22/10 = KJFK 061751Z RA"),
    ("TS 22/10", "RA 22/10 A2992"),
    ("TS 22/10", "10SM TS 22/10"),
  )
  (kept, other) = each((sent(first), sent(second)), (sent(second), sent(first)))
  expect filed([kept, other]) == (History(kept), [:conflict])
}

test "a longer report doesn't replace one with a later time or revision" {
  later = each(made(3, 0, "TS"), made(2, 1, "TS"))
  (history, filings) = filed([later, made(2, 0, "TS 22/10")])
  expect (history.latest, filings) == (later, [:older])
}

fn made_before_noon(minutes: Int, revision: Int = 0, body: Str = "") -> Report {
  Report { observed: made(12).observed - 1m * minutes, revision, body }
}

test "a late report from just before the newest is only kept if it improves on the one that is" {
  kept = made_before_noon(10, 0, "TS 22")
  (late, is_kept) = each(
    (made_before_noon(10, 1, "RA"), true),
    (made_before_noon(10, 0, "TS 22/10"), true),
    (made_before_noon(10, 0, "TS"), false),
    (made_before_noon(10, 0, "RA 22/10"), false),
    (made_before_noon(5, 1, "TS 22/10"), false),
    (made_before_noon(16, 1, "TS 22/10"), false),
  )
  (history, filings) = filed([kept, made(12), late])
  expect filings == [:new, :older]
  expect history == History { latest: made(12), previous: if is_kept { late } else { kept } }
}

test "a late report takes the place of the hour before only if it's over 15 minutes old" {
  for minutes in 1..60 {
    late = made_before_noon(minutes)
    expect filed([made(11), made(12), late]).0.previous
      == if minutes > 15 { late } else { made(11) }
  }
}

// A report may be cut anywhere, even in its heading. `number` says where, if at all.
fn cut_short(mark: u8, number: u8) -> Text {
  text = pick(["", "AUTO ", "COR ", "AUTO COR ", "CCB ", "NIL "], mark) + long
  text.first_bytes(Int(number) % 80)
}

// Nothing, or another station's report, with any heading that a report may have.
fn second_report(parting: u8, marks: u8) -> Text {
  start = pick(["", " ", "\n", "=", " = "], parting)
  heading = pick(["", "METAR", "SPECI", "COR", "METAR COR", "speci cor", "COR METAR"], marks)
  if start.is_empty() { "" } else { "{start}{heading} KJFK 061751Z COR 18005KT 10SM CLR 10/05" }
}

test "whether a report replaces another never depends on a second report after either" (
  first: [u8; 4],
  second: [u8; 4],
) {
  texts = [first, second].map(picks => cut_short(picks[0], picks[1]))
  others = [first, second].map(picks => second_report(picks[2], picks[3]))
  alone = texts.map(text => sent(text))
  followed = [0, 1].map(at => sent(texts[at] + others[at]))
  expect (filed(followed).1 == [:corrected]) == (filed(alone).1 == [:corrected])
  expect (filed(followed).1 == [:older]) == (filed(alone).1 == [:older])

  // Each has all of its own groups, and no more. All of the other's come after the "=".
  for at, one in followed {
    (own, other) = one.body.cut('=')
    expect (one.revision, own.trim()) == (alone[at].revision, alone[at].body)
    expect (other else "").ends_with(others[at].replace("=", "").upper_ascii().trim())
  }
}
