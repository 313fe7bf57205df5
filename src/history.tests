import time
import ./report

fn made(hour: Int, revision: Int = 0, body: Str = "") -> Report {
  Report { observed: Moment.epoch() + 1h * hour, revision, body }
}

test "a correction replaces the report that it corrects, and the original can't come back" {
  var history = History(made(1))
  expect history.file(made(2, 0, "RA")) == :new
  expect history.file(made(2, 0, "RA")) == :repeat
  expect history.file(made(2, 1, "FZRA")) == :corrected
  expect history.file(made(2, 0, "RA")) == :older
  expect history.file(made(2, 1, "SN")) == :conflict
  expect history.latest == made(2, 1, "FZRA")
  expect history.previous == made(1)
}

test "a correction of an earlier report doesn't replace a later report" {
  var history = History(made(1))
  expect history.file(made(2)) == :new
  expect history.file(made(1, 1)) == :older
  expect history.latest == made(2)
  expect history.previous == made(1, 1)
}

type Small = Int where 0 <= it <= 3

test "the two newest times are kept, in any order of arrival" (
  first: (Small, Small),
  rest: [(Small, Small)],
) {
  var history = History(made(first.0, first.1))
  for (hour, revision) in rest { _ = history.file(made(hour, revision)) }

  in_order = ([first] + rest).sorted()
  newest = in_order[in_order.size - 1]
  expect history.latest == made(newest.0, newest.1)
  expect history.previous
    == in_order.last_where(sent => sent.0 < newest.0).map(sent => made(sent.0, sent.1))
}

fn sent(text: Str) -> Report {
  report.parse("KORD 061751Z {text}", time.parse("2027-01-06T18:00:00Z") else panic("not a time")).1
}

test "of two reports for one time, one with groups beats one with none, whichever comes first" {
  heading = each("", "AUTO", "RTD", "NIL", "COR", "CCB", "COR NIL", "AUTO NIL")
  ending = each("", "=", "==", "=\u{3}", "=\nNNNN", "= KJFK 061751Z RA", " KJFK 061751Z RA")
  (empty, real) = (sent(heading + ending), sent("{each("", "AUTO", "COR")} TS 22/10"))
  (first, second) = each((empty, real), (real, empty))
  var history = History(first)
  _ = history.file(second)
  expect history.latest == real
}
