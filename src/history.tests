fn made(hour: Int, revision: Int = 0, body: Str = "") -> Report {
  Report { observed: Moment.epoch() + 1h * hour, revision, body }
}

test "a correction replaces the report that it corrects, and the original can't come back" {
  var history = History(made(1))
  expect history.file(made(2, 0, "RA")) == :new
  expect history.file(made(2, 0, "RA")) == :repeat
  expect history.file(made(2, 1, "FZRA")) == :corrected
  expect history.file(made(2, 0, "RA")) == :older
  expect history.file(made(2, 1, "SN")) == :conflict
  expect history.latest == made(2, 1, "FZRA")
  expect history.previous == made(1)
}

test "a correction of an earlier report doesn't replace a later report" {
  var history = History(made(1))
  expect history.file(made(2)) == :new
  expect history.file(made(1, 1)) == :older
  expect history.latest == made(2)
  expect history.previous == made(1, 1)
}

type Small = Int where 0 <= it <= 3

test "the two newest times are kept, in any order of arrival" (
  first: (Small, Small),
  rest: [(Small, Small)],
) {
  var history = History(made(first.0, first.1))
  for (hour, revision) in rest { _ = history.file(made(hour, revision)) }

  in_order = ([first] + rest).sorted()
  newest = in_order[in_order.size - 1]
  expect history.latest == made(newest.0, newest.1)
  expect history.previous
    == in_order.last_where(sent => sent.0 < newest.0).map(sent => made(sent.0, sent.1))
}
