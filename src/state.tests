import ./helpers { made }
import ./refusal { Refusal }

// Whether the rules allow this edit, when KORD's newest report is a correction from hour 5.
fn is_allowed(make_edit: fn(edit State)) -> Bool {
  var before = State {}
  before.stations.put("KORD", History(made(5, 1, "TS 22/10")))
  var after = copy before, tx = saved_state.fake_tx("", Moment.epoch())
  make_edit(edit after)
  saved_state.run_rules(before, after, edit tx)
  tx.broken_rule is none
}

test "the store refuses any change that loses a newer report" {
  newer = each(made(6), made(5, 2), made(5, 1, "TS 22/10 A2992"))
  expect is_allowed(state => state.stations.put("KORD", History(newer)))
  not_newer = each(made(4, 2), made(5, 0), made(5, 1, "RA"), made(5, 1, "TS 2"))
  expect not is_allowed(state => state.stations.put("KORD", History(not_newer)))
  expect not is_allowed(state => { _ = state.stations.remove("KORD") })
}

test "a full store refuses new stations, and goes on serving those that it has" {
  var state = State {}
  for number in 0..max_stations {
    code = (36 * 36 * 36 * 10 + number).to_radix(36, 4).upper_ascii()
    _ = state.file(Station.of(code) else panic("not a station"), made(1))
  }

  expect state.file("KORD", made(1)) fails Refusal { error: :full, .. }
  expect state.file("A000", made(2)).0 == :new
}
