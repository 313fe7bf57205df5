import ./helpers { moment }

fn observed(group: Str, now: Str) -> Text { "{parse("KORD {group}", moment(now)).1.observed}" }

test "the heading is taken off, whatever its case and spacing" {
  now = moment("2027-01-06T18:00:00Z")
  text = each(
    "K1G4 061751Z 27015KT 10SM",
    "METAR K1G4 061751Z 27015KT\n 10SM ",
    "speci k1g4 061751z 27015kt 10sm",
  )
  (station, report) = parse(text, now)
  expect station == "K1G4"
  expect report.observed == moment("2027-01-06T17:51:00Z")
  expect report.body == "27015KT 10SM"
}

test "a report needs a station and a real time" {
  text = each(
    "",
    "METAR",
    "KORD",
    "ORD 061751Z",
    "1234 061751Z",
    "KÖR 061751Z",
    "KORD 27015KT",
    "KORD 061751",
    "KORD 61751Z",
    "KORD 0061751Z",
    "KORD 001751Z",
    "KORD 321751Z",
    "KORD 062400Z",
    "KORD 061760Z",
    "KORD +61751Z",
    "TAF KORD 061751Z",
  )
  expect parse(text, moment("2027-01-06T18:00:00Z")) fails refusal.Refusal {
    error: :bad_report,
    ..,
  }
}

test "the month comes from the clock" {
  expect observed("312355Z", "2027-01-01T00:05:00Z") == "2026-12-31T23:55:00.000Z"
  expect observed("010000Z", "2026-12-31T23:50:00Z") == "2027-01-01T00:00:00.000Z"
  expect observed("201200Z", "2027-01-06T18:00:00Z") == "2026-12-20T12:00:00.000Z"
  expect observed("311200Z", "2027-03-01T09:00:00Z") == "2027-01-31T12:00:00.000Z"
  expect observed("291200Z", "2028-03-01T09:00:00Z") == "2028-02-29T12:00:00.000Z"
}

test "a report may be 15 minutes early, and no more" {
  now = "2027-01-06T18:00:00Z"
  expect observed("061815Z", now) == "2027-01-06T18:15:00.000Z"
  expect observed(each("061816Z", "071800Z"), now) fails refusal.Refusal { error: :future, .. }
}

type Minutes = Int where 0 <= it <= 26 * 24 * 60
type Days = Int where 0 <= it <= 40_000

test "a report from the last 26 days gets its true time" (
  days: Days,
  clock: Minutes,
  age: Minutes,
) {
  now = moment("2027-01-01T00:00:00Z") + 24h * days + 1m * clock
  made = now - 1m * age
  (day, time_of_day) = (time.date(made).day, time.time_of_day(made))
  group = "{day.zero_pad(2)}{time_of_day.hour.zero_pad(2)}{time_of_day.minute.zero_pad(2)}Z"
  expect parse("KORD {group}", now).1.observed == made
}

test "corrections are numbered, and their marks aren't part of the body" {
  (text, revision, body) = each(
    ("KORD 061751Z AUTO 10SM=", 0, "10SM"),
    ("KORD 061751Z NIL=", -1, ""),
    ("METAR COR EGLL 061750Z 9999", 1, "9999"),
    ("KORD 061751Z AUTO COR 10SM", 1, "10SM"),
    ("CYYZ 061800Z CCB 15SM", 2, "15SM"),
    ("CYYZ 061800Z CC1 15SM", 0, "CC1 15SM"),
    ("KORD 061751Z 10SM RMK COR", 0, "10SM RMK COR"),
    ("KORD 061751Z AUTO 061651Z 10SM", 0, "061651Z 10SM"),  // AUTO isn't a second report's station.
    ("KORD 061751Z AUTO COR KJFK 061751Z", -1, "= COR KJFK 061751Z"),
  )
  (_, report) = parse(text, moment("2027-01-06T18:00:00Z"))
  expect (report.revision, report.body) == (revision, body)
}

test "a report that was saved with the next one's METAR is split as it would be now" {
  (text, revision, body) = each(
    ("27020KT 2SM METAR KJFK 061751Z 10SM", 0, "27020KT 2SM METAR = KJFK 061751Z 10SM"),
    ("CCB TS RMK SPECI COR KJFK 061751Z", 2, "TS RMK SPECI COR = KJFK 061751Z"),
    ("METAR KJFK 061751Z", 1, "METAR = KJFK 061751Z"),  // After a COR, which wasn't saved.
    ("AU METAR KJFK 061751Z", 0, "AU METAR = KJFK 061751Z"),
    ("TS = METAR KJFK 061751Z", 0, "TS = METAR KJFK 061751Z"),
    ("TS KJFK 061751Z", 0, "TS = KJFK 061751Z"),
    ("TS RMK COR = SPECI", 0, "TS RMK COR = SPECI"),
    ("COR TS RMK COR", 1, "TS RMK COR"),
    ("NIL", -1, ""),
  )
  (_, report) = parse("KORD 061751Z {text}", moment("2027-01-06T18:00:00Z"))
  expect Report.upgrade(ReportV1 { observed: report.observed, revision, body }) == report
}
