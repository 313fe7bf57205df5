// Reads the heading of a METAR or SPECI report, which says where and when it was made.
import time
import server/store
import ./refusal { refusal }

// Some stations send a report a few minutes before the time on it. Any more than this is refused,
// since a report from the future would shut out the real ones until its time came.
pub const max_early = 15m

// A day and time that will come within this long is taken for a mistake, and not for last month's.
const lookahead = 24h

// An ICAO code, such as KORD or K1G4.
pub type Station = Text where is_station(it)

// A revision orders the reports that have the same time. Corrections count up from the original. A
// stand-in, such as NIL, only holds the place of a report that hasn't come, so any real one wins.
const original = 0
const stand_in = -1

pub data Report {
  observed: Moment,
  revision: Int,
  body: Text,  // What follows the heading, with any second report. See `split_body`.
}

// A request may run on into a second report, which may be another station's. That one is kept in
// the body, after an "=", only so that it can be listed as unread.
pub fn split_body(body: Str) -> (Str, Str) {
  (own, second) = body.cut('=')
  (own, second else "")
}

fn join_body(own: [Str], second: [Str]) -> Text {
  if second.is_empty() { own.join(" ") } else { (own + ["="] + second).join(" ") }
}

pub Report is store.Row {
  version = 2

  // Version 1 began a second report at its station, and so left the METAR, SPECI or COR before that
  // among the first report's own groups, where it could shut out the whole report. The request is
  // gone, so `parse` can't be run again, and this moves the "=" to where `parse` now puts it.
  fn upgrade(take saved: ReportV1) -> Report {
    (observed, revision) = (saved.observed, saved.revision)
    groups = saved.body.words().list()
    at = groups.find("=") else groups.size
    own = before_prefixes(groups[..at])
    if own.size == at or not is_station(groups.get(at + 1) else "") {
      return Report { observed, revision, body: saved.body }
    }

    body = join_body(own, groups[own.size..at] + groups[at + 1..])
    Report { observed, revision: if is_stand_in(own) { stand_in } else { revision }, body }
  }
}

data ReportV1 { observed: Moment, revision: Int, body: Text }

pub ReportV1 is store.Row

pub fn Report.is_newer_than(self, other: Report) -> Bool {
  claim result == @outranks(other)

  if (@observed, @revision) == (other.observed, other.revision) { return @completes(other) }
  (@observed, @revision) > (other.observed, other.revision)
}

// It has a later time, or a later revision for the same time, or is more of the same report.
pub spec fn Report.outranks(self, other: Report) -> Bool {
  (own, others) = (@body.cut('=').0.trim_end().bytes, other.body.cut('=').0.trim_end().bytes)
  if @observed != other.observed { return @observed > other.observed }
  if @revision != other.revision { return @revision > other.revision }
  others.is_prefix_of(own) and own != others
}

// This compares text and not groups, since a report may be cut short in the middle of one.
fn Report.completes(self, other: Report) -> Bool {
  @own_text().strip_prefix(other.own_text()) is some(rest) and not rest.is_empty()
}

fn Report.own_text(self) -> Str { split_body(@body).0.trim_end() }

fn is_station(code: Str) -> Bool {
  code.size == 4 and code[0] is 'A'..='Z' and code.bytes.all(c => c is 'A'..='Z' | '0'..='9')
}

// A report is any prefixes, a station, a time, any modifiers and then its own groups, as in
// METAR KORD 061751Z AUTO 27015KT.
pub fn parse(text: Str, now: Moment) -> (Station, Report) {
  capitals = text.upper_ascii()
  (first, after_mark) = capitals.trim().trim_suffix("=").cut('=')  // A bulletin ends each with "=".
  groups = first.words().list()
  (prefixes, rest) = split_leading(groups, is_prefix)
  station_and_time = rest.first_items(2)
  (station, observed) = read_station_and_time(station_and_time, now)

  (after_time, run_on) = split_at_second_report(rest[2..], station_and_time, now)
  (modifiers, own) = split_leading(after_time, is_modifier)
  revision = revision_of(prefixes + modifiers, own)
  body = join_body(own, run_on + (after_mark else "").words().list())
  (station, Report { observed, revision, body })
}

fn read_station_and_time(groups: [Str], now: Moment) -> (Station, Moment) {
  station = Station.of(groups.get(0) else "")
    else fail refusal(:bad_report, "a report begins with a station's code, such as KORD")
  observed = read_time(groups.get(1) else "", now)
    else fail refusal(:bad_report, "a day and time, such as 061751Z, must follow the station")
  if observed > now + max_early {
    fail refusal(:future, "the report is dated {observed}, which hasn't come yet")
  }

  (station, observed)
}

// Some feeds put no "=" between reports, so a different station and time also begin another, along
// with any prefixes. But Canadian remarks say when the next one is due, as in NEXT 071200Z.
fn split_at_second_report(groups: [Str], station_and_time: [Str], now: Moment) -> ([Str], [Str]) {
  for at in 0..groups.size - 1 {
    is_heading = is_station(groups[at]) and read_time(groups[at + 1], now) is not none
    if not is_heading or groups[at..at + 2] == station_and_time or groups[at] == "NEXT" { continue }
    if groups[..=at].all(group => is_modifier(group)) { continue }  // AUTO looks like a station.

    first = before_prefixes(groups[..at])
    return (first, groups[first.size..])
  }

  (groups, [])
}

// The run of groups at the start that are of this kind, and the rest.
fn split_leading(groups: [Str], is_of_kind: fn(Str) -> Bool) -> ([Str], [Str]) {
  end = groups.find_where(group => not is_of_kind(group)) else groups.size
  (groups[..end], groups[end..])
}

// What may come before a report's station.
fn is_prefix(group: Str) -> Bool { group is "METAR" | "SPECI" | "COR" }

fn before_prefixes(groups: [Str]) -> [Str] {
  last = groups.find_last_where(group => not is_prefix(group)) else return []
  groups[..=last]
}

fn is_modifier(group: Str) -> Bool {
  group is "AUTO" | "RTD" | "NIL" or correction_number(group) is not none
}

// What's left of a modifier when the report is cut short inside it, such as AU.
fn begins_modifier(group: Str) -> Bool {
  ["AUTO", "RTD", "NIL", "COR", "CCA"].any(modifier => modifier.starts_with(group))
}

// Most countries mark any correction COR. Some count them as CCA, CCB and so on.
fn correction_number(group: Str) -> Int? {
  if group == "COR" { return 1 }
  ['C', 'C', letter] = group.bytes else return none
  if letter is 'A'..='Z' { Int(letter - 'A') + 1 } else { none }
}

fn revision_of(modifiers: [Str], groups: [Str]) -> Int {
  if is_stand_in(groups) { return stand_in }
  modifiers.filter_map(group => correction_number(group)).max()
    else if modifiers.has("NIL") { stand_in } else { original }
}

// Nothing follows the heading, or the heading itself was cut short.
fn is_stand_in(groups: [Str]) -> Bool {
  groups.is_empty() or (groups is [only] and begins_modifier(only))
}

// Reads DDHHMMZ. It has no month, so this finds the latest one that has had such a day and time.
fn read_time(group: Str, now: Moment) -> Moment? {
  digits = try group.strip_suffix("Z")
  if digits.size != 6 { return none }
  number = try digits.parse_digits(10)
  time_of_day = try time.TimeOfDay.of(number / 100 % 100, number % 100, 0)

  horizon = now + lookahead
  for months_back in 0..=2 {  // Early in March, the last 31st was two months back.
    month = try time.date(horizon).year_month().plus_months(-months_back)
    date = time.Date.of(month.year, month.month, number / 10_000) else continue
    if date.at(time_of_day) <= horizon { return date.at(time_of_day) }
  }

  none
}
