// A request for a roundup of several stations, and its reply.
part proofs/roundup_protocol

import json { Json }
import unicode
import ./caption { Length, Name }
import ./comparison { earlier_of, newest_of }
import ./describe
import ./fact { Topic }
import ./grammar
import ./history { History }
import ./observation { Reading }
import ./refusal { refusal }
import ./report { Station }
import ./roundup { Part, Roundup, Town }
import ./state { State }
import ./units { Units }

type Code = Text
  where Station.of(it.upper_ascii()) is not none, "must be a station's code, such as KORD"

pub data Listed is Json { station: Code, name: Name = "" }

type Listing = List<Listed>
  where 1 <= it.size <= 20 and are_different(it), "must list 1 to 20 different stations"

type Minutes = Int where 1 <= it <= 1_440

pub data Request is Json {
  stations: Listing,
  units: Units,
  length: Length,
  max_age: Minutes = 90,
  temperature_first: Bool = false,
}

pub type Status =
  | unknown      // No report is held.
  | stale        // The newest report is too old to show.
  | no_readings  // It has nothing to say.
  | no_room      // None of its facts is shown.
  | shown

// The fields after the status mean what they do in a report's reply.
pub data Entry {
  station: Station,
  status: Status,
  observed: Moment? = none,
  omitted: List<Topic> = [],
  missing: List<Reading> = [],
  unread: List<Text> = [],
}

pub Entry is Json { writes_null = true }

pub data Reply is Json { caption: Text, stations: List<Entry> }

// Any line that has a report is a report's request, whatever else it has. A repeated field is
// let through here, so that `parse_request` can say what's wrong.
pub fn is_request(line: [u8]) -> Bool {
  fields = json.parse_with(line, json.Options { allow_duplicates: true }) catch _ { return false }
  fields.root().get("stations") is not none and fields.root().get("report") is none
}

pub fn parse_request(line: [u8]) -> Request {
  json.decode_strict<Request>(line) catch e { fail refusal(:bad_request, "{e}") }
}

fn are_different(stations: [Listed]) -> Bool {
  Set.of(stations.map(listed => listed.code())).size == stations.size
}

fn Listed.code(self) -> Station { @station.upper_ascii() }

fn Listed.name_on_air(self) -> Text {
  name = unicode.trim(@name)
  if name.is_empty() { @code() } else { name }
}

pub fn reply(request: Request, state: State, now: Moment) -> Reply {
  spec count = request.stations.size

  // **The caption.** It fits, keeps the rules, and has one part for each station that's shown.
  claim result.caption.char_count() <= request.length
  claim result.stations.size == count
  claim any written: Roundup {
    result.caption.bytes == roundup.spelled(written.parts)
      and written.parts.size == count
      and written.drops_only_what_it_must(request.length)
      and written.puts_warnings_first()
      and (if request.temperature_first { roundup.lead_with_temperatures(written.parts) })
      and every at in 0..count {
        is_answered(
          request.stations[at],
          result.stations[at],
          written.parts[at],
          state,
          now,
          request.max_age,
        )
      }
  }

  var towns = List<Town>(), entries = List<Entry>()
  for at, listed in request.stations {
    invariant towns.size == at and entries.size == at

    (town, entry) = look_up(listed, request, state, now)
    towns.push(town)
    entries.push(entry)
  }

  written = roundup.write(towns, request.length, request.temperature_first)
  stations = List.filled_by(entries.size, at => entries[at].with_outcome(written.parts[at]))
  prove every at in 0..count {
    is_answered(request.stations[at], stations[at], written.parts[at], state, now, request.max_age)
  } by {
    outcome_answers(
      request.stations[at],
      entries[at],
      towns[at],
      written.parts[at],
      stations[at],
      state,
      now,
      request.max_age,
    )
  }

  Reply { caption: written.text, stations }
}

// The entry and the part are this station's, and say only what its own fresh report does.
spec fn is_answered(
  listed: Listed,
  entry: Entry,
  part: Part,
  state: State,
  now: Moment,
  max_age: Int,
) -> Bool {
  opaque
  is_named(listed, part.name)
    and entry.omitted == part.omitted.map(fact => fact.topic)
    and entry.is_about(listed, state, now, max_age)
    and match fresh_history(listed, state, now, max_age) {
      none => part.phrases.is_empty() and part.omitted.is_empty()
      some(history) => is_true_to(part, history)
        and entry.status
          == if not part.phrases.is_empty() {
            Status.shown
          } else if part.omitted.is_empty() {
            :no_readings
          } else {
            :no_room
          }
    }
}

spec fn is_named(listed: Listed, name: Str) -> Bool {
  given = unicode.trim(listed.name)
  name == if given == "" { listed.station.upper_ascii() } else { given }
}

// All but what depends on the room.
spec fn Entry.is_about(self, listed: Listed, state: State, now: Moment, max_age: Int) -> Bool {
  saved = state.saved(listed.code())
  @station == listed.station.upper_ascii()
    and @observed == saved?.latest.observed
    and match fresh_history(listed, state, now, max_age) {
      none => @status == (if saved is none { Status.unknown } else { :stale })
        and @missing.is_empty()
        and @unread.is_empty()
      some(history) =>
        @missing == newest_of(history).missing() and @unread == newest_of(history).unread
    }
}

// The station's history, unless there's none or it's stale.
spec fn fresh_history(listed: Listed, state: State, now: Moment, max_age: Int) -> History? {
  history = try state.saved(listed.code())
  if (now - history.latest.observed).micros() <= max_age * 60_000_000 { history } else { none }
}

// Each phrase has grounds in these reports, and each reading and warning is shown or omitted.
spec fn is_true_to(part: Part, history: History) -> Bool {
  (every phrase in part.phrases {
    describe.has_grounds(
      phrase.text.bytes,
      phrase.fact.topic,
      newest_of(history),
      earlier_of(history),
    )
  })
    and every topic: Topic {
      if is_reported(history, topic) {
        part.shows(topic) or any fact in part.omitted { fact.topic == topic }
      }
    }
}

spec fn is_reported(history: History, topic: Topic) -> Bool {
  describe.has_reading(newest_of(history), topic)
    or grammar.reports(observation.observed_groups(history.latest.body), topic)
}

// What a station has to say, and its entry as it stands if none of that is shown.
fn look_up(listed: Listed, request: Request, state: State, now: Moment) -> (Town, Entry) {
  claim is_looked_up(listed, result.1, result.0, state, now, request.max_age)

  station = listed.code()
  silent = Town { name: listed.name_on_air(), facts: [] }
  history = state.history(station) else return (silent, Entry { station, status: :unknown })
  observed = history.latest.observed
  if now - observed > 1m * request.max_age {
    return (silent, Entry { station, status: :stale, observed })
  }

  compared = comparison.of(history)
  facts = describe.facts(compared, request.units)
  status: Status = if facts.is_empty() { :no_readings } else { :no_room }
  (missing, unread) = (compared.newest.missing(), compared.newest.unread)
  entry = Entry { station, status, observed, missing, unread }
  (Town { ..silent, facts }, entry)
}

fn Entry.with_outcome(self, part: Part) -> Entry {
  status = if part.phrases.is_empty() { @status } else { :shown }
  Entry { ..self, status, omitted: part.omitted.map(fact => fact.topic) }
}
