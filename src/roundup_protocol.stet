// A request for a roundup of several stations, and its reply.
import json { Json }
import unicode
import ./caption { Length }
import ./describe
import ./fact { Topic }
import ./observation { Reading }
import ./protocol { Name }
import ./refusal { refusal }
import ./report { Station }
import ./roundup { Part, Town }
import ./state { State }
import ./units { Units }

type Code = Text
  where Station.of(it.upper_ascii()) is not none, "must be a station's code, such as KORD"

pub data Listed is Json { station: Code, name: Name = "" }

type Listing = List<Listed>
  where 1 <= it.size <= 20 and are_different(it), "must list 1 to 20 different stations"

type Minutes = Int where 1 <= it <= 1_440

pub data Request is Json { stations: Listing, units: Units, length: Length, max_age: Minutes = 90 }

pub type Status =
  | unknown      // No report is held.
  | stale        // The newest report is too old to show.
  | no_readings  // It has nothing to say.
  | no_room      // None of its facts is shown.
  | shown

// The fields after the status mean what they do in a report's reply.
pub data Entry {
  station: Station,
  status: Status,
  observed: Moment? = none,
  omitted: List<Topic> = [],
  missing: List<Reading> = [],
  unread: List<Text> = [],
}

pub Entry is Json { writes_null = true }

pub data Reply is Json { caption: Text, stations: List<Entry> }

// Any line that has a report is a report's request, whatever else it has. A repeated field is
// let through here, so that `parse_request` can say what's wrong.
pub fn is_request(line: [u8]) -> Bool {
  fields = json.parse_with(line, json.Options { allow_duplicates: true }) catch _ { return false }
  fields.root().get("stations") is not none and fields.root().get("report") is none
}

pub fn parse_request(line: [u8]) -> Request {
  json.decode_strict<Request>(line) catch e { fail refusal(:bad_request, "{e}") }
}

fn are_different(stations: [Listed]) -> Bool {
  Set.of(stations.map(listed => listed.code())).size == stations.size
}

fn Listed.code(self) -> Station { @station.upper_ascii() }

fn Listed.name_on_air(self) -> Text {
  name = unicode.trim(@name)
  if name.is_empty() { @code() } else { name }
}

pub fn reply(request: Request, state: State, now: Moment) -> Reply {
  var towns = List<Town>(), entries = List<Entry>()
  for listed in request.stations {
    (town, entry) = look_up(listed, request, state, now)
    towns.push(town)
    entries.push(entry)
  }

  written = roundup.write(towns, request.length)
  for at, part in written.parts { entries[at].note_outcome(part) }
  Reply { caption: written.text, stations: entries }
}

// What a station has to say, and its entry as it stands if none of that is shown.
fn look_up(listed: Listed, request: Request, state: State, now: Moment) -> (Town, Entry) {
  station = listed.code()
  silent = Town { name: listed.name_on_air(), facts: [] }
  history = state.history(station) else return (silent, Entry { station, status: :unknown })
  observed = history.latest.observed
  if now - observed > 1m * request.max_age {
    return (silent, Entry { station, status: :stale, observed })
  }

  newest = observation.decode(history.latest.body)
  (before, gap) = protocol.earlier_observation(history)
  facts = describe.facts(newest, before, gap, request.units)
  status: Status = if facts.is_empty() { :no_readings } else { :no_room }
  entry = Entry { station, status, observed, missing: newest.missing(), unread: newest.unread }
  (Town { ..silent, facts }, entry)
}

fn Entry.note_outcome(edit self, part: Part) {
  if not part.phrases.is_empty() { @status = :shown }
  @omitted = part.omitted.map(fact => fact.topic)
}
