// Requests and replies, each of which is one line of JSON.
import json { Json }
import unicode
import ./caption { Length }
import ./describe
import ./fact { Topic }
import ./history { Filing, History }
import ./observation { Observation, Reading }
import ./refusal { refusal }
import ./report { Station }
import ./units { Units }

type Name = Text
  where not it.chars.any(c => c.is_unsafe_to_print()), "can't have control characters"

pub data Request is Json { report: Text, name: Name = "", units: Units, length: Length }

// All but the status is about the station's newest report, which may not be the one that was sent.
pub data Reply is Json {
  station: Station,
  status: Filing,
  observed: Moment,
  caption: Text,
  omitted: List<Topic>,    // What there was no room for.
  missing: List<Reading>,  // The readings that the report doesn't give.
  unread: List<Text>,
}

pub fn parse_request(line: [u8]) -> Request {
  if not line.trim_start().starts_with("\{") {
    fail refusal(:not_json, "each line must be a JSON object")
  }

  json.decode_strict<Request>(line) catch e { fail refusal(:bad_request, "{e}") }
}

pub fn reply(request: Request, station: Station, status: Filing, history: History) -> Reply {
  claim result.caption.char_count() <= request.length

  now = observation.decode(history.latest.body)
  (before, gap) = match history.recent_previous() {
    some(previous) =>
      (observation.decode(previous.body), history.latest.observed - previous.observed)
    none => (Observation {}, 0s)
  }

  name = unicode.trim(request.name)
  written = describe.write(name, now, before, gap, request.units, request.length)
  Reply {
    station,
    status,
    observed: history.latest.observed,
    caption: written.text,
    omitted: written.omitted.map(fact => fact.topic),
    missing: now.missing(),
    unread: now.unread,
  }
}
