// Requests and replies, each of which is one line of JSON.
import json { Json }
import ./history { Filing, History }
import ./refusal { refusal }
import ./report { Report, Station }

pub data Request is Json { report: Text }

pub data Reply is Json { station: Station, status: Filing, observed: Moment }

pub fn parse_request(line: [u8]) -> Request {
  if not line.trim_start().starts_with("\{") {
    fail refusal(:not_json, "each line must be a JSON object")
  }

  json.decode_strict<Request>(line) catch e { fail refusal(:bad_request, "{e}") }
}

pub fn reply(station: Station, status: Filing, history: History) -> Reply {
  Reply { station, status, observed: history.latest.observed }
}
