// Requests and replies, each of which is one line of JSON.
import json { Json }
import unicode
import ./caption { leads_with_temperature, Caption, Length }
import ./describe
import ./fact { Topic }
import ./grammar
import ./history { Filing, History }
import ./observation { Observation, Reading }
import ./refusal { refusal }
import ./report { Station }
import ./units { Units }

pub type Name = Text
  where not it.chars.any(c => c.is_unsafe_to_print()), "can't have control characters"

pub data Request is Json {
  report: Text,
  name: Name = "",
  units: Units,
  length: Length,
  temperature_first: Bool = false,
}

// All but the status is about the station's newest report, which may not be the one that was sent.
pub data Reply is Json {
  station: Station,
  status: Filing,
  observed: Moment,
  caption: Text,
  omitted: List<Topic>,    // What there was no room for.
  missing: List<Reading>,  // The readings that the report doesn't give.
  unread: List<Text>,
}

pub fn parse_request(line: [u8]) -> Request {
  if not line.trim_start().starts_with("\{") {
    fail refusal(:not_json, "each line must be a JSON object")
  }

  json.decode_strict<Request>(line) catch e { fail refusal(:bad_request, "{e}") }
}

// The previous report's body, unless it's more than three hours older than the newest.
pub spec fn body_to_compare(history: History) -> Str {
  previous = history.previous else return ""
  if history.latest.observed - previous.observed <= 3h { previous.body } else { "" }
}

// What the newest report is compared with, and how much older that is. It may have no readings.
pub fn earlier_observation(history: History) -> (Observation, Duration) {
  claim result.0 == observation.decode(body_to_compare(history))

  previous = history.recent_previous() else return (observation.decode(""), 0s)
  (observation.decode(previous.body), history.latest.observed - previous.observed)
}

pub fn reply(request: Request, station: Station, status: Filing, history: History) -> Reply {
  spec body = history.latest.body
  spec newest = observation.decode(body)
  spec earlier = observation.decode(body_to_compare(history))

  // **The newest report.** All but the status comes from that, and none from `request.report`.
  claim result.station == station and result.status == status
  claim result.observed == history.latest.observed
  claim result.unread == newest.unread and result.missing == newest.missing()
  claim newest.is_given_by(grammar.observed_words(body.bytes))
  claim earlier.is_given_by(grammar.observed_words(body_to_compare(history).bytes))

  // **The caption.** It fits, and keeps the rules.
  claim result.caption.char_count() <= request.length
  claim any written: Caption {
    result.caption == written.text
      and result.omitted == written.omitted.map(fact => fact.topic)
      and written.is_spelled_out(unicode.trim(request.name).bytes)
      and written.drops_only_what_it_must(request.length)
      and (if request.temperature_first { leads_with_temperature(written.phrases) })
      and (every topic: Topic {
        if grammar.reports(observation.observed_groups(body), topic) {
          describe.protects(written, topic, request.length)
        }
      })
      and (every topic: Topic {
        if describe.has_reading(newest, topic) { written.shows_or_omits(topic) }
      })
      and every phrase in written.phrases {
        describe.has_grounds(phrase.text.bytes, phrase.fact.topic, newest, earlier)
      }
  }

  now = observation.decode(history.latest.body)
  (before, gap) = earlier_observation(history)
  name = unicode.trim(request.name)
  written =
    describe.write(name, now, before, gap, request.units, request.length, request.temperature_first)
  Reply {
    station,
    status,
    observed: history.latest.observed,
    caption: written.text,
    omitted: written.omitted.map(fact => fact.topic),
    missing: now.missing(),
    unread: now.unread,
  }
}
