// Requests and replies, each of which is one line of JSON.
import json { Json }
import unicode
import ./caption { leads_with_temperature, Caption, Length, Name }
import ./comparison
import ./describe
import ./fact { Topic }
import ./grammar
import ./history { Filing, History }
import ./observation { Reading }
import ./refusal { refusal }
import ./report { Station }
import ./units { Units }

pub data Request is Json {
  report: Text,
  name: Name = "",
  units: Units,
  length: Length,
  temperature_first: Bool = false,
}

// All but the status is about the station's newest report, which may not be the one that was sent.
pub data Reply is Json {
  station: Station,
  status: Filing,
  observed: Moment,
  caption: Text,
  omitted: List<Topic>,    // What there was no room for.
  missing: List<Reading>,  // The readings that the report doesn't give.
  unread: List<Text>,
}

pub fn parse_request(line: [u8]) -> Request {
  if not line.trim_start().starts_with("\{") {
    fail refusal(:not_json, "each line must be a JSON object")
  }

  json.decode_strict<Request>(line) catch e { fail refusal(:bad_request, "{e}") }
}

pub fn reply(request: Request, station: Station, status: Filing, history: History) -> Reply {
  spec body = history.latest.body
  spec newest = observation.decode(body)
  spec earlier = comparison.earlier_of(history)

  // **The newest report.** All but the status comes from that, and none from `request.report`.
  claim result.station == station and result.status == status
  claim result.observed == history.latest.observed
  claim result.unread == newest.unread and result.missing == newest.missing()
  claim newest.is_given_by(grammar.observed_words(body.bytes))
  claim if comparison.body_to_compare(history) is some(previous) {
    observation.decode(previous).is_given_by(grammar.observed_words(previous.bytes))
  }

  // **The caption.** It fits, and keeps the rules.
  claim result.caption.char_count() <= request.length
  claim any written: Caption {
    result.caption == written.text
      and result.omitted == written.omitted.map(fact => fact.topic)
      and written.is_spelled_out(unicode.trim(request.name).bytes)
      and written.drops_only_what_it_must(request.length)
      and (if request.temperature_first { leads_with_temperature(written.phrases) })
      and (every topic: Topic {
        if grammar.reports(observation.observed_groups(body), topic) {
          describe.protects(written, topic, request.length)
        }
      })
      and (every topic: Topic {
        if describe.has_reading(newest, topic) { written.shows_or_omits(topic) }
      })
      and every phrase in written.phrases {
        describe.has_grounds(phrase.text.bytes, phrase.fact.topic, newest, earlier)
      }
  }

  compared = comparison.of(history)
  name = unicode.trim(request.name)
  written = describe.write(name, compared, request.units, request.length, request.temperature_first)
  Reply {
    station,
    status,
    observed: history.latest.observed,
    caption: written.text,
    omitted: written.omitted.map(fact => fact.topic),
    missing: compared.newest.missing(),
    unread: compared.newest.unread,
  }
}
