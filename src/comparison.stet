// A station's newest report and the one that it's compared with, decoded. A report's caption and a
// roundup both start from this.
import ./fact { Topic }
import ./grammar
import ./history { History }
import ./observation { Observation }
import ./temperature { Temperature }
import ./weather

pub data Comparison { newest: Observation, earlier: Earlier? }

// The gap is how much older it is than the newest.
pub data Earlier { observation: Observation, gap: Duration }

pub fn of(history: History) -> Comparison {
  claim result.newest == newest_of(history)
  claim result.earlier?.observation == earlier_of(history)

  // No warning in the newest report's text is lost on the way.
  claim every topic: Topic {
    if grammar.reports(observation.observed_groups(history.latest.body), topic) {
      weather.warns_of(result.newest.weather, topic)
    }
  }

  earlier = history.recent_previous().map(previous => Earlier {
    observation: observation.decode(previous.body),
    gap: history.latest.observed - previous.observed,
  })

  Comparison { newest: observation.decode(history.latest.body), earlier }
}

// The earlier report's temperature, and how long before the newest it was taken.
pub fn Comparison.earlier_temperature(self) -> (Temperature, Duration)? {
  earlier = try @earlier
  (try earlier.observation.temperature, earlier.gap)
}

pub spec fn newest_of(history: History) -> Observation { observation.decode(history.latest.body) }

pub spec fn earlier_of(history: History) -> Observation? {
  observation.decode(try body_to_compare(history))
}

// The previous report's body, unless it's more than three hours older than the newest.
pub spec fn body_to_compare(history: History) -> Str? {
  previous = try history.previous
  if history.latest.observed - previous.observed <= 3h { previous.body } else { none }
}
