// The terms that only the proof of `reply` uses.
part of roundup_protocol

// What `is_answered` needs of a station, before its facts have been offered any room.
spec fn is_looked_up(
  listed: Listed,
  entry: Entry,
  town: Town,
  state: State,
  now: Moment,
  max_age: Int,
) -> Bool {
  opaque
  is_named(listed, town.name)
    and entry.is_about(listed, state, now, max_age)
    and match fresh_history(listed, state, now, max_age) {
      none => town.facts.is_empty()
      some(history) => entry.status
          == (if town.facts.is_empty() { Status.no_readings } else { :no_room })
        and (every fact in town.facts {
          describe.is_grounded(fact, newest_of(history), earlier_of(history))
        })
        and every topic: Topic {
          if is_reported(history, topic) {
            any fact in town.facts { fact.topic == topic }
          }
        }
    }
}

proof fn outcome_answers(
  listed: Listed,
  entry: Entry,
  town: Town,
  part: Part,
  sent: Entry,
  state: State,
  now: Moment,
  max_age: Int,
) {
  require is_looked_up(listed, entry, town, state, now, max_age), part.accounts_for(town)
  require sent == entry.with_outcome(part)
  claim is_answered(listed, sent, part, state, now, max_age)
}
