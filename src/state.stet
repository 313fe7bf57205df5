// The saved reports, which all connections share.
import server/saved_state
import server/store
import ./history { Filing, History }
import ./refusal { refusal }
import ./report { Report, Station }

// Several times as many as there are airports that report.
const max_stations = 50_000

pub type State { stations: store.Table<Station, History> = store.Table(max_rows: max_stations) }

pub State is store.Tables

pub const database = saved_state.Database<State>.new()

pub State is saved_state.Stored {
  fn rules(before: State, after: State, edit tx: saved_state.Tx) {
    never_goes_back = after.stations.all_changes(before.stations, (_, was, now) => {
      earlier = was else return true
      now is some(later)
        and (later.latest == earlier.latest or later.latest.is_newer_than(earlier.latest))
    })

    kept = tx.keeps_rule("an older report never replaces a newer one", never_goes_back)
    proved require kept
  }
}

pub fn State.new() -> State { State {} }

// The station's row, for claims in other modules.
pub spec fn State.saved(self, station: Station) -> History? { @stations.row(station) }

pub fn State.history(self, station: Station) -> History? {
  claim result == @saved(station)

  @stations.get(station)
}

// Returns what became of the report, and the station's history after that.
pub fn State.file(edit self, station: Station, report: Report) -> (Filing, History) {
  spec known = (old @stations).row(station)

  // What's returned is what's kept, and its newest is this report unless one as new was known.
  claim if succeeds { @stations.row(station) == result.1 }
  claim if succeeds {
    result.1.latest
      == if known is some(was) and not report.is_newer_than(was.latest) {
        was.latest
      } else {
        report
      }
  }

  claim every other: Station {
    if other != station { @stations.row(other) == (old @stations).row(other) }
  }

  claim fails == (known is none and (old @stations).size() >= 50_000)

  var history = @stations.get(station) else return (:new, @add_station(station, report))
  before = copy history
  filing = history.file(report)
  if history != before { @stations.put(station, history) }  // A repeat needn't wait for the disk.
  (filing, history)
}

fn State.add_station(edit self, station: Station, report: Report) -> History {
  if @stations.size() >= max_stations { fail refusal(:full, "there's no room for another station") }
  history = History(report)
  @stations.insert(station, history)
  history
}
