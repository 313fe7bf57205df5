// The saved reports, which all connections share.
import server/saved_state
import server/store
import ./refusal { refusal }
import ./report { Report, Station }

// Several times as many as there are airports that report.
const max_stations = 50_000

pub type State { stations: store.Table<Station, Report> = store.Table(max_rows: max_stations) }

pub State is store.Tables

pub const database = saved_state.Database<State>.new()

pub State is saved_state.Stored {
  fn rules(before: State, after: State, edit tx: saved_state.Tx) {
    never_goes_back = after.stations.all_changes(
      before.stations,
      (_, was, now) => match (was, now) {
        (some(earlier), some(later)) => later.observed >= earlier.observed
        (some(_), none) => false
        (none, _) => true
      },
    )
    tx.guard_rule("an older report never replaces a newer one", never_goes_back)
  }
}

// Returns the station's newest report, which may not be this one.
pub fn State.file(edit self, station: Station, report: Report) -> Report {
  if @stations.get(station) is some(latest) {
    if latest.observed >= report.observed { return latest }
  } else if @stations.size() >= max_stations {
    fail refusal(:full, "there's no room for another station")
  }

  @stations.put(station, report)
  report
}
