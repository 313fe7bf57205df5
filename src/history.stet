// One station's two newest reports, whatever order they arrived in.
import server/store
import ./report { Report }

// Some stations report every three hours. After a longer gap, a difference isn't news.
const max_gap = 3h

// What became of a report.
pub type Filing =
  | new        // It's the newest so far.
  | corrected  // It replaced the newest, which had the same time.
  | repeat     // It's the newest, and had been sent before.
  | conflict   // It differs from the newest, but nothing says which came later, so that one stays.
  | older      // A newer one is known.

pub type History { pub readonly latest: Report, pub readonly previous: Report? }
  claim if @previous is some(previous) { previous.observed < @latest.observed }

pub History is store.Row

pub fn History.new(first: Report) -> History { History { latest: first, previous: none } }

pub fn History.file(edit self, report: Report) -> Filing {
  // **Newest.** A report takes over exactly when it has a later time, or is a later revision.
  spec is_later = report.observed > old @latest.observed
    or (report.observed == old @latest.observed and report.revision > old @latest.revision)
  claim @latest == if is_later { report } else { old @latest }
  claim (result is :new | :corrected) == is_later

  // The report that it's compared with never goes back in time either.
  claim if old @previous is some(earlier) {
    @previous is some(later) and later.observed >= earlier.observed
  }

  if report.observed > @latest.observed {
    @previous = @latest
    @latest = report
    return :new
  }

  if report.observed < @latest.observed {
    // A late report can still be the best one to compare the newest with.
    if @previous is some(previous) and not report.is_newer_than(previous) { return :older }
    @previous = report
    return :older
  }

  if report.revision > @latest.revision {
    @latest = report
    return :corrected
  }

  if report.revision < @latest.revision {
    :older
  } else if report == @latest {
    :repeat
  } else {
    :conflict
  }
}

// The report to compare the newest with.
pub fn History.recent_previous(self) -> Report? {
  previous = try @previous
  if @latest.observed - previous.observed <= max_gap { previous } else { none }
}
