// One station's newest report, and the one before it that it's compared with.
import server/store
import ./report { max_early, Report }

// Some stations report every three hours. After a longer gap, a difference isn't news.
const max_gap = 3h

// What became of a report.
pub type Filing =
  | new        // It's the newest so far.
  | corrected  // It replaced the newest, which had the same time.
  | repeat     // It's the newest, and had been sent before.
  | conflict   // It differs from the newest, but nothing says which came later, so that one stays.
  | older      // A newer one is known.

pub type History { pub readonly latest: Report, pub readonly previous: Report? }
  claim if @previous is some(previous) { previous.observed < @latest.observed }

pub History is store.Row

pub fn History.new(first: Report) -> History { History { latest: first, previous: none } }

pub fn History.file(edit self, report: Report) -> Filing {
  // **Newest.** A report takes over exactly when it has a later time or revision, or completes it.
  spec is_later = report.outranks(old @latest)
  claim @latest == if is_later { report } else { old @latest }
  claim (result is :new | :corrected) == is_later

  // Unless it's a correction, a report for the same time takes none of the newest one's text away.
  claim if @latest.observed == old @latest.observed and @latest.revision <= old @latest.revision {
    @latest.body.starts_with((old @latest).body.cut('=').0.trim_end())
  }

  // The report that it's compared with never goes back either.
  claim if old @previous is some(earlier) {
    @previous is some(later) and (later == earlier or later.outranks(earlier))
  }

  // The newest may have been sent 15 minutes early, so what comes after it, dated within that time,
  // may really be newer. It never becomes the past that the newest is said to have changed from.
  spec age = old @latest.observed - report.observed
  claim if 0s <= age <= 15m { @previous?.observed == (old @previous)?.observed }

  // Otherwise the next newest is kept, in its best version.
  spec is_next_newest = match old @previous {
    some(earlier) => report.outranks(earlier) and (age > 15m or report.observed == earlier.observed)
    none => age > 15m
  }

  claim if age < 0s { @previous == old @latest }
  claim if age >= 0s {
    @previous == if is_next_newest { report } else { old @previous }
  }

  if report.observed > @latest.observed {
    @previous = @latest
    @latest = report
    return :new
  }

  if report.observed < @latest.observed {
    if @is_better_to_compare(report) { @previous = report }
    return :older
  }

  if report.is_newer_than(@latest) {
    @latest = report
    return :corrected
  }

  if @latest.is_newer_than(report) {
    :older
  } else if report == @latest {
    :repeat
  } else {
    :conflict
  }
}

// A late report can still be the best one to compare the newest with, unless the newest may have
// been sent early, before this one was made.
fn History.is_better_to_compare(self, late: Report) -> Bool {
  is_surely_earlier = @latest.observed - late.observed > max_early
  previous = @previous else return is_surely_earlier
  late.is_newer_than(previous) and (is_surely_earlier or late.observed == previous.observed)
}

// The report to compare the newest with.
pub fn History.recent_previous(self) -> Report? {
  previous = try @previous
  if @latest.observed - previous.observed <= max_gap { previous } else { none }
}
