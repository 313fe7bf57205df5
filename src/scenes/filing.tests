// Which of a station's reports is kept as the newest, and that it stays so whatever fails.
import tasks
import server/scenarios { set_disk_fault }
import ./client {
  error_for, file, fine, fine_caption, gusty_storm, request, restart, send, storm, with_server,
}

with scenarios

test "an older report doesn't replace a newer one, even after a power failure" {
  with_server(() => {
    expect file("KORD 010851Z").observed == "2027-03-01T08:51:00.000Z"
    expect file("KORD 010751Z", on: "b").observed == "2027-03-01T08:51:00.000Z"
    expect file("KJFK 010751Z", on: "b").observed == "2027-03-01T07:51:00.000Z"

    restart()
    expect file("KORD 282351Z", on: "c").observed == "2027-03-01T08:51:00.000Z"
  })
}

test "an older report is answered with the newest one's caption, as this client wants it" {
  with_server(() => {
    expect file("KORD 010851Z 22/10", "Chicago").caption == "Chicago: 72°F"
    reply = file("KORD 010451Z 05/01", " O'Hare ", "metric", on: "b")
    expect (reply.status, reply.caption) == ("older", "O'Hare: 22°C")
  })
}

test "a second correction takes over only if it has a later mark" {
  with_server(() => {
    storm_caption =
      "Thunderstorms, heavy rain, 70°F, west wind at 23 mph, visibility 2 miles, mostly cloudy"
    for (body, status, caption) in [
      ("{fine}", "new", fine_caption),
      ("COR {fine}", "corrected", fine_caption),
      ("COR {storm}", "conflict", fine_caption),
      ("CCB {storm}", "corrected", storm_caption),
    ] {
      reply = file("KORD 010850Z {body}")
      expect (reply.status, reply.caption) == (status, caption)
    }

    restart()
    late = file("KORD 010850Z COR {fine}", on: "b")
    expect (late.status, late.caption) == ("older", storm_caption)
  })
}

test "a report that was cut off after its heading doesn't shut out the real one" {
  with_server(() => {
    expect file("KORD 010851Z AUTO").caption == "No readings available"
    expect file("KORD 010851Z AUTO TS 22/10").caption == "Thunderstorms, 72°F"
  })
}

test "a report that first came cut short gives way to the whole one, and can't come back" {
  with_server(() => {
    expect file("KORD 281200Z 27020G35KT 2SM +T").status == "new"
    whole = file("KORD 281200Z {gusty_storm}")
    expect whole.status == "corrected"
    expect whole.caption.starts_with("Thunderstorms")

    restart()
    for (body, status) in [
      ("27020G35KT 2SM", "older"),
      (gusty_storm[..], "repeat"),
      (fine, "conflict"),
    ] {
      reply = file("KORD 281200Z {body}", on: "b")
      expect (reply.status, reply.caption) == (status, whole.caption)
    }
  })
}

test "a whole report beats a cut-short one that ran into the next report's METAR" {
  with_server(() => {
    marks = each("METAR", "SPECI", "METAR COR")
    next = "{marks} KJFK 010850Z 18005KT 10SM CLR 10/05 A3000"
    cut = file("KORD 010850Z 27020KT 2SM {next}")
    expect cut.status == "new"
    expect cut.unread == next.words().map(word => "{word}")

    whole = file("KORD 010850Z {storm}")
    expect whole.status == "corrected"
    expect whole.caption.starts_with("Thunderstorms")
    again = file("KORD 010850Z {storm} {next}")
    expect (again.status, again.caption) == ("conflict", whole.caption)

    restart()
    for (body, status) in [(storm, "repeat"), ("27020KT 2SM {next}", "older")] {
      reply = file("KORD 010850Z {body}", on: "b")
      expect (reply.status, reply.caption) == (status, whole.caption)
    }
  })
}

test "clients that send at once leave the newest report in place, and only one of them files it" {
  with_server(() => {
    times = ["0751", "0851", "0651", "0851"]
    replies = simulate(only: [], () => {
      tasks.map_index(4, i => file("KORD 01{times[i]}Z", on: "client-{i}"))
    })

    expect [replies[1].status, replies[3].status].sorted() == ["new", "repeat"]
    expect file("KORD 010851Z").status == "repeat"
  })
}

test "a report that can't be saved is refused, and can be sent again" {
  with_server(() => {
    _ = file("KORD 010751Z")
    set_disk_fault(:full)
    expect error_for(request("KORD 010851Z")) == "unavailable"
    expect file("KORD 010751Z").status == "repeat"
    set_disk_fault(:ok)
    expect file("KORD 010851Z").status == "new"
  })
}

test "whatever fails, a report that was answered is never replaced by an older one" {
  with_server(() => {
    _ = file("KORD 010651Z")
    answer = simulate(() => send(request("KORD 010851Z")))
    status = file("KORD 010751Z", on: "b").status
    was_answered = answer.contains(`"status":"new"`)
    expect status == "older" or (status == "new" and not was_answered)
  })
}

// A slow model keeps every report that was sent.

type Airport = chicago | new_york
type Hour = Int where 3 <= it <= 8

data Sent { airport: Airport, hour: Hour, is_correction: Bool, is_stormy: Bool, is_whole: Bool }

type Action = send(Sent) | lose_power
type Actions = List<Action> where it.size <= 12

// The temperature rises 5° an hour, so a caption shows which two reports it came from. AO1
// keeps a storm from being said to start or end.
fn Sent.text(self) -> Text {
  station = if @airport is :chicago { "KORD" } else { "KJFK" }
  mark = if @is_correction { "COR " } else { "" }
  remarks = if @is_whole { "RMK AO1 SLP120" } else { "RMK AO1 SL" }
  "{station} 010{@hour}00Z {mark}{if @is_stormy { "TS" } else { "XX9" }} {5 * @hour}/ {remarks}"
}

fn Sent.order(self) -> (Int, Bool) { (@hour, @is_correction) }

// Of the reports that tie, the first one stays, or the whole of it if that has come.
fn newest_of(reports: [Sent]) -> Sent? {
  first = try reports.first_where(one => reports.all(other => other.order() <= one.order()))
  whole = Sent { ..first, is_whole: true }
  if reports.has(whole) { whole } else { first }
}

fn expected_status(sent: Sent, earlier: [Sent]) -> Text {
  newest = newest_of(earlier) else return "new"
  if sent.order() < newest.order() { return "older" }
  if sent.order() == newest.order() {
    if sent == newest { return "repeat" }
    if sent.is_stormy != newest.is_stormy { return "conflict" }
    return if sent.is_whole { "corrected" } else { "older" }
  }

  if sent.hour == newest.hour { "corrected" } else { "new" }
}

fn expected_caption(newest: Sent, reports: [Sent]) -> Text {
  reading = "{if newest.is_stormy { "Thunderstorms, " } else { "" }}{5 * newest.hour}°C"
  match reports.map(sent => newest.hour - sent.hour).filter(gap => gap > 0).min() {
    some(1) => "{reading}, up 5° in an hour"
    some(2) => "{reading}, up 10° in 2 hours"
    some(3) => "{reading}, up 15° in 3 hours"
    else => reading
  }
}

test "the server agrees with a plain list of every report that was sent" (actions: Actions) {
  with_server(() => {
    var all_sent = List<Sent>()
    for step, action in actions {
      :send(sent) = action else {
        restart()
        continue
      }

      earlier = all_sent.filter(other => other.airport == sent.airport)
      reports = earlier + [sent]
      newest = newest_of(reports) else panic("one was just sent")
      all_sent.push(sent)

      reply = file(sent.text(), units: "metric", on: "client-{step}")
      expect reply.status == expected_status(sent, earlier)
      expect reply.observed == "2027-03-01T0{newest.hour}:00:00.000Z"
      expect reply.caption == expected_caption(newest, reports)
      expect reply.unread == if newest.is_stormy { [] } else { ["XX9"] }
    }
  })
}

test "the same reports are kept with or without temperature_first" (reports: [(Sent, Bool); 4]) {
  with_server(() => {
    sent = reports[..].map(((one, _)) => Sent { ..one, airport: :chicago })
    for at, one in sent {
      reply = file(one.text(), temperature_first: reports[at].1)
      expect reply.status == expected_status(one, sent[..at])
    }

    restart()
    newest = newest_of(sent) else panic("four were sent")
    reply = file(newest.text(), units: "metric", on: "b")
    expect (reply.status, reply.caption) == ("repeat", expected_caption(newest, sent))
  })
}
