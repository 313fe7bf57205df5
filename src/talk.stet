// Handles one connection. Each request gets one reply, in order, once any report in it is saved.
import error
import json
import net
import server/listener
import server/rules
import server/saved_state
import ./history { Filing, History }
import ./protocol { Reply }
import ./refusal { refusal, Refusal }
import ./report
import ./roundup_protocol
import ./state { database, State }

// A long report with all its remarks has some 300 bytes.
const max_line_size = 4_096

pub const options: listener.Options = listener.Options {
  idle_timeout: 3h,  // Reports come hourly, so a healthy client is silent for long stretches.
  request_read_timeout: 30s,
  shutdown_timeout: 4s,
}

type Answer = report(Reply) | roundup(roundup_protocol.Reply)

pub fn handle_connection(edit connection: listener.Connection) {
  claim before respond(request) {
    last listener.Connection.read_line(_, _) returned line and line == request
  }

  // All that's sent is a line of JSON for a refusal, or for the latest reply.
  claim before listener.Connection.send(_, bytes) {
    (last respond(_) returned answer and answer.is_sent_as(bytes))
      or any respond(_) failed refused { is_line_for(bytes, refused) }
  }

  loop {
    connection.mark_idle()  // A shutdown doesn't wait for a connection that is between requests.
    line = connection.read_line(max_line_size)
    if line.trim().is_empty() { continue }

    answer = respond(line) catch refused {
      connection.send("{json.encode(refused)}\n")
      if refused.error is :not_json { return }
      continue
    }

    match answer {
      :report(reply) => connection.send("{json.encode(reply)}\n")
      :roundup(reply) => connection.send("{json.encode(reply)}\n")
    }

    connection.flush()  // The next request may wait for the disk, and this reply needn't.
  }
}

spec fn is_line_for<T: json.Json>(bytes: [u8], value: T) -> Bool {
  bytes.ends_with("\n") and json.spells(bytes[..bytes.size - 1], value)
}

spec fn Answer.is_sent_as(self, bytes: [u8]) -> Bool {
  match self {
    :report(reply) => is_line_for(bytes, reply)
    :roundup(reply) => is_line_for(bytes, reply)
  }
}

fn respond(line: [u8]) -> Answer fails Refusal {
  claim if succeeds {
    match result {
      :report(reply) => any file_report(sent) returned given { sent == line and given == reply }
      :roundup(reply) => any round_up(sent) returned given { sent == line and given == reply }
    }
  }

  claim if round_up called { file_report never called }

  if roundup_protocol.is_request(line) {
    :roundup(round_up(line))
  } else {
    :report(file_report(line))
  }
}

// A report is on disk before it's answered, so the state on disk has all that this has to take in.
fn round_up(line: [u8]) -> roundup_protocol.Reply fails Refusal {
  // It changes nothing that's saved.
  claim never uses saved_state.Store except [saved_state.Database.state]

  // The reply is for this line's request, and for what was saved as it was answered.
  claim if succeeds {
    any roundup_protocol.parse_request(parsed_line) returned request {
      parsed_line == line and any saved_state.Database<State>.state(_) returned saved {
        any Clock.now() returned now { result == roundup_protocol.reply(request, saved.value, now) }
      }
    }
  }

  request = roundup_protocol.parse_request(line)
  roundup_protocol.reply(request, database.state().value, Clock.now())
}

fn file_report(line: [u8]) -> Reply fails Refusal {
  // The reply is for this line's request, and for the history that filing its report left saved.
  claim if succeeds {
    any protocol.parse_request(parsed_line) returned request {
      parsed_line == line and any report.parse(text, _) returned parsed {
        text == request.report
          and any saved_state.Database<State>.change<(Filing, History)>(_, _, _) returned saved {
            (any State.file(_, station, sent) returned filed {
              (station, sent) == parsed and filed == saved
            }) and result == protocol.reply(request, parsed.0, saved.0, saved.1)
          }
      }
    }
  }

  request = protocol.parse_request(line)
  (station, sent) = report.parse(request.report, Clock.now())
  (filing, history) = database.change(
    rules.no_caller(),
    (state, _) => state.file(station, sent),
  ) catch error.Error(failure) {
    Log.line("can't save a report: {failure}")
    fail refusal(:unavailable, "the report couldn't be saved, so send it again")
  }

  protocol.reply(request, station, filing, history)
}

pub fn send_goodbye(socket: net.Conn, reason: listener.EndReason) {
  refused = match reason {
    :full => refusal(:full, "there's no room for another connection")
    :too_long => refusal(:too_long, "a line may have {max_line_size} bytes at most")
    :draining | :idle | :stopped(_) | :closed | :aborted => return
  }

  _ = Net.write(socket, "{json.encode(refused)}\n")
}
