// Handles one connection. Each request gets one reply, in order, once its report is on disk.
import error
import json
import net
import server/listener
import server/rules
import ./protocol { Reply }
import ./refusal { refusal, Refusal }
import ./report
import ./state { database }

// A long report with all its remarks has some 300 bytes.
const max_line_size = 4_096

pub const options: listener.Options = listener.Options {
  idle_timeout: 3h,  // Reports come hourly, so a healthy client is silent for long stretches.
  request_read_timeout: 30s,
  shutdown_timeout: 4s,
}

pub fn handle_connection(edit connection: listener.Connection) {
  loop {
    connection.mark_idle()  // A shutdown doesn't wait for a connection that is between requests.
    line = connection.read_line(max_line_size)
    if line.trim().is_empty() { continue }

    reply = respond(line) catch refused {
      connection.send("{json.encode(refused)}\n")
      if refused.error is :not_json { return }
      continue
    }

    connection.send("{json.encode(reply)}\n")
    connection.flush()  // The next request may wait for the disk, and this reply needn't.
  }
}

fn respond(line: [u8]) -> Reply fails Refusal {
  request = protocol.parse_request(line)
  (station, sent) = report.parse(request.report, Clock.now())
  (filing, history) = database.change(
    rules.no_caller(),
    (state, _) => state.file(station, sent),
  ) catch error.Error(failure) {
    Log.line("can't save a report: {failure}")
    fail refusal(:unavailable, "the report couldn't be saved, so send it again")
  }

  protocol.reply(request, station, filing, history)
}

pub fn send_goodbye(socket: net.Conn, reason: listener.EndReason) {
  refused = match reason {
    :full => refusal(:full, "there's no room for another connection")
    :too_long => refusal(:too_long, "a line may have {max_line_size} bytes at most")
    :draining | :idle | :stopped(_) | :closed | :aborted => return
  }

  _ = Net.write(socket, "{json.encode(refused)}\n")
}
