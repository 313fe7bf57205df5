// Why a request got no caption.
import json { Json }

pub type Reason =
  | not_json     // The line isn't a JSON object, so the client may speak another protocol.
  | too_long     // The line is over the limit.
  | bad_request  // A field is missing, unknown or out of range.
  | bad_report   // The report doesn't begin with a station and a time.
  | future       // The report's time hasn't come yet.
  | full         // There's no room for another station or connection.
  | unavailable  // The report may or may not have been saved. It's safe to send it again.

pub data Refusal is Json { error: Reason, message: Text }

pub fn refusal(error: Reason, message: Str) -> Refusal { Refusal { error, message } }
