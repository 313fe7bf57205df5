import ./caption
import ./describe
import ./observation
import ./units { Units }

// The caption for a report's body.
pub fn said(body: Str, units: Units = :us, length: caption.Length = 500) -> Text {
  said_after("", body, units, length)
}

// The same, when the station's previous report had the body `before`.
pub fn said_after(
  before: Str,
  body: Str,
  units: Units = :us,
  length: caption.Length = 500,
  gap: Duration = 1h,
) -> Text {
  describe.write("", observation.decode(body), observation.decode(before), gap, units, length).text
}

pub fn unread(body: Str) -> List<Text> { observation.decode(body).unread }
