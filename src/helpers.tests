import ./caption
import ./describe
import ./observation
import ./units { Units }

// The caption for a report's body.
pub fn said(body: Str, units: Units = :us, length: caption.Length = 500) -> Text {
  caption.write("", describe.facts(observation.decode(body), units), length).text
}

pub fn unread(body: Str) -> List<Text> { observation.decode(body).unread }
