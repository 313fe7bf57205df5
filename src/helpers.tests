import ./caption
import ./describe
import ./observation
import ./units { Units }

// The caption for a report's body.
pub fn said(body: Str, units: Units = :us, length: caption.Length = 500) -> Text {
  said_after("", body, units, length)
}

// The same, when the station's previous report had the body `before`.
pub fn said_after(
  before: Str,
  body: Str,
  units: Units = :us,
  length: caption.Length = 500,
  gap: Duration = 1h,
) -> Text {
  describe.write("", observation.decode(body), observation.decode(before), gap, units, length).text
}

pub fn unread(body: Str) -> List<Text> { observation.decode(body).unread }

pub const winds = ["", "/////KT", "00000KT", "27015KT", "27040G65KT"]
pub const visibilities = ["", "////", "M1/4SM", "1 1/2SM", "0800", "9999"]
const storms = ["", "TS", "VCTS", "+TSRAGR"]
const ices = ["", "-FZRA", "+FZDZ"]
const others = ["", "//", "+SN", "FG", "X9"]
const skies = ["", "//////", "CLR", "BKN010", "OVC004"]
pub const temperatures = ["", "/////", "M25/M30", "05/01", "41/20"]

pub type Picks = [u8; 7]

pub fn pick(groups: [Str], number: u8) -> Text { groups[Int(number) % groups.size] }

pub fn body_of(picks: Picks) -> Text {
  [
    pick(winds, picks[0]),
    pick(visibilities, picks[1]),
    pick(storms, picks[2]),
    pick(ices, picks[3]),
    pick(others, picks[4]),
    pick(skies, picks[5]),
    pick(temperatures, picks[6]),
  ].join(" ")
}
