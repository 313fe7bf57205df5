// What the tests of single modules share. Those of the whole server use scenes/client.tests.
import time
import ./caption
import ./comparison { Comparison, Earlier }
import ./describe
import ./fact { Fact }
import ./observation
import ./report { Report }
import ./units { Units }

// The caption for a report's body.
pub fn said(body: Str, units: Units = :us, length: caption.Length = 500) -> Text {
  alone = Comparison { newest: observation.decode(body), earlier: none }
  describe.write("", alone, units, length).text
}

// The same, when the station's previous report had the body `before`.
pub fn said_after(
  before: Str,
  body: Str,
  units: Units = :us,
  length: caption.Length = 500,
  gap: Duration = 1h,
) -> Text {
  earlier = Earlier { observation: observation.decode(before), gap }
  describe.write("", Comparison { newest: observation.decode(body), earlier }, units, length).text
}

pub fn unread(body: Str) -> List<Text> { observation.decode(body).unread }

pub fn moment(text: Str) -> Moment { time.parse(text) else panic("not a time") }

pub fn made(hour: Int, revision: Int = 0, body: Str = "") -> Report {
  Report { observed: Moment.epoch() + 1h * hour, revision, body }
}

pub const thunder = Fact {
  topic: :thunderstorm,
  interest: 110,
  wordings: ["thunderstorms", "T-storms", "thunder"],
}

pub const ice = Fact {
  topic: :freezing_rain,
  interest: 100,
  wordings: ["freezing rain", "icy rain"],
}

pub const cold = Fact { topic: :temperature, interest: 50, wordings: ["31°F"] }

pub const winds = ["", "/////KT", "00000KT", "27015KT", "27040G65KT"]
pub const visibilities = ["", "////", "M1/4SM", "1 1/2SM", "0800", "9999"]
const storms = ["", "TS", "VCTS", "+TSRAGR"]
const ices = ["", "-FZRA", "+FZDZ"]
const others = ["", "//", "+SN", "FG", "X9"]
const skies = ["", "//////", "CLR", "BKN010", "OVC004"]
pub const temperatures = ["", "/////", "M25/M30", "05/01", "41/20"]

pub type Picks = [u8; 7]

pub fn pick<T: Copy>(choices: [T], number: u8) -> T { choices[Int(number) % choices.size] }

pub fn body_of(picks: Picks) -> Text {
  [
    pick(winds, picks[0]),
    pick(visibilities, picks[1]),
    pick(storms, picks[2]),
    pick(ices, picks[3]),
    pick(others, picks[4]),
    pick(skies, picks[5]),
    pick(temperatures, picks[6]),
  ].join(" ")
}
