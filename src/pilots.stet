// The groups that are only for pilots, and so are neither captioned nor listed as unread. The whole
// of each group is looked at, since a lost space may have joined the weather to it.
import ./grammar
import ./visibility
import ./weather
import ./wind

// Pressure, conditions on a runway or in one direction, shifts in the wind, recent weather, sea
// state, rainfall and the maintenance mark.
pub fn is_for_pilots(group: Str) -> Bool {
  is_pressure(group)
    or is_about_runway(group)
    or visibility.is_directional(group)
    or wind.is_variation(group)
    or weather.is_recent(group)
    or is_sea_state(group)
    or is_rainfall(group)
    or group == "$"
}

pub fn is_pressure(group: Str) -> Bool {
  claim result == grammar.is_pressure(group.bytes)

  figures = (group.strip_prefix("A") else group.strip_prefix("Q")) else return false
  figures == "////" or (figures.size == 4 and figures.parse_digits(10) is not none)
}

const trend_marks = ascii_set("/UDN")

// How far a runway can be seen, as in R06L/M0600V1000FT/U, or its surface, as in R24/290050.
fn is_about_runway(group: Str) -> Bool {
  (runway, rest) = group.cut('/')
  state = rest else return false
  if runway.bytes is not ['R', '0'..='9', '0'..='9', ..] { return false }
  figures = state.trim_prefix("CLRD").trim_end_chars(trend_marks).trim_suffix("FT")
  runway.bytes[3..].all(c => c is 'L' | 'C' | 'R')
    and (state == "SNOCLO" or figures.bytes.all(c => c is '0'..='9' | '/' | 'M' | 'P' | 'V'))
}

// Wind shear takes two or three groups, as in WS R34L or WS ALL RWY, and none counts by itself.
pub fn is_in_wind_shear(groups: [Text], at: Int) -> Bool {
  require 0 <= at < groups.size

  for start in max(at - 2, 0)..=at {
    match groups[start..] {
      ["WS", "ALL", "RWY", ..] => return true
      ["WS", runway, ..] if at <= start + 1 and is_runway_name(runway) => return true
      else => {}
    }
  }

  false
}

fn is_runway_name(group: Str) -> Bool {
  rest = (group.strip_prefix("RWY") else group.strip_prefix("R")) else return false
  ["##", "##L", "##C", "##R"].any(form => has_form(rest, form))
}

// The sea's temperature, and then its state or the height of its waves, as in W09/S5 or WM01/H12.
fn is_sea_state(group: Str) -> Bool {
  rest = group.strip_prefix("W") else return false
  ["##/S#", "##/H#", "##/H##", "##/H###"].any(form => has_form(rest.trim_prefix("M"), form))
}

// Australian stations give the rain in the last ten minutes and since 9 a.m., as in RF00.4/012.6.
// The slashes for a missing amount may cover its point too.
fn is_rainfall(group: Str) -> Bool {
  rest = group.strip_prefix("RF") else return false
  ["##.#/###.#", "/////###.#", "##.#//////", "//////////"].any(form => has_form(rest, form))
}

// Each # in the form stands for a digit, or for a slash where that's missing.
fn has_form(text: Str, form: Str) -> Bool {
  if text.size != form.size { return false }
  for at, wanted in form.bytes {
    fits = if wanted == '#' { text[at] is '0'..='9' | '/' } else { text[at] == wanted }
    if not fits { return false }
  }

  true
}
