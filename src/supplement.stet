// Wind shear, sea state and rainfall, which follow the pressure and are only for pilots. The whole
// of each group is looked at, since a lost space may have joined the weather to it.

// Wind shear takes two or three groups, as in WS R34L or WS ALL RWY, and none counts by itself.
pub fn is_in_wind_shear(groups: [Text], at: Int) -> Bool {
  require 0 <= at < groups.size

  for start in max(at - 2, 0)..=at {
    match groups[start..] {
      ["WS", "ALL", "RWY", ..] => return true
      ["WS", runway, ..] if at <= start + 1 and is_runway_name(runway) => return true
      else => {}
    }
  }

  false
}

fn is_runway_name(group: Str) -> Bool {
  rest = (group.strip_prefix("RWY") else group.strip_prefix("R")) else return false
  ["##", "##L", "##C", "##R"].any(form => has_form(rest, form))
}

// The sea's temperature, and then its state or the height of its waves, as in W09/S5 or WM01/H12.
pub fn is_sea_state(group: Str) -> Bool {
  rest = group.strip_prefix("W") else return false
  ["##/S#", "##/H#", "##/H##", "##/H###"].any(form => has_form(rest.trim_prefix("M"), form))
}

// Australian stations give the rain in the last ten minutes and since 9 a.m., as in RF00.4/012.6.
// The slashes for a missing amount may cover its point too.
pub fn is_rainfall(group: Str) -> Bool {
  rest = group.strip_prefix("RF") else return false
  ["##.#/###.#", "/////###.#", "##.#//////", "//////////"].any(form => has_form(rest, form))
}

// Each # in the form stands for a digit, or for a slash where that's missing.
fn has_form(text: Str, form: Str) -> Bool {
  if text.size != form.size { return false }
  for at, wanted in form.bytes {
    fits = if wanted == '#' { text[at] is '0'..='9' | '/' } else { text[at] == wanted }
    if not fits { return false }
  }

  true
}
