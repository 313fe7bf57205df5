// Cloud groups, such as BKN025CB. Each is one layer, and the fullest layer describes the sky.
import ./fact { Fact }

// In order of how much of the sky is hidden.
pub table Cover | full: Str       | short: Str {
  clear         | "clear skies"   | "clear"
  nothing_low   | "no low clouds" | "no low cloud"
  few           | "mostly clear"  | "few clouds"
  scattered     | "partly cloudy" | "some clouds"
  broken        | "mostly cloudy" | "cloudy"
  overcast      | "overcast"      | "cloudy"
  obscured      | "sky obscured"  | "sky hidden"
}

table cover_named(code: Str) -> Cover? {
  "FEW" => :few
  "SCT" => :scattered
  "BKN" => :broken
  "OVC" => :overcast
  else  => none
}

pub fn read(group: Str) -> Cover? {
  if group is "SKC" | "CLR" | "NCD" { return :clear }
  if group == "NSC" { return :nothing_low }  // There may well be high cloud.
  if group.strip_prefix("VV") is some(height) and is_height(height) { return :obscured }
  cover = try cover_named(try group.slice(0, 3))
  if is_height_and_type(group[3..]) { cover } else { none }
}

// Whether the group is a layer whose amount wasn't measured.
pub fn is_placeholder(group: Str) -> Bool {
  group.strip_prefix("///") is some(rest) and (rest is "CB" | "TCU" or is_height_and_type(rest))
}

// Whether the group stands for a layer that may cover more than those that could be read.
pub fn hides_a_layer(group: Str) -> Bool {
  is_garbled = cover_named(group.slice(0, 3) else "") is not none and read(group) is none
  is_garbled or is_placeholder(group)
}

fn is_height_and_type(text: Str) -> Bool {
  text.slice(0, 3) is some(height) and is_height(height) and text[3..] is "" | "CB" | "TCU" | "///"
}

fn is_height(text: Str) -> Bool {
  text == "///" or (text.size == 3 and text.parse_digits(10) is not none)
}

pub fn fuller(layer: Cover, other: Cover?) -> Cover {
  if other is some(cover) and Int(cover) > Int(layer) { cover } else { layer }
}

pub fn Cover.is_total(self) -> Bool { self is :overcast | :obscured }

pub fn facts(cover: Cover) -> List<Fact> {
  [Fact { topic: :sky, interest: 30, wordings: [cover.full, cover.short] }]
}
