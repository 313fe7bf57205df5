// Cloud groups, such as BKN025CB. Each is one layer, and the fullest layer describes the sky.
import ./fact { Fact }
import ./grammar
import ./vocabulary { is_worded_from }

// In order of how much of the sky is hidden.
pub table Cover | full: Str       | short: Str {
  clear         | "clear skies"   | "clear"
  nothing_low   | "no low clouds" | "no low cloud"
  few           | "mostly clear"  | "few clouds"
  scattered     | "partly cloudy" | "some clouds"
  broken        | "mostly cloudy" | "cloudy"
  overcast      | "overcast"      | "cloudy"
  obscured      | "sky obscured"  | "sky hidden"
}

table cover_named(code: Str) -> Cover? {
  "FEW" => :few
  "SCT" => :scattered
  "BKN" => :broken
  "OVC" => :overcast
  else  => none
}

pub fn read(group: Str) -> Cover? {
  claim if result is some(cover) { grammar.gives_cover(group.bytes, cover) }

  if group is "SKC" | "CLR" | "NCD" { return :clear }
  if group == "NSC" { return :nothing_low }  // There may well be high cloud.
  if group.strip_prefix("VV") is some(height) and is_height(height) { return :obscured }
  cover = try cover_named(try group.slice(0, 3))
  if is_height_and_type(group[3..]) { cover } else { none }
}

// Whether the group is a layer whose amount wasn't measured.
pub fn is_placeholder(group: Str) -> Bool {
  group.strip_prefix("///") is some(rest) and (rest is "CB" | "TCU" or is_height_and_type(rest))
}

// Whether a group that couldn't be read has a layer's amount, or else some letters and a height.
pub fn is_garbled_layer(group: Str) -> Bool {
  if group.starts_with("VV") or cover_named(group.slice(0, 3) else "") is not none { return true }
  [2, 3].any(size => {
    group.slice(0, size) is some(amount)
      and amount.bytes.count(c => c.is_letter()) >= 2
      and is_height_and_type(group[size..])
  })
}

fn is_height_and_type(text: Str) -> Bool {
  text.slice(0, 3) is some(height) and is_height(height) and text[3..] is "" | "CB" | "TCU" | "///"
}

fn is_height(text: Str) -> Bool {
  text == "///" or (text.size == 3 and text.parse_digits(10) is not none)
}

pub fn fuller(layer: Cover, other: Cover?) -> Cover {
  if other is some(cover) and Int(cover) > Int(layer) { cover } else { layer }
}

pub fn Cover.is_total(self) -> Bool { self is :overcast | :obscured }

pub fn facts(cover: Cover) -> List<Fact> {
  claim result.size == 1
  claim every fact in result {
    fact.topic is :sky and is_worded_from(fact, vocabulary.of_sky(cover))
  }

  [Fact { topic: :sky, interest: 30, wordings: [cover.full, cover.short] }]
}
