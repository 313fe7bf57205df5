// What a report's text says, written from the METAR code and without the decoder's help. Only
// claims use this. Keep it apart from the code that it judges, so that one slip can't change both.
import ./fact { Topic }
import ./sky { Cover }

// The words before any "=", remarks or marked forecast. The observation is these, or the first few.
pub spec fn observed_words(body: [u8]) -> [[u8]] {
  words = body.cut('=').0.word_list()
  words[..words.find_where(word => begins_remarks_or_forecast(word)) else words.size]
}

pub spec fn begins_remarks_or_forecast(word: [u8]) -> Bool {
  word is "RMK" | "RMKS" | "NOSIG" | "TEMPO" | "BECMG" | "INTER" | "PROB30" | "PROB40"
    or (word.size == 6 and word.starts_with("FM") and are_digits(word[2..]))
}

pub spec fn is_pressure(word: [u8]) -> Bool {
  word.size == 5 and word[0] is 'A' | 'Q' and (word[1..] == "////" or are_digits(word[1..]))
}

pub spec fn are_digits(text: [u8]) -> Bool {
  every c in text { '0' <= c <= '9' }
}

// Each word is a group, except that whole miles and their fraction, as in 1 1/2SM, may be joined.
pub spec fn are_groups_of(groups: [[u8]], words: [[u8]]) -> Bool {
  (every at in 0..words.size { is_in_groups(groups, words, at) })
    and every group in groups { is_from_words(group, words) }
}

// The words in their order, which is the same whether or not some of them are joined.
pub spec fn spaced(words: [[u8]]) -> [u8] { words.flat_map(word => word + " ") }

pub spec fn is_in_groups(groups: [[u8]], words: [[u8]], at: Int) -> Bool {
  (0 <= at < words.size and groups.has(words[at]))
    or is_joined(groups, words, at)
    or is_joined(groups, words, at + 1)
}

pub spec fn is_from_words(group: [u8], words: [[u8]]) -> Bool {
  words.has(group) or any at in 1..words.size {
    are_miles(words[at - 1], words[at]) and group == words[at - 1] + " " + words[at]
  }
}

spec fn is_joined(groups: [[u8]], words: [[u8]], at: Int) -> Bool {
  0 < at < words.size
    and are_miles(words[at - 1], words[at])
    and groups.has(words[at - 1] + " " + words[at])
}

pub spec fn are_miles(whole: [u8], fraction: [u8]) -> Bool {
  whole.size == 1 and are_digits(whole) and fraction.has('/') and gives_visibility(fraction)
}

// Whether there's a well-formed group for this warning.
pub spec fn reports(words: [[u8]], warning: Topic) -> Bool {
  any word in words { is_warning_group(word, warning) }
}

pub proof fn joining_keeps_warnings(groups: [[u8]], words: [[u8]], warning: Topic) {
  require are_groups_of(groups, words)
  claim reports(groups, warning) == reports(words, warning)

  prove every at, word in words {
    if is_warning_group(word, warning) { groups.has(word) }
  } by {
    warnings_are_not_miles(word, warning)
    prove is_in_groups(groups, words, at)
  }
}

proof fn warnings_are_not_miles(word: [u8], warning: Topic) {
  require is_warning_group(word, warning)
  claim word.size >= 2 and word[0] is not '0'..='9' and not gives_visibility(word)
}

pub spec fn is_warning_group(word: [u8], warning: Topic) -> Bool {
  are_weather_codes(codes_in(word)) and has_warning_code(codes_in(word), warning)
}

// A weather group is an optional sign, an optional VC, and then codes.
pub spec fn codes_in(word: [u8]) -> [u8] {
  if is_in_vicinity(word) { unsigned(word)[2..] } else { unsigned(word) }
}

pub spec fn is_in_vicinity(word: [u8]) -> Bool { unsigned(word).starts_with("VC") }

spec fn unsigned(word: [u8]) -> [u8] {
  if word.size > 0 and word[0] is '+' | '-' { word[1..] } else { word }
}

pub spec fn are_weather_codes(codes: [u8]) -> Bool {
  codes.size % 2 == 0
    and not codes.ends_with("FZ")
    and (every at in 0..codes.size by 2 { is_weather_code(code_at(codes, at)) })
    and every at in 0..codes.size by 2 { makes_sense_at(codes, at) }
}

// Only fog or mist is shallow or patchy, and only snow, dust, sand or spray is raised by the wind.
pub spec fn makes_sense_at(codes: [u8], at: Int) -> Bool {
  match code_at(codes, at) {
    "MI" | "BC" | "PR" => code_at(codes, at + 2) is "FG" | "BR"
      or (code_at(codes, at + 2) == "FZ" and code_at(codes, at + 4) == "FG")
    "BL" | "DR" => code_at(codes, at + 2) is "SN" | "DU" | "SA" | "PY"
    else => true
  }
}

pub spec fn code_at(codes: [u8], at: Int) -> [u8] {
  if 0 <= at <= codes.size - 2 { codes[at..at + 2] } else { [] }
}

pub spec fn is_weather_code(code: [u8]) -> Bool {
  code is "MI" | "BC" | "PR" | "DR" | "BL" | "SH" | "TS" | "FZ"
    or code is "DZ" | "RA" | "SN" | "SG" | "IC" | "PL" | "PE" | "GR" | "GS" | "UP"
    or code is "BR" | "FG" | "FU" | "VA" | "DU" | "SA" | "HZ" | "PY"
    or code is "PO" | "SQ" | "FC" | "SS" | "DS"
}

pub spec fn has_warning_code(codes: [u8], warning: Topic) -> Bool {
  any at in 0..codes.size by 2 { warning_at(codes, at) == warning }
}

pub spec fn warning_at(codes: [u8], at: Int) -> Topic? {
  match code_at(codes, at) {
    "FC" => :tornado
    "TS" => :thunderstorm
    "RA" | "DZ" | "UP" if freezes_before(codes, at) => :freezing_rain
    else => none
  }
}

pub spec fn freezes_before(codes: [u8], end: Int) -> Bool {
  any at in 0..end by 2 { code_at(codes, at) == "FZ" }
}

// Slashes stand for what wasn't measured. Weather has two, but a few more may be meant for it too.
pub spec fn may_blank_weather(word: [u8]) -> Bool {
  2 <= word.size <= 4 and every c in word { c == '/' }
}

// A direction and the first figure of a speed, which would also spell a visibility in meters.
pub spec fn may_be_cut_wind(word: [u8]) -> Bool {
  word.size == 4
    and are_digits(word)
    and 100 * (Int(word[0]) - '0') + 10 * (Int(word[1]) - '0') + Int(word[2]) - '0' <= 360
}

// The rest say what a group must have for a reading to come from it. The decoder asks for more.

pub spec fn gives_wind(word: [u8]) -> Bool {
  word.size >= 7
    and (word[..3] is "VRB" | "///" or are_digits(word[..3]))
    and has_speed_at(word, 3)
    and (word.ends_with("KT") or word.ends_with("MPS") or word.ends_with("KMH"))
}

// Figures, or the mark for a speed that's past the limit of the word's unit.
spec fn has_speed_at(word: [u8], at: Int) -> Bool {
  0 <= at <= word.size - 3
    and (are_digits(word[at..at + 2])
      or (word[at..at + 3] == "P99" and word.ends_with("KT"))
      or (word[at..at + 3] == "P49" and word.ends_with("MPS")))
}

pub spec fn gives_calm(word: [u8]) -> Bool {
  gives_wind(word) and word[3..5] == "00" and word[5] is not '1'..='9'
}

pub spec fn gives_gust(word: [u8]) -> Bool {
  gives_wind(word) and any at in 5..word.size - 2 { word[at] == 'G' and has_speed_at(word, at + 1) }
}

pub spec fn gives_visibility(word: [u8]) -> Bool {
  in_miles = word.size >= 3 and word.ends_with("SM") and '0' <= word[word.size - 3] <= '9'
  in_meters = word.size >= 4 and are_digits(word[..4]) and word[4..] is "" | "NDV"
  in_miles or in_meters or word == "CAVOK"
}

pub spec fn gives_cover(word: [u8], cover: Cover) -> Bool {
  match cover {
    :clear => word is "SKC" | "CLR" | "NCD"
    :nothing_low => word is "NSC" | "CAVOK"
    :few => word.starts_with("FEW")
    :scattered => word.starts_with("SCT")
    :broken => word.starts_with("BKN")
    :overcast => word.starts_with("OVC")
    :obscured => word.starts_with("VV")
  }
}

// The whole degrees Celsius before the slash, where M stands for minus.
pub spec fn degrees_in(word: [u8]) -> Int? {
  is_negative = word.starts_with("M")
  rest = if is_negative { word[1..] } else { word }
  if rest.size < 3 or not are_digits(rest[..2]) or rest[2] != '/' { return none }
  degrees = 10 * (Int(rest[0]) - '0') + Int(rest[1]) - '0'
  if is_negative { -degrees } else { degrees }
}
