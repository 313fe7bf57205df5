// What a report's text says, written from the METAR code and without the decoder's help. Only
// claims use this. Keep it apart from the code that it judges, so that one slip can't change both.
import ./fact { Topic }

// The words of the observation itself: those before any "=", remarks or forecast.
pub spec fn observed_words(body: [u8]) -> [[u8]] {
  words = body.cut('=').0.word_list()
  words[..words.find_where(word => begins_remarks_or_forecast(word)) else words.size]
}

pub spec fn begins_remarks_or_forecast(word: [u8]) -> Bool {
  word is "RMK" | "RMKS" | "NOSIG" | "TEMPO" | "BECMG" | "INTER" | "PROB30" | "PROB40"
    or (word.size == 6 and word.starts_with("FM") and are_digits(word[2..]))
}

pub spec fn are_digits(text: [u8]) -> Bool {
  every c in text { '0' <= c <= '9' }
}

// Whether the observation has a well-formed group for this warning.
pub spec fn reports(body: [u8], warning: Topic) -> Bool {
  any word in observed_words(body) { is_warning_group(word, warning) }
}

// An optional sign, an optional VC, and then codes, of which the last isn't FZ.
pub spec fn is_warning_group(word: [u8], warning: Topic) -> Bool {
  unsigned = if word.size > 0 and word[0] is '+' | '-' { word[1..] } else { word }
  codes = if unsigned.starts_with("VC") { unsigned[2..] } else { unsigned }
  are_weather_codes(codes) and has_warning_code(codes, warning)
}

pub spec fn are_weather_codes(codes: [u8]) -> Bool {
  codes.size % 2 == 0
    and not codes.ends_with("FZ")
    and every at in 0..codes.size by 2 { is_weather_code(code_at(codes, at)) }
}

pub spec fn code_at(codes: [u8], at: Int) -> [u8] {
  if 0 <= at <= codes.size - 2 { codes[at..at + 2] } else { [] }
}

pub spec fn is_weather_code(code: [u8]) -> Bool {
  code is "MI" | "BC" | "PR" | "DR" | "BL" | "SH" | "TS" | "FZ"
    or code is "DZ" | "RA" | "SN" | "SG" | "IC" | "PL" | "PE" | "GR" | "GS" | "UP"
    or code is "BR" | "FG" | "FU" | "VA" | "DU" | "SA" | "HZ" | "PY"
    or code is "PO" | "SQ" | "FC" | "SS" | "DS"
}

pub spec fn has_warning_code(codes: [u8], warning: Topic) -> Bool {
  any at in 0..codes.size by 2 { warning_at(codes, at) == warning }
}

pub spec fn warning_at(codes: [u8], at: Int) -> Topic? {
  match code_at(codes, at) {
    "FC" => :tornado
    "TS" => :thunderstorm
    "RA" | "DZ" | "UP" if freezes_before(codes, at) => :freezing_rain
    else => none
  }
}

pub spec fn freezes_before(codes: [u8], end: Int) -> Bool {
  any at in 0..end by 2 { code_at(codes, at) == "FZ" }
}
