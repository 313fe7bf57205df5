// Parts a report's body into the observation's groups, the remarks and any second report.
import ./grammar
import ./report
import ./visibility

pub data Sections {
  groups: List<Text>,  // The observation, and any forecast or remarks whose mark can't be read.
  remarks: List<Str>,  // These include any marked forecast.
  second_report: Str,
}

pub fn of(body: Str) -> Sections {
  claim grammar.are_groups_of(result.groups, grammar.observed_words(body.bytes))
  claim grammar.spaced(result.groups) == grammar.spaced(grammar.observed_words(body.bytes))
  claim result.remarks == body.cut('=').0.words().list()[grammar.observed_words(body.bytes).size..]
  claim result.second_report == (body.cut('=').1 else "")

  (own, second_report) = report.split_body(body)
  words = own.words().list()
  observed = words[..words.find_where(word => ends_observation(word)) else words.size]
  Sections { groups: rejoined(observed), remarks: copy words[observed.size..], second_report }
}

// Remarks and forecasts use the same codes, but not for the weather that's there now.
pub fn ends_observation(group: Str) -> Bool {
  claim result == grammar.begins_remarks_or_forecast(group.bytes)

  group is "RMK" | "RMKS" | "NOSIG" | "TEMPO" | "BECMG" | "INTER" | "PROB30" | "PROB40"
    or (group.strip_prefix("FM") is some(clock)
      and clock.size == 4
      and clock.parse_digits(10) is not none)
}

// Each word is a group, except that a visibility such as 1 1/2SM has a space in it.
fn rejoined(words: [Str]) -> List<Text> {
  claim grammar.are_groups_of(result, words)
  claim grammar.spaced(result) == grammar.spaced(words)

  var groups = List<Text>()
  for at, word in words {
    invariant every i in 0..at {
      grammar.is_in_groups(groups, words, i)
        or (i == at - 1 and at < words.size and visibility.is_mixed_number(words[i], words[at]))
    }

    invariant grammar.spaced(groups) + waiting(words, at) == grammar.spaced(words[..at])

    if at > 0 and visibility.is_mixed_number(words[at - 1], word) {
      groups.push("{words[at - 1]} {word}")
    } else if not visibility.is_mixed_number(word, words.get(at + 1) else "") {
      groups.push(word)
    }
  }

  groups
}

// The whole miles just before this word, which aren't in a group until their fraction is.
spec fn waiting(words: [Str], at: Int) -> [u8] {
  if 0 < at < words.size and visibility.is_mixed_number(words[at - 1], words[at]) {
    words[at - 1] + " "
  } else {
    ""
  }
}
