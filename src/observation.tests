import ./helpers { pick }

test "groups that are only for pilots aren't called unread" {
  expect decode("R28L/2400V4000FT 22/10 A2992 Q1013 Q//// $").unread == []
}

test "each form of runway group is known" {
  group = each(
    "R06/M0600V1000FT/U",
    "R24C/P2000N",
    "R24/0350VP1500D",
    "R10/////FT",
    "R24/290050",
    "R24///////",
    "R88/CLRD//",
    "R16LL/CLRD70",
    "R24/SNOCLO",
  )
  expect decode(group) == Observation {}
}

test "a runway group that has other text in it is unread" {
  group = each("R28L/2400FT+TSRA", "R28L/2400FTFZRA", "R24/1200TS", "R28TS/2400FT", "R28L/24X0FT")
  observation = decode("{group} OVC010")
  expect observation.unread == [group]
  expect not observation.lists_all_weather
}

test "an unread group doesn't spoil the others, and a second reading doesn't replace the first" {
  observation = decode("X9 22/10 A29 05/01")
  expect observation.temperature == 220
  expect observation.unread == ["X9", "A29", "05/01"]
}

test "remarks and forecasts aren't taken for observations" {
  expect decode("{each("RMK", "TEMPO", "BECMG", "NOSIG", "FM1200")} 22/10 XYZ") == Observation {}
}

test "marked remarks still count after an unread group has ended the observation" {
  observation = decode("22/10 A2992 XX9 TS RMK AO2 T02170100")
  expect observation == Observation { temperature: 217, unread: ["XX9", "TS"] }
}

test "a second report on the same line is unread" {
  expect decode("A2992= KJFK 061751Z 22/10") == Observation { unread: ["KJFK", "061751Z", "22/10"] }
}

test "the readings that a report lacks are listed" {
  expect decode("").missing() == [:wind, :visibility, :weather, :sky, :temperature]
  expect decode("00000KT 10SM CLR 00/M01").missing() == []
  expect decode("/////KT 9999 // NCD ///M01").missing() == [:wind, :weather, :temperature]
}

// Well-formed groups. A report has room for one of each of the first three kinds.
const winds: List<Text> = ["27015KT", "VRB03G18KT", "00000KT", "090105MPS"]
const visibilities: List<Text> = ["10SM", "M1/4SM", "1 1/2SM", "0800", "9999NDV"]
const temperatures: List<Text> = ["22/10", "M05/M12", "00/"]
const weathers: List<Text> = ["+TSRA", "-FZDZ", "VCSH", "FC", "BR"]
const layers: List<Text> = ["CLR", "FEW020", "BKN008CB", "VV002"]

const pressures: List<Text> = ["A2992", "Q1013", "A////", "Q////"]

const routine_extras: List<Text> = [
  "WS R34L", "WS R09", "WS RWY34L", "WS RWY27", "WS ALL RWY", "WS R//", "WS RWY//C",
  "W09/S5", "WM01/H12", "W15/H7", "W15/H175", "W///S5", "W09/S/", "W///H///",
  "RF00.4/012.6", "RF//.//012.6", "RF//./////./", "RF//////////", "RF00.4//////", "RF/////012.6",
]

const passed_over: List<Text> = pressures
  + routine_extras
  + ["240V300", "R28L/2400FT", "1500SW", "RETS", "/////KT", "////", "/////"]

const well_formed: List<Text> =
  winds + visibilities + temperatures + weathers + layers + passed_over

const garbled: List<Text> = [
  "XX9", "+TSRX", "27015", "37015KT", "1/3SM", "2705", "22/1O", "99/99", "A29", "R28", "é",
]

// If the first is unread, so is the second, since the two would make one group.
const split_groups: List<Text> = ["R28 ////", "R28 /////", "//// /////", "///// ////"]

test "in any mix of groups, just the garbled, split and repeated are unread, and the rest is used" (
  picks: [(Bool, u8)],
) {
  var sent = List<Text>(), kept = List<Text>(), unread = List<Text>(), has_ended = false
  var unread_before: Text = ""
  for (is_garbled, number) in picks {
    group = if is_garbled { pick(garbled, number) } else { pick(well_formed, number) }
    is_repeated = is_second(group, winds, kept)
      or is_second(group, visibilities, kept)
      or is_second(group, temperatures, kept)
    is_cut_wind = sent.is_empty() and group == "0800"
    is_piece = is_cut_wind or split_groups.has("{unread_before} {group}")
    is_unread = is_piece
      or if has_ended { not passed_over.has(group) } else { is_garbled or is_repeated }
    sent.push(group)
    unread_before = if is_unread { group } else { "" }
    if is_unread {
      unread.push(group)
      has_ended = kept.any(earlier => pressures.has(earlier))  // The exception to the title.
    } else if not has_ended {
      kept.push(group)
    }
  }

  clean = decode("/////KT " + kept.join(" "))
  expect clean.unread == []
  expect decode(sent.join(" ")) == Observation {
    ..clean,
    unread,
    lists_all_weather: clean.lists_all_weather and unread.is_empty(),
  }
}

fn is_second(group: Str, kind: [Text], kept: [Text]) -> Bool {
  kind.has(group) and kept.any(earlier => kind.has(earlier))
}

test "a stray character anywhere in a group makes it unread, and spoils no other" {
  rest = "18012KT 3SM -FZRA OVC004 M01/M02"
  for group in well_formed.filter(group => not group.has(' ')) {
    for at in 0..=group.size {
      for stray in ["?", "J", "é"] {
        inserted = group[..at] + stray + group[at..]
        replaced = group[..at] + stray + group[min(at + 1, group.size)..]
        for damaged in [inserted, replaced] {
          expect decode("{damaged} {rest}")
            == Observation { ..decode(rest), unread: [damaged], lists_all_weather: false }
        }
      }
    }
  }
}

test "wind shear, sea state and rainfall change nothing, wherever they stand" {
  extra = each(routine_extras)
  groups = ["18012KT", "1 1/2SM", "OVC004", "M01/M02", "Q1013", "TS"] + each([], ["TEMP0", "FZRA"])
  for at in 0..=groups.size {
    expect decode((groups[..at] + [extra] + groups[at..]).join(" ")) == decode(groups.join(" "))
  }
}

test "wind shear, sea state or rainfall that has other text joined on is unread" {
  (extra, other) = (each(routine_extras), each("TS", "+FZRA", "X", "9999"))
  for joined in [extra + other, other + extra] {
    expect decode("{joined} OVC010").unread.join(" ") == joined
  }
}

test "a part of a wind shear group is unread, and doesn't take the next group with it" {
  part = each("WS", "WS WS", "WS ALL", "WS RWY", "WS R3", "ALL RWY", "R34L", "RWY34L", "R34L WS")
  expect decode("{part} TS").unread.join(" ") == part
  expect decode("{part} TS").weather == decode("TS").weather
  expect decode("WS R16 {part}").unread.join(" ") == part
}

// The end of each of these would be read, or passed over, if it stood alone.
const two_in_one: List<Text> = [
  "FZRA", "-SN", "BLSN", "FZFG", "+SHGR", "RESN", "RE//", "VCTS", "-FZRA", "+FC", "1/2SM", "P6SM",
  "M12/M14", "A3000", "Q1000", "R24/0600", "OVC///", "105105KT", "TEMPO", "FM1200",
]

test "wherever a space leaves the start of a group unread, the rest is unread too, or a warning" {
  for group in (well_formed + two_in_one).filter(group => not group.has(' ')) {
    for at in 1..group.size {
      (start, rest) = (group[..at], group[at..])
      garbled_alone = decode("/////KT OVC010 {start}")
      if garbled_alone.unread.is_empty() { continue }

      own_weather = decode(rest).weather
      expect decode("/////KT OVC010 {start} {rest}")
        == if own_weather.any(condition => condition.kind.topic.is_warning) {
          Observation { ..garbled_alone, weather: own_weather }
        } else {
          Observation { ..garbled_alone, unread: [start, rest] }
        }
    }
  }
}

test "the rest of a split group is like any unread one, and leaves room for a real reading" {
  (split, unread) = each(
    ("1 0SM 3SM M 12/M14 M01/M02", "1 0SM M 12/M14"),
    ("1 0SM M01/M02 A2990 3SM", "1 0SM"),
    ("3SM - SH RA M01/M02", "- SH RA"),
    ("3SM M01/M02 05/ //", "05/ //"),
    ("3SM M01/M02 A2990 RE //", "RE //"),
  )
  expect decode("FEW010 {split}") == Observation {
    ..decode("FEW010 3SM M01/M02"),
    unread: unread.words().map(word => "{word}"),
    lists_all_weather: false,
  }
}

test "an unread group takes only the next with it, and only if the two would make one" {
  (body, unread) =
    each(("FZ 3SM RA", "FZ"), ("XX9 RA", "XX9"), ("BL RA", "BL"), ("SH RA", ""), ("FZ TS RA", "FZ"))
  expect decode(body).unread.join(" ") == unread
  expect decode(body).weather.last() == decode("RA").weather.last()
}
