// The terms that the decoder's claims are written in. Some look like copies of its code, but keep
// them apart, so that one slip can't change both.
part of observation

// How many of the groups are the observation's: those before the first unread one after the
// pressure.
spec fn observed_count(groups: [Text]) -> Int {
  opaque

  claim 0 <= result <= groups.size

  range_list(0, groups.size).find_where(at => is_unread_after_pressure(groups, at)) else groups.size
}

spec fn is_unread_after_pressure(groups: [Text], at: Int) -> Bool {
  opaque
  0 <= at < groups.size
    and (any earlier in groups[..at] { grammar.is_pressure(earlier.bytes) })
    and is_unread(groups, at)
}

spec fn is_unread(groups: [Text], at: Int) -> Bool {
  0 <= at < groups.size
    and (is_piece(groups, at)
      or not (gives_reading(groups[at], intact_groups(groups, at)) or is_passed_over(groups, at)))
}

// It may be only a piece of a group, even if it's well formed.
spec fn is_piece(groups: [Text], at: Int) -> Bool {
  if not (0 <= at < groups.size) { return false }
  if at == 0 { return grammar.may_be_cut_wind(groups[0].bytes) }
  is_unread(groups, at - 1) and pieces.is_rest_of(groups[at - 1], groups[at])
}

// The groups before `end` that aren't pieces.
spec fn intact_groups(groups: [Text], end: Int) -> [Text] {
  claim every group in result {
    any at in 0..min(end, groups.size) { groups[at] == group }
  }

  if not (0 < end <= groups.size) { return [] }
  earlier = intact_groups(groups, end - 1)
  if is_piece(groups, end - 1) { earlier } else { earlier + [groups[end - 1]] }
}

// There may be any amount of weather and cloud, but only one of each other reading.
spec fn gives_reading(group: Str, earlier: [Text]) -> Bool {
  weather.read(group) is not none
    or sky.read(group) is not none
    or (is_wind(group) and not any other in earlier { is_wind(other) })
    or (is_visibility(group) and not any other in earlier { is_visibility(other) })
    or (is_temperature(group) and not any other in earlier { is_temperature(other) })
}

spec fn is_wind(group: Str) -> Bool { wind.read(group) is not none }
spec fn is_visibility(group: Str) -> Bool { visibility.read(group) is not none or group == "CAVOK" }
spec fn is_temperature(group: Str) -> Bool { temperature.read(group) is not none }

pub spec fn observed_groups(body: Str) -> [Text] {
  groups = sections.of(body).groups
  groups[..observed_count(groups)]
}

// Each reading that it has is spelled out by one of the words, so none is a default.
pub spec fn Observation.is_given_by(self, words: [[u8]]) -> Bool {
  (if @wind is some(reading) {
    any word in words { reading.is_given_by(word) }
  })
    and (if @visibility is not none {
      any word in words { grammar.gives_visibility(word) }
    })
    and (if @sky is some(cover) {
      any word in words { grammar.gives_cover(word, cover) }
    })
    and (if @temperature is some(tenths) {
      any word in words {
        grammar.degrees_in(word) is some(whole) and (tenths - 10 * whole).abs() <= 5
      }
    })
}

spec fn Observation.has_only_weather_of(self, groups: [Text]) -> Bool {
  every condition in @weather {
    any group in groups {
      weather.read(group) is some(conditions) and conditions.has(condition)
    }
  }
}

// The group is listed as unread, or its reading was taken. A layer's may give way to another's.
spec fn Observation.accounts_for(self, group: Str) -> Bool {
  @unread.has(group)
    or (@wind is not none and @wind == wind.read(group))
    or (@visibility is not none and @visibility == visibility.read(group))
    or (group == "CAVOK" and @visibility == visibility.unrestricted)
    or (@temperature is some(tenths)
      and temperature.read(group) is some(rounded)
      and (tenths - rounded).abs() <= 5)
    or weather.read(group) is not none
    or sky.read(group) is not none
}

// If the group can be read, there's a reading of its kind, whatever the other groups are.
spec fn Observation.makes_use_of(self, group: Str) -> Bool {
  (if is_wind(group) { @wind is not none })
    and (if is_visibility(group) { @visibility is not none })
    and (if is_temperature(group) { @temperature is not none })
    and (if weather.read(group) is some(conditions) {
      every condition in conditions { @weather.has(condition) }
    })
}

// A report that's cut short in its wind gives no visibility.
pub proof fn cut_wind_is_no_visibility(body: Str, left: [u8], whole: Str) {
  require grammar.observed_words(body.bytes) == [left]
  require is_wind(whole), left.is_prefix_of(whole.bytes)
  claim decode(body).visibility is none

  groups = sections.of(body).groups
  prove every group in groups { group.bytes == left }
  prove groups.size == 1
  if grammar.gives_visibility(left) { wind.cut_to_visibility(left, whole) }
}
