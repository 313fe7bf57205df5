// The terms and lemmas that only the proof of `decode` uses.
part of observation

// What's been read comes from the intact groups before `end`, and accounts for every group there.
spec fn Observation.is_read_from(self, groups: [Text], end: Int) -> Bool {
  intact = intact_groups(groups, end)
  0 <= end <= groups.size
    and @is_given_by(intact)
    and @has_only_weather_of(intact)
    and (every group in intact { @makes_use_of(group) and @has_layer_of(group) })
    and (if @temperature is some(tenths) { tenths % 10 == 0 })
    and (every at in 0..end { @accounts_for(groups[at]) or is_passed_over(groups, at) })
    and every at in 0..end {
      if is_piece(groups, at) { @unread.has(groups[at]) }
    }
}

// It has a wind, a visibility or a temperature just if one of these groups is one.
spec fn Observation.has_readings_of(self, groups: [Text]) -> Bool {
  (@wind is not none) == (any group in groups { is_wind(group) })
    and (@visibility is not none) == (any group in groups { is_visibility(group) })
    and (@temperature is not none) == any group in groups { is_temperature(group) }
}

spec fn Observation.has_layer_of(self, group: Str) -> Bool {
  if sky.read(group) is some(layer) { @sky is some(cover) and Int(cover) >= Int(layer) }
}

// The groups are the report's words with miles rejoined, so what holds of them holds of the words.
proof fn is_read_from_words(body: Str, observation: Observation, end: Int) {
  spec groups = sections.of(body).groups
  spec words = grammar.observed_words(body.bytes)

  require observation.is_read_from(groups, end)

  claim observation.is_given_by(words)
  claim every topic: Topic {
    grammar.reports(groups, topic) == grammar.reports(words, topic)
  } by {
    grammar.joining_keeps_warnings(groups, words, topic)
  }

  claim if observation.temperature is some(tenths) {
    any group in intact_groups(groups, end) {
      grammar.degrees_in(group.bytes) is some(whole) and tenths == 10 * whole
    }
  }

  claim if observation.temperature is some(tenths) {
    any word in words {
      grammar.degrees_in(word) is some(whole) and tenths == 10 * whole
    }
  }

  claim every word in words {
    if grammar.may_blank_weather(word) {
      any group in groups { weather.may_be_placeholder(group) }
    }
  }

  joining_adds_no_reading(observation, groups, words)
}

proof fn joining_adds_no_reading(observation: Observation, groups: [[u8]], words: [[u8]]) {
  require grammar.are_groups_of(groups, words), observation.is_given_by(groups)
  claim observation.is_given_by(words)
}

proof fn adds_one_group(groups: [Text], at: Int, follows_unread: Bool) {
  spec earlier = intact_groups(groups, at)

  require 0 <= at < groups.size, follows_unread == is_unread(groups, at - 1)

  claim pieces.may_be_piece(groups, at, follows_unread) == is_piece(groups, at)
  claim intact_groups(groups, at + 1)
    == if is_piece(groups, at) { earlier } else { earlier + [groups[at]] }
}

proof fn ends_at(groups: [Text], end: Int) {
  require end == groups.size or is_unread_after_pressure(groups, end)
  require every at in 0..end { not is_unread_after_pressure(groups, at) }
  claim observed_count(groups) == end
}

proof fn gives_one_kind(group: Str) {
  claim if is_wind(group) { not is_visibility(group) and not is_temperature(group) }
  claim if is_visibility(group) { not is_temperature(group) }
  claim if is_wind(group) or is_visibility(group) or is_temperature(group) {
    weather.read(group) is none
  }

  claim if is_wind(group) or is_visibility(group) or is_temperature(group) {
    sky.read(group) is none
  }

  claim weather.read(group) is none or sky.read(group) is none
}
