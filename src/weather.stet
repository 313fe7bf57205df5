// Present weather, such as +TSRA or -FZRASN: a strength, and then a run of two-letter codes.
import ./fact { Fact, Topic, Wordings }
import ./grammar
import ./room
import ./vocabulary { is_about_weather, is_weather_wording }

pub table Kind     | topic: Topic   | interest: Int | full: Str                | short: Str {
  tornado          | :tornado       | 130           | "tornado"                | "tornado"
  funnel_cloud     | :tornado       | 120           | "funnel cloud"           | "funnel"
  thunderstorm     | :thunderstorm  | 110           | "thunderstorms"          | "T-storms"
  freezing_rain    | :freezing_rain | 100           | "freezing rain"          | "icy rain"
  freezing_drizzle | :freezing_rain | 86            | "freezing drizzle"       | "icy drizzle"
  freezing_unknown | :freezing_rain | 84            | "freezing precipitation" | "icing"
  hail             | :hail          | 88            | "hail"                   | "hail"
  small_hail       | :hail          | 68            | "small hail"             | "small hail"
  sleet            | :sleet         | 75            | "sleet"                  | "sleet"
  snow             | :snow          | 70            | "snow"                   | "snow"
  snow_showers     | :snow          | 69            | "snow showers"           | "snow"
  snow_grains      | :snow          | 56            | "snow grains"            | "snow"
  ice_crystals     | :snow          | 38            | "ice crystals"           | "ice crystals"
  rain             | :rain          | 65            | "rain"                   | "rain"
  showers          | :rain          | 64            | "showers"                | "rain"
  unknown_showers  | :rain          | 64            | "showers"                | "showers"
  drizzle          | :rain          | 56            | "drizzle"                | "drizzle"
  unknown          | :precipitation | 56            | "precipitation"          | "precip"
  blowing_snow     | :blowing_snow  | 66            | "blowing snow"           | "blowing snow"
  drifting_snow    | :blowing_snow  | 42            | "drifting snow"          | "drifting snow"
  squalls          | :squalls       | 80            | "squalls"                | "squalls"
  freezing_fog     | :fog           | 78            | "freezing fog"           | "icy fog"
  fog              | :fog           | 63            | "fog"                    | "fog"
  patchy_fog       | :fog           | 42            | "patchy fog"             | "some fog"
  mist             | :fog           | 35            | "mist"                   | "mist"
  spray            | :fog           | 20            | "spray"                  | "spray"
  haze             | :haze          | 35            | "haze"                   | "haze"
  smoke            | :smoke         | 56            | "smoke"                  | "smoke"
  volcanic_ash     | :volcanic_ash  | 83            | "volcanic ash"           | "ash"
  dust_storm       | :dust          | 82            | "dust storm"             | "dust storm"
  sandstorm        | :dust          | 82            | "sandstorm"              | "sandstorm"
  dust             | :dust          | 52            | "dust in the air"        | "dust"
  sand             | :dust          | 52            | "sand in the air"        | "sand"
  dust_devils      | :dust          | 44            | "dust devils"            | "dust devils"
}

pub table Strength | interest: Int {
  nearby           | -18
  light            | -4
  moderate         | 0
  heavy            | 8
}

pub data Condition { kind: Kind, strength: Strength }

// The weather that's protected. Claims use this and not the table above, so a slip there is caught.
pub spec fn warning_of(kind: Kind) -> Topic? {
  match kind {
    :tornado | :funnel_cloud => :tornado
    :thunderstorm => :thunderstorm
    :freezing_rain | :freezing_drizzle | :freezing_unknown => :freezing_rain
    else => none
  }
}

pub spec fn warns_of(conditions: [Condition], topic: Topic) -> Bool {
  any condition in conditions { warning_of(condition.kind) == topic }
}

// These describe the codes that follow them, so FZDZRA is freezing drizzle and freezing rain.
type Descriptor = plain | freezing | showery | blowing | drifting | patchy

table descriptor_named(code: Str) -> Descriptor? {
  "FZ"                 => :freezing
  "SH"                 => :showery
  "BL"                 => :blowing
  "DR"                 => :drifting
  "BC" or "MI" or "PR" => :patchy
  else                 => none
}

// Without this, a word such as MISG, for a missing reading, would be shallow snow grains.
fn Descriptor.can_describe(self, rest: Str) -> Bool {
  match self {
    :patchy => rest.starts_with("FG") or rest.starts_with("BR") or rest.starts_with("FZFG")
    :blowing | :drifting => rest.slice(0, 2) is some("SN" | "DU" | "SA" | "PY")
    :plain | :freezing | :showery => true
  }
}

table kind_named(code: Str, descriptor: Descriptor) -> Kind? {
  "TS"         | _         => :thunderstorm
  "RA"         | :freezing => :freezing_rain
  "RA"         | :showery  => :showers
  "RA"         | _         => :rain
  "DZ"         | :freezing => :freezing_drizzle
  "DZ"         | _         => :drizzle
  "UP"         | :freezing => :freezing_unknown
  "UP"         | _         => :unknown
  "SN"         | :showery  => :snow_showers
  "SN"         | :blowing  => :blowing_snow
  "SN"         | :drifting => :drifting_snow
  "SN"         | _         => :snow
  "FG"         | :freezing => :freezing_fog
  "FG"         | :patchy   => :patchy_fog
  "FG"         | _         => :fog
  "GR"         | _         => :hail
  "GS"         | _         => :small_hail
  "PL" or "PE" | _         => :sleet
  "SG"         | _         => :snow_grains
  "IC"         | _         => :ice_crystals
  "BR"         | _         => :mist
  "PY"         | _         => :spray
  "HZ"         | _         => :haze
  "FU"         | _         => :smoke
  "VA"         | _         => :volcanic_ash
  "DU"         | _         => :dust
  "SA"         | _         => :sand
  "PO"         | _         => :dust_devils
  "DS"         | _         => :dust_storm
  "SS"         | _         => :sandstorm
  "SQ"         | _         => :squalls
  "FC"         | _         => :funnel_cloud
  _            | _         => none
}

pub fn read(group: Str) -> List<Condition>? {
  claim if result is not none { grammar.are_weather_codes(grammar.codes_in(group.bytes)) }

  // A warning is decoded exactly when the group is a well-formed one for it.
  claim every topic: Topic {
    grammar.is_warning_group(group.bytes, topic)
      == (result is some(conditions) and warns_of(conditions, topic))
  }

  // Only VC makes weather nearby, and in a thunderstorm's group, what falls is at the station.
  claim every condition in result else [] {
    (condition.strength is :nearby)
      == (grammar.is_in_vicinity(group.bytes)
        and (condition.kind is :thunderstorm | :tornado | :funnel_cloud
          or not grammar.is_warning_group(group.bytes, :thunderstorm)))
  }

  claim every condition in result else [] {
    if condition.strength is :light { group.starts_with("-") }
  }

  (sign, unsigned) = match group.get(0) {
    some('-') => (Strength.light, group[1..])
    some('+') => (Strength.heavy, group[1..])
    else => (Strength.moderate, group)
  }

  is_nearby = unsigned.starts_with("VC")
  kinds = try read_kinds(unsigned.trim_prefix("VC"))

  // In a thunderstorm's group, VC is about the storm, and the sign is about what falls from it.
  // Heavy is only said of the first of those, which is the main one.
  has_thunder = kinds.has(:thunderstorm)
  prove has_thunder == grammar.is_warning_group(group.bytes, :thunderstorm)
  prove is_nearby == grammar.is_in_vicinity(group.bytes)
  main = kinds.first_where(kind => kind is not :thunderstorm)
  kinds.map(kind => {
    strength: Strength = if kind is :thunderstorm | :funnel_cloud {
      if is_nearby { :nearby } else { :moderate }
    } else if is_nearby and not has_thunder {
      :nearby
    } else if sign is :heavy and main != kind {
      :moderate
    } else {
      sign
    }

    Condition {
      kind: if kind is :funnel_cloud and sign is :heavy { :tornado } else { kind },
      strength,
    }
  })
}

fn read_kinds(codes: Str) -> List<Kind>? {
  claim if result is not none { grammar.are_weather_codes(codes.bytes) }
  claim if result is some(kinds) { not kinds.has(:tornado) }  // Only the sign makes one.
  claim every topic: Topic {
    if grammar.are_weather_codes(codes.bytes) {
      grammar.has_warning_code(codes.bytes, topic)
        == (result is some(kinds) and any kind in kinds { warning_of(kind) == topic })
    }
  }

  if codes == "SH" { return [:unknown_showers] }
  if codes.size % 2 != 0 or codes.ends_with("FZ") { return none }
  var kinds = List<Kind>(), descriptor = Descriptor.plain
  for at in 0..codes.size by 2 {
    invariant (descriptor is :freezing) == grammar.freezes_before(codes.bytes, at)
    invariant every i in 0..at by 2 { grammar.is_weather_code(grammar.code_at(codes.bytes, i)) }
    invariant every i in 0..at by 2 { grammar.makes_sense_at(codes.bytes, i) }
    invariant every i in 0..at by 2 {
      if grammar.warning_at(codes.bytes, i) is some(topic) {
        any kind in kinds { warning_of(kind) == topic }
      }
    }

    invariant every kind in kinds {
      if warning_of(kind) is some(topic) { grammar.has_warning_code(codes.bytes, topic) }
    }

    code = try codes.slice(at, at + 2)
    if descriptor_named(code) is some(next) {
      prove next.can_describe(codes[at + 2..]) == grammar.makes_sense_at(codes.bytes, at)
      if not next.can_describe(codes[at + 2..]) { return none }
      if descriptor is not :freezing { descriptor = next }  // FZSHRA still freezes.
    } else {
      kinds.push(try kind_named(code, descriptor))
    }
  }

  if kinds.is_empty() { none } else { kinds }
}

pub fn is_placeholder(group: Str) -> Bool { group == "//" }

// Three or four slashes may stand for the temperature or the visibility, but also for the weather.
pub fn may_be_placeholder(group: Str) -> Bool {
  claim result == grammar.may_blank_weather(group.bytes)

  group is "//" | "///" | "////"
}

// AO1 is often typed with a zero. Canadian stations use words, as in PCPN MISG.
const missing_sensor_marks = ["AO1", "A01", "PWINO", "TSNO", "FZRANO", "MISG", "UNAVBL"]

// A remark that the station may be unable to detect some kind of weather. It can have more after
// it, as in AO1A or TSNO$.
pub fn is_sensor_missing(remark: Str) -> Bool {
  missing_sensor_marks.any(mark => remark.starts_with(mark))
}

// Weather that has ended since the last report, such as RETSRA.
pub fn is_recent(group: Str) -> Bool {
  group.strip_prefix("RE") is some(rest) and (is_placeholder(rest) or read(rest) is not none)
}

fn Condition.interest(self) -> Int { @kind.interest + @strength.interest }

// The longest that a warning's shortest wording can be: "tornado", "thunder" and "icy drizzle".
spec fn longest_short(topic: Topic) -> Int {
  if topic is :freezing_rain { 11 } else { 7 }
}

spec fn room_kept_for(topic: Topic, found: [Fact]) -> Int {
  if any fact in found { fact.topic == topic } { longest_short(topic) + room.comma() } else { 0 }
}

fn Condition.wordings(self) -> Wordings {
  claim if @kind.topic.is_warning {
    result[result.size - 1].char_count() <= longest_short(@kind.topic)
  }

  claim every wording in result { is_weather_wording(wording.bytes, @kind.topic, false, false) }

  claim every wording in result {
    if wording.ends_with("nearby") { @strength is :nearby }
  }

  (full, short) = (@kind.full, @kind.short)
  proof names_are_whole(@kind)
  proof vocabulary.qualified(full.bytes, "nearby", @kind.topic, false, false)
  proof vocabulary.qualified(short.bytes, "nearby", @kind.topic, false, false)
  proof vocabulary.qualified(full.bytes, "light", @kind.topic, false, false)
  proof vocabulary.qualified(full.bytes, "heavy", @kind.topic, false, false)
  proof vocabulary.qualified(short.bytes, "heavy", @kind.topic, false, false)
  var wordings: List<Text> = match @strength {
    :nearby => ["{full} nearby", "{short} nearby"]
    :light => ["light {full}", full, short]
    :moderate => [full, short]
    :heavy => ["heavy {full}", "heavy {short}"]
  }

  // A warning would rather lose its strength than its place.
  if @kind.topic.is_warning {
    wordings.push(if @kind is :thunderstorm { "thunder" } else { short })
  }

  wordings
}

proof fn names_are_whole(kind: Kind) {
  claim is_weather_wording(kind.full.bytes, kind.topic, false, false) by { cases kind }
  claim is_weather_wording(kind.short.bytes, kind.topic, false, false) by { cases kind }
}

// Claims use this and not the table of strengths, so a slip there is caught.
spec fn rank(strength: Strength) -> Int {
  match strength {
    :nearby => 0
    :light => 1
    :moderate => 2
    :heavy => 3
  }
}

spec fn is_strongest_of_its_kind(condition: Condition, conditions: [Condition]) -> Bool {
  every other in conditions {
    if other.kind == condition.kind { rank(other.strength) <= rank(condition.strength) }
  }
}

// All that freezes shares a phrase, so this one would make the other sound far off or slight.
spec fn understates(condition: Condition, other: Condition) -> Bool {
  warning_of(condition.kind) == :freezing_rain
    and warning_of(other.kind) == :freezing_rain
    and match condition.strength {
      :nearby => rank(other.strength) > 0
      :light => rank(other.strength) == 3
      :moderate | :heavy => false
    }
}

// The one condition that a caption names for each topic, so rain with drizzle is just rain. The
// most interesting comes first.
pub fn to_name(conditions: [Condition]) -> List<Condition> {
  claim has_each_topic_once(result)
  claim every condition in conditions {
    any named in result { named.kind.topic == condition.kind.topic }
  }

  // A kind of weather is worded from its strongest group, so never as nearby if it's also here.
  // Nor is what freezes called nearby if any is here, or light if any is heavy.
  claim every named in result {
    conditions.has(named)
      and is_strongest_of_its_kind(named, conditions)
      and every other in conditions { not understates(named, other) }
  }

  var chosen = List<Condition>()
  ranked = candidates(conditions)
  for at, condition in ranked {
    invariant every done in ranked[..at] {
      any named in chosen { named.kind.topic == done.kind.topic }
    }

    if chosen.any(named => named.kind.topic == condition.kind.topic) { continue }
    prove every other in ranked {
      if other.kind == condition.kind { other.interest() <= condition.interest() }
    }

    prove is_strongest_of_its_kind(condition, conditions)
    chosen.push(condition)
  }

  chosen
}

pub spec fn has_each_topic_once(conditions: [Condition]) -> Bool {
  every at in 0..conditions.size {
    every earlier in 0..at { conditions[earlier].kind.topic != conditions[at].kind.topic }
  }
}

// A fact for each of the conditions that `to_name` chose, in the same order.
pub fn facts(named: [Condition]) -> List<Fact> {
  proved require has_each_topic_once(named)
  claim result.size == named.size
  claim every at in 0..named.size {
    result[at].topic == named[at].kind.topic and result[at].wordings == named[at].wordings()
  }

  claim room.for_warnings(result) <= 29
  claim every fact in result { is_about_weather(fact, false, false) }

  var found = List<Fact>()
  for condition in named {
    invariant room.for_warnings(found) + room.comma()
      <= room_kept_for(:tornado, found)
        + room_kept_for(:thunderstorm, found)
        + room_kept_for(:freezing_rain, found)

    topic = condition.kind.topic
    found.push(Fact { topic, interest: condition.interest(), wordings: condition.wordings() })
  }

  found
}

// The conditions that may be named, with the most interesting first. All that freezes shares a
// phrase, so ice that's nearby gives way to any at the station, and light ice to heavy.
fn candidates(conditions: [Condition]) -> List<Condition> {
  claim every condition in result {
    conditions.has(condition) and every other in conditions { not understates(condition, other) }
  }

  claim every condition in conditions {
    result.has(condition) or any other in conditions { understates(condition, other) }
  }

  ice = conditions.filter(condition => condition.kind.topic is :freezing_rain)
  is_ice_here = ice.any(condition => condition.strength is not :nearby)
  is_ice_heavy = ice.any(condition => condition.strength is :heavy)
  prove every other in conditions { (warning_of(other.kind) == :freezing_rain) == ice.has(other) }
  conditions
    .filter(condition => match (condition.kind.topic, condition.strength) {
      (:freezing_rain, :nearby) => not is_ice_here
      (:freezing_rain, :light) => not is_ice_heavy
      else => true
    })
    .sorted_by(condition => -condition.interest())
}
