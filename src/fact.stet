// One thing that a caption could say.
import json { Json }

// A warning always gets its room before the other topics, and before the station's name.
pub table Topic      | is_warning: Bool {
  tornado            | true
  thunderstorm       | true
  freezing_rain      | true
  hail               | false
  sleet              | false
  snow               | false
  rain               | false
  precipitation      | false
  blowing_snow       | false
  squalls            | false
  fog                | false
  haze               | false
  smoke              | false
  volcanic_ash       | false
  dust               | false
  weather_change     | false
  wind               | false
  gusts              | false
  visibility         | false
  sky                | false
  temperature        | false
  temperature_change | false
  no_readings        | false
}

pub Topic is Json

// Ways to say the same thing, from the fullest to the shortest.
pub type Wordings = List<Text> where it.size >= 1

pub data Fact {
  topic: Topic,
  interest: Int,  // How much viewers care. The temperature on an ordinary day is 50.
  wordings: Wordings,
}

pub fn Fact.shortest(self) -> Text {
  claim @wordings.has(result)
  claim every wording in @wordings { result.char_count() <= wording.char_count() }

  @wordings.min_by(wording => wording.char_count()) else panic("a fact has a wording")
}

// A change since the last report makes a fact more interesting, and is said if there's room.
pub fn Fact.note_change(edit self, wording: Str) {
  claim @topic == old @topic and @wordings == [wording] + old @wordings

  @interest += 12
  @wordings.insert(0, wording)
}
