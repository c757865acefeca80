// What a section says about the weather, and how that combines with what was already expected.

part conditions_rules

import ./cloud { Layer, Sky }
import ./visibility { Visibility, unlimited }
import ./weather { Weather }
import ./wind { Wind }

// The elements that one section names. One that it doesn't name is none.
pub data Elements {
  wind: Wind? = none,
  visibility: Visibility? = none,
  // An empty list is NSW or CAVOK, which say that the weather ends.
  weather: List<Weather>? = none,
  sky: Sky? = none,
}

// The weather that's expected at some time. An element is none if the forecast doesn't give it.
pub data Conditions {
  wind: Wind?,
  visibility: Visibility?,
  // Empty if no significant weather is expected.
  weather: List<Weather>,
  sky: Sky?,
}

// Returns what these elements describe when there's nothing else to go on.
pub fn Elements.alone(self) -> Conditions {
  Conditions { wind: @wind, visibility: @visibility, weather: @weather else [], sky: @sky }
}

// Returns these conditions with the named elements in place of their own.
pub fn Conditions.changed_by(self, named: Elements) -> Conditions {
  Conditions {
    wind: named.wind else @wind,
    visibility: named.visibility else @visibility,
    weather: named.weather else @weather,
    sky: named.sky else @sky,
  }
}

// Returns the element that a group names, or none if it isn't wind, visibility, weather or cloud.
pub fn Elements.parse(group: [u8]) -> Elements? {
  match group {
    "CAVOK" => return Elements { visibility: unlimited, weather: [], sky: :no_significant_cloud }
    "NSW" => return Elements { weather: [] }
    "NSC" => return Elements { sky: :no_significant_cloud }
    "SKC" | "CLR" => return Elements { sky: :clear }
    else => {}
  }

  if Wind.parse(group) is some(wind) { return Elements { wind } }
  if Visibility.parse(group) is some(visibility) { return Elements { visibility } }
  if Layer.parse(group) is some(layer) { return Elements { sky: :layers([layer]) } }
  Elements { weather: [try Weather.parse(group)] }
}

// The TAF code allows a section three weather groups and four cloud layers, and this leaves room
// for offices that give more. Each hour has its own copy of these lists, so without a bound, a
// garbled bulletin's timeline could grow with the square of its length.
const max_list_size = 8

// Adds what another group of the same section names. Returns false if they can't both hold.
pub fn Elements.add(edit self, more: Elements) -> Bool {
  claim result or self == old self
  claim result or @overlap(more)
  claim if result {
    every fact: Fact { @says(fact) == ((old self).says(fact) or more.says(fact)) }
  }

  if @wind is not none and more.wind is not none { return false }
  if @visibility is not none and more.visibility is not none { return false }

  var weather = more.weather else @weather
  if @weather is some(first) and more.weather is some(second) {
    if first.is_empty() != second.is_empty() or first.size >= max_list_size { return false }
    weather = first + second
  }

  var sky = more.sky else @sky
  if @sky is some(first) and more.sky is some(second) {
    (:layers(lower), :layers(upper)) = (first, second) else return false
    if lower.size >= max_list_size { return false }
    sky = :layers(lower + upper)
  }

  self = Elements {
    wind: @wind else more.wind,
    visibility: @visibility else more.visibility,
    weather,
    sky,
  }

  true
}
