// Terms for saying that a section's elements are just what its groups name.

part of conditions

// One thing that a group or a section can say.
pub type Fact =
  | wind(Wind)
  | visibility(Visibility)
  | weather(Weather)
  | no_weather
  | clear_sky
  | no_significant_cloud
  | some_cloud
  | layer(Layer)

pub spec fn Elements.says(self, fact: Fact) -> Bool {
  match fact {
    :wind(wind) => @wind == wind
    :visibility(visibility) => @visibility == visibility
    :weather(weather) => @weather is some(groups) and groups.has(weather)
    :no_weather => @weather is some(groups) and groups.size == 0
    :clear_sky => @sky is some(:clear)
    :no_significant_cloud => @sky is some(:no_significant_cloud)
    :some_cloud => @sky is some(:layers(_))
    :layer(layer) => @sky is some(:layers(layers)) and layers.has(layer)
  }
}

// Whether there's an element that both name.
pub spec fn Elements.overlap(self, other: Elements) -> Bool {
  (@wind is not none and other.wind is not none)
    or (@visibility is not none and other.visibility is not none)
    or (@weather is not none and other.weather is not none)
    or (@sky is not none and other.sky is not none)
}
