// Puts wind, visibility, weather and cloud into plain words.

import ./cloud { Layer, Sky }
import ./conditions { Elements }
import ./visibility { Visibility }
import ./weather { Weather }
import ./wind { Wind }

// Returns a phrase for each element that's named, as in "calm; visibility 800 m; fog".
pub fn describe(elements: Elements) -> Text {
  var phrases = List<Text>()
  if elements.wind is some(wind) { phrases.push(describe_wind(wind)) }
  if elements.visibility is some(visibility) { phrases.push(describe_visibility(visibility)) }
  if elements.weather is some(groups) {
    phrases.push(
      if groups.is_empty() {
        "no significant weather"
      } else {
        groups.map(describe_weather).join(", ")
      }
    )
  }

  if elements.sky is some(sky) { phrases.push(describe_sky(sky)) }
  if phrases.is_empty() { "no details" } else { phrases.join("; ") }
}

const compass: [Str; 8] = [
  "north", "northeast", "east", "southeast", "south", "southwest", "west", "northwest",
]

fn describe_wind(wind: Wind) -> Text {
  if wind.knots == 0 and wind.gust_knots is none { return "calm" }

  source: Text = match wind.degrees {
    some(degrees) => "wind from the {compass[(Int(degrees) + 22) / 45 % 8]}"
    none => "variable wind"
  }

  over = if wind.is_off_scale { "over " } else { "" }
  speed = Int(wind.knots).with_noun("knot", "knots")
  match wind.gust_knots {
    some(gust) => "{source} at {speed}, gusting to {over}{gust}"
    none => "{source} at {over}{speed}"
  }
}

fn describe_visibility(visibility: Visibility) -> Text {
  distance: Text = if visibility.mile_sixteenths is some(sixteenths) {
    describe_miles(sixteenths)
  } else if visibility.meters >= 1000 and visibility.meters % 1000 == 0 {
    "{visibility.meters / 1000} km"
  } else {
    "{Int(visibility.meters).with_commas()} m"
  }

  match visibility.bound {
    :about => "visibility {distance}"
    :more_than => "visibility over {distance}"
    :less_than => "visibility under {distance}"
  }
}

fn describe_miles(sixteenths: u16) -> Text {
  (whole, part) = (Int(sixteenths / 16), Int(sixteenths % 16))
  if part == 0 { return whole.with_noun("mile", "miles") }

  common = part.gcd(16)
  fraction = "{part / common}/{16 / common}"
  if whole == 0 { "{fraction} mile" } else { "{whole} {fraction} miles" }
}

fn describe_weather(weather: Weather) -> Text {
  place = if weather.is_nearby { " nearby" } else { "" }
  if weather
      == Weather { ..weather, intensity: :heavy, descriptor: none, phenomena: [:funnel_cloud] } {
    return "tornado or waterspout{place}"
  }

  strength = match weather.intensity {
    :light => "light "
    :moderate => ""
    :heavy => "heavy "
  }

  what = weather.phenomena.map(phenomenon => phenomenon.words).join(" and ")
  descriptor = weather.descriptor else return "{strength}{what}{place}"
  match descriptor {
    :thunderstorm if what.is_empty() => "{strength}thunderstorm{place}"
    // The sign is the strength of what falls, and not of the storm.
    :thunderstorm => "thunderstorm with {strength}{what}{place}"
    :showers if what.is_empty() => "{strength}showers{place}"
    :showers => "{strength}showers of {what}{place}"
    :patches => "patches of {strength}{what}{place}"
    :shallow | :partial | :drifting | :blowing | :freezing =>
      "{strength}{descriptor.name} {what}{place}"
  }
}

fn describe_sky(sky: Sky) -> Text {
  match sky {
    :clear => "clear sky"
    :no_significant_cloud => "no significant cloud"
    :layers(layers) => layers.map(describe_layer).join(", ")
  }
}

fn describe_layer(layer: Layer) -> Text {
  clouds = match layer.cloud_type {
    :ordinary => "clouds"
    :towering_cumulus => "towering cumulus clouds"
    :cumulonimbus => "thunderclouds"
  }

  with_clouds: Text = if layer.cloud_type is :ordinary { "" } else { " with {clouds}" }
  cover: Text = match layer.cover {
    :few => "a few {clouds}"
    :scattered => "scattered {clouds}"
    :broken => "broken {clouds}"
    :overcast => "overcast{with_clouds}"
    :obscured => "sky obscured{with_clouds}"
  }

  feet = layer.feet else return cover
  "{cover} {if layer.cover is :obscured { "above" } else { "at" }} {Int(feet).with_commas()} feet"
}
