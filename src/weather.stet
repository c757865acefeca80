// Reads a weather group, such as -SHRASN.

pub type Intensity = light | moderate | heavy

pub table Descriptor | code: Str {
  shallow            | "MI"
  patches            | "BC"
  partial            | "PR"
  drifting           | "DR"
  blowing            | "BL"
  showers            | "SH"
  thunderstorm       | "TS"
  freezing           | "FZ"
}

pub table Phenomenon    | code: Str | words: Str {
  drizzle               | "DZ"      | "drizzle"
  rain                  | "RA"      | "rain"
  snow                  | "SN"      | "snow"
  snow_grains           | "SG"      | "snow grains"
  ice_crystals          | "IC"      | "ice crystals"
  ice_pellets           | "PL"      | "ice pellets"
  hail                  | "GR"      | "hail"
  small_hail            | "GS"      | "small hail"
  unknown_precipitation | "UP"      | "precipitation"
  mist                  | "BR"      | "mist"
  fog                   | "FG"      | "fog"
  smoke                 | "FU"      | "smoke"
  volcanic_ash          | "VA"      | "volcanic ash"
  dust                  | "DU"      | "dust"
  sand                  | "SA"      | "sand"
  haze                  | "HZ"      | "haze"
  spray                 | "PY"      | "spray"
  dust_whirls           | "PO"      | "dust whirls"
  squalls               | "SQ"      | "squalls"
  funnel_cloud          | "FC"      | "funnel cloud"
  sandstorm             | "SS"      | "sandstorm"
  duststorm             | "DS"      | "dust storm"
}

pub data Weather {
  // Moderate if the group has no sign. A heavy funnel cloud is a tornado or a waterspout.
  intensity: Intensity = :moderate,
  // It's in the vicinity, and not at the airport itself.
  is_nearby: Bool = false,
  descriptor: Descriptor? = none,
  // Empty only for showers or a thunderstorm.
  phenomena: List<Phenomenon> = [],
}

pub fn Weather.parse(group: [u8]) -> Weather? {
  (intensity, unsigned) = split_intensity(group)
  is_nearby = unsigned.starts_with("VC")
  codes = unsigned.strip_prefix("VC") else unsigned

  var weather = Weather { intensity, is_nearby }
  for index, code in codes.chunks(2) {
    if index == 0 and Descriptor.all.first_where(known => known.code.bytes == code) is some(found) {
      weather.descriptor = found
      continue
    }

    phenomenon = try Phenomenon.all.first_where(known => known.code.bytes == code)
    if weather.phenomena.has(phenomenon) { return none }
    weather.phenomena.push(phenomenon)
  }

  can_stand_alone = weather.descriptor is some(:showers | :thunderstorm)
  if weather.phenomena.is_empty() and not can_stand_alone { none } else { weather }
}

fn split_intensity(group: [u8]) -> (Intensity, [u8]) {
  if group.strip_prefix("-") is some(rest) { return (:light, rest) }
  if group.strip_prefix("+") is some(rest) { return (:heavy, rest) }
  (:moderate, group)
}
