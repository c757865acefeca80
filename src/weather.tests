expect Weather.parse("BR") == Weather { phenomena: [:mist] }
expect Weather.parse("TS") == Weather { descriptor: :thunderstorm }
expect Weather.parse("VCSH") == Weather { is_nearby: true, descriptor: :showers }
expect Weather.parse("FZFG") == Weather { descriptor: :freezing, phenomena: [:fog] }

expect Weather.parse("-SHRASN")
  == Weather { intensity: :light, descriptor: :showers, phenomena: [:rain, :snow] }

expect Weather.parse("+TSRAGR")
  == Weather { intensity: :heavy, descriptor: :thunderstorm, phenomena: [:rain, :hail] }

// The codes are written out again here, since a test that reads the tables would share their slips.
const descriptor_codes = "MI BC PR DR BL SH TS FZ"
const phenomenon_codes = "DZ RA SN SG IC PL GR GS UP BR FG FU VA DU SA HZ PY PO SQ FC SS DS"

test "each code has its standard meaning" {
  expect descriptor_codes.words().filter_map(code => Weather.parse("{code}FG")?.descriptor)
    == [:shallow, :patches, :partial, :drifting, :blowing, :showers, :thunderstorm, :freezing]

  expect phenomenon_codes.words().filter_map(code => Weather.parse(code)?.phenomena.first()) == [
    :drizzle,
    :rain,
    :snow,
    :snow_grains,
    :ice_crystals,
    :ice_pellets,
    :hail,
    :small_hail,
    :unknown_precipitation,
    :mist,
    :fog,
    :smoke,
    :volcanic_ash,
    :dust,
    :sand,
    :haze,
    :spray,
    :dust_whirls,
    :squalls,
    :funnel_cloud,
    :sandstorm,
    :duststorm,
  ]
}

test "no other pair of letters is weather" {
  for first in 'A'..='Z' {
    for second in 'A'..='Z' {
      code = "{first}{second}"
      is_phenomenon = phenomenon_codes.words().has(code)
      is_descriptor = descriptor_codes.words().has(code)
      expect (Weather.parse(code) is not none) == (is_phenomenon or code is "SH" | "TS")
      expect (Weather.parse("{code}FG") is not none)
        == (is_descriptor or code == "VC" or (is_phenomenon and code != "FG"))
    }
  }
}

test "no two kinds of weather share a code" {
  descriptor = each(Descriptor.all)
  phenomenon = each(Phenomenon.all)
  expect Weather.parse(phenomenon.code) == Weather { phenomena: [phenomenon] }
  expect Weather.parse("{descriptor.code}{phenomenon.code}")
    == Weather { descriptor, phenomena: [phenomenon] }
}

test "a group is read whole or not at all" {
  expect Weather.parse(each("", "-", "VC", "FZ", "R", "RAS", "RAXX", "RASH", "RARA", "+-RA"))
    is none
}
