expect Weather.parse("BR") == Weather { phenomena: [:mist] }
expect Weather.parse("TS") == Weather { descriptor: :thunderstorm }
expect Weather.parse("VCSH") == Weather { is_nearby: true, descriptor: :showers }
expect Weather.parse("FZFG") == Weather { descriptor: :freezing, phenomena: [:fog] }

expect Weather.parse("-SHRASN")
  == Weather { intensity: :light, descriptor: :showers, phenomena: [:rain, :snow] }

expect Weather.parse("+TSRAGR")
  == Weather { intensity: :heavy, descriptor: :thunderstorm, phenomena: [:rain, :hail] }

test "no two kinds of weather share a code" {
  descriptor = each(Descriptor.all)
  phenomenon = each(Phenomenon.all)
  expect Weather.parse(phenomenon.code) == Weather { phenomena: [phenomenon] }
  expect Weather.parse("{descriptor.code}{phenomenon.code}")
    == Weather { descriptor, phenomena: [phenomenon] }
}

test "a group is read whole or not at all" {
  expect Weather.parse(each("", "-", "VC", "FZ", "R", "RAS", "RAXX", "RASH", "RARA", "+-RA"))
    is none
}
