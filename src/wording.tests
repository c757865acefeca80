import ./conditions { elements_of }

fn words(groups: Str) -> Text { describe(elements_of(groups)) }

test "wind" {
  expect words("00000KT") == "calm"
  expect words("VRB01KT") == "variable wind at 1 knot"
  expect words("22015G25KT") == "wind from the southwest at 15 knots, gusting to 25"
  expect words("{each("340", "360", "020")}10KT") == "wind from the north at 10 knots"
  expect words("33010KT") == "wind from the northwest at 10 knots"
  expect words("030P99KT") == "wind from the northeast at over 99 knots"
  expect words("09070GP99KT") == "wind from the east at 70 knots, gusting to over 99"
}

test "visibility is in the bulletin's own unit" {
  expect words("0800") == "visibility 800 m"
  expect words("1500") == "visibility 1,500 m"
  expect words("4000") == "visibility 4 km"
  expect words("P6SM") == "visibility over 6 miles"
  expect words("1SM") == "visibility 1 mile"
  expect words("M1/4SM") == "visibility under 1/4 mile"
  expect describe_miles(22) == "1 3/8 miles"
}

test "weather" {
  expect words("-FZRA BR") == "light freezing rain, mist"
  expect words("+TSRAGR") == "thunderstorm with heavy rain and hail"
  expect words("-SHSN BLSN") == "light showers of snow, blowing snow"
  expect words("VCTS VCSH BCFG") == "thunderstorm nearby, showers nearby, patches of fog"
  expect words("+FC FC") == "tornado or waterspout, funnel cloud"
  expect words("NSW") == "no significant weather"
}

test "cloud" {
  expect words("FEW008 BKN025CB") == "a few clouds at 800 feet, broken thunderclouds at 2,500 feet"
  expect words("OVC010TCU") == "overcast with towering cumulus clouds at 1,000 feet"
  expect words("VV002") == "sky obscured above 200 feet"
  expect words("VV///") == "sky obscured"
  expect words("SKC") == "clear sky"
}

expect words("CAVOK") == "visibility over 10 km; no significant weather; no significant cloud"
expect words("") == "no details"

test "each point of the compass has the directions that are nearest to it" {
  (first, last, point) = each(
    (0, 22, "north"),
    (23, 67, "northeast"),
    (68, 112, "east"),
    (113, 157, "southeast"),
    (158, 202, "south"),
    (203, 247, "southwest"),
    (248, 292, "west"),
    (293, 337, "northwest"),
    (338, 360, "north"),
  )
  for degrees in first..=last {
    expect words("{degrees.zero_pad(3)}10KT") == "wind from the {point} at 10 knots"
  }
}

test "each kind of weather has its words" {
  expect words("DZ RA SN SG IC PL GR GS")
    == "drizzle, rain, snow, snow grains, ice crystals, ice pellets, hail, small hail"
  expect words("UP BR FG FU VA DU SA HZ")
    == "precipitation, mist, fog, smoke, volcanic ash, dust, sand, haze"
  expect words("PY PO SQ SS DS") == "spray, dust whirls, squalls, sandstorm, dust storm"
  expect words("MIFG PRFG DRSN") == "shallow fog, partial fog, drifting snow"
}

expect words("1000") == "visibility 1 km"
expect words("3/16SM") == "visibility 3/16 mile"
