expect Wind.parse("27015KT") == Wind { degrees: 270, knots: 15 }
expect Wind.parse("36015G25KT") == Wind { degrees: 360, knots: 15, gust_knots: 25 }
expect Wind.parse("090105G130KT") == Wind { degrees: 90, knots: 105, gust_knots: 130 }
expect Wind.parse("VRB03KT") == Wind { degrees: none, knots: 3 }
expect Wind.parse("00000KT") == Wind { degrees: none, knots: 0 }

test "other units are rounded to knots" {
  expect Wind.parse("18005G12MPS") == Wind { degrees: 180, knots: 10, gust_knots: 23 }
  expect Wind.parse("18020KMH") == Wind { degrees: 180, knots: 11 }
}

test "a speed may be off the scale" {
  expect Wind.parse("140P99KT") == Wind { degrees: 140, knots: 99, is_off_scale: true }
  expect Wind.parse("14035GP49MPS")
    == Wind { degrees: 140, knots: 68, gust_knots: 95, is_off_scale: true }
}

test "a garbled wind is refused" {
  expect Wind.parse(each("37010KT", "2705KT", "27010", "KT", "27010GKT", "27020G10KT")) is none
  expect Wind.parse(each("2701000KT", "27O10KT", "270+5KT", "/////KT", "WS020/27040KT")) is none
}

test "every direction and speed is read, and is rounded to the nearest knot" {
  for degrees in 0..=999 {
    expect Wind.parse("{degrees.zero_pad(3)}01KT")?.degrees
      == if degrees <= 360 { u16(degrees) } else { none }
  }

  (unit, knots_each) = each(("KT", 1.0), ("MPS", 3.6 / 1.852), ("KMH", 1.0 / 1.852))
  for speed in 0..=999 {
    digits = speed.zero_pad(2)
    wind = Wind.parse("270{digits}G{digits}{unit}") else panic("it's a real wind")
    expect F64(wind.knots) == (F64(speed) * knots_each).round()
    expect wind.gust_knots == wind.knots
  }
}
