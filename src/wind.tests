expect Wind.parse("27015KT") == Wind { degrees: 270, knots: 15 }
expect Wind.parse("36015G25KT") == Wind { degrees: 360, knots: 15, gust_knots: 25 }
expect Wind.parse("090105G130KT") == Wind { degrees: 90, knots: 105, gust_knots: 130 }
expect Wind.parse("VRB03KT") == Wind { degrees: none, knots: 3 }
expect Wind.parse("00000KT") == Wind { degrees: none, knots: 0 }

test "other units are rounded to knots" {
  expect Wind.parse("18005G12MPS") == Wind { degrees: 180, knots: 10, gust_knots: 23 }
  expect Wind.parse("18020KMH") == Wind { degrees: 180, knots: 11 }
}

test "a speed may be off the scale" {
  expect Wind.parse("140P99KT") == Wind { degrees: 140, knots: 99, is_off_scale: true }
  expect Wind.parse("14035GP49MPS")
    == Wind { degrees: 140, knots: 68, gust_knots: 95, is_off_scale: true }
}

test "a garbled wind is refused" {
  expect Wind.parse(each("37010KT", "2705KT", "27010", "KT", "27010GKT", "27020G10KT")) is none
  expect Wind.parse(each("2701000KT", "27O10KT", "270+5KT", "/////KT", "WS020/27040KT")) is none
}
