expect Visibility.parse("0800") == Visibility { meters: 800 }
expect Visibility.parse("9999") == Visibility { meters: 10_000, bound: :more_than }
expect Visibility.parse("0000") == Visibility { meters: 50, bound: :less_than }

test "miles are kept exactly, and converted to meters" {
  expect Visibility.parse("3SM") == Visibility { meters: 4828, mile_sixteenths: 48 }
  expect Visibility.parse("3/4SM") == Visibility { meters: 1207, mile_sixteenths: 12 }
  expect Visibility.parse("1/16SM") == Visibility { meters: 101, mile_sixteenths: 1 }
  expect Visibility.parse("P6SM")
    == Visibility { meters: 9656, bound: :more_than, mile_sixteenths: 96 }
  expect Visibility.parse("M1/4SM")
    == Visibility { meters: 402, bound: :less_than, mile_sixteenths: 4 }
  expect Visibility.parse_pair("1", "1/2SM") == Visibility { meters: 2414, mile_sixteenths: 24 }
}

test "a garbled visibility is refused" {
  expect Visibility.parse(each("800", "08000", "+800", "SM", "PSM", "100SM", "1/2")) is none
  expect Visibility.parse(each("11/2SM", "1/0SM", "1/3SM", "0/2SM", "/2SM", "1/SM")) is none
  expect Visibility.parse_pair("1", each("2SM", "M1/4SM", "1/2")) is none
  expect Visibility.parse_pair(each("X", "0800"), "1/2SM") is none
}

test "every distance in meters is read" {
  for meters in 1..9999 {
    expect Visibility.parse(meters.zero_pad(4)) == Visibility { meters: u32(meters) }
  }
}

fn miles(sixteenths: Int) -> Visibility {
  meters = (F64(sixteenths) / 16.0 * 1609.344).round().to_int() else panic("it's finite")
  Visibility { meters: u32(meters), mile_sixteenths: u16(sixteenths) }
}

test "every distance in miles is read, if its fraction is a proper one of a usual kind" {
  for whole in 0..=99 { expect Visibility.parse("{whole}SM") == miles(whole * 16) }
  for below in 0..=20 {
    for above in 0..=20 {
      fraction = "{above}/{below}SM"
      if [2, 4, 8, 16].has(below) and 0 < above < below {
        expect Visibility.parse(fraction) == miles(above * 16 / below)
        expect Visibility.parse_pair("2", fraction) == miles(32 + above * 16 / below)
      } else {
        expect Visibility.parse(fraction) is none and Visibility.parse_pair("2", fraction) is none
      }
    }
  }
}
