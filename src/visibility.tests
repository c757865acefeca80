expect Visibility.parse("0800") == Visibility { meters: 800 }
expect Visibility.parse("9999") == Visibility { meters: 10_000, bound: :more_than }
expect Visibility.parse("0000") == Visibility { meters: 50, bound: :less_than }

test "miles are kept exactly, and converted to meters" {
  expect Visibility.parse("3SM") == Visibility { meters: 4828, mile_sixteenths: 48 }
  expect Visibility.parse("3/4SM") == Visibility { meters: 1207, mile_sixteenths: 12 }
  expect Visibility.parse("1/16SM") == Visibility { meters: 101, mile_sixteenths: 1 }
  expect Visibility.parse("P6SM")
    == Visibility { meters: 9656, bound: :more_than, mile_sixteenths: 96 }
  expect Visibility.parse("M1/4SM")
    == Visibility { meters: 402, bound: :less_than, mile_sixteenths: 4 }
  expect Visibility.parse_pair("1", "1/2SM") == Visibility { meters: 2414, mile_sixteenths: 24 }
}

test "a garbled visibility is refused" {
  expect Visibility.parse(each("800", "08000", "+800", "SM", "PSM", "100SM", "1/2")) is none
  expect Visibility.parse(each("11/2SM", "1/0SM", "1/3SM", "0/2SM", "/2SM", "1/SM")) is none
  expect Visibility.parse_pair("1", each("2SM", "M1/4SM", "1/2")) is none
  expect Visibility.parse_pair(each("X", "0800"), "1/2SM") is none
}
