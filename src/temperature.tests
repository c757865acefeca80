// 18:00 on 31 January 2027 to the end of 1 February.
const valid = Period { start: 1_801_418_400, end: 1_801_526_400 }

fn hours_in(group: Str) -> Int? {
  Temperature.parse(group, valid).map(found => (found.at - valid.start) / 3600)
}

test "every high and low keeps its sign and value" {
  (code, extreme) = each(("TX", Extreme.high), ("TN", Extreme.low))
  for celsius in -99..=99 {
    group = "{code}{if celsius < 0 { "M" } else { "" }}{celsius.abs().zero_pad(2)}/3118Z"
    expect Temperature.parse(group, valid)
      == Temperature { extreme, celsius: i8(celsius), at: valid.start }
  }
}

expect Temperature.parse("TXM00/3118Z", valid)?.celsius == 0

test "the day is dated as a section's is, and hour 24 ends it" {
  expect hours_in("TX12/0114Z") == 20
  expect hours_in(each("TX12/3124Z", "TX12/0100Z")) == 6
  expect hours_in("TX12/1818Z") == -13 * 24
  expect hours_in("TX12/1418Z") == 14 * 24
  expect hours_in(each("TX12/1518Z", "TX12/1718Z", "TX12/0018Z", "TX12/3218Z")) is none
}

test "a garbled temperature is refused" {
  expect hours_in(each("", "T", "TX", "TNM", "T12/0114Z", "TM12/0114Z", "XTX12/0114Z")) is none
  expect hours_in("TX{each("", "1", "M1", "123", "-1", "+1", "-12", "MM12", "1O")}/0114Z") is none
  expect hours_in("TX12{each("/0114", "0114Z", "-0114Z", "/0114X", "/0114ZZ")}") is none
  expect hours_in("TX12/{each("14", "114", "011400", "0125", "O114")}Z") is none
}
