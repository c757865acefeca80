fn group(text: Str) -> Elements {
  Elements.parse(text) else panic("the test gives a real group")
}

// What a section with these groups names.
pub fn elements_of(groups: Str) -> Elements {
  var elements = Elements {}
  for word in groups.words() { expect elements.add(group(word)) }
  elements
}

test "a section's groups add up" {
  expect elements_of("27010KT 4000 -RA BR SCT008 OVC020") == Elements {
    wind: Wind { degrees: 270, knots: 10 },
    visibility: Visibility { meters: 4000 },
    weather: [Weather { intensity: :light, phenomena: [:rain] }, Weather { phenomena: [:mist] }],
    sky: :layers([Layer { cover: :scattered, feet: 800 }, Layer { cover: :overcast, feet: 2000 }]),
  }
}

expect group("CAVOK") == elements_of("9999 NSW NSC")
expect group(each("SKC", "CLR")) == Elements { sky: :clear }
expect Elements.parse(each("TX15/0714Z", "QNH2992INS", "520004", "180V240")) is none

test "a group that contradicts its section is refused, and changes nothing" {
  (earlier, later) = each(
    ("27010KT", "VRB02KT"),
    ("4000", "2SM"),
    ("RA", "NSW"),
    ("NSW", "RA"),
    ("SKC", "FEW010"),
    ("FEW010", "NSC"),
    ("BKN010", "CAVOK"),
    ("CAVOK", "FG"),
  )
  var elements = elements_of(earlier)
  expect not elements.add(group(later))
  expect elements == elements_of(earlier)
}

test "a section holds eight weather groups and eight layers" {
  var elements = elements_of("RA FEW010 ".repeat(8))
  expect not elements.add(group(each("SN", "OVC100")))
}

test "a change replaces whole elements, and only those that it names" {
  before = elements_of("27010G20KT 4000 -RA BR SCT008 OVC020").alone()
  expect before.changed_by(elements_of("VRB02KT"))
    == elements_of("VRB02KT 4000 -RA BR SCT008 OVC020").alone()
  expect before.changed_by(elements_of("SN BKN005"))
    == elements_of("27010G20KT 4000 SN BKN005").alone()
  expect before.changed_by(elements_of("9999 NSW"))
    == elements_of("27010G20KT 9999 SCT008 OVC020").alone()
  expect before.changed_by(elements_of("CAVOK")) == elements_of("27010G20KT 9999 NSC").alone()
}
