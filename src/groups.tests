fn groups_of(text: Str) -> List<Text> {
  split(text).map(span => text.bytes[span.start..span.end].utf8_lossy())
}

expect groups_of(each("", " \r\n")).is_empty()
expect groups_of("\u{1}TAF\r\r\n  KJFK\t9999=X =\u{3}") == ["TAF", "KJFK", "9999", "=", "X", "="]

test "every control character is a space" {
  for byte in 0..=255 {
    expect split(['A', u8(byte), 'B']).size == match byte {
      0..=32 | 127 => 2
      61 => 3
      else => 1
    }
  }
}

test "the groups hold every byte that isn't blank, in order" (bulletin: List<u8>) {
  joined = split(bulletin).flat_map(span => copy bulletin[span.start..span.end])
  expect joined == bulletin.filter(byte => byte > 32 and byte != 127)
}

test "a group is reported unless it was accepted" {
  var verdicts = Verdicts.new(4)
  verdicts.accept(0, 2)
  verdicts.reject(3, 4, :remark)
  expect verdicts.unread(split("a bb  ccc dddd")) == [
    Unread { offset: 6, size: 3, reason: :unknown },
    Unread { offset: 10, size: 4, reason: :remark },
  ]
}
