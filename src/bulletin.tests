import ../tests/listings { all_for, list_groups }

const arrival = Date { year: 2027, month: 1, day: 7 }
const plain = "TAF KJFK 071730Z 0718/0824 27010KT P6SM SKC BECMG 0800/0802 BKN030"

fn unread_of(text: [u8]) -> Text { list_groups(text, Bulletin.read(text, arrival).unread) }

test "case, line breaks and the closing = make no difference" {
  text =
    each(plain.lower_ascii(), plain.replace(" ", "\r\r\n  "), "{plain}=", "\u{1}{plain} =\u{3}")
  expect Bulletin.read(text, arrival) == Bulletin.read(plain, arrival)
  expect unread_of(text) == ""
}

test "remarks aren't read as weather" {
  remarks = each(
    "RMK FG 0200",
    "AMD NOT SKED AFT 0200",
    "LAST NO AMDS AFT 0720 NEXT 0804",
    "COR 1745",
    "METWATCH 0200",
  )
  expect Bulletin.read("{plain} {remarks}=", arrival).sections
    == Bulletin.read(plain, arrival).sections
  expect unread_of("{plain} {remarks}=") == all_for("remark", remarks)
}

test "nor are those whose RMK is garbled" {
  remarks = each("RNK FM080600 MOD TURB BLW 5000FT", "RMKS FG IN VALLEYS")
  expect Bulletin.read("{plain} {remarks}=", arrival).sections
    == Bulletin.read(plain, arrival).sections
}

test "another airport's forecast isn't mixed in" {
  other = "{each("", "TAF ")}KLGA 071730Z 0718/0824 9999 TEMPO 0720/0722 TSRA"
  text = "{plain}{each("=", " ")}\n{other}"
  expect Bulletin.read(text, arrival).sections == Bulletin.read(plain, arrival).sections
  expect unread_of(text) == all_for("after_end", other)
}

test "nor is one whose header has no TAF and no Z" {
  other = "KLGA {each("071730 ", "")}0718/0824 18005KT 9999 FM072000 00000KT 0100 FG"
  expect Bulletin.read("{plain} {other}", arrival).sections
    == Bulletin.read(plain, arrival).sections
}

test "positions count bytes, whether or not they're text" {
  text = concat([plain, " é ", [0xff, 0xfe], " QNH2992INS"])
  expect Bulletin.read(text, arrival).unread == [
    Unread { offset: 67, size: 2, reason: :unknown },
    Unread { offset: 70, size: 2, reason: :unknown },
    Unread { offset: 73, size: 10, reason: :unknown },
  ]
}
