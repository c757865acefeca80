// Expects the bulletin that these pieces make to be cut back into them.
fn expect_cut(pieces: [Str]) {
  text = pieces.join("")
  found = cut(text).map(stretch => text.bytes[stretch.start..stretch.end].utf8_lossy())
  expect found.join("|") == pieces.join("|")
}

const heathrow = "TAF EGLL 071700Z 0718/0722 24010KT 9999 SCT030 "

test "a bulletin with no forecast is one stretch" {
  text = each("", " \r\n", "=", "FTUK31 EGGY 071700 NIL= NNNN", "AMD COR")
  expect cut(text) == [Stretch { start: 0, end: text.size }]
}

test "the first stretch includes any heading" {
  heading = each(
    "\u{1}\r\n",
    "FTUK31 EGGY 071700",
    "FTUK31 EGGY 071700Z",
    "ZCZC 0123 FCUK31 EGRR 071700 COR",
    "FTUS43 KLOT 071720 AAA TAFORD TAF AMD",
  )
  first = "{heading} {each("TAF ", "")}EGLL 071700Z 0718/0722 CAVOK= "
  expect_cut([first, heathrow])
}

test "a later stretch starts at its labels, or else at its code" {
  first = heathrow + each("", "=", "=\r\n", "RMK ALL IS WELL ")
  labels = each("", "TAF ", "TAF AMD ", "COR ", "AMD TAF ", "TAF TAF RTD ")
  second = "{labels}EGKK {each("071700Z ", "071700 ", "AMD ", "")}0718/0720 20005KT="
  expect_cut([first, second])
  expect_cut([first.lower_ascii(), second.lower_ascii()])
}

test "a TAF after its code starts no second stretch" {
  header = each("KBLV TAF", "KBLV TAF AMD 071700Z", "KBLV 071700Z TAF", "TAF KBLV TAF")
  forecast = "{header} {each("0718/0722 24010KT", "0718/0722 CNL", "NIL")}= "
  expect_cut([forecast, forecast, heathrow])
  expect_cut([heathrow, "{header} 0718/0722 24010KT"])
}

test "a code and NIL start a stretch only straight after an end mark" {
  expect_cut(["{heathrow}= ", "EGSS NIL=", "EGLC NIL"])
  expect_cut([heathrow + each("RMK TURB NIL=", "EGSS NIL=", "= RMK TURB NIL=", "= NIL=")])
}

test "a broken forecast has a stretch of its own, wherever it is" {
  broken = each("TAF EGLC ", "TAF EGLC 071700Z ", "EGLC 071700Z ", "TAF E?LC 071700Z ", "TAF= ")
  sound = each(heathrow, "AMD EGLL 071700Z 0718/0722 CAVOK ", "EGLL 0718/0722 24010KT ")
  expect_cut([broken, sound, broken, sound, broken])
}

test "a first forecast that isn't known by its start isn't taken for a heading" {
  first = each("", "FTUK31 EGGY 071700 ") + each(
    "EGLC NIL= ",
    "EGLC NIL ",
    "EGLC 0718/0722 CAVOK ",
    "EGLC 0718/O722 CNL ",
    "EGLC 0718/O722 20005KT ",
    "EGLC 0718/O722 BKN010 ",
    "???= ",
  )
  expect_cut([first, each(heathrow, "EGLL 071700Z 0718/0722 CAVOK")])
}

test "a later heading stays in the stretch before it, and its office starts none" {
  first = "{heathrow}= NNNN FTUK32 EGGY 071700 "
  expect_cut([first, each(heathrow, "TAF NIL=", "TAF 0718/0722 24010KT=")])
}

test "a section, a remark or an early end mark starts no stretch" {
  rest = each(
    "SHRA 0719/0721 18030KT",
    "TMPO 0719/0721 18030KT",
    "AMD NOT SKED 0800/0803=",
    "= FM072000 00000KT 0200 FG=",
  )
  expect_cut([heathrow + rest])
}

// Generated bytes never meet the condition of the claim on `cut`, so this shows that real ones do.
test "a bulletin must be cut where a forecast follows a NIL" {
  text = "EGLC NIL= " + each(
    heathrow,
    "EGSS NIL=",
    "AMD EGKK 071700Z 0718/0720 CAVOK",
    "VAPO 0718/0720 CAVOK",
    "COR EG?S 071700Z NIL",
  )
  for offset in 0..text.size {
    claim must_cut_at(text, offset) == (offset == 10)
  }
}
