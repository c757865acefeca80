import ./groups { split }
import ../tests/listings { all_for, list_groups }

// 18:00 on 31 January 2027 to the end of 1 February.
const valid = Period { start: 1_801_418_400, end: 1_801_526_400 }

fn read_body(body: Str) -> (List<Section>, Text) {
  spans = split(body)
  var verdicts = Verdicts.new(spans.size)
  words = spans.map(span => body.bytes[span.start..span.end])
  sections = read_sections(words, 0, valid, edit verdicts)
  (sections, list_groups(body, verdicts.unread(spans)))
}

fn sections_of(body: Str) -> List<Section> { read_body(body).0 }
fn unread_of(body: Str) -> Text { read_body(body).1 }

// Gives each section's kind, and its period in minutes from the start of the forecast.
fn outline(body: Str) -> List<(Kind, Int, Int, u8?)> {
  sections_of(body).map(section => {
    (start, end) = (section.period.start - valid.start, section.period.end - valid.start)
    (section.kind, start / 60, end / 60, section.percent)
  })
}

test "each marker opens a section" {
  body = "9999 FM312130 8000 BECMG 3123/0101 7000 TEMPO 0100/0102 RA INTER 0101/0102 SN"
    + " PROB30 0102/0103 FG PROB40 TEMPO 0122/0124 TS"
  expect unread_of(body) == ""
  expect outline(body) == [
    (:initial, 0, 1800, none),
    (:from, 210, 1800, none),
    (:becoming, 300, 420, none),
    (:temporary, 360, 480, none),
    (:temporary, 420, 480, none),
    (:chance, 480, 540, 30),
    (:temporary, 1680, 1800, 40),
  ]
}

expect outline("PROB30 INTER 0100/0102 TS")[1] == (:temporary, 360, 480, 30)

test "a visibility may take two groups" {
  expect sections_of("1 1/2SM")[0].elements.visibility?.meters == 2414
  expect unread_of("1 1/2SM BR") == ""
  expect unread_of("1 BR 2") == "1:unknown 2:unknown"
}

test "an unknown group is reported, and the rest of its section is read" {
  expect sections_of("27010KT XY7 4000 2000 RA") == sections_of("27010KT 4000 RA")
  expect unread_of("27010KT XY7 4000 2000 RA") == "XY7:unknown 2000:conflicting"
}

test "an unknown word takes just one number with it" {
  expect sections_of("27010KT XYZ 4000 2000 RA") == sections_of("27010KT 2000 RA")
  expect unread_of("27010KT XYZ 4000 2000 RA") == "XYZ:unknown 4000:unknown"
}

test "a word that's known, but conflicts, takes none" {
  expect unread_of("RA NSW 4000") == "NSW:conflicting"
}

test "a section with a bad marker is left out whole, and the next is read" {
  marker = each(
    "TEMPO",
    "TEMPO 01X0/0102",
    "TEMPO 0104/0102",
    "TEMPO0100/0102",
    "INTER",
    "INTER0100/0102",
    "INTER 01X0/0102",
    "BECMG",
    "BECMG0100/0102",
    "0100/0102",
    "TEMPO 3112/3118",
    "BECMG 0200/0202",
    "FM0100",
    "FM 010000",
    "FN010000",
    "M010000",
    "F 010000",
    "F?M010000",
    "SCT020FM010000",
    "TE PO 0100/0102",
    "TEM PO 0100/0102",
    "FM010060",
    "FM311759",
    "FM020000",
    "PROB3X 0100/0102",
    "PROB3 0100/0102",
    "PROB030 TEMPO 0100/0102",
    "PROB300100/0102",
    "PROB30",
    "PROB30 BECMG 0100/0102",
    "PROB30 FM010000",
    "WND",
  )
  body = "9999 {marker} TSRA BKN010CB BECMG 0106/0108 BR"
  expect sections_of(body) == sections_of("9999 BECMG 0106/0108 BR")
  expect unread_of(body) == all_for("bad_section", "{marker} TSRA BKN010CB")
}

test "a garbled keyword doesn't make a passing storm last" {
  expect sections_of("9999 TMPO 0100/0102 TSRA") == sections_of("9999")
  expect unread_of("9999 TMPO 0100/0102 TSRA")
    == "TMPO:bad_section 0100/0102:bad_section TSRA:bad_section"
}

test "nor does a garbled keyword with a garbled period" {
  marker = each("TEMP0 0100-0102", "TEMP0100/0102")
  expect sections_of("9999 SCT030 {marker} +TSRA BKN010CB") == sections_of("9999 SCT030")
}

test "a from section whose marker is past knowing doesn't join the section before" {
  body = "9999 BECMG 3121/3122 BKN020"
  expect sections_of("{body} {each("010100", "FN01010")} 18030KT 0400 FG") == sections_of(body)
}

test "other groups that end in six digits aren't taken for markers" {
  group = each("520004", "R24/290050", "R4/290050")
  expect unread_of("9999 {group} BKN010") == "{group}:unknown"
}

test "a second wind shows that a marker was lost" {
  expect sections_of("27010KT FEW020 18020KT OVC005") == sections_of("27010KT FEW020")
  expect unread_of("27010KT FEW020 18020KT OVC005") == "18020KT:bad_section OVC005:bad_section"
}

test "a wind that's only out of place, or only after an unknown group, is read" {
  expect sections_of(each("TSRA 27010KT FEW020", "XYZ 27010KT TSRA FEW020"))
    == sections_of("27010KT TSRA FEW020")
}
