// Damages a bulletin a byte or two at a time, and checks what then prevails and what's reported.

import ../taf { Arrival, Forecast, decode }
import ../src/conditions { Conditions, Elements }
import ../src/sections { Kind }
import ./slips { Slip, garblings, slips_between }

data Part { kind: Kind, marker: Str, groups: Str }

const arrival = Arrival { year: 2027, month: 1, day: 31 }

// No group is one slip away from another, so a value shows which group it came from. Few sections
// have a wind, since a second wind would give a lost marker away.
const parts: [Part; 9] = [
  Part { kind: :initial, marker: "TAF EGLL 312000Z 3121/0109", groups: "24011KT 9999 FEW011" },
  Part { kind: :temporary, marker: "TEMPO 3121/3123", groups: "2200 +TSRA BKN022CB" },
  Part { kind: :from, marker: "FM312330", groups: "13033KT 3300 OVC033" },
  Part { kind: :temporary, marker: "INTER 0100/0102", groups: "4400 -SHSN" },
  Part { kind: :becoming, marker: "BECMG 0101/0103", groups: "HZ SCT055" },
  Part { kind: :from, marker: "FM010400", groups: "VRB06KT 6600" },
  Part { kind: :chance, marker: "PROB30 0104/0106", groups: "0770 FZFG" },
  Part { kind: :becoming, marker: "BECMG 0105/0107", groups: "BLDU" },
  Part { kind: :temporary, marker: "PROB40 TEMPO 0107/0109", groups: "09099KT VV009" },
]

fn written(some_parts: [Part]) -> Text {
  some_parts.map(part => "{part.marker} {part.groups} ").join("")
}

const sound = written(parts)

fn start_of(index: Int) -> Int { written(parts[..index]).size }

// The slips that harm only this part. An = would end the forecast, and the space after the part
// belongs to the next marker too.
fn slips_inside(index: Int) -> List<Slip> {
  slips_between(start_of(index), start_of(index + 1) - 1).filter(slip => not slip.bytes.has('='))
}

fn Slip.applied(self) -> List<u8> { @applied_to(sound) }

// Where a byte of the sound bulletin is in the damaged one.
fn Slip.moved(self, at: Int) -> Int {
  if at < @start { at } else { at + @bytes.size - (@end - @start) }
}

fn holds(elements: Elements, group: Str) -> Bool {
  named = Elements.parse(group) else panic("the parts have real groups")
  if named.wind is not none { return elements.wind == named.wind }
  if named.weather is some([weather]) { return (elements.weather else []).has(weather) }
  if named.sky is some(:layers([layer])) {
    return elements.sky is some(:layers(layers)) and layers.has(layer)
  }

  elements.visibility == named.visibility
}

fn is_reported(forecast: Forecast, at: Int) -> Bool {
  forecast.unread.any(group => group.offset <= at < group.offset + group.size)
}

fn prevailing(bulletin: [u8]) -> List<Conditions> {
  decode(bulletin, arrival).hours.map(hour => hour.prevailing)
}

expect decode(sound, arrival).unread.is_empty()

test "a group that a slip didn't touch is either in its own section or reported" {
  index = each(0..parts.size)
  for slip in slips_between(start_of(index), start_of(index + 1)) {
    forecast = decode(slip.applied(), arrival) catch _ {
      expect slip.start <= parts[0].marker.size
      continue
    }

    for part in parts {
      for group in part.groups.words() {
        at = (sound.find_bytes(" {group} ") else panic("the bulletin has every group")) + 1
        if at <= slip.end and slip.start <= at + group.size { continue }

        holders = forecast.sections.filter(section => holds(section.elements, group))
        expected: List<Kind> = if is_reported(forecast, slip.moved(at)) { [] } else { [part.kind] }
        expect (slip, holders.map(section => section.kind)) == (slip, expected)
      }
    }
  }
}

test "a slip in a temporary section leaves the prevailing conditions as they were" {
  expected = prevailing(sound)
  for slip in slips_inside(each(1, 3, 6, 8)) {
    expect (slip, prevailing(slip.applied())) == (slip, expected)
  }
}

test "a slip in a marker's keyword and another in its time put no group in another section" {
  index = each(1..parts.size)
  part = parts[index]
  before = "{parts[0].marker} {parts[index - 1].groups} "
  keyword_size = if part.kind is :from { 2 } else { part.marker.size - " 0100/0102".size }
  (keyword, time) = (part.marker.bytes[..keyword_size], part.marker.bytes[keyword_size..])
  damage = each("", " ", "?")
  for slip in slips_between(0, time.size).filter(slip => slip.bytes == damage.bytes) {
    for garbled in garblings(keyword) {
      marker = concat([garbled, slip.applied_to(time)])
      opening = decode(concat([before, marker, " ", part.groups]), arrival).sections[0]
      leaked = part.groups.words().filter(group => holds(opening.elements, group))
      expect (marker.utf8_lossy(), leaked.size) == (marker.utf8_lossy(), 0)
    }
  }
}

test "a slip in one section costs no group of another" {
  index = each(1..parts.size)
  for slip in slips_inside(index) {
    for group in decode(slip.applied(), arrival).unread {
      expect start_of(index) <= group.offset < slip.moved(start_of(index + 1))
    }
  }
}

test "a slip that costs a section gets a warning in the summary" {
  index = each(1..parts.size)
  for slip in slips_between(start_of(index), start_of(index + 1)) {
    forecast = decode(slip.applied(), arrival)
    has_warning = forecast.summary.contains("leaves out") or forecast.summary.contains("left out")
    is_silent = forecast.sections.size < parts.size and not has_warning

    // An = in place of the last marker's first byte leaves none that would have opened a section.
    hides_last = slip == Slip { start: start_of(8), end: start_of(8) + 1, bytes: ['='] }
    expect (slip, is_silent) == (slip, hides_last)
  }
}

test "a byte that no group can have is reported" {
  for slip in slips_between(0, sound.size).filter(slip => slip.bytes is ['?' | 0xff]) {
    forecast = decode(slip.applied(), arrival) catch _ { continue }
    expect is_reported(forecast, slip.start)
  }
}

test "no slip in RMK lets a remark into the forecast" {
  expected = decode(sound, arrival).sections
  for keyword in garblings("RMK") {
    expect decode(concat([sound, keyword, " FG 0200 IN VALLEYS"]), arrival).sections == expected

    // What may be a garbled RA mustn't end the forecast, so a marker after that one is read.
    if keyword is "RM" | "RM\u{0}" | "RK" | "RAK" | "RMA" { continue }
    expect decode(concat([sound, keyword, " FM010800 MOD TURB"]), arrival).sections == expected
  }
}

test "no slip in a group that's like RMK ends the forecast" {
  with_k = ["RK", "RAK"].map(group => copy group.bytes)
  for group in garblings(each("RA", "-RA", "BR", "SKC", "CAVOK", "3SM", "FM010000")) + with_k {
    forecast = decode(concat([parts[0].marker, " ", group, " FM010800 9999"]), arrival)
    expect forecast.hours[11].prevailing.visibility?.meters == 10_000
  }
}
