// Divides the body of a forecast into its opening conditions and the sections that change them.

part sections_rules

import ./calendar {
  Period, Window, looks_like_period, looks_like_period_spec, spells_minute, spells_period,
}
import ./conditions { Elements }
import ./elements { are_read_from, are_unknowns_of, groups_in, read_elements }
import ./groups { Verdicts }
import ./markers {
  are_odds_and_keyword, is_marker, is_marker_spec, is_odds_spec, parse_percent, spells_odds,
  starts_split_odds, starts_split_odds_spec,
}

pub type Kind =
  // The conditions that the forecast opens with.
  | initial
  // FM: a lasting change of everything.
  | from
  // BECMG: a lasting change of the named elements, some time during the period.
  | becoming
  // TEMPO or INTER: spells that come and go during the period.
  | temporary
  // PROB30 or PROB40 by itself: something that may happen during the period.
  | chance

pub data Section {
  kind: Kind,
  // As it's written. That of an initial or from section runs to the end of the forecast.
  period: Period,
  // The number after PROB, if there is one.
  percent: u8? = none,
  elements: Elements = Elements {},
}

// Reads the groups from `start` to the end of `words`.
pub fn read_sections(
  words: [[u8]],
  start: Size,
  valid: Period,
  edit verdicts: Verdicts,
) -> List<Section> {
  require start <= words.size <= verdicts.size()
  proved require every at in start..words.size { verdicts.unknown()[at] }

  claim verdicts.differ_only_in(old verdicts, start, words.size)
  claim are_sections_of(
    result,
    words,
    start,
    valid,
    verdicts.reported()[..words.size],
    verdicts.unknown()[..words.size],
  )

  var end = next_marker(words, start)
  opening = read_elements(words[..end], start, edit verdicts)
  var sections: List<Section> = [Section { kind: :initial, period: valid, elements: opening }]
  spec var places: [Place] = [Place { marker: start, first: start, end }]
  while end < words.size {
    invariant start <= end <= words.size and verdicts.differ_only_in(old verdicts, start, end)
    invariant end == words.size or starts_marker(words, end)
    invariant not follows_odds(words, start, end)
    invariant end == start or not starts_split_odds_spec(words, end - 1)
    invariant every place in places { place.end <= end }
    invariant places.size <= end + 1
    invariant are_placed(sections, places, words, start, valid, verdicts.reported()[..words.size])
    invariant leave_out_only_reported(places, start, end, verdicts.reported()[..words.size])
    invariant have_unknowns(
      places,
      words,
      start,
      end,
      verdicts.reported()[..words.size],
      verdicts.unknown()[..words.size],
    )
    invariant miss_no_marker(places, words, start, end, valid)

    marker = end
    first_element = marker_end(words, marker)
    end = next_marker(words, first_element)

    // With no time to put them at, a section's groups are left out along with its marker.
    // Otherwise a passing storm would be read as part of the section before it.
    section = parse_marker(words[marker..first_element], valid) else {
      verdicts.reject(marker, end, :bad_section)
      continue
    }

    verdicts.accept(marker, first_element)
    elements = read_elements(words[..end], first_element, edit verdicts)
    prove groups_in(words[..end], first_element, end) == groups_in(words, first_element, end)
    sections.push(Section { ..section, elements })
    spec places += [Place { marker, first: first_element, end }]
  }

  sections
}

fn next_marker(words: [[u8]], start: Size) -> Size {
  require start <= words.size
  claim start <= result <= words.size
  claim every at in start..result { not starts_marker(words, at) }
  claim result == words.size or starts_marker(words, result)

  for at in start..words.size {
    if is_marker(words[at]) or starts_split_odds(words, at) { return at }
  }

  words.size
}

// A marker is a probability, a keyword and a period, in that order, though it seldom has all three.
fn marker_end(words: [[u8]], start: Size) -> Size {
  require start < words.size
  claim start < result <= words.size
  claim not follows_odds(words, start, result) and not starts_split_odds_spec(words, result - 1)

  // A sound marker is taken whole, and never as a part of another.
  claim every valid: Period {
    every marker in start..result {
      every first in marker + 1..=words.size {
        if is_sound_marker(words, marker, first, valid) and not follows_odds(words, start, marker) {
          marker == start and first == result
        }
      }
    }
  }

  var end = if starts_split_odds(words, start) { start + 3 } else { start + 1 }
  while end < words.size and are_odds_and_keyword(words[end - 1], words[end]) { end += 1 }
  if end < words.size and looks_like_period(words[end]) { end + 1 } else { end }
}

// Returns the section that this marker opens, with no elements yet.
fn parse_marker(marker: [[u8]], valid: Period) -> Section? {
  claim if result is some(section) { spells_marker(marker, section, valid) }
  claim if result is none {
    every section: Section { not spells_marker(marker, section, valid) }
  }

  match marker {
    [word] => parse_from(word, valid)
    ["BECMG", period] => during(:becoming, none, period, valid)
    ["TEMPO" | "INTER", period] => during(:temporary, none, period, valid)
    [odds, period] => during(:chance, try parse_percent(odds), period, valid)
    [odds, "TEMPO" | "INTER", period] => during(:temporary, try parse_percent(odds), period, valid)
    else => none
  }
}

fn parse_from(word: [u8], valid: Period) -> Section? {
  start = try Window.around(valid.start).read_time(try word.strip_prefix("FM"))
  if not valid.start <= start < valid.end { return none }
  Section { kind: :from, period: Period { start, end: valid.end } }
}

fn during(kind: Kind, percent: u8?, word: [u8], valid: Period) -> Section? {
  period = try Window.around(valid.start).read_period(word)
  if period.overlaps(valid) { Section { kind, period, percent } } else { none }
}
