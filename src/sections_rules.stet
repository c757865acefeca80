// How a forecast's sections stand to the groups that they were read from. `reported` says of each
// group whether the sections left it unread. The caller is told of each of those, unless it's an
// unknown group that turns out to be a temperature.

part of sections

// Where a section is written. Its marker runs up to `first`, and its other groups up to `end`.
pub data Place { marker: Size, first: Size, end: Size }

// Whether these are the sections of the body that runs from `start` to the end of `words`.
pub spec fn are_sections_of(
  sections: [Section],
  words: [[u8]],
  start: Int,
  valid: Period,
  reported: [Bool],
  unknowns: [Bool],
) -> Bool {
  opaque
  any places: List<Place> {
    are_placed(sections, places, words, start, valid, reported)
      and leave_out_only_reported(places, start, words.size, reported)
      and have_unknowns(places, words, start, words.size, reported, unknowns)
      and miss_no_marker(places, words, start, words.size, valid)
  }
}

// The opening conditions come first. Then the sections are in the bulletin's order, and each has
// the kind and the period that its marker gives. None has been parted from its odds.
spec fn are_placed(
  sections: [Section],
  places: [Place],
  words: [[u8]],
  start: Int,
  valid: Period,
  reported: [Bool],
) -> Bool {
  0 < sections.size == places.size
    and sections[0].kind is :initial
    and sections[0].period == valid
    and sections[0].percent is none
    and places[0].marker == start == places[0].first
    and every index, place in places { fills(sections[index].elements, place, words, reported) }
    and every index in 1..places.size {
      place = places[index]
      places[index - 1].end <= place.marker
        and spells_marker(words[place.marker..place.first], sections[index], valid)
        and not follows_odds(words, start, place.marker)
    }
}

// A section's groups are all those from its marker to the next one, even if that one is garbled.
// So a temporary section's groups never get into a lasting one.
spec fn fills(elements: Elements, place: Place, words: [[u8]], reported: [Bool]) -> Bool {
  place.marker <= place.first <= place.end <= words.size <= reported.size
    and every at in place.marker..place.first { not reported[at] }
    and every at in place.first..place.end { not starts_marker(words, at) }
    and (place.end == words.size or starts_marker(words, place.end))
    and are_read_from(
      elements,
      groups_in(words, place.first, place.end),
      reported[place.first..place.end],
    )
}

// A group that's in no section is reported.
spec fn leave_out_only_reported(places: [Place], start: Int, end: Int, reported: [Bool]) -> Bool {
  0 <= start and end <= reported.size and every at in start..end {
    reported[at] or any place in places { place.marker <= at < place.end }
  }
}

// The unknown groups are all among the sections' own groups, and so never in a note or a section
// that's left out.
spec fn have_unknowns(
  places: [Place],
  words: [[u8]],
  start: Int,
  end: Int,
  reported: [Bool],
  unknowns: [Bool],
) -> Bool {
  0 <= start
    and end <= unknowns.size
    and every at in start..end {
      if unknowns[at] {
        any place in places { place.first <= at < place.end }
      }
    }
    and every place in places {
      Place { first, end: last, .. } = place
      first <= last <= words.size
        and last <= reported.size
        and last <= unknowns.size
        and are_unknowns_of(
          groups_in(words, first, last),
          reported[first..last],
          unknowns[first..last],
        )
    }
}

// A sound marker always opens a section, unless odds before it or a period after it could be part
// of it.
spec fn miss_no_marker(
  places: [Place],
  words: [[u8]],
  start: Int,
  end: Int,
  valid: Period,
) -> Bool {
  every marker in start..end {
    every first in marker + 1..=words.size {
      if is_sound_marker(words, marker, first, valid) and not follows_odds(words, start, marker) {
        any place in places { place.marker == marker and place.first == first }
      }
    }
  }
}

spec fn is_sound_marker(words: [[u8]], marker: Int, first: Int, valid: Period) -> Bool {
  0 <= marker < first <= words.size
    and (marker == 0 or not words[marker - 1].starts_with("PROB"))
    and (first == words.size or not looks_like_period_spec(words[first]))
    and any section: Section { spells_marker(words[marker..first], section, valid) }
}

// Whether these groups are the marker of a section with this kind, period and percent.
spec fn spells_marker(marker: [[u8]], section: Section, valid: Period) -> Bool {
  Section { kind, period, percent, .. } = section
  last = marker.last() else return false
  if kind is :from {
    return marker.size == 1
      and percent is none
      and last.starts_with("FM")
      and spells_minute(last[2..], period.start, valid.start)
      and valid.start <= period.start
      and period.end == valid.end
  }

  has_keywords = match (kind, percent) {
    (:becoming, none) => marker.size == 2 and marker[0] == "BECMG"
    (:temporary, none) => marker.size == 2 and marker[0] is "TEMPO" | "INTER"
    (:temporary, some(odds)) =>
      marker.size == 3 and spells_odds(marker[0], odds) and marker[1] is "TEMPO" | "INTER"
    (:chance, some(odds)) => marker.size == 2 and spells_odds(marker[0], odds)
    else => false
  }

  has_keywords
    and spells_period(last, period, valid.start)
    and period.start < valid.end
    and valid.start < period.end
}

// Whether this group is a TEMPO or INTER that comes straight after odds, sound or garbled, in the
// body that begins at `start`.
spec fn follows_odds(words: [[u8]], start: Int, at: Int) -> Bool {
  0 <= start < at < words.size
    and words[at] is "TEMPO" | "INTER"
    and (is_odds_spec(words[at - 1]) or (start <= at - 2 and starts_split_odds_spec(words, at - 2)))
}

spec fn starts_marker(words: [[u8]], at: Int) -> Bool {
  0 <= at < words.size and (is_marker_spec(words[at]) or starts_split_odds_spec(words, at))
}
