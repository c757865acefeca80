// How a section's elements stand to the groups that they were read from.

part of elements

// A section's groups after its marker, and whether the header's AMD or COR comes straight before.
pub spec data Groups { words: [[u8]], follow_label: Bool }

pub spec fn groups_in(words: [[u8]], first: Int, end: Int) -> Groups {
  opaque
  Groups {
    words: if 0 <= first <= end <= words.size { words[first..end] } else { [] },
    follow_label: words.get(first - 1) is some("AMD" | "COR"),
  }
}

// A section's unknown groups are those that name no element, up to any wind that shows a lost
// marker.
pub spec fn are_unknowns_of(groups: Groups, reported: [Bool], unknowns: [Bool]) -> Bool {
  opaque
  groups.words.size == reported.size == unknowns.size and every at, is_unknown in unknowns {
    is_unknown
      == (named_by(groups, at) is none
        and every earlier in 0..at { not (reported[earlier] and is_wind(groups, earlier)) })
  }
}

// Whether these are the elements of a section with these groups.
pub spec fn are_read_from(elements: Elements, groups: Groups, reported: [Bool]) -> Bool {
  opaque
  are_read_up_to(elements, groups, reported, groups.words.size)
}

spec fn are_read_up_to(elements: Elements, groups: Groups, reported: [Bool], done: Int) -> Bool {
  0 <= done <= reported.size
    // A group that wasn't understood is reported.
    and every at in 0..done { reported[at] or named_by(groups, at) is not none }
    // The section says all that its other groups do, and nothing else.
    and every fact: Fact {
      elements.says(fact) == any at in 0..done { not reported[at] and group_says(groups, at, fact) }
    }
    // Nothing is taken from a section whose marker was lost.
    and every at in 0..done {
      if shows_lost_marker(groups, reported, at) {
        every later in at..done { reported[later] }
      }
    }
    // A group that was understood is reported only for that, or if it vies with another, or follows
    // a second wind.
    and every at in 0..done {
      if reported[at] and named_by(groups, at) is some(named) {
        elements.overlap(named)
          or shows_lost_marker(groups, reported, at)
          or any earlier in 0..at { reported[earlier] and is_wind(groups, earlier) }
      }
    }
}

// Whether this is a wind that has both a read and an unread group before it in its section.
spec fn shows_lost_marker(groups: Groups, reported: [Bool], at: Int) -> Bool {
  is_wind(groups, at) and has_verdict(reported, at, true) and has_verdict(reported, at, false)
}

// Whether one of the first `count` groups is reported, or one isn't.
spec fn has_verdict(reported: [Bool], count: Int, is_reported: Bool) -> Bool {
  count <= reported.size and any at in 0..count { reported[at] == is_reported }
}

// What this group names, alone or as half of a distance such as 1 1/2SM.
spec fn named_by(groups: Groups, at: Int) -> Elements? {
  opaque
  words = groups.words
  if not 0 <= at < words.size or is_other_number_spec(groups, at) { return none }
  if at + 1 < words.size and Visibility.parse_pair(words[at], words[at + 1]) is some(visibility) {
    return Elements { visibility }
  }

  if at > 0 and Visibility.parse_pair(words[at - 1], words[at]) is some(visibility) {
    return Elements { visibility }
  }

  Elements.parse(words[at])
}

spec fn group_says(groups: Groups, at: Int, fact: Fact) -> Bool {
  named_by(groups, at) is some(named) and named.says(fact)
}

spec fn is_wind(groups: Groups, at: Int) -> Bool {
  named_by(groups, at) is some(named) and named.wind is not none
}

// Whether this group is the second half of a distance.
spec fn ends_pair(groups: [[u8]], at: Int) -> Bool {
  0 < at < groups.size and Visibility.parse_pair(groups[at - 1], groups[at]) is not none
}

// Whether this group is four digits that may be a time, a pressure or the start of a split wind.
spec fn is_other_number_spec(groups: Groups, at: Int) -> Bool {
  word = groups.words.get(at) else return false
  is_four_digits_spec(word)
    and ((at == 0 and groups.follow_label)
      or is_number_after_word(groups.words, at)
      or (groups.words.get(at + 1) is some(rest) and Wind.is_split(word, rest)))
}

spec fn is_four_digits_spec(word: [u8]) -> Bool {
  word.size == 4 and every c in word { '0' <= c <= '9' }
}

// Whether this group is four digits, straight after an unknown one that's made only of letters.
spec fn is_number_after_word(groups: [[u8]], at: Int) -> Bool {
  0 < at < groups.size
    and is_four_digits_spec(groups[at])
    and every c in groups[at - 1] { c is 'A'..='Z' | 'a'..='z' }
    and Elements.parse(groups[at - 1]) is none
}
