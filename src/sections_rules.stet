// How a forecast's sections stand to the groups that they were read from. `reported` says of each
// group whether the caller is told that it went unread.

part of sections

// Whether these are the elements of a section with these groups.
pub spec fn are_read_from(elements: Elements, groups: [[u8]], reported: [Bool]) -> Bool {
  are_read_up_to(elements, groups, reported, groups.size)
}

spec fn are_read_up_to(elements: Elements, groups: [[u8]], reported: [Bool], done: Int) -> Bool {
  0 <= done <= reported.size
    // A group that wasn't understood is reported.
    and every at in 0..done { reported[at] or named_by(groups, at) is not none }
    // The section says all that its other groups do, and nothing else.
    and every fact: Fact {
      elements.says(fact) == any at in 0..done { not reported[at] and group_says(groups, at, fact) }
    }
    // One that was understood is reported only if it vies with another, or follows a second wind.
    and every at in 0..done {
      if reported[at] and named_by(groups, at) is some(named) {
        elements.overlap(named)
          or any earlier in 0..at { reported[earlier] and is_wind(groups, earlier) }
      }
    }
}

// What this group names, alone or as half of a distance such as 1 1/2SM.
spec fn named_by(groups: [[u8]], at: Int) -> Elements? {
  opaque
  if not 0 <= at < groups.size { return none }
  if at + 1 < groups.size
      and Visibility.parse_pair(groups[at], groups[at + 1]) is some(visibility) {
    return Elements { visibility }
  }

  if at > 0 and Visibility.parse_pair(groups[at - 1], groups[at]) is some(visibility) {
    return Elements { visibility }
  }

  Elements.parse(groups[at])
}

spec fn group_says(groups: [[u8]], at: Int, fact: Fact) -> Bool {
  named_by(groups, at) is some(named) and named.says(fact)
}

spec fn is_wind(groups: [[u8]], at: Int) -> Bool {
  named_by(groups, at) is some(named) and named.wind is not none
}

// Whether this group is the second half of a distance.
spec fn ends_pair(groups: [[u8]], at: Int) -> Bool {
  0 < at < groups.size and Visibility.parse_pair(groups[at - 1], groups[at]) is not none
}
