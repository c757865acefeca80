// The timeline's rules, proved for any list of sections in any order.

part of timeline

// After a from section, nothing is left of the earlier conditions.
pub proof fn from_replaces_everything(sections: [Section], from: Size, at: UnixTime) {
  require from < sections.size, is_from_by(sections[from], at)

  // Each lasting change that has happened is an earlier one.
  require every other, section in sections {
    if other != from and has_happened(section, at) {
      comes_before(sections, other, from)
        or (other < from and section.period.start < sections[from].period.start)
    }
  }

  spec named = sections[from].elements
  claim prevailing_at(sections, at) == Conditions {
    wind: named.wind,
    visibility: named.visibility,
    weather: named.weather else [],
    sky: named.sky,
  }
}

// A becoming section changes an element that it names, until something later does.
pub proof fn becoming_changes_what_it_names(
  sections: [Section],
  change: Size,
  element: Element,
  at: UnixTime,
) {
  require change < sections.size, sections[change].kind is :becoming
  require has_set(sections[change], element, at), not is_replaced(sections, change, at)
  require every other, section in sections {
    if other != change and has_set(section, element, at) { comes_before(sections, other, change) }
  }

  claim agree_on(element, prevailing_at(sections, at), sections[change].elements.alone())
}

// An element stays as it is until a from section, or a becoming section that names it.
pub proof fn becoming_keeps_the_rest(
  sections: [Section],
  element: Element,
  earlier: UnixTime,
  later: UnixTime,
) {
  require earlier <= later
  require every section in sections {
    if has_happened(section, later) and not has_happened(section, earlier) {
      section.kind is :becoming and not names(section, element)
    }
  }

  claim agree_on(element, prevailing_at(sections, earlier), prevailing_at(sections, later))
}

// Striking a temporary section out of a forecast leaves the prevailing conditions as they were.
pub proof fn temporary_never_prevails(
  sections: [Section],
  others: [Section],
  struck: Size,
  at: UnixTime,
) {
  require struck < sections.size, sections[struck].kind is :temporary | :chance
  require others == sections.without(struck)

  claim prevailing_at(sections, at) == prevailing_at(others, at)
}

// Bad weather mustn't go missing. Each temporary section that touches the hour, and hasn't been
// replaced, is among its possibilities, with every element that it names.
pub spec fn warns_of_all(sections: [Section], start: Int, possible: [Possible]) -> Bool {
  every index, section in sections {
    if section.kind is :temporary | :chance
        and section.period.start < start + 3600
        and start < section.period.end
        and not is_replaced(sections, index, start) {
      any option in possible {
        option.section == index and includes(option.conditions, section)
      }
    }
  }
}

spec fn includes(conditions: Conditions, section: Section) -> Bool {
  named = section.elements
  (named.wind is none or conditions.wind == named.wind)
    and (named.visibility is none or conditions.visibility == named.visibility)
    and (named.weather is none or named.weather == conditions.weather)
    and (named.sky is none or conditions.sky == named.sky)
}

spec fn is_from_by(section: Section, at: Int) -> Bool {
  section.kind is :from and section.period.start <= at
}

spec fn is_replaced(sections: [Section], index: Int, at: Int) -> Bool {
  0 <= index and any later in index + 1..sections.size {
    is_from_by(sections[later], at) and sections[index].period.start < sections[later].period.start
  }
}

spec fn time_of_change(section: Section) -> Int {
  if section.kind is :becoming { section.period.end } else { section.period.start }
}

// Whether it's a lasting section whose change is complete.
spec fn has_happened(section: Section, at: Int) -> Bool {
  section.kind is :initial | :from | :becoming and time_of_change(section) <= at
}

spec fn names(section: Section, element: Element) -> Bool {
  match element {
    :wind => section.elements.wind is not none
    :visibility => section.elements.visibility is not none
    :weather => section.elements.weather is not none
    :sky => section.elements.sky is not none
  }
}

spec fn has_set(section: Section, element: Element, at: Int) -> Bool {
  has_happened(section, at) and (section.kind is not :becoming or names(section, element))
}

// Changes go by their times. In a tie a from section is last, and then they go as they're written.
spec fn comes_before(sections: [Section], first: Int, second: Int) -> Bool {
  a = sections.get(first) else return false
  b = sections.get(second) else return false
  if time_of_change(a) != time_of_change(b) { return time_of_change(a) < time_of_change(b) }
  if (a.kind is :from) != (b.kind is :from) { b.kind is :from } else { first < second }
}

spec fn agree_on(element: Element, a: Conditions, b: Conditions) -> Bool {
  match element {
    :wind => a.wind == b.wind
    :visibility => a.visibility == b.visibility
    :weather => a.weather == b.weather
    :sky => a.sky == b.sky
  }
}
