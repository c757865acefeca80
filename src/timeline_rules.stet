// The timeline's rules, proved for any list of sections in any order.

part of timeline

// The opening conditions prevail until a lasting change has happened.
pub proof fn opening_prevails_at_first(sections: [Section], at: UnixTime) {
  require sections.size > 0, sections[0].kind is :initial, has_happened(sections[0], at)
  require every other in 1..sections.size { not has_happened(sections[other], at) }

  claim prevailing_at(sections, at) == stated_by(sections[0])
}

// After a from section, nothing is left of the earlier conditions.
pub proof fn from_replaces_everything(sections: [Section], from: Size, at: UnixTime) {
  require from < sections.size, is_from_by(sections[from], at)

  // Each lasting change that has happened is an earlier one.
  require every other, section in sections {
    if other != from and has_happened(section, at) {
      comes_before(sections, other, from)
        or (other < from and section.period.start < sections[from].period.start)
    }
  }

  claim prevailing_at(sections, at) == stated_by(sections[from])
}

// Nor do the earlier conditions ever come back, whatever other sections there are. Each element
// comes from the from section, or from a lasting change that's no earlier and wasn't cut short.
pub proof fn nothing_outlasts_from(
  sections: [Section],
  from: Size,
  element: Element,
  at: UnixTime,
) {
  require from < sections.size, is_from_by(sections[from], at)

  claim any source, section in sections {
    has_set(section, element, at)
      and not is_replaced(sections, source, at)
      and (source == from or comes_before(sections, from, source))
      and agree_on(element, prevailing_at(sections, at), stated_by(section))
  }
}

// A becoming section changes an element that it names, until something later does.
pub proof fn becoming_changes_what_it_names(
  sections: [Section],
  change: Size,
  element: Element,
  at: UnixTime,
) {
  require change < sections.size, sections[change].kind is :becoming
  require has_set(sections[change], element, at), not is_replaced(sections, change, at)
  require every other, section in sections {
    if other != change and has_set(section, element, at) and not is_replaced(sections, other, at) {
      comes_before(sections, other, change)
    }
  }

  claim agree_on(element, prevailing_at(sections, at), stated_by(sections[change]))
}

// An element stays as it is until a from section, or a becoming section that names it.
pub proof fn becoming_keeps_the_rest(
  sections: [Section],
  element: Element,
  earlier: UnixTime,
  later: UnixTime,
) {
  require earlier <= later
  require every section in sections {
    if has_happened(section, later) and not has_happened(section, earlier) {
      section.kind is :becoming and not names(section, element)
    }
  }

  claim agree_on(element, prevailing_at(sections, earlier), prevailing_at(sections, later))
}

// Striking a temporary section out of a forecast leaves the prevailing conditions as they were.
pub proof fn temporary_never_prevails(
  sections: [Section],
  others: [Section],
  struck: Size,
  at: UnixTime,
) {
  require struck < sections.size, sections[struck].kind is :temporary | :chance
  require others == sections.without(struck)

  claim prevailing_at(sections, at) == prevailing_at(others, at)
}

// An hour has each of the temperatures that name it, and no other.
pub spec fn has_exact_temperatures(temperatures: [Temperature], hour: Hour) -> Bool {
  every temperature: Temperature {
    shows(hour, temperature) == (temperature.at == hour.start and temperatures.has(temperature))
  }
}

pub spec fn shows(hour: Hour, temperature: Temperature) -> Bool {
  own = if temperature.extreme is :high { hour.high } else { hour.low }
  hour.start == temperature.at and own == temperature.celsius
}

// An hour's possibilities are just the sections that are open in it, once each and in the
// bulletin's order. Each has the elements that its section names, and takes the rest from the
// conditions that it varies. So no bad weather goes missing.
pub spec fn has_exact_possibilities(sections: [Section], hour: Hour) -> Bool {
  lists_open_sections(sections, sections.size, hour.start, hour.prevailing, hour.possible)
}

// The same, for the first `count` sections.
spec fn lists_open_sections(
  sections: [Section],
  count: Int,
  start: Int,
  prevailing: Conditions,
  possible: [Possible],
) -> Bool {
  every index in 0..count {
    if is_open(sections, index, start) {
      any option in possible { option.section == index }
    }
  }
    and every at in 1..possible.size { possible[at - 1].section < possible[at].section }
    and every option in possible {
      option.section < count
        and is_open(sections, option.section, start)
        and presents(
          option,
          sections[option.section],
          varied_by(sections, option.section, start, prevailing),
        )
    }
}

// Whether the section may bring other conditions during the hour. A temporary or becoming one may
// if its period touches the hour, unless a from section has replaced it.
spec fn is_open(sections: [Section], index: Int, start: Int) -> Bool {
  section = sections.get(index) else return false
  if section.kind is :initial | :from { return splits_hour(section, start) }
  section.period.start < start + 3600
    and start < section.period.end
    and not is_replaced(sections, index, start)
}

spec fn splits_hour(section: Section, start: Int) -> Bool {
  section.kind is :from and start < section.period.start < start + 3600
}

// A section varies the prevailing conditions, unless it is a from section that splits the hour, or
// is written under one. Then nothing is left of them.
spec fn varied_by(
  sections: [Section],
  index: Int,
  start: Int,
  prevailing: Conditions,
) -> Conditions {
  section = sections.get(index) else return prevailing
  if splits_hour(section, start) { return stated_by(section) }
  varied_by(sections, index - 1, start, prevailing)
}

spec fn stated_by(section: Section) -> Conditions {
  named = section.elements
  Conditions {
    wind: named.wind,
    visibility: named.visibility,
    weather: named.weather else [],
    sky: named.sky,
  }
}

spec fn presents(option: Possible, section: Section, base: Conditions) -> Bool {
  option.kind == section.kind
    and option.percent == section.percent
    and includes(option.conditions, section)
    and every element: Element {
      names(section, element) or agree_on(element, option.conditions, base)
    }
}

spec fn includes(conditions: Conditions, section: Section) -> Bool {
  named = section.elements
  (named.wind is none or conditions.wind == named.wind)
    and (named.visibility is none or conditions.visibility == named.visibility)
    and (named.weather is none or named.weather == conditions.weather)
    and (named.sky is none or conditions.sky == named.sky)
}

spec fn is_from_by(section: Section, at: Int) -> Bool {
  section.kind is :from and section.period.start <= at
}

spec fn is_replaced(sections: [Section], index: Int, at: Int) -> Bool {
  0 <= index and any later in index + 1..sections.size {
    is_from_by(sections[later], at) and sections[index].period.start < sections[later].period.start
  }
}

spec fn time_of_change(section: Section) -> Int {
  if section.kind is :becoming { section.period.end } else { section.period.start }
}

// Whether it's a lasting section whose change is complete.
spec fn has_happened(section: Section, at: Int) -> Bool {
  section.kind is :initial | :from | :becoming and time_of_change(section) <= at
}

spec fn names(section: Section, element: Element) -> Bool {
  match element {
    :wind => section.elements.wind is not none
    :visibility => section.elements.visibility is not none
    :weather => section.elements.weather is not none
    :sky => section.elements.sky is not none
  }
}

spec fn has_set(section: Section, element: Element, at: Int) -> Bool {
  has_happened(section, at) and (section.kind is not :becoming or names(section, element))
}

// Changes go by their times. In a tie a from section is last, and then they go as they're written.
spec fn comes_before(sections: [Section], first: Int, second: Int) -> Bool {
  a = sections.get(first) else return false
  b = sections.get(second) else return false
  if time_of_change(a) != time_of_change(b) { return time_of_change(a) < time_of_change(b) }
  if (a.kind is :from) != (b.kind is :from) { b.kind is :from } else { first < second }
}

spec fn agree_on(element: Element, a: Conditions, b: Conditions) -> Bool {
  match element {
    :wind => a.wind == b.wind
    :visibility => a.visibility == b.visibility
    :weather => a.weather == b.weather
    :sky => a.sky == b.sky
  }
}
