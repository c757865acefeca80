// Works out each hour's conditions from a forecast's sections, and adds its temperatures.

part timeline_rules

import ./calendar { Period, UnixTime, seconds_per_hour }
import ./conditions { Conditions }
import ./sections { Kind, Section }
import ./temperature { Temperature, celsius_at, have_no_clash }

// Conditions that may take the place of the prevailing ones for some of an hour.
pub data Possible {
  // The section that says so, as an index into the forecast's sections, and its kind and percent.
  section: Size,
  kind: Kind,
  percent: u8?,
  // Complete, with the prevailing value of each element that the section leaves as it is.
  conditions: Conditions,
}

pub data Hour {
  start: UnixTime,
  // What holds at the top of the hour.
  prevailing: Conditions,
  // In the bulletin's order.
  possible: List<Possible>,
  // In degrees Celsius, if the forecast gives a high or a low for this very hour.
  high: i8?,
  low: i8?,
}

pub fn hours(valid: Period, sections: [Section], temperatures: [Temperature]) -> List<Hour> {
  require valid.is_whole_hours()
  claim result.size * 3600 == valid.end - valid.start
  claim every index, hour in result { hour.start == valid.start + index * 3600 }
  claim every hour in result { hour.prevailing == prevailing_at(sections, hour.start) }
  claim every hour in result { has_exact_possibilities(sections, hour) }
  claim if have_no_clash(temperatures) {
    every hour in result { has_exact_temperatures(temperatures, hour) }
  }

  claim every found in temperatures {
    if valid.start <= found.at < valid.end and found.at % 3600 == 0 {
      result[(found.at - valid.start) / 3600].start == found.at
    }
  }

  count = (valid.end - valid.start) / seconds_per_hour
  List.filled_by(
    count,
    index => hour_at(sections, temperatures, valid.start + index * seconds_per_hour),
  )
}

fn hour_at(sections: [Section], temperatures: [Temperature], start: UnixTime) -> Hour {
  prevailing = prevailing_at(sections, start)
  Hour {
    start,
    prevailing,
    possible: possible_in_hour(sections, start, prevailing),
    high: celsius_at(temperatures, :high, start),
    low: celsius_at(temperatures, :low, start),
  }
}

fn possible_in_hour(
  sections: [Section],
  start: UnixTime,
  prevailing: Conditions,
) -> List<Possible> {
  claim lists_open_sections(sections, sections.size, start, prevailing, result)

  replaced = find_replaced(sections, start)
  var possible = List<Possible>(), base = prevailing
  for index, section in sections {
    invariant base == varied_by(sections, index - 1, start, prevailing)
    invariant lists_open_sections(sections, index, start, prevailing, possible)

    if replaced[index] or not is_possible_in_hour(section, start) { continue }

    // After a from section that starts within the hour, the sections under it vary its conditions.
    if section.kind is :from { base = section.elements.alone() }
    conditions = base.changed_by(section.elements)
    possible.push(Possible {
      section: index,
      kind: section.kind,
      percent: section.percent,
      conditions,
    })
  }

  possible
}

fn is_possible_in_hour(section: Section, start: UnixTime) -> Bool {
  end = Int(start) + seconds_per_hour
  match section.kind {
    :initial => false
    :from => start < section.period.start < end
    :becoming | :temporary | :chance => section.period.start < end and start < section.period.end
  }
}

pub type Element = wind | visibility | weather | sky

// Each element comes from the latest lasting section that sets it.
pub fn prevailing_at(sections: [Section], at: UnixTime) -> Conditions {
  replaced = find_replaced(sections, at)
  var prevailing = Conditions { wind: none, visibility: none, weather: [], sky: none }
  if find_source(sections, replaced, at, :wind) is some(index) {
    prevailing.wind = sections[index].elements.wind
  }

  if find_source(sections, replaced, at, :visibility) is some(index) {
    prevailing.visibility = sections[index].elements.visibility
  }

  if find_source(sections, replaced, at, :weather) is some(index) {
    prevailing.weather = sections[index].elements.weather else []
  }

  if find_source(sections, replaced, at, :sky) is some(index) {
    prevailing.sky = sections[index].elements.sky
  }

  prevailing
}

// Says of each section whether a from section has replaced it by this time, which one does if it's
// written later and starts later.
fn find_replaced(sections: [Section], at: UnixTime) -> List<Bool> {
  claim result.size == sections.size
  claim every index in 0..sections.size { result[index] == is_replaced(sections, index, at) }

  var replaced = List.filled(sections.size, false), latest_from = Int.min_value()
  for index, section in reverse sections {
    invariant every done in index..sections.size {
      if is_from_by(sections[done], at) { sections[done].period.start <= latest_from }
    }

    invariant latest_from == Int.min_value() or any done in index..sections.size {
      is_from_by(sections[done], at) and sections[done].period.start == latest_from
    }

    replaced[index] = section.period.start < latest_from
    if section.kind is :from and section.period.start <= at {
      latest_from = max(latest_from, section.period.start)
    }
  }

  replaced
}

// Returns the index of the section that an element's prevailing value comes from. Sections go by
// their times, since they aren't always written in order. Of two that tie, the later one wins.
fn find_source(sections: [Section], replaced: [Bool], at: UnixTime, element: Element) -> Size? {
  require replaced.size == sections.size
  claim if result is some(index) {
    index < sections.size and not replaced[index] and has_set(sections[index], element, at)
  }

  claim every other, section in sections {
    if not replaced[other] and has_set(section, element, at) {
      result is some(index) and (other == index or comes_before(sections, other, index))
    }
  }

  var source: Size? = none, best = Int.min_value()
  for index, section in sections {
    invariant if source is some(found) {
      found < index
        and not replaced[found]
        and has_set(sections[found], element, at)
        and best == rank(sections[found])
    } else {
      best == Int.min_value()
    }

    if replaced[index] or not sets(section, element) or takes_effect(section) > at { continue }
    if rank(section) >= best { (source, best) = (index, rank(section)) }
  }

  source
}

// Whether the section has a lasting say in this element.
fn sets(section: Section, element: Element) -> Bool {
  match section.kind {
    :initial | :from => true
    :temporary | :chance => false
    :becoming => match element {
      :wind => section.elements.wind is not none
      :visibility => section.elements.visibility is not none
      :weather => section.elements.weather is not none
      :sky => section.elements.sky is not none
    }
  }
}

// A becoming section's change is only sure once its period is over.
fn takes_effect(section: Section) -> UnixTime {
  if section.kind is :becoming { section.period.end } else { section.period.start }
}

// Orders sections by when they take effect. A change that's complete just as a from section starts
// is among the conditions that it replaces.
fn rank(section: Section) -> Int {
  Int(takes_effect(section)) * 2 + if section.kind is :from { 1 } else { 0 }
}
