// Reads the wind, visibility, weather and cloud that one section names.

part elements_rules

import ./calendar { is_digits }
import ./conditions { Elements, Fact }
import ./groups { Verdicts }
import ./visibility { Visibility }
import ./wind { Wind }

// Reads one section's groups, from `start` to the end of `words`.
pub fn read_elements(words: [[u8]], start: Size, edit verdicts: Verdicts) -> Elements {
  require start <= words.size <= verdicts.size()
  proved require every at in start..words.size { verdicts.unknown()[at] }
  spec groups = groups_in(words, start, words.size)

  claim verdicts.differ_only_in(old verdicts, start, words.size)
  claim are_read_from(result, groups, verdicts.reported()[start..words.size])
  claim are_unknowns_of(
    groups,
    verdicts.reported()[start..words.size],
    verdicts.unknown()[start..words.size],
  )

  var elements = Elements {}, next = start, has_read = false, has_skipped = false
  while next < words.size {
    invariant start <= next <= words.size and not ends_pair(groups.words, next - start)
    invariant verdicts.differ_only_in(old verdicts, start, next)
    invariant are_read_up_to(elements, groups, verdicts.reported()[start..words.size], next - start)
    invariant has_read == has_verdict(verdicts.reported()[start..words.size], next - start, false)
    invariant has_skipped == has_verdict(verdicts.reported()[start..words.size], next - start, true)
    invariant every done in 0..next - start {
      not shows_lost_marker(groups, verdicts.reported()[start..words.size], done)
    }

    invariant every done in 0..next - start {
      verdicts.unknown()[start + done] == (named_by(groups, done) is none)
        and not (verdicts.reported()[start + done] and is_wind(groups, done))
    }

    at = next
    (named, size) = if is_other_number(words, start, at, verdicts) {
      (none, 1)
    } else {
      parse_element(words[at..])
    }

    prove named_by(groups, at - start) == named and named_by(groups, at - start + size - 1) == named
    next = at + size
    more = named else {
      has_skipped = true
      continue
    }

    // Wind comes first in a section, so a second one begins a section whose marker was lost. So
    // does a late one, if a group that went unread could have been that marker.
    if more.wind is not none and (elements.wind is not none or (has_read and has_skipped)) {
      verdicts.reject(at, words.size, :bad_section)
      break
    }

    if elements.add(more) {
      verdicts.accept(at, next)
      has_read = true
    } else {
      verdicts.reject(at, next, :conflicting)
      has_skipped = true
    }
  }

  elements
}

// Returns what the first of these groups names, and how many of them that takes.
fn parse_element(words: [[u8]]) -> (Elements?, Size) {
  require not words.is_empty()
  claim 1 <= result.1 <= words.size

  if words.size >= 2 and Visibility.parse_pair(words[0], words[1]) is some(visibility) {
    return (Elements { visibility }, 2)
  }

  (Elements.parse(words[0]), 1)
}

// Whether this group is four digits that may not be a visibility. Its section's groups begin at
// `start`, and those before it already have their verdicts.
fn is_other_number(words: [[u8]], start: Size, at: Size, verdicts: Verdicts) -> Bool {
  require start <= at < words.size <= verdicts.size()
  spec groups = groups_in(words, start, words.size)

  claim if at == start or verdicts.unknown()[at - 1] == (named_by(groups, at - start - 1) is none) {
    result == is_other_number_spec(groups, at - start)
  }

  if not is_four_digits(words[at]) { return false }

  // It may be part of a wind, as in 1801 5KT.
  if words.get(at + 1) is some(rest) and Wind.is_split(words[at], rest) { return true }

  // It may be a correction's time, as in COR 1830.
  if at == start { return words.get(at - 1) is some("AMD" | "COR") }

  // After an unknown word, it may be a pressure or a time, as in QFE 0998 or AT 1900.
  verdicts.is_unknown(at - 1) and words[at - 1].all(c => c.is_letter())
}

fn is_four_digits(word: [u8]) -> Bool { word.size == 4 and is_digits(word) }
