// Recognizes the groups that start a section, a note or a remark, even when they're garbled.

part markers_rules

import ./calendar { is_digits, looks_like_period, looks_like_period_spec }

// Whether a note or a section starts here, even one that can't be read. A period that follows no
// keyword, or has letters run into it, shows that the keyword was garbled.
pub fn is_marker(word: [u8]) -> Bool {
  claim result == is_marker_spec(word)

  is_odds(word)
    or is_change_keyword(word)
    or looks_like_period(word.last_items(9))
    or starts_note(word)
}

fn is_odds(word: [u8]) -> Bool {
  word.starts_with("PROB") or resembles(word, "PROB30") or resembles(word, "PROB40")
}

// Whether this group and the next are the odds of a TEMPO or INTER, with a space in them.
pub fn starts_split_odds(words: [[u8]], at: Size) -> Bool {
  require at < words.size
  claim result == starts_split_odds_spec(words, at)

  [first, rest, "TEMPO" | "INTER", ..] = words[at..] else return false

  // The space may be in place of a character. Anywhere else in PROB30 or PROB40, that leaves a last
  // piece which is_odds knows.
  if (first, rest) is ("PRO", "30" | "40") | ("PROB", "0") { return true }
  if not 0 < first.size < 6 or first.size + rest.size != 6 { return false }
  var joined = copy first
  joined.extend(rest)
  parse_percent(joined) is not none
}

pub fn parse_percent(word: [u8]) -> u8? {
  claim every percent: u8 { (result == percent) == spells_odds(word, percent) }

  digits = try word.strip_prefix("PROB")
  if digits.size == 2 { u8.of(try digits.parse_digits(10)) } else { none }
}

// A temporary section stands or falls with its odds, since without them it would look too sure.
pub fn are_odds_and_keyword(first: [u8], second: [u8]) -> Bool {
  if second is "TEMPO" | "INTER" { return is_odds(first) }
  first.starts_with("PROB") and is_change_keyword(second)
}

fn is_change_keyword(word: [u8]) -> Bool {
  // Airports such as FMEE begin with FM too.
  is_from = word is "F" | "FM" or (word.starts_with("FM") and word.any(c => c.is_digit()))

  // The letters before a from section's time may be wrong, or run into the group before. Six digits
  // alone are an icing or turbulence group.
  is_garbled_from = word.size >= 7
    and is_digits(word[word.size - 6..])
    and (word.size <= 8 or word[word.size - 7] == 'M')

  is_from
    or is_garbled_from
    or resembles(word, "BECMG")
    or resembles(word, "TEMPO")
    or resembles(word, "INTER")
}

// Whether the word is this keyword with anything in place of one character, or is a piece of it.
fn resembles(word: [u8], keyword: [u8]) -> Bool {
  claim result == resembles_spec(word, keyword)

  for at in 0..keyword.size {
    invariant every tried in 0..at { not matches_around(word, keyword, tried) }

    if word.starts_with(keyword[..at]) and word.ends_with(keyword[at + 1..]) { return true }
  }

  // A space leaves two pieces. The PO of TEM PO is real weather, so the other has to tell.
  (word.size >= 2 and keyword.starts_with(word)) or (word.size >= 3 and keyword.ends_with(word))
}

// Whether the rest of the section is free text, whose words and numbers could pass for groups.
fn starts_note(word: [u8]) -> Bool {
  match word {
    // Military forecasts end a section with a note such as WND 27015KT AFT 0720.
    "WND" => true
    // The pressure or the time that follows would read as a visibility.
    "QNH" | "Q" | "AFT" | "TIL" | "TILL" | "TL" | "BY" => true
    // What's only a risk would otherwise prevail.
    "RISK" => true
    else => could_be_rmk_or_rain(word)
  }
}

// Remarks have to be set aside, since a time in one, as in AMD NOT SKED AFT 0200, would read as a
// visibility.
pub fn starts_remarks(words: [[u8]], at: Size) -> Bool {
  require at < words.size
  claim result == starts_remarks_spec(words, at)

  match words[at] {
    "AMD" | "COR" | "LAST" | "METWATCH" => true
    "R" | "RM" if words.get(at + 1) is some("K") => true
    word => could_be_rmk(word) and not could_be_rmk_or_rain(word)
  }
}

// A remark costs the rest of the forecast, so RMK may have just one slip. RASK has two.
fn could_be_rmk(word: [u8]) -> Bool {
  match word {
    "MK" | "RK" | "RM" => true
    [_, 'M', 'K'] | ['R', _, 'K'] | ['R', 'M', _] => true
    ['R', _, 'M', 'K'] | ['R', 'M', _, 'K'] => true
    else => word.starts_with("RMK") or word.ends_with("RMK")
  }
}

// These are as likely to be a garbled RA as a garbled RMK. So they start a note, which ends only
// their own section, and not a remark.
fn could_be_rmk_or_rain(word: [u8]) -> Bool { word is "RM" | "RK" | "RAK" | "RMA" }
