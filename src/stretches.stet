// Cuts a bulletin into stretches, one for each of its forecasts.

part stretches_rules

import ./calendar { looks_like_period, looks_like_period_spec }
import ./conditions { Elements }
import ./groups { split, words_of }
import ./header_shape {
  is_header_start, is_period_or_nil_spec, labels_end, no_header_starts_in, skip_header,
}
import ./heading { follows_product, is_wind_or_cloud }

// The bytes from `start` up to `end`.
pub data Stretch { start: Size, end: Size } where start <= end

pub fn cut(bulletin: [u8]) -> List<Stretch> {
  claim result.size > 0 and result[0].start == 0 and result[result.size - 1].end == bulletin.size
  claim every at in 1..result.size { result[at - 1].end == result[at].start < bulletin.size }
  claim every stretch in result { stretch.end <= bulletin.size }
  claim every offset in 0..bulletin.size {
    if must_cut_at(bulletin, offset) {
      any stretch in result { stretch.start == offset }
    }
  }

  spans = split(bulletin)
  upper = bulletin.upper_ascii()
  words = spans.map(span => upper[span.start..span.end])
  prove words == words_of(bulletin, spans)

  var stretches = List<Stretch>(), start: Size = 0
  later = find_later_forecasts(words)
  for done, at in later {
    invariant every next in done..later.size { start <= spans[later[next]].start }
    invariant stretches.size == done
    invariant if done > 0 { start == spans[later[done - 1]].start }
    invariant every past in 1..done { stretches[past].start == spans[later[past - 1]].start }

    end = spans[at].start
    stretches.push(Stretch { start, end })
    start = end
  }

  stretches.push(Stretch { start, end: bulletin.size })
  prove every index, at in later { stretches[index + 1].start == spans[at].start }
  stretches
}

// Returns the index of the group that each forecast starts at, apart from the first forecast.
fn find_later_forecasts(words: [[u8]]) -> List<Size> {
  claim every start in result { start < words.size }
  claim every later, start in result {
    every earlier in 0..later { result[earlier] < start }
  }

  claim every start in 0..words.size {
    every code_at in start..words.size {
      if is_later_forecast(words, start, code_at) { result.has(start) }
    }
  }

  var starts = List<Size>(), at: Size = 0, is_in_heading = true
  while at < words.size {
    invariant every start in starts { start < at }
    invariant if is_in_heading { words.get(at - 1) is not some("=") }
    invariant if is_in_heading and not is_period_or_nil_spec(words, at) {
      every earlier in 0..min(at, words.size) { not is_sign_of_forecast_spec(words[earlier]) }
    }

    invariant every start in 0..at {
      every code in start..words.size {
        if is_later_forecast(words, start, code) { starts.has(start) }
      }
    }

    code_at = labels_end(words, at)
    prove no_header_starts_in(words, at + 1, code_at + 1)
    prove every code in at..words.size {
      if is_later_forecast(words, at, code) { code == code_at }
    }

    if skip_header(words, at, code_at) is some(next) {
      if not is_in_heading { starts.push(at) }

      // A heading's office passes for a forecast if its time has a Z.
      if at < code_at or not follows_product(words, at) { is_in_heading = false }
      at = next
    } else {
      if code_at < words.size and is_sign_of_forecast(words[code_at]) { is_in_heading = false }
      at = code_at + 1
    }
  }

  starts
}

// The first forecast may not be known by its start, as in EGLC NIL=. Taken for a heading, it would
// hide the second.
fn is_sign_of_forecast(word: [u8]) -> Bool {
  claim result == is_sign_of_forecast_spec(word)

  word is "TAF" | "NIL" | "CNL" | "=" or looks_like_period(word) or is_wind_or_cloud(word)
}
