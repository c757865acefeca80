// The one-byte damage that the other tests do to bulletins.

// Some bytes take the place of those from `start` up to `end`.
pub data Slip { start: Int, end: Int, bytes: List<u8> }

// The bytes that a slip brings in, unless a test chooses its own.
const usual_bytes: List<u8> = concat([" =/?-+039ABFMPXZ", [0, 0xff]])

// Each way to lose, change or add one byte in this stretch of a text.
pub fn slips_between(start: Int, end: Int, bytes: [u8] = usual_bytes) -> List<Slip> {
  var slips = List<Slip>()
  for at in start..end {
    slips.push(Slip { start: at, end: at + 1, bytes: [] })
    for byte in bytes {
      slips.push(Slip { start: at, end: at + 1, bytes: [byte] })
      slips.push(Slip { start: at, end: at, bytes: [byte] })
    }
  }

  slips
}

pub fn Slip.applied_to(self, text: [u8]) -> List<u8> {
  concat([text[..@start], @bytes, text[@end..]])
}

// What one slip can make of this text. An = is left out, since it would end the forecast.
pub fn garblings(text: [u8], bytes: [u8] = usual_bytes) -> List<List<u8>> {
  // The space gives a byte that's added at the end a place to go.
  spaced = concat([text, " "])
  slips = slips_between(0, spaced.size, bytes).filter(slip => not slip.bytes.has('='))
  slips.map(slip => copy slip.applied_to(spaced).trim_end())
}
