// A fine evening's forecast, which other tests add groups to.

import ../taf { Forecast, decode }
import ./feeds { today }

pub const start = "TAF EGLL 071700Z 0718/0722 24010KT 9999 SCT030"
pub const storm = "FM072000 30030G45KT 0800 +TSRA OVC005CB"
pub const warning = "More of this forecast may follow its end mark, and is left out.\n"

// Decodes a fine evening's forecast, with this after its opening conditions.
pub fn forecast(rest: Str) -> Forecast { decode(start + rest, today) }

pub fn unread(rest: Str) -> Text {
  text = start + rest
  groups = forecast(rest).unread.map(group => {
    "{text.bytes[group.offset..][..group.size].utf8_lossy()}:{group.reason.name}"
  })

  groups.join(" ")
}

pub fn all_for(reason: Str, groups: Str) -> Text {
  groups.words().map(w => "{w}:{reason}").join(" ")
}

// The offset of each unread group, and its reason.
pub fn reports(decoded: Forecast) -> Text {
  decoded.unread.map(group => "{group.offset}:{group.reason.name}").join(" ")
}
