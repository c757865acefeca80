// A fine evening's forecast, which other tests add groups to.

import ../taf { Forecast, decode }
import ./feeds { today }
import ./listings { list_groups }

pub const start = "TAF EGLL 071700Z 0718/0722 24010KT 9999 SCT030"
pub const storm = "FM072000 30030G45KT 0800 +TSRA OVC005CB"
pub const warning = "More of this forecast may follow its end mark, and is left out.\n"

// Decodes a fine evening's forecast, with this after its opening conditions.
pub fn forecast(rest: Str) -> Forecast { decode(start + rest, today) }

// Lists the groups that it leaves unread, with their reasons.
pub fn unread(rest: Str) -> Text { list_groups(start + rest, forecast(rest).unread) }
