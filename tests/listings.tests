// Lists unread groups as text, for other tests to compare.

import ../taf { Forecast }
import ../src/groups { Unread }

// Each of a bulletin's unread groups and its reason, as in "XYZ:unknown RMK:remark".
pub fn list_groups(bulletin: [u8], unread: [Unread]) -> Text {
  groups = unread.map(group => {
    "{bulletin[group.offset..][..group.size].utf8_lossy()}:{group.reason.name}"
  })

  groups.join(" ")
}

// The offset of each unread group and its reason, as in "47:unknown 51:remark".
pub fn reports(decoded: Forecast) -> Text {
  decoded.unread.map(group => "{group.offset}:{group.reason.name}").join(" ")
}

// The listing of these groups or offsets, if they all have the same reason.
pub fn all_for(reason: Str, groups: Str) -> Text {
  groups.words().map(group => "{group}:{reason}").join(" ")
}
