// Reads a cloud group, such as BKN025CB.

pub table Cover | code: Str {
  few           | "FEW"
  scattered     | "SCT"
  broken        | "BKN"
  overcast      | "OVC"
  // The sky is hidden, and the height is how far up one can see.
  obscured      | "VV"
}

pub type CloudType = ordinary | towering_cumulus | cumulonimbus

pub data Layer {
  cover: Cover,
  // The height of its base above the airport. None if the bulletin has /// there.
  feet: u32?,
  cloud_type: CloudType = :ordinary,
}

// `clear` is SKC or CLR, and `no_significant_cloud` is NSC or CAVOK.
pub type Sky = clear | no_significant_cloud | layers(List<Layer>)

pub fn Layer.parse(group: [u8]) -> Layer? {
  cover = try Cover.all.first_where(cover => group.starts_with(cover.code))
  rest = try group.strip_prefix(cover.code)
  if rest.size < 3 { return none }

  feet: u32? = if rest[..3] == "///" { none } else { try parse_feet(rest[..3]) }
  cloud_type: CloudType = match rest[3..] {
    "" => :ordinary
    "TCU" => :towering_cumulus
    "CB" => :cumulonimbus
    else => return none
  }

  Layer { cover, feet, cloud_type }
}

fn parse_feet(hundreds: [u8]) -> u32? { u32(try u16.of(try hundreds.parse_digits(10))) * 100 }
