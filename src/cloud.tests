expect Layer.parse("FEW250") == Layer { cover: :few, feet: 25_000 }
expect Layer.parse("OVC000") == Layer { cover: :overcast, feet: 0 }
expect Layer.parse("BKN025CB") == Layer { cover: :broken, feet: 2500, cloud_type: :cumulonimbus }
expect Layer.parse("VV002") == Layer { cover: :obscured, feet: 200 }
expect Layer.parse("VV///") == Layer { cover: :obscured, feet: none }

expect Layer.parse("SCT030TCU")
  == Layer { cover: :scattered, feet: 3000, cloud_type: :towering_cumulus }

expect Layer.parse(each("BKN", "BKN25", "BKN0250", "BKN02X", "BKN025XX", "BNK025")) is none
