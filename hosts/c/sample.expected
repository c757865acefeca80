Forecast for EGLL, between 21:00 on 31 January and 03:00 on 1 February (UTC).
From 21:00 on 31 January: wind from the southwest at 10 knots; visibility over 10 km; scattered clouds at 3,000 feet.
At times between 21:00 and 23:00 on 31 January: visibility 4 km; showers of rain.
Changing between 23:00 on 31 January and 01:00 on 1 February to: variable wind at 2 knots.
From 02:00 on 1 February: calm; visibility 400 m; fog; sky obscured above 100 feet.
Low of -1 C at 02:00 on 1 February.
This leaves out 1 group that couldn't be read.

Jan 31 21:00  wind from the southwest at 10 knots; visibility over 10 km; scattered clouds at 3,000 feet
    at times  wind from the southwest at 10 knots; visibility 4 km; showers of rain; scattered clouds at 3,000 feet
Jan 31 22:00  wind from the southwest at 10 knots; visibility over 10 km; scattered clouds at 3,000 feet
    at times  wind from the southwest at 10 knots; visibility 4 km; showers of rain; scattered clouds at 3,000 feet
Jan 31 23:00  wind from the southwest at 10 knots; visibility over 10 km; scattered clouds at 3,000 feet
    becoming  variable wind at 2 knots; visibility over 10 km; scattered clouds at 3,000 feet
Feb 01 00:00  wind from the southwest at 10 knots; visibility over 10 km; scattered clouds at 3,000 feet
    becoming  variable wind at 2 knots; visibility over 10 km; scattered clouds at 3,000 feet
Feb 01 01:00  variable wind at 2 knots; visibility over 10 km; scattered clouds at 3,000 feet
Feb 01 02:00  calm; visibility 400 m; fog; sky obscured above 100 feet
         low  -1 C

Unread at byte 134 (unknown): WS020/27040KT
