EGKK
2027-01-07 19:00 held by evening.txt at byte 106, issued 2027-01-07 17:00
  prevailing  wind from the south at 5 knots; broken clouds at 1,000 feet
2027-01-07 20:00 canceled by amendments.txt at byte 58, amended, issued 2027-01-07 19:30

EGLL
2027-01-07 18:00 held by evening.txt at byte 41, issued 2027-01-07 17:00
  prevailing  wind from the southwest at 10 knots; visibility over 10 km
2027-01-07 19:00 held by evening.txt at byte 41, issued 2027-01-07 17:00
  prevailing  wind from the southwest at 10 knots; visibility over 10 km
    at times  wind from the southwest at 10 knots; visibility 4 km; rain
2027-01-07 20:00 held by amendments.txt at byte 0, amended, issued 2027-01-07 19:30
  prevailing  wind from the south at 15 knots; broken clouds at 800 feet
        high  7 C

evening.txt: Problem at byte 0: no forecast was issued for EGLC
amendments.txt: Problem at byte 58: the forecast for EGKK is canceled
evening.txt: Unread at byte 141 (unknown): XYZ
