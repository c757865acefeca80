# Notes

## Rules that must always hold
1. The timeline has every hour of the valid period exactly once, in order, and no other hour.
2. A day number lands on the right date, even across the end of a month or a year.
3. After a 'from' section, nothing is left of the earlier conditions.
4. A 'becoming' section changes the elements that it names, and no others.
5. Temporary conditions never alter the prevailing ones.
6. A group that wasn't understood is never dropped silently: I'm told exactly where it is.
7. No bulletin, however garbled, crashes the daemon.
8. An airport's hour comes whole from the one entry that holds it. Nothing carries over from another
   forecast or another airport, whether lasting or temporary.
9. An airport's timeline has each covered hour exactly once, even across a month's end. Reordering
   the bulletins changes no hour's conditions, except where the later entry wins a tie.
10. In a feed, a NIL, canceled or refused forecast never hides a sound one after it.
11. A temperature keeps the sign, value and hour that were written.
12. Reading temperatures changes no hour's wind, visibility, weather or cloud.

## Other rules
These are the rules that neither SPEC.md nor README.md gives. A *slip* is one byte that's lost,
changed or added. A *label* is TAF, AMD, COR or RTD. A *code* is a letter and then three letters or
digits, as an airport's is.

Lower case is accepted, and control characters count as spaces.

### Headers
- A forecast needs a code and a valid period such as 3118/0124. Its issue time may be missing, or
  have a slip in it.
- The office in a heading such as FTUS41 KOKX 311700 isn't taken for the airport. A header with no
  TAF in it is refused if a wind or cloud group comes before it.
- After TAF, any labels and a code, a header may have one *stray word* among the labels and the
  single issue time before its period or NIL. That's AUTO, or a label with one letter or digit added,
  even a real code such as LTAF. But a code with a TAF of its own isn't a stray word, so
  TAF EGLC TAF LTAF 071700Z 0718/0722 is LTAF's forecast.
- A stray word isn't the airport, starts no forecast, and doesn't make this one amended or
  corrected. A forecast reports it as unknown, and a NIL or CNL names the real airport.
- NIL or CNL after the valid period, or NIL in place of it, gives a problem that names the airport.
- A valid period that runs backward, is too long or doesn't fit the arrival date is refused, even
  with CNL after it. With NIL, the period isn't looked at.

### Markers and notes
- A section whose marker or time is garbled, or that lies wholly outside the valid period, is left
  out, and all its groups are reported. The conditions before it carry on. A day number that fits
  no date in README.md's range counts as garbled, and isn't guessed at. A section's own period may be
  over 36 hours long.
- These count as garbled markers:
  - a period with no keyword, or with something run into its start;
  - TEMPO, INTER, BECMG, PROB30 or PROB40 with anything in place of one character, or just the first
    two or more characters of one, or the last three or more;
  - any other group that begins with PROB and isn't sound odds, or a PROB before BECMG or FM;
  - F or FM alone, or a group that begins with FM and has a digit;
  - a group that ends in six digits, with an M or just one or two characters before them.
- A TEMPO or INTER that comes straight after garbled odds is left out, and reported with them as a
  bad section. After any other unread group, it's kept. Garbled odds are the garbled forms of PROB
  above; PROB and any two digits that a space has split, as in PROB 30 or P ROB50; and PROB30 or
  PROB40 with a space in place of one character, as in PRO 30, PRO 40 or PROB 0.
- WND, QNH, Q, AFT, TIL, TILL, TL, BY and RISK start a note, and the rest of that section is
  reported. In a header, a RISK that's the first group or follows a label is a code.

### A section's groups
- A second wind in one section is taken for a lost marker, and the rest of that section is reported.
- Of two other groups that give the same element and don't add up, as in 9999 CAVOK, the first holds
  and the second is reported.
- An element that an opening or 'from' section leaves out is unknown. Weather is the exception: none
  named means none expected.
- A change replaces a whole element, so one cloud layer replaces them all, and a wind with no gust
  ends the gusts. CAVOK names visibility, weather and cloud.

### Where a forecast ends
- Everything from RMK, AMD, COR, LAST or METWATCH to the end of the forecast is a remark. RMK may
  have one slip in it, or be run into its neighbor. But RM, RK, RAK and RMA could be a garbled RA,
  so they only start a note.
- Groups after the first =, and those of a next forecast, are reported as coming after the end. If a
  marker that would have opened a section is among them, before any next forecast, the summary's
  last line is "More of this forecast may follow its end mark, and is left out." A marker in a remark
  wouldn't have opened one, but a remark stops at an =. So RMK ...= FM072000 gets the warning, and
  = RMK FM072000 doesn't.
- A next forecast is known in these ways and no others. TILL, THRU, FROM, NEXT, LAST and RISK don't
  count as its code, so they need a TAF before them.
  - Anywhere, by TAF.
  - Anywhere, by a code and a time that ends in Z.
  - Anywhere, by a code, any labels and time, a period and a wind, unless the code could be weather
    or a marker, as VAPO could.
  - In a feed, straight after an =, by a code and NIL, even as in = TMPO NIL.
  - In a feed, straight after an =, by a code with a TAF among the labels and times that lead from
    it to a period or NIL.
  - In a feed, straight after an =, by any labels, a code, any labels and issue time, and then a
    period or NIL. The code may look like weather, and the time may be missing or garbled. One
    garbled group may stand in for the code if the time ends in Z, and has a day from 1 to 31 and a
    real hour and minute. Neither can be a marker, even a garbled one, or start a note or remark.

### The timeline and the summary
- A 'from' section ends a running temporary or 'becoming' section that's written before it. One
  that's written after it runs on, since some countries list all their temporary sections last. So
  does one that starts with the 'from' section or later.
- In an hour that a 'from' section splits, as FM071530 does, what held at the top of the hour
  prevails. The new conditions prevail from the next.
- Lasting changes take effect in order of time, however they're written. In a tie, a 'from' section
  beats a 'becoming' one, and otherwise the one that's written later wins.
- PROB sections are temporary.
- The summary gives each section's period as written, even if a 'from' section cuts it short. Its
  count of unread groups leaves out headings, remarks and whatever comes after the end.

### Temperatures
- A high is TX and a low is TN, then an M if it's below zero, two digits of degrees Celsius, a slash,
  a day, an hour and Z. M00 is 0, and hour 24 ends the day.
- Of two highs, or two lows, for one hour, the second is reported as conflicting, even if they agree.
  A high and a low aren't compared.
- One that's garbled, or has no hour in the timeline, is reported as unknown. One in a heading, a
  section that's left out, a note or a remark, or after a lost marker or the end, is reported with
  the groups around it.
- The summary gives a line to each that's on an hour, in the bulletin's order, after the sections and
  before any warning.

### A feed's entries
- A bulletin with no forecast is one entry.
- The text before the first known forecast is a heading, and part of that forecast's entry, if it has
  no period, NIL, CNL, =, wind or cloud group. Otherwise it's an entry of its own, so that it can't
  hide that forecast.
- A heading in the middle of a bulletin stays in the entry before it. Its office starts none, unless
  its time has a Z.
- An AMD or COR between two forecasts, with no = after it, is the second's, even if it was meant as
  the last word of a remark.
- A TAF between a code and its valid period or NIL, as in KBLV TAF 0718/0824, starts no second
  entry. That header starts at its code if a next forecast is known there.
