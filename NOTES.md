# Notes

## Open questions
- **Is a code a stray word if it has a TAF of its own?** `TAF EGLC TAF LTAF 071700Z 0718/0722` could
  be one header with a second TAF and a stray word, or one that's cut short before a sound one. By
  rule 10, it's two, and LTAF has its forecast. So `TAF KBLV TAF AUTO 0718/0722` is AUTO's.

## Rules that must always hold
1. The timeline has every hour of the valid period exactly once, in order, and no other hour.
2. A day number lands on the right date, even across the end of a month or a year.
3. After a 'from' section, nothing is left of the earlier conditions.
4. A 'becoming' section changes the elements that it names, and no others.
5. Temporary conditions never alter the prevailing ones.
6. A group that wasn't understood is never dropped silently: I'm told exactly where it is.
7. No bulletin, however garbled, crashes the daemon.
8. An airport's hour comes whole from the one entry that holds it. Nothing carries over from another
   forecast or another airport, whether lasting or temporary.
9. An airport's timeline has each covered hour exactly once, even across a month's end. Reordering
   the bulletins changes no hour's conditions, except where the later entry wins a tie.
10. In a feed, a NIL, canceled or refused forecast never hides a sound one after it.
11. A temperature keeps the sign, value and hour that were written.
12. Reading temperatures changes no hour's wind, visibility, weather or cloud.

## Other rules
- A forecast needs an airport code and a valid period such as 3118/0124. The older forms without day
  numbers, such as 311824 and FM1200, aren't read. An issue time may be missing, or have a slip in
  it, which is one byte that's lost, changed or added.
- The office in a heading such as FTUS41 KOKX 311700 isn't taken for the airport. A header with no
  TAF in it is refused if a wind or cloud group comes before it.
- After TAF, any labels and a code, a header may have one stray word among the labels and the single
  issue time before its period or NIL. That time may be missing or garbled, as in any header. A
  stray word is AUTO, or a label with one letter or digit added, even a real code such as LTAF.
- A stray word isn't the airport, starts no forecast, and doesn't make this one amended or
  corrected. A forecast reports it as unknown, and a NIL or CNL names the real airport. In any other
  header, such as KBLV TAFF 0718/0722, the last code is the airport.
- `decode` reads only the first airport's forecast. The groups of the others are reported as unread,
  unless the first is NIL, CNL or refused. `decode_feed` reads them all.
- The next forecast is known by TAF, or by an airport code and a time that ends in Z. It's also
  known by a code, any labels and time, a period and a wind, unless the code could be weather or a
  marker, as VAPO could. With none of those, its sections are taken for the first airport's, though
  after an = they only add the warning below. A feed knows more headers after an =.
- TILL, THRU, FROM, NEXT, LAST and RISK never start a next forecast, even after an =. A TAF before
  one still does.
- Groups after the first = aren't read, and are reported as coming after the end. If a marker that
  would have opened a section is among them, before any next forecast, the summary's last line is
  "More of this forecast may follow its end mark, and is left out." A marker in a remark wouldn't
  have opened one, but a remark stops at an =. So RMK ...= FM072000 gets the warning, and
  = RMK FM072000 doesn't.
- A valid period is taken to start between 25 days before the arrival date and 2 days after. Those
  28 days never hold a day number twice.
- Every other day number, including the period's end, means a date from 13 days before the period's
  first day to 14 days after it. One that fits no such date is refused and not guessed at.
- A bulletin with NIL or CNL after its valid period, or NIL in place of it, gives no timeline. It's
  a problem that names the airport.
- A valid period of over 36 hours is refused, as one that runs backward is, even with CNL after it.
  With NIL, the period isn't looked at. A section's own period has no such limit.
- A section whose marker or time is garbled, or that lies wholly outside the valid period, is left
  out, and all its groups are reported. The conditions before it carry on.
- These count as garbled markers:
  - a period with no keyword, or with something run into its start;
  - any other group that begins with PROB, or a PROB before BECMG or FM;
  - TEMPO, INTER, BECMG, PROB30 or PROB40 with anything in place of one character, or just the first
    two or more characters of one, or the last three or more;
  - F or FM alone, or a group that begins with FM and has a digit;
  - a group that ends in six digits, with an M or just one or two characters before them.
- A TEMPO or INTER that comes straight after garbled odds is left out, and reported with them as a
  bad section. Those are the garbled forms of PROB above. They're also PROB and any two digits that
  a stray space has split, as in PROB 30 or P ROB50. After any other unread group, it's kept.
- PRO 30, PRO 40 and PROB 0 are garbled odds, as PROB30 or PROB40 with a space in place of one
  character.
- A second wind in one section is taken for a lost marker, and the rest of that section is reported.
  So is a wind that has both a read and an unread group before it. By rule 12, a temperature counts
  as an unread group here, so the wind in 9999 TX12/0814Z 24010KT is reported.
- WND, QNH, Q, AFT, TIL, TILL, TL, BY and RISK start a note, and the rest of that section is
  reported. In a header, a RISK that's the first group or follows a label is an airport code.
- Four digits straight after an unknown group that's made only of letters, as in QFE 0998, are
  reported as unknown too. So are four straight after an AMD or COR that ends the header, and four
  that would make a wind if joined to the unreadable group after them, as in 1801 5KT. The rest of
  that section is read as usual.
- Of two other groups that give the same element and don't add up, as in 9999 CAVOK, the first holds
  and the second is reported. So is a ninth weather group or cloud layer, where the code allows
  three and four.
- Everything from RMK, AMD, COR, LAST or METWATCH to the end of the forecast is a remark. RMK may
  have one slip in it, or be run into its neighbor. But RM, RK, RAK and RMA could be a garbled RA,
  so they only start a note. A word that's two slips from RMK, such as RASK or 3SMK, starts no
  remark.
- An element that an opening or 'from' section leaves out is unknown. Weather is the exception: none
  named means none expected.
- A change replaces a whole element, so one cloud layer replaces them all, and a wind with no gust
  ends the gusts. CAVOK names visibility, weather and cloud.
- A 'becoming' change prevails from the end of its window. During the window the old conditions
  prevail, and the new ones are possible.
- In an hour that a 'from' section splits, as FM071530 does, what held at the top of the hour
  prevails. The new conditions are possible in that hour, and prevail from the next.
- A 'from' section ends a running temporary or 'becoming' section that's written before it. One
  that's written after it runs on, since some countries list all their temporary sections last. So
  does one that starts with the 'from' section or later.
- Lasting changes take effect in order of time, however they're written. In a tie, a 'from' section
  beats a 'becoming' one, and otherwise the one that's written later wins.
- PROB sections are temporary. Temporary sections that overlap are separate possibilities.
- A section that's written after a 'from' section which splits an hour varies the new conditions in
  that hour, and not the prevailing ones.
- The summary gives each section's period as written, even if a 'from' section cuts it short. Its
  count of unread groups leaves out headings, remarks and whatever comes after the end.
- Lower case is accepted, and control characters count as spaces.

### Temperatures
- A high is TX and a low is TN, then an M if it's below zero, two digits of degrees Celsius, a slash,
  a day, an hour and Z. M00 is 0. The day is dated as a section's is, and hour 24 ends it.
- A temperature belongs to the whole forecast, whichever section it's written in. It goes on the
  hour that it names, and no other.
- One whose hour is outside the valid period, or at its very end as with TX12/0824Z in 0718/0824, is
  on no hour, has no line in the summary, and is reported as unknown.
- An airport's hour shows no temperature from a forecast that doesn't hold it, even if the amendment
  that holds it gives none. Each entry's own forecast still has its temperatures.
- Of two highs, or two lows, for one hour, the first holds and the second is reported as
  conflicting, even if they agree. A high and a low aren't compared.
- One that's garbled is reported as unknown. One in a heading, a section that's left out, a note or
  a remark, or after a lost marker or the end, is reported with the groups around it.
- The summary gives each a line, in the bulletin's order, after the sections and before any warning.

### Feeds
- A bad bulletin never fails the call. Time and memory grow about in step with the input.
- Each bulletin is cut into stretches, one for each forecast, that cover its bytes exactly once. The
  first includes any heading, and a bulletin with no forecast is one stretch.
- The text before the first known forecast is a heading if it has no period, NIL, CNL, =, wind or
  cloud group. Otherwise it's a stretch of its own, so that it can't hide that forecast.
- A next forecast is known as above, and also by a code and NIL straight after an =. Its stretch
  starts at the labels (TAF, AMD, COR or RTD) before its code, or at its code if there are none.
- Each of these also starts a stretch straight after an =, whatever is before that:
  - any labels, a code, any labels and issue time, and then a period or NIL. The code may look like
    weather, as VAPO does, and the time may be missing or garbled;
  - the same with one garbled group in place of the code, if its issue time is sound and ends in Z.
    A sound one has a day from 1 to 31, and a real hour and minute.
- A marker, even a garbled one, or a word that starts a note or remark, starts no stretch that way.
  One that's like a code can still start one in the other ways, as in = TMPO NIL.
- Anywhere else, a header with no TAF, no time in Z and no wind, such as EGLL 0718/0722 CAVOK,
  starts no stretch. After a forecast, it's read or reported with that one's groups. After a NIL or
  another problem, it's just part of that entry's stretch.
 forecasts, with no = after it, is the second's, even if it was meant as
  the last word of a remark.
- A TAF between a code and its valid period or NIL, as in KBLV TAF 0718/0824, starts no second
  stretch. That header starts at its code if it's known without the TAF, or follows an =.
- A heading in the middle of a bulletin stays in the stretch before it, and its office starts none.
  But if its time has a Z, the office is known as a next forecast, as in EGGY 071700Z.
- Each stretch gives one entry, in the input's order, with what `decode` gives for that stretch
  alone. But unread positions count from the start of the bulletin.
- Each airport that has a forecast or a cancellation is listed once, in order of its code. Its
  timeline has every hour in any of their valid periods, and skips the hours between them.
- Of those whose valid period has an hour, the one issued last, at or before the hour's start, holds
  it. If all were issued later, the one issued first does. Where issue times tie, a corrected one
  beats one that isn't, then an amended one beats one that isn't, and then the later entry wins.
- One with no readable issue time counts as issued at the start of its valid period.
- An hour that a cancellation holds has no conditions. NIL and the other problems hold no hours.
