# Reviews
Each is of the commit that it names. All three bugs, and cases 2, 15 and 17, have since been fixed,
apart from headers such as `KBLV TAFF`.

## 2027-01-07, at 5705b34
One bug. Bulletins arrive on 2027-01-07, and START is
`TAF EGLL 071700Z 0718/0722 24010KT 9999 SCT030`.

Tried from C, through show_taf, show_feed, README.md's example and callers that aren't committed:
- 30,000 sound bulletins built from known answers, with every kind of section and with temperatures,
  at the ends of months and years. Every hour was right, and nothing was unread.
- 21,000 one-byte slips in a forecast, each before six forms of a second one. None hid or changed
  the second, or added an airport. Only a stray = lost a section or a temperature with no warning.
- Twenty repetitive bulletins of 2 MB, through both calls. Each took under half a second. The
  hostile 64 KB bulletin took the memory that README.md gives.
- By hand: headings, notes and remarks that look like forecasts, repeated and tied forecasts,
  bulletins cut short, leap days, the years 0 and 9999, and bytes that aren't ASCII.

### Bug: a note such as TILL 071900Z loses the rest of the forecast, with no warning
**Input:** `START RA TILL 071900Z FM072000 30030G45KT 0800 +TSRA OVC005CB=`

**Right answer:** The storm prevails at 20:00 and 21:00, and the summary says that 2 groups couldn't
be read. NOTES.md says that TILL starts a note, which costs only the rest of its own section, and
rule 3 leaves nothing of the earlier conditions after FM072000. `TIL 071900Z` and `TILL 071900` both
give that answer.

**What it did:** All four hours have 10 knots, over 10 km and rain. The summary has two lines, with
no storm and no warning. The eight groups from TILL on are reported as after the end. `decode_feed`
gives the same hours, and a second entry at byte 50 whose problem is "no valid period".

A remark gets that false entry too, though it loses no hours. `START LAST NO AMDS AFT 072000Z NEXT
081100Z=` is one forecast, and gives a second entry at byte 72 with the same problem.

### For the owner to decide
Each of these follows NOTES.md or README.md, and could still hurt a forecaster's score.

With no warning in the summary, or none at all:
1. **A misspelled keyword can become an airport.** In `START BEMC 0719/0721 27020KT 4000 RA FM072100
   30030KT 0800 FG=`, EGLL stays fine all evening, and a feed lists an airport called BEMC.
2. **A sound forecast can vanish behind a NIL,** despite rules 6 and 10. The feed
   `TAF EGLC 071700Z NIL= EGLL 0718/0720 CAVOK=` gives only EGLC's problem, and nothing is reported
   of EGLL. So does `VAPO 071700 0718/0720 24010KT CAVOK=` in its place.
3. **A bulletin that's cut short looks whole.** After `START=`, the fragment
   `TAF AMD EGLL 071830Z 0718/0722` holds 19:00 to 21:00 with "no details". Nothing says that its =
   is missing.
4. **A temperature after an early = is lost,** as in `START= TX12/0719Z`. So is a sound section after
   a remark, as in `START RMK TEST FM072000 30030KT 0800 FG=`. Both are in the unread list.
5. **An AMD that heads several airports counts only for the first.** So in `TAF AMD EGKK …= EGLL …=`,
   EGLL's amendment loses to a later entry that has the same issue time and isn't amended.

With a wrong answer, though some groups are reported:

6. **Another airport's weather can prevail,** despite rule 8. In `START EGK 071700Z 0718/0722 20005KT
   FM072000 30030KT 0800 FG TX01/0721Z`, whose second code has lost a letter, EGLL gets the fog and
   the high.
7. **A passing storm can prevail to the end,** despite rule 5, in `START TEMPO FM071900 4000 TSRA=`
   and in `START TMEPO 0719-0721 +TSRA=`.
8. **An amendment whose issue time is garbled can be ignored.** `TAF AMD EGLL 07193OZ 0718/0722 …`,
   with a letter O, counts as issued at 18:00. Against a forecast issued at 18:05, it holds 18:00,
   and none of the hours that it amends.
9. **A remark with no listed word is read as forecast.** In `START 2000FT WIND 27020KT BECMG
   0719/0720 23045KT=`, the wind aloft becomes a surface wind of 45 knots.

Left out, with a warning:

10. **A temperature at the period's very end,** as in `START TX12/0722Z=`. NOTES.md already asks.
11. **A temperature after a note or a volcanic ash layer,** as in `START WND 27015KT AFT 0720
    TX12/0719Z=` and `START VA000200 TX12/0719Z=`. The ash group is taken for a garbled marker.
12. **A 'from' section that starts before the valid period,** as in `START FM071730 30030KT 0800
    FG=`. The opening conditions prevail throughout, though it would have replaced them.

## 2027-01-08, at c1c3ecd
Two new bugs. The code hasn't changed since the review above, so its bug is still open. The arrival
date and START are as they are there.

Tried from C, through show_taf, show_feed and callers that aren't committed:
- 164,000 one-byte slips in 63 body groups, each before an FM, a BECMG and a TEMPO, and none adding
  an =. Eight garbled groups lost that section with no warning: the seven in bug 1, and case 13.
- 110,000 one-byte slips in nine forms of header, alone, after a forecast and after a NIL. Where the
  code itself was whole, only those in bug 2 named another airport.
- Every four-letter code as a second airport, in three forms of header. All were found, apart from
  17 such as TMPO that look like markers, when the header has no issue time.
- 1,500 feeds built from known answers, with ties, cancellations, NILs and missing issue times, at
  the ends of months. All 150,000 hours had the right holder.
- Both calls under about 11,000 heap limits, on eight threads with 128 KB stacks, and with the C
  compiled with sanitizers. Also null and empty input, and extreme dates. Nothing crashed or leaked.
- README.md's release and compile commands, and its 20 KB for a 30-hour forecast. Both hold.
- By hand: US, Canadian, Australian and military styles, and feeds with their framing left in.

### Bug 1: a garbled RASN, or the word RISK, loses the rest of the forecast, with no warning
**Input:** `START RASK FM072000 30030G45KT 0800 +TSRA OVC005CB TX12/0719Z=`, where RASK is RASN with
one byte changed.

**Right answer:** RASK is reported as unknown, and the summary counts it. The storm prevails at 20:00
and 21:00, and 19:00 has a high of 12. `RASX` gives that answer. NOTES.md lets RMK have a slip, which
is one byte that's lost, changed or added, and RASK is two slips from RMK.

**What it did:** All four hours have 10 knots and over 10 km, with no weather and no high. The summary
has two lines, with no storm and no warning. The seven groups from RASK on are reported as a remark.
`decode_feed` gives the same hours.

RMSN, RADK, RMDZ, RAPK, RMPL and 3SMK also lose the storm, and each is one slip from a real group. So
does plain English, as in `START RISK OF TS FM072000 …`.

### Bug 2: a slip in a label gives the forecast to an airport that doesn't exist, with no warning
**Input:** `TAF EGLL CORR 071700Z 0718/0722 24010KT 9999 SCT030=`, where CORR is COR with one byte
added.

**Right answer:** A forecast for EGLL with CORR reported, or else a problem. `TAF EGLL COR 071700Z …`
gives EGLL's forecast, and `TAF EGLL CO 071700Z …` is refused. The code straight after TAF is whole,
and no owner would want its weather filed under another.

**What it did:** `decode` gives "Forecast for CORR", with no warning, and reports TAF and EGLL as a
heading. `decode_feed` lists an airport CORR and no EGLL, with a false entry at byte 0 whose problem
is "no valid period". If EGLL has an earlier forecast, that one keeps the corrected hours.

It's the same for `KBLV TAFF 0718/0722 …`, and for a stray word of four characters after the code or
the issue time, as in `TAF EGLL 071700Z AUTO 0718/0722 …`. Case 1 above differs: there the real
airport keeps its header, and NOTES.md's rule for a next forecast applies.

### For the owner to decide
These go on from the twelve above. Each follows NOTES.md or README.md, or is a case that they leave
open.

With no warning in the summary:

13. **CLR with one byte changed can be COR,** which starts a remark. So `TAF KJFK 071700Z 0718/0722
    24010KT P6SM COR FM072000 30030G45KT 1/2SM +TSRA=` has no storm.
14. **An impossible issue time is believed.** After `START=`, `TAF AMD EGLL 171830Z 0718/0722 …` has
    one wrong digit, and counts as issued ten days after it arrived. It holds no hour, and nothing is
    reported.
15. **A forecast with one slip can vanish behind a NIL,** even with a full header, which widens case
    2. The feed `TAF EGLC 071700Z NIL= TAFXEGLL 071700Z 0718/0722 24010KT 9999=` gives only EGLC's
    problem.
16. **A remark can add an airport to a feed.** `START RMK NEXT TAF FROM 0806/0818=` adds FROM, and
    `START RMK WIND 0719/0721 27030KT=` adds WIND.

With a wrong answer, though some groups are reported:

17. **Other numbers can still prevail as a visibility.** The split wind in `START BECMG 0719/0720
    1801 5KT=` gives 1,801 m. The correction's time in `TAF EGLL 071830Z 0718/0722 COR 1830
    30030G45KT 9999=` gives 1,830 m, and 9999 is reported as conflicting.
18. **A cancellation that doesn't say CNL is a forecast.** After `START=`, `TAF AMD EGLL 071830Z
    0718/0722 CNCL=` holds its hours with "no details", and they aren't marked as canceled.
    `FCST CNCLD DUE INSUFFICIENT OBS` is read as a forecast too.
