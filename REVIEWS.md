# Reviews

## 2027-01-07, at 5705b34
One bug. Bulletins arrive on 2027-01-07, and START is
`TAF EGLL 071700Z 0718/0722 24010KT 9999 SCT030`.

Tried from C, through show_taf, show_feed, README.md's example and callers that aren't committed:
- 30,000 sound bulletins built from known answers, with every kind of section and with temperatures,
  at the ends of months and years. Every hour was right, and nothing was unread.
- 21,000 one-byte slips in a forecast, each before six forms of a second one. None hid or changed
  the second, or added an airport. Only a stray = lost a section or a temperature with no warning.
- Twenty repetitive bulletins of 2 MB, through both calls. Each took under half a second. The
  hostile 64 KB bulletin took the memory that README.md gives.
- By hand: headings, notes and remarks that look like forecasts, repeated and tied forecasts,
  bulletins cut short, leap days, the years 0 and 9999, and bytes that aren't ASCII.

### Bug: a note such as TILL 071900Z loses the rest of the forecast, with no warning
**Input:** `START RA TILL 071900Z FM072000 30030G45KT 0800 +TSRA OVC005CB=`

**Right answer:** The storm prevails at 20:00 and 21:00, and the summary says that 2 groups couldn't
be read. NOTES.md says that TILL starts a note, which costs only the rest of its own section, and
rule 3 leaves nothing of the earlier conditions after FM072000. `TIL 071900Z` and `TILL 071900` both
give that answer.

**What it did:** All four hours have 10 knots, over 10 km and rain. The summary has two lines, with
no storm and no warning. The eight groups from TILL on are reported as after the end. `decode_feed`
gives the same hours, and a second entry at byte 50 whose problem is "no valid period".

A remark gets that false entry too, though it loses no hours. `START LAST NO AMDS AFT 072000Z NEXT
081100Z=` is one forecast, and gives a second entry at byte 72 with the same problem.

### For the owner to decide
Each of these follows NOTES.md or README.md, and could still hurt a forecaster's score.

With no warning in the summary, or none at all:
1. **A misspelled keyword can become an airport.** In `START BEMC 0719/0721 27020KT 4000 RA FM072100
   30030KT 0800 FG=`, EGLL stays fine all evening, and a feed lists an airport called BEMC.
2. **A sound forecast can vanish behind a NIL,** despite rules 6 and 10. The feed
   `TAF EGLC 071700Z NIL= EGLL 0718/0720 CAVOK=` gives only EGLC's problem, and nothing is reported
   of EGLL. So does `VAPO 071700 0718/0720 24010KT CAVOK=` in its place.
3. **A bulletin that's cut short looks whole.** After `START=`, the fragment
   `TAF AMD EGLL 071830Z 0718/0722` holds 19:00 to 21:00 with "no details". Nothing says that its =
   is missing.
4. **A temperature after an early = is lost,** as in `START= TX12/0719Z`. So is a sound section after
   a remark, as in `START RMK TEST FM072000 30030KT 0800 FG=`. Both are in the unread list.
5. **An AMD that heads several airports counts only for the first.** So in `TAF AMD EGKK …= EGLL …=`,
   EGLL's amendment loses to a later entry that has the same issue time and isn't amended.

With a wrong answer, though some groups are reported:

6. **Another airport's weather can prevail,** despite rule 8. In `START EGK 071700Z 0718/0722 20005KT
   FM072000 30030KT 0800 FG TX01/0721Z`, whose second code has lost a letter, EGLL gets the fog and
   the high.
7. **A passing storm can prevail to the end,** despite rule 5, in `START TEMPO FM071900 4000 TSRA=`
   and in `START TMEPO 0719-0721 +TSRA=`.
8. **An amendment whose issue time is garbled can be ignored.** `TAF AMD EGLL 07193OZ 0718/0722 …`,
   with a letter O, counts as issued at 18:00. Against a forecast issued at 18:05, it holds 18:00,
   and none of the hours that it amends.
9. **A remark with no listed word is read as forecast.** In `START 2000FT WIND 27020KT BECMG
   0719/0720 23045KT=`, the wind aloft becomes a surface wind of 45 knots.

Left out, with a warning:

10. **A temperature at the period's very end,** as in `START TX12/0722Z=`. NOTES.md already asks.
11. **A temperature after a note or a volcanic ash layer,** as in `START WND 27015KT AFT 0720
    TX12/0719Z=` and `START VA000200 TX12/0719Z=`. The ash group is taken for a garbled marker.
12. **A 'from' section that starts before the valid period,** as in `START FM071730 30030KT 0800
    FG=`. The opening conditions prevail throughout, though it would have replaced them.
