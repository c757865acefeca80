# taf
This library decodes a TAF, the terse coded forecast for an airport, so that a C program can compare
it with other forecasts hour by hour. You pass it one bulletin and the date that the bulletin arrived.
It returns each hour's prevailing and possible conditions and any high or low, a summary in plain
English, and the position of every group that it didn't understand. A *group* is one word of a
bulletin, and one that's in that list is *unread*, or *reported*.

It reads wind, visibility, weather and cloud groups, CAVOK and NSW, and highs and lows such as
TX12/0814Z and TNM01/0806Z. It tells lasting changes, which are 'from' (FM) and 'becoming' (BECMG)
sections, from temporary ones, which are TEMPO, INTER and PROB sections. It can also
[follow a feed](#follow-a-feed) of bulletins, with many airports and their amendments.

Much of what it does is [proved](#whats-proved), and the rest is [only tested](#whats-only-tested).
A damaged bulletin can still mislead it, so read its [limits](#limits) before you rely on it.

## Try it
You need `stet` and a C compiler. Run these commands in this folder. The first proves, tests and
builds the library, which takes a minute or two.
```sh
stet release taf.stet --lib c -o out
cc -O2 -iquote out hosts/c/show_taf.c out/taf_rt.c out/taf_try.c out/libtaf.a -pthread -o out/show_taf
out/show_taf 2027-01-31 < hosts/c/sample.txt
```
The last command decodes this bulletin, as if it had arrived on 31 January 2027:
```text
TAF EGLL 312000Z 3121/0103 24010KT 9999 SCT030
  TEMPO 3121/3123 4000 SHRA
  BECMG 3123/0101 VRB02KT
  FM010200 00000KT 0400 FG VV001 WS020/27040KT TNM01/0102Z=
```
It prints the summary, the hours and the one group that it couldn't read, which is wind shear:
```text
Forecast for EGLL, between 21:00 on 31 January and 03:00 on 1 February (UTC).
From 21:00 on 31 January: wind from the southwest at 10 knots; visibility over 10 km; scattered clouds at 3,000 feet.
At times between 21:00 and 23:00 on 31 January: visibility 4 km; showers of rain.
Changing between 23:00 on 31 January and 01:00 on 1 February to: variable wind at 2 knots.
From 02:00 on 1 February: calm; visibility 400 m; fog; sky obscured above 100 feet.
Low of -1 C at 02:00 on 1 February.
This leaves out 1 group that couldn't be read.

Jan 31 21:00  wind from the southwest at 10 knots; visibility over 10 km; scattered clouds at 3,000 feet
    at times  wind from the southwest at 10 knots; visibility 4 km; showers of rain; scattered clouds at 3,000 feet
Jan 31 22:00  wind from the southwest at 10 knots; visibility over 10 km; scattered clouds at 3,000 feet
    at times  wind from the southwest at 10 knots; visibility 4 km; showers of rain; scattered clouds at 3,000 feet
Jan 31 23:00  wind from the southwest at 10 knots; visibility over 10 km; scattered clouds at 3,000 feet
    becoming  variable wind at 2 knots; visibility over 10 km; scattered clouds at 3,000 feet
Feb 01 00:00  wind from the southwest at 10 knots; visibility over 10 km; scattered clouds at 3,000 feet
    becoming  variable wind at 2 knots; visibility over 10 km; scattered clouds at 3,000 feet
Feb 01 01:00  variable wind at 2 knots; visibility over 10 km; scattered clouds at 3,000 feet
Feb 01 02:00  calm; visibility 400 m; fog; sky obscured above 100 feet
         low  -1 C

Unread at byte 134 (unknown): WS020/27040KT
```

## Call it
Save this program, and compile it as above in place of show_taf.c. The generated out/taf.h explains
every field.
```c
#include <stdio.h>
#include <string.h>
#include "taf.h"

int main(void) {
  const char *text = "TAF KJFK 312320Z 3123/0102 18012KT P6SM SKC TEMPO 0100/0101 2SM -SN=";
  taf_Bytes bulletin = {(const uint8_t *)text, strlen(text)};
  taf_Arrival arrival = {.year = 2026, .month = 12, .day = 31};

  taf_Heap heap = {.limit = 64 << 20};  // One for each bulletin.
  taf_ForecastOrProblem result;
  if (taf_try_decode(&heap, bulletin, &arrival, &result) != taf_RETURNED) {
    puts(taf_stopped());  // It ran out of memory.
  } else if (result.kind == taf_ForecastOrProblem_failed) {
    taf_Text why = taf_explain(&result.failed);
    printf("%.*s\n", (int)why.size, why.data);
    taf_drop_Text(&why);
  } else {
    printf("%.*s", (int)result.ok.summary.size, result.ok.summary.data);
    for (size_t i = 0; i < result.ok.hours.size; i++) {
      const taf_Hour *hour = &result.ok.hours.data[i];
      if (!hour->prevailing.visibility.is_some) continue;
      printf("%lld: %u m, %zu other possible\n", (long long)hour->start,
             hour->prevailing.visibility.value.meters, hour->possible.size);
    }
  }

  taf_free_heap(&heap);  // This frees the result.
}
```
- Times are Unix seconds, speeds are knots, visibility is meters and cloud heights are feet.
- An hour's `high` and `low` are degrees Celsius. Most hours have neither, so test `is_some`.
- Text has no zero byte after it. `taf_describe` puts one hour's conditions into words.
- The library keeps no state, so threads can decode at the same time, each with its own heap.
- A bulletin gives a *problem* in place of a forecast if its header can't be read, or if it says NIL
  (none was issued) or CNL (it's canceled).

[NOTES.md](NOTES.md) has the choices that the library makes where a bulletin is unclear.

## Follow a feed
`taf_decode` reads only a bulletin's first forecast. `taf_decode_feed` takes a list of bulletins,
each with its arrival date, and reads them all. It keeps no state, so pass the earlier bulletins
again with each new one. A bad bulletin never fails it. It returns:
- **Entries,** one for each forecast, in the input's order. Each has its bulletin's index, its offset
  and size, and the forecast or problem that `taf_decode` gives for just those bytes. Unread
  positions count from the start of the bulletin.
- **Airports,** in order of their codes. Each has every hour that one of its forecasts or
  cancellations covers, and skips those between. An hour names the entry that holds it, and has that
  forecast's prevailing and possible conditions, high and low, or is canceled and has none.

Of the forecasts and cancellations that cover an hour:
1. The one issued last, at or before the hour's start, holds it. So an amendment doesn't rewrite an
   hour that has begun.
2. If all were issued later than that, the one issued first holds it.
3. Where issue times tie, a corrected one beats one that isn't, then an amended one beats one that
   isn't, and then the later entry wins.

[show_feed.c](hosts/c/show_feed.c) is a caller. Build the library as above, and give it a date before
each file:
```sh
cc -O2 -iquote out hosts/c/show_feed.c out/taf_rt.c out/taf_try.c out/libtaf.a -pthread -o out/show_feed
cd hosts/c
../../out/show_feed 2027-01-07 evening.txt 2027-01-07 amendments.txt
```
Those two bulletins are:
```text
FTUK31 EGGY 071700
TAF EGLC 071700Z NIL=
TAF EGLL 071700Z 0718/0721 24010KT 9999 TEMPO 0719/0721 4000 RA=
TAF EGKK 071700Z 0719/0721 20005KT XYZ BKN010=
```
```text
TAF AMD EGLL 071930Z 0718/0721 18015KT BKN008 TX07/0720Z=
TAF AMD EGKK 071930Z 0719/0721 CNL=
```
It prints each airport's hours, and then the problems and the unread groups:
```text
EGKK
2027-01-07 19:00 held by evening.txt at byte 106, issued 2027-01-07 17:00
  prevailing  wind from the south at 5 knots; broken clouds at 1,000 feet
2027-01-07 20:00 canceled by amendments.txt at byte 58, amended, issued 2027-01-07 19:30

EGLL
2027-01-07 18:00 held by evening.txt at byte 41, issued 2027-01-07 17:00
  prevailing  wind from the southwest at 10 knots; visibility over 10 km
2027-01-07 19:00 held by evening.txt at byte 41, issued 2027-01-07 17:00
  prevailing  wind from the southwest at 10 knots; visibility over 10 km
    at times  wind from the southwest at 10 knots; visibility 4 km; rain
2027-01-07 20:00 held by amendments.txt at byte 0, amended, issued 2027-01-07 19:30
  prevailing  wind from the south at 15 knots; broken clouds at 800 feet
        high  7 C

evening.txt: Problem at byte 0: no forecast was issued for EGLC
amendments.txt: Problem at byte 58: the forecast for EGKK is canceled
evening.txt: Unread at byte 141 (unknown): XYZ
```

## What's proved
These hold for any bytes and any arrival date. The claims are on `decode` and `decode_feed` in
taf.stet, and their terms are in the files named *_rules.stet and in src/groups.stet.

A *marker* is what opens a section, such as `FM072000` or `PROB30 TEMPO 0719/0721`, and PROB30 is its
*odds*. A *label* is TAF, AMD, COR or RTD. A *slip* is one byte that's lost, changed or added. A
*note* is free text to the end of a section, and a *remark* is free text to the end of the forecast.

The rules about times, groups, conditions and temperatures are for a bulletin that gives a forecast.
Markers, notes, remarks and the next forecast are known by the shapes that NOTES.md lists, and the
proofs don't show that those guesses are right.

**The call**
- Decoding a bulletin or a feed ends, and never panics. It can still run out of memory.
- A bulletin that begins like `TAF KJFK 311730Z 3118/0124`, with or without AMD or COR after the
  TAF, gives a forecast for that airport, however garbled the rest is. Its code has to be four
  letters, and its period has to fit a real arrival date and last at most 36 hours, with no NIL or
  CNL next.
- A forecast is amended just when its header has an AMD that isn't reported as unread, and likewise
  for corrected and COR. So a label that's reported as part of a heading doesn't count.
- A header with NIL or CNL straight after its valid period never gives a forecast.

**Times**
- The valid period is what the first group shaped like `3118/0124` says. It starts from 25 days before
  the arrival date to 2 days after, and is never over 36 hours long.
- Its end, and each later section's times, are the ones that are written, on dates from 13 days
  before its first day to 14 days after.
- The timeline has each hour of the valid period exactly once, in order.

**Sections and unread groups**
- Each byte that isn't blank is in one group. Each group is in the header, is in a section, is a
  temperature, is an `=`, or is reported. Each report is the exact position of one group, in the
  bulletin's order.
- The opening conditions come first. Each other section has the kind, period and percent that its
  marker gives, in the bulletin's order.
- Up to the first =, remark or next forecast, a well-formed marker opens a section if its period
  touches the valid period. An FM's time has to be inside the valid period. The exception is a marker
  with extra odds before it or an extra period after it.
- A TEMPO or INTER that comes straight after odds, even garbled ones, never opens a section without
  them.
- A section says all that its unreported groups do, apart from temperatures, and nothing else.
- A section stops at the next note or marker, even a garbled one. So a TEMPO's groups never join the
  section before it, as long as the TEMPO is recognized.
- Four digits straight after an unknown group that's made only of letters, in the same section, are
  reported, and don't count as a readable group. So are four straight after an AMD or COR that ends
  the header, and four that start a split wind, though finding such a wind is only tested.
- A wind that has both a read and an unread group before it in its section is taken for a sign of a
  lost marker. It's reported, with the rest of that section. A temperature counts as unread for that.
- Any other readable wind, visibility, weather or cloud in a section is used, unless another group
  gives the section that element, or it follows a wind that's reported.
- No section has a group from after an =, from a remark or from the next forecast.
- A word is taken for RMK only if it's at most one slip from it, or begins or ends with it. TILL,
  THRU, FROM, NEXT, LAST and RISK never end the sections as a next forecast's airport.

**What prevails**
- The opening conditions prevail until the first lasting change.
- Once a 'from' section prevails, nothing is left of the earlier conditions, and they never return.
- At the end of its period, a 'becoming' section changes the elements that it names, and no others.
  One that a 'from' section has cut short changes nothing.
- Striking out a temporary section never changes the prevailing conditions.

**What's possible**
- An hour lists each temporary or 'becoming' section whose period touches it, unless a 'from'
  section has replaced that one, and each 'from' section that starts partway through it. It lists
  each once, in the bulletin's order, and nothing else.
- Each has the elements that its section names, and the prevailing values of the rest. But in an hour
  that a 'from' section splits, that section takes nothing from the prevailing conditions, and those
  written after it take the rest from it.

**Temperatures**
- An hour's high or low has the sign, value and hour of a TX or TN group that isn't reported. Its day
  is dated as a section's is.
- That group is in a section that was kept, and before any wind there that's reported. So it's never
  from a heading, a note, a remark, a section that's left out or after the end.
- Each well-formed temperature in such a place is on its hour. It's reported instead if that hour is
  outside the valid period, or if it's a second high or low for that hour. This relies on its not
  being taken for a marker or another kind of group, which is only tested.
- A group that's read as a temperature gives no wind, visibility, weather or cloud.

**A feed**

These take each entry's airport, labels and issue time as they were read, and a cancellation's period
too. Reading them is only tested, apart from what's said above.
- The entries go through the bulletins in order, and cover each one's bytes exactly once. Each has
  what `decode` gives for its bytes alone, with unread positions from the bulletin's start.
- A forecast that's recognized after another starts its own entry, at its labels (such as TAF AMD)
  or else at its code. The earlier one may be garbled, as long as it has a TAF, period, NIL, CNL, =,
  wind or cloud group. A code that could be a heading's office, as in FTUK31 EGGY 071700, doesn't
  count. Nor does a header's stray word, as in TAF EGLL CORR 071700Z 0718/0722.
- So does any header straight after an =, if only labels and an issue time lead from its code to a
  period or NIL. The code may be garbled if the time is sound and ends in Z. It can't be a marker,
  one of the six English words above, or a word that starts a note or remark.
- The airports are just those with a forecast or a cancellation, once each and in order. Each has
  just the hours of their valid periods, once each and in order.
- Each hour names the entry that the three rules above give it to, which is one of that airport's.
  It's that forecast's own hour, whole, or is canceled if the entry is a cancellation.
- An hour's holder wasn't issued after the hour began, unless all that cover it were.
- However the entries are ordered, an hour's holder has the same issue time, and is amended and
  corrected alike. So their order only settles ties.

## What's only tested
- What a single wind, visibility, weather or cloud group means, and whether it can be read. The
  proofs take those readers' word for it. Tests try every weather code, speed and distance.
- That a temperature is never taken for one of those groups, or for a marker.
- That a section keeps its weather groups and cloud layers after the first, in order and up to eight
  of each, and which of two groups that conflict is kept.
- Finding the issue time and the labels; headers of other forms, and their airports; and which
  problem or which reason for an unread group is given.
- That a header's stray word is reported and changes nothing else. Tests try every such word.
- That CNL gives a cancellation, with the airport and the period that are written.
- That one lost, changed or added byte doesn't hide a marker. Tests damage two bulletins at every
  position, in Stet and from C, and check what then prevails and what's reported. They also try
  a slip in both a marker's keyword and its time, in RMK, and in a header's times.
- That no wind, visibility, weather or cloud group is taken for a marker, a note or a remark.
- That a feed's bulletins are cut nowhere else, so that a heading stays with the first forecast and
  no forecast is cut in two, even at an English word or a stray word; and where a header such as
  KBLV TAF 0718/0824 CNL starts. Tests also try slips all through a NIL, canceled or refused
  forecast, and check the sound one after it.
- A feed's time and memory, from C, with 20,000 forecasts spread over bulletins, airports and years.
- The summary, the wording and the C callers. The warning of a section after an early = is tested on
  generated bulletins.

The timeline and its temperatures are also compared with a separate model, on generated bulletins at
the ends of months. So are a feed's airports, and those feeds are tried with their bulletins
reordered.
The sample bulletins were written by hand, and not taken from a live feed.

## Limits
The summary gives two warnings. One counts the forecast's groups that couldn't be read, and the other
says that a section may follow an early =. The count leaves out headings, remarks and whatever comes
after the end, so look at the unread groups too.

### Limits that give no warning in the summary
**Damage that looks sound**
- A slip that turns one real group into another is read as written.
- A bulletin that's cut short looks whole, since nothing says that its = is missing. In a feed, the
  fragment `TAF AMD EGLL 071830Z 0718/0722` takes the last three hours from the forecast before it,
  and says "no details" of them.
- An impossible issue time is believed. If `TAF AMD EGLL 171830Z 0718/0722` arrives on the 7th, it
  counts as issued ten days later, so it takes no hour from the forecast that it amends.

**A forecast that ends too soon**
- Sound sections and temperatures after a remark are reported as part of it, as in
  `RMK TEST FM072000 30030KT`. That also happens when a slip turns CLR into COR, which starts a remark.
- The groups after an early = are reported and left out, as in `= TX12/0719Z`. The summary only warns
  of that if a sound marker is among them.
- A word of four letters can be taken for the next airport, as in `UNTL 071900Z` or
  `BEMC 0719/0721 27020KT`, and the rest of the forecast is then left out. Only TILL, THRU, FROM,
  NEXT, LAST and RISK are known to be English.

**A wrong airport, or a missing one**
- A feed gives such a word an entry, and may list it as an airport. That happens in a remark too, as
  in `RMK WIND 0719/0721 27030KT`, and even to an English word after TAF, as in
  `RMK NEXT TAF FROM 0806/0818`.
- After an early =, a word that's like a code and has a period after it starts an entry, as in
  `= SHRA 0719/0721`, unless it's known as a marker, as English or as the start of a note or remark.
- A later heading whose time has a Z, as in `FTUK32 EGGY 071700Z`, gives an entry whose problem is
  "no valid period".
- The last word of a header that's like a code is its airport, as in `KBLV TAFF 0718/0722` or
  `TAF EGLL 071700Z FROM 0718/0722`. The exception is a stray word such as AUTO or CORR, as NOTES.md
  defines it. A code with a TAF of its own is never one, so `TAF KBLV TAF AUTO 0718/0722` is AUTO's.
- `taf_decode` reads only a bulletin's first forecast, and reports the groups of the others. If the
  first gives a problem, no groups are reported at all.
- A feed finds a later forecast only if it starts in one of the ways that NOTES.md lists. One with no
  TAF, no time in Z and no wind, such as `EGLL 0718/0722 CAVOK`, has to come straight after an =. So
  does one with no TAF and a garbled code, which also needs a sound issue time with its Z. Otherwise
  it stays in the entry before it, and if that's a problem, nothing tells of it.

**An amendment that doesn't count in full**
- An AMD that heads several airports counts only for the first. So in `TAF AMD EGKK …= EGLL …=`,
  EGLL's amendment loses to a later entry that has the same issue time and isn't amended.
- A forecast or cancellation with no issue time counts as issued at the start of its valid period. So
  it may hold hours that had begun before it really came out, or lose those that it amends.
- NIL and the other problems, apart from a cancellation, hold no hours. So a refused amendment leaves
  the older forecast standing. Look at the entries' problems.
- An airport's hour has no temperature from a forecast that doesn't hold it, even if the amendment
  that holds it gives none. Each entry's own hours still have its temperatures.

### Limits that the summary counts as unread groups
In these cases, something is left out:
- Any other kind of group than those listed at the top is unread, such as wind shear. So is a ninth
  weather group or cloud layer in a section, where the TAF code allows three and four.
- The older times without day numbers aren't read. FM1200 costs its section, and a valid period such
  as 311824 gives a problem.
- A 'from' section that starts before the valid period is left out, so the opening conditions prevail
  though it would have replaced them.
- A note costs the rest of its section, even a temperature, or groups after RISK that were meant to
  prevail. So does a volcanic ash layer such as VA000200, which is taken for a garbled marker.
- A temperature outside the valid period, or at its very end as with TX12/0824Z in 0718/0824, is left
  out, since the timeline has no hour for it.
- Four digits are reported as unknown where they may be a pressure, a time or part of a wind, and the
  rest of their section is read as usual. So a real visibility can be lost in three places:
  - straight after an unknown group of only letters, in `XYZ 4000` as in `QFE 0998`;
  - straight after an AMD or COR that ends the header, in `COR 9999` as in `COR 1830`;
  - before an unreadable group that it would make a wind with, in `3000 15KT` as in `1801 5KT`.

In these cases, the answer is wrong, and the count is the only sign of it:
- A passing storm can prevail to the end. In `TEMPO FM071900 4000 TSRA`, only the TEMPO is unread,
  and the rest is a 'from' section.
- A section's groups may join the section before if its period is garbled and its keyword has two
  slips, as in `TMEPO 0719-0721 +TSRA`. So may those of a 'from' section that has no wind, and a slip
  in both its FM and its time.
- A remark is read as more of the forecast if it starts with no word that NOTES.md lists, or its RMK
  has two slips. So `2000FT WIND 27020KT BECMG 0719/0720 23045KT` gives a surface wind of 45 knots. A
  marker after RM, RK, RAK or RMA is read too.
- A wind that's split and has also lost a digit, as in `1801 KT`, gives a visibility.
- If a next forecast isn't recognized, as in `EGK 071700Z 0718/0722`, and has no = before it, its
  sections and temperatures go to the airport before it.
- A real code can be taken for a stray word, so `TAF LTAC LTAF 071700Z 0718/0722` is LTAC's. With a
  second issue time, or a TAF of its own, LTAF keeps its forecast.
- A garbled issue time, such as `07193OZ`, counts as none, so its amendment may be ignored.
- A cancellation that doesn't say CNL is a forecast. So `TAF AMD EGLL 071830Z 0718/0722 CNCL=` holds
  its hours with "no details", and they aren't marked as canceled. `FCST CNCLD` does the same.

### Time, memory and arguments
- A real bulletin takes about 10 microseconds. A result has a possibility for each hour of each
  temporary section, so a hostile 64 KB bulletin can ask for about 110 MB. Keep the heap's `limit`.
- A feed's time and memory grow about in step with its input. 20,000 four-hour forecasts take about
  0.1 seconds and 70 to 100 MB, and a million take 5 to 10 seconds and 3.5 to 5 GB. A 30-hour forecast
  takes about 20 KB. An airport has its own copy of each hour, so a hostile bulletin can ask for twice
  what it does from `taf_decode`. A daemon should set the heap's `limit` to suit its feed.
- `taf_describe` and `taf_explain` check their arguments on each call, and abort on a malformed one.
  What `taf_decode` returned is always well formed.
