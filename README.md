# taf
A library for C programs that decodes a TAF, the coded forecast for an airport. Pass it one bulletin
and the date that it arrived. It returns each hour's prevailing and possible conditions and any high
or low, a summary in plain English, and the position of every group that it didn't understand.
It can also [follow a feed](#follow-a-feed) of bulletins, with many airports and their amendments.

## Try it
```sh
stet release taf.stet --lib c -o out
cc -O2 -iquote out hosts/c/show_taf.c out/taf_rt.c out/taf_try.c out/libtaf.a -pthread -o out/show_taf
out/show_taf 2027-01-31 < hosts/c/sample.txt
```
That decodes this bulletin, and prints [sample.expected](hosts/c/sample.expected).
```text
TAF EGLL 312000Z 3121/0103 24010KT 9999 SCT030
  TEMPO 3121/3123 4000 SHRA
  BECMG 3123/0101 VRB02KT
  FM010200 00000KT 0400 FG VV001 WS020/27040KT TNM01/0102Z=
```

## Call it
Compile this in place of show_taf.c. The generated out/taf.h explains every field.
```c
#include <stdio.h>
#include <string.h>
#include "taf.h"

int main(void) {
  const char *text = "TAF KJFK 312320Z 3123/0102 18012KT P6SM SKC TEMPO 0100/0101 2SM -SN=";
  taf_Bytes bulletin = {(const uint8_t *)text, strlen(text)};
  taf_Arrival arrival = {.year = 2026, .month = 12, .day = 31};

  taf_Heap heap = {.limit = 64 << 20};  // One for each bulletin.
  taf_ForecastOrProblem result;
  if (taf_try_decode(&heap, bulletin, &arrival, &result) != taf_RETURNED) {
    puts(taf_stopped());  // It ran out of memory.
  } else if (result.kind == taf_ForecastOrProblem_failed) {
    taf_Text why = taf_explain(&result.failed);
    printf("%.*s\n", (int)why.size, why.data);
    taf_drop_Text(&why);
  } else {
    printf("%.*s", (int)result.ok.summary.size, result.ok.summary.data);
    for (size_t i = 0; i < result.ok.hours.size; i++) {
      const taf_Hour *hour = &result.ok.hours.data[i];
      if (!hour->prevailing.visibility.is_some) continue;
      printf("%lld: %u m, %zu other possible\n", (long long)hour->start,
             hour->prevailing.visibility.value.meters, hour->possible.size);
    }
  }

  taf_free_heap(&heap);  // This frees the result.
}
```
- Times are Unix seconds, speeds are knots, visibility is meters and cloud heights are feet.
- An hour's `high` and `low` are degrees Celsius. Most hours have neither, so test `is_some`.
- Text has no zero byte after it. `taf_describe` puts one hour's conditions into words.
- The library keeps no state, so threads can decode at the same time, each with its own heap.
- A real bulletin takes about 10 microseconds. The result has an entry for each hour of each
  temporary section, so a hostile 64 KB bulletin can ask for about 110 MB. Keep the heap's `limit`.

It reads wind, visibility, weather and cloud groups, CAVOK and NSW, highs and lows such as
TX12/0814Z and TNM01/0806Z, and FM, BECMG, TEMPO, INTER and PROB sections. Anything else is reported
as unread, including wind shear and remarks. So is a temperature outside the valid period or at its
very end, since the timeline has no hour for it.
Four digits are unread too where they may be a pressure, a time or part of a wind: after an unknown
word, as in QFE 0998; after an AMD or COR that ends the header, as in COR 1830; and before the rest
of a wind, as in 1801 5KT. So a real visibility is sometimes lost, as in XYZ 4000, COR 9999 or
3000 15KT, though it's always reported.
[NOTES.md](NOTES.md) has the choices that it makes where a bulletin is unclear.

## Follow a feed
`taf_decode` reads only a bulletin's first forecast. `taf_decode_feed` takes a list of bulletins,
each with its arrival date, and reads them all. It keeps no state, so pass the earlier bulletins
again with each new one. A bad bulletin never fails it. It returns:
- **Entries,** one for each forecast, in the input's order. Each has its bulletin's index, its offset
  and size, and the forecast or problem that `taf_decode` gives for just those bytes. Unread
  positions count from the start of the bulletin.
- **Airports,** in order of their codes. Each has every hour that one of its forecasts or
  cancellations covers, and skips those between. An hour names the entry that holds it, and has that
  forecast's prevailing and possible conditions, high and low, or is canceled and has none.

Of the forecasts and cancellations that cover an hour:
1. The one issued last, at or before the hour's start, holds it. So an amendment doesn't rewrite an
   hour that has begun.
2. If all were issued later than that, the one issued first holds it.
3. Where issue times tie, a corrected one beats one that isn't, then an amended one beats one that
   isn't, and then the later entry wins.

It has these limits:
- One with no readable issue time counts as issued at the start of its valid period. So it may hold
  hours that had begun before it really came out.
- An hour has no temperature from a forecast that doesn't hold it. Those are in the entries' hours.
- NIL and the other problems hold no hours, so a refused amendment leaves the older forecast
  standing. Look at the entries' problems.
- A later forecast is found only if it starts in one of the ways that NOTES.md lists. One with no
  TAF, no time in Z and no wind, such as `EGLL 0718/0722 CAVOK`, has to come straight after an =. So
  does one with no TAF and a garbled code, which also needs a sound issue time with its Z. Otherwise
  it stays in the entry before it, and if that's a problem, nothing tells of it.
- After an early =, a word that's like a code and has a period after it starts an entry, as in
  `= SHRA 0719/0721`, unless it's known as a marker or as the start of a note or remark.

[show_feed.c](hosts/c/show_feed.c) is a caller. Build the library as above, and give it a date before
each file:
```sh
cc -O2 -iquote out hosts/c/show_feed.c out/taf_rt.c out/taf_try.c out/libtaf.a -pthread -o out/show_feed
cd hosts/c
../../out/show_feed 2027-01-07 evening.txt 2027-01-07 amendments.txt
```
Those two bulletins are:
```text
FTUK31 EGGY 071700
TAF EGLC 071700Z NIL=
TAF EGLL 071700Z 0718/0721 24010KT 9999 TEMPO 0719/0721 4000 RA=
TAF EGKK 071700Z 0719/0721 20005KT XYZ BKN010=
```
```text
TAF AMD EGLL 071930Z 0718/0721 18015KT BKN008 TX07/0720Z=
TAF AMD EGKK 071930Z 0719/0721 CNL=
```
It prints each airport's hours, and then the problems and the unread groups:
```text
EGKK
2027-01-07 19:00 held by evening.txt at byte 106, issued 2027-01-07 17:00
  prevailing  wind from the south at 5 knots; broken clouds at 1,000 feet
2027-01-07 20:00 canceled by amendments.txt at byte 58, amended, issued 2027-01-07 19:30

EGLL
2027-01-07 18:00 held by evening.txt at byte 41, issued 2027-01-07 17:00
  prevailing  wind from the southwest at 10 knots; visibility over 10 km
2027-01-07 19:00 held by evening.txt at byte 41, issued 2027-01-07 17:00
  prevailing  wind from the southwest at 10 knots; visibility over 10 km
    at times  wind from the southwest at 10 knots; visibility 4 km; rain
2027-01-07 20:00 held by amendments.txt at byte 0, amended, issued 2027-01-07 19:30
  prevailing  wind from the south at 15 knots; broken clouds at 800 feet
        high  7 C

evening.txt: Problem at byte 0: no forecast was issued for EGLC
amendments.txt: Problem at byte 58: the forecast for EGKK is canceled
evening.txt: Unread at byte 141 (unknown): XYZ
```
Time and memory grow about in step with the input. 20,000 four-hour forecasts take about 0.1 seconds
and 70 to 100 MB, and a million take 5 to 10 seconds and 3.5 to 5 GB. A 30-hour forecast takes about
20 KB. An airport has its own copy of each hour, so a hostile 64 KB bulletin can ask for twice what
it does from `taf_decode`. A daemon should set the heap's `limit` to suit its feed.

## What's proved
These hold for any bytes and any arrival date. The claims are on `decode` and `decode_feed` in
taf.stet, and their terms are in the files named *_rules.stet and in src/groups.stet.

A *group* is one word of a bulletin. It's *reported* if it's in the list of unread groups. A *marker*
is what opens a section, such as `FM072000` or `PROB30 TEMPO 0719/0721`, and PROB30 is its *odds*.
The rules share two limits:
- Those about times, groups, conditions and temperatures are for a bulletin that gives a forecast.
  One that gives a problem reports no groups.
- Markers, notes, remarks and the next forecast are known by the shapes that NOTES.md lists. The
  proofs don't show that those guesses are right. See [where they go wrong](#what-can-go-wrong).

**The call**
- Decoding a bulletin or a feed ends, and never panics. It can still run out of memory.
- A bulletin that begins like `TAF KJFK 311730Z 3118/0124`, with or without AMD or COR after the
  TAF, gives a forecast for that airport, however garbled the rest is. Its code has to be four
  letters, and its period has to fit a real arrival date and last at most 36 hours, with no NIL or
  CNL next.
- A forecast is amended just when its header has an AMD that isn't reported as unread, and likewise
  for corrected and COR. So a label that's reported as part of a heading doesn't count.
- A header with NIL or CNL straight after its valid period never gives a forecast.

**Times**
- The valid period is what the first group shaped like `3118/0124` says. It starts from 25 days before
  the arrival date to 2 days after, and is never over 36 hours long.
- Its end, and each later section's times, are the ones that are written, on dates from 13 days
  before its first day to 14 days after.
- The timeline has each hour of the valid period exactly once, in order.

**Sections and unread groups**
- Each byte that isn't blank is in one group. Each group is in the header, is in a section, is a
  temperature, is an `=`, or is reported. Each report is the exact position of one group, in the
  bulletin's order.
- The opening conditions come first. Each other section has the kind, period and percent that its
  marker gives, in the bulletin's order.
- Up to the first =, remark or next forecast, a well-formed marker opens a section if its period
  touches the valid period. An FM's time has to be inside the valid period. The exception is a marker
  with stray odds before it or a stray period after it.
- A TEMPO or INTER that comes straight after odds, even garbled ones, never opens a section without
  them.
- A section says all that its unreported groups do, apart from temperatures, and nothing else.
- A section stops at the next note or marker, even a garbled one. So a TEMPO's groups never join the
  section before it, as long as the TEMPO is recognized.
- Four digits straight after an unknown group that's made only of letters, in the same section, are
  reported, and don't count as a readable group. So are four straight after an AMD or COR that ends
  the header, and four that start a split wind, though finding such a wind is only tested.
- A wind that has both a read and an unread group before it in its section is taken for a sign of a
  lost marker. It's reported, with the rest of that section. A temperature counts as unread for that.
- Any other readable wind, visibility, weather or cloud in a section is used, unless another group
  gives the section that element, or it follows a wind that's reported.
- No section has a group from after an =, from a remark or from the next forecast.
- A word is taken for RMK only if it's at most one slip from it, or begins or ends with it. TILL,
  THRU, FROM, NEXT, LAST and RISK never end the sections as a next forecast's airport.

**What prevails**
- The opening conditions prevail until the first lasting change.
- Once a 'from' section prevails, nothing is left of the earlier conditions, and they never return.
- At the end of its period, a 'becoming' section changes the elements that it names, and no others.
  One that a 'from' section has cut short changes nothing.
- Striking out a temporary section never changes the prevailing conditions.

**What's possible**
- An hour lists each temporary or 'becoming' section whose period touches it, unless a 'from'
  section has replaced that one, and each 'from' section that starts partway through it. It lists
  each once, in the bulletin's order, and nothing else.
- Each has the elements that its section names, and the prevailing values of the rest. But in an hour
  that a 'from' section splits, that section takes nothing from the prevailing conditions, and those
  written after it take the rest from it.

**Temperatures**
- An hour's high or low has the sign, value and hour of a TX or TN group that isn't reported. Its day
  is dated as a section's is.
- That group is in a section that was kept, and before any wind there that's reported. So it's never
  from a heading, a note, a remark, a section that's left out or after the end.
- Each well-formed temperature in such a place is on its hour. It's reported instead if that hour is
  outside the valid period, or if it's a second high or low for that hour. This relies on its not
  being taken for a marker or another kind of group, which is only tested.
- A group that's read as a temperature gives no wind, visibility, weather or cloud.

**A feed**

These take each entry's airport, labels and issue time as they were read, and a cancellation's period
too. Reading them is only tested, apart from what's said above.
- The entries go through the bulletins in order, and cover each one's bytes exactly once. Each has
  what `decode` gives for its bytes alone, with unread positions from the bulletin's start.
- A forecast that's recognized after another starts its own entry, at its labels (such as TAF AMD)
  or else at its code. The earlier one may be garbled, as long as it has a TAF, period, NIL, CNL, =,
  wind or cloud group. A code that could be a heading's office, as in FTUK31 EGGY 071700, doesn't
  count. Nor does a header's stray word, as in TAF EGLL CORR 071700Z 0718/0722.
- So does any header straight after an =, if only labels and an issue time lead from its code to a
  period or NIL. The code may be garbled if the time is sound and ends in Z. It can't be a marker,
  one of the six English words above, or a word that starts a note or remark.
- The airports are just those with a forecast or a cancellation, once each and in order. Each has
  just the hours of their valid periods, once each and in order.
- Each hour names the entry that the three rules above give it to, which is one of that airport's.
  It's that forecast's own hour, whole, or is canceled if the entry is a cancellation.
- An hour's holder wasn't issued after the hour began, unless all that cover it were.
- However the entries are ordered, an hour's holder has the same issue time, and is amended and
  corrected alike. So their order only settles ties.

## What's only tested
- What a single wind, visibility, weather or cloud group means, and whether it can be read. The
  proofs take those readers' word for it. Tests try every weather code, speed and distance.
- That a temperature is never taken for one of those groups, or for a marker.
- That a section keeps its weather groups and cloud layers after the first, in order and up to eight
  of each, and which of two groups that conflict is kept.
- Finding the issue time and the labels; headers of other forms, and their airports; and which
  problem or which reason for an unread group is given.
- That a header's stray word is reported and changes nothing else. Tests try every such word.
- That CNL gives a cancellation, with the airport and the period that are written.
- That one lost, changed or added byte doesn't hide a marker. Tests damage two bulletins at every
  position, in Stet and from C, and check what then prevails and what's reported. They also try
  a slip in both a marker's keyword and its time, in RMK, and in a header's times.
- That no wind, visibility, weather or cloud group is taken for a marker, a note or a remark.
- That a feed's bulletins are cut nowhere else, so that a heading stays with the first forecast and
  no forecast is cut in two, even at an English word or a stray one; and where a header such as
  KBLV TAF 0718/0824 CNL starts. Tests also try slips all through a NIL, canceled or refused
  forecast, and check the sound one after it.
- A feed's time and memory, from C, with 20,000 forecasts spread over bulletins, airports and years.
- The summary, the wording and the C callers. The warning of a section after an early = is tested on
  generated bulletins.

The timeline and its temperatures are also compared with a separate model, on generated bulletins at
the ends of months. So are a feed's airports, and those feeds are tried with their bulletins
reordered.
The sample bulletins were written by hand, and not taken from a live feed.

## What can go wrong
Some damage can't be seen. A slip that turns one real group into another is read as written. If a
marker's period is garbled and its keyword has two slips, or a 'from' section has a slip in both and
no wind, the groups after it may join the section before. A remark is read as more of the forecast
if it starts with no word that NOTES.md lists, and so is a marker after RM, RK, RAK or RMA. If an
early = has no sound marker after it, the groups there are reported, but the summary has no warning.

RMK with two slips starts no remark, so its text is read as more of the forecast. RISK costs the
rest of its section, even groups that were meant to prevail. A wind that's split and has also lost a
digit, as in `1801 KT`, still gives a visibility.

A word of four letters can be taken for the next airport, as in `UNTL 071900Z` or
`BEMC 0719/0721 27020KT`. The rest of the forecast is then left out, with no warning in the summary.
Only TILL, THRU, FROM, NEXT, LAST and RISK are known to be English, and a TAF before one still
starts a forecast, as in `RMK NEXT TAF FROM 0806/0818`.
The reverse happens too: if a next forecast isn't recognized and has no = before it, its sections
and temperatures go to the airport before it. [REVIEWS.md](REVIEWS.md) has examples.

After TAF and its code, a header may have one stray word, which is AUTO or a label with one letter
or digit added, such as CORR. A real code is a stray word there too, so `TAF LTAC LTAF 071700Z
0718/0722` is LTAC's, with LTAF reported. With a second issue time, or a TAF of its own, LTAF keeps
its forecast. In any other header, the last word that's like a code is the airport, with no warning,
as in `KBLV TAFF 0718/0722` or `TAF EGLL 071700Z FROM 0718/0722`.

`taf_describe` and `taf_explain` check their arguments on each call, and abort on a malformed one.
What `taf_decode` returned is always well formed.
