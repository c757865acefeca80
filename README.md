# taf
A library for C programs that decodes a TAF, the coded forecast for an airport. Pass it one bulletin
and the date that it arrived. It returns each hour's prevailing and possible conditions, a summary
in plain English, and the position of every group that it didn't understand.

## Try it
```sh
stet release taf.stet --lib c -o out
cc -O2 -iquote out hosts/c/show_taf.c out/taf_rt.c out/taf_try.c out/libtaf.a -pthread -o out/show_taf
out/show_taf 2027-01-31 < hosts/c/sample.txt
```
That decodes this bulletin, and prints [sample.expected](hosts/c/sample.expected).
```text
TAF EGLL 312000Z 3121/0103 24010KT 9999 SCT030
  TEMPO 3121/3123 4000 SHRA
  BECMG 3123/0101 VRB02KT
  FM010200 00000KT 0400 FG VV001 TNM01/0102Z=
```

## Call it
Compile this in place of show_taf.c. The generated out/taf.h explains every field.
```c
#include <stdio.h>
#include <string.h>
#include "taf.h"

int main(void) {
  const char *text = "TAF KJFK 312320Z 3123/0102 18012KT P6SM SKC TEMPO 0100/0101 2SM -SN=";
  taf_Bytes bulletin = {(const uint8_t *)text, strlen(text)};
  taf_Arrival arrival = {.year = 2026, .month = 12, .day = 31};

  taf_Heap heap = {.limit = 64 << 20};  // One for each bulletin.
  taf_ForecastOrProblem result;
  if (taf_try_decode(&heap, bulletin, &arrival, &result) != taf_RETURNED) {
    puts(taf_stopped());  // It ran out of memory.
  } else if (result.kind == taf_ForecastOrProblem_failed) {
    taf_Text why = taf_explain(&result.failed);
    printf("%.*s\n", (int)why.size, why.data);
    taf_drop_Text(&why);
  } else {
    printf("%.*s", (int)result.ok.summary.size, result.ok.summary.data);
    for (size_t i = 0; i < result.ok.hours.size; i++) {
      const taf_Hour *hour = &result.ok.hours.data[i];
      if (!hour->prevailing.visibility.is_some) continue;
      printf("%lld: %u m, %zu other possible\n", (long long)hour->start,
             hour->prevailing.visibility.value.meters, hour->possible.size);
    }
  }

  taf_free_heap(&heap);  // This frees the result.
}
```
- Times are Unix seconds, speeds are knots, visibility is meters and cloud heights are feet.
- Text has no zero byte after it. `taf_describe` puts one hour's conditions into words.
- The library keeps no state, so threads can decode at the same time, each with its own heap.
- A real bulletin takes about 10 microseconds. The result has an entry for each hour of each
  temporary section, so a hostile 64 KB bulletin can ask for about 110 MB. Keep the heap's `limit`.

It reads wind, visibility, weather and cloud groups, CAVOK and NSW, and FM, BECMG, TEMPO, INTER and
PROB sections. Anything else is reported as unread, including temperatures, wind shear and remarks.
Four digits after an unknown word are unread too, since QFE 0998 is a pressure. So a real visibility
is sometimes lost that way, as in XYZ 4000, though it's always reported.
[NOTES.md](NOTES.md) has the choices that it makes where a bulletin is unclear.

## What's proved
These hold for any bytes and any arrival date. The claims are on `decode` in taf.stet, and their
terms are in the files named src/*_rules.stet and in src/groups.stet.

**The call**
- Decoding ends, and never panics. It can still run out of memory.
- A bulletin that begins like `TAF KJFK 311730Z 3118/0124`, with or without AMD or COR after the
  TAF, gives a forecast for that airport, however garbled the rest is. Its code has to be four
  letters, and its period has to fit a real arrival date and last at most 36 hours, with no NIL or
  CNL next.
- A forecast is amended just when its header has an AMD that isn't reported as unread, and likewise
  for corrected and COR. So a label that's reported as part of a heading doesn't count.
- A header that's followed by NIL or CNL never gives a forecast.

**Times**
- The valid period is what the first group of that shape says, and starts from 25 days before the
  arrival date to 2 days after. It's never over 36 hours long.
- Its end, and each later section's times, are the ones that are written, on dates from 13 days
  before its first day to 14 days after.
- The timeline has each hour of the valid period exactly once, in order.

**Sections and unread groups**
- Each byte that isn't blank is in one group. Each group is in the header, is in a section, is an
  `=`, or is reported. Each report is the exact position of one group, in the bulletin's order.
- The opening conditions come first. Each other section has the kind, period and percent that its
  marker gives, in the bulletin's order.
- Between the header and the end of the body, a sound marker always opens a section, unless odds
  before it or a stray period after it could be part of it.
- A TEMPO or INTER that comes straight after odds never opens a section without them, even if
  they're garbled in the ways that NOTES.md lists.
- A section says all that its unreported groups do, and nothing else. Its groups stop at the next
  note or marker, even one that's garbled in the ways that NOTES.md lists. So what's written under
  TEMPO never gets into a lasting section.
- Four digits straight after an unknown group that's made only of letters, in the same section, are
  reported, and don't count as a readable group.
- A wind that has both a read and an unread group before it in its section is reported, with the
  rest of that section. Any other readable group in a section is reported only if another group
  gives the section that element, or it follows a wind that's reported.
- No section has a group from after an =, or from a remark or another forecast that starts in one of
  the ways that NOTES.md lists.

**What prevails**
- The opening conditions prevail until the first lasting change.
- Once a 'from' section prevails, nothing is left of the earlier conditions, and they never return.
- A finished 'becoming' section changes the elements that it names, and no others.
- Striking out a temporary section never changes the prevailing conditions.

**What's possible**
- An hour lists each temporary or 'becoming' section whose period touches it, unless a 'from'
  section has replaced that one, and each 'from' section that starts partway through it. It lists
  each once, in the bulletin's order, and nothing else.
- Each has the elements that its section names, and the prevailing values of the rest. One that is,
  or is written under, a 'from' section in mid-hour takes the rest from that section instead.

## What's only tested
- What a single wind, visibility, weather or cloud group means, and whether it can be read. The
  proofs take those readers' word for it. Tests try every weather code, speed and distance.
- The order of a section's weather groups and cloud layers, the limit of eight, and which of two
  groups that name the same element is kept.
- Finding the issue time and the labels; headers of other forms, and their airports; and which
  problem or which reason for an unread group is given.
- That one lost, changed or added byte doesn't hide a marker. Tests damage two bulletins at every
  position, in Stet and from C, and check what then prevails and what's reported. They also try
  a slip in both a marker's keyword and its time, in RMK, and in a header's times.
- That no real group is taken for a marker, a note or a remark.
- The summary, the wording and the C callers. The warning of a section after an early = is tested on
  generated bulletins.

The timeline is also compared with a separate model, on generated bulletins at the ends of months.
The sample bulletins were written by hand, and not taken from a live feed.

Some damage can't be seen. A slip that turns one real group into another is read as written. If a
marker's period is garbled and its keyword has two slips, or a 'from' section has a slip in both and
no wind, the groups after it may join the section before. A remark is read as more of the forecast
if it starts with no word that NOTES.md lists, and so is a marker after RM, RK, RAK or RMA. If an
early = has no sound marker after it, the groups there are reported, but the summary has no warning.

`taf_describe` and `taf_explain` check their arguments on each call, and abort on a malformed one.
What `taf_decode` returned is always well formed.
