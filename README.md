# taf
A library for C programs that decodes a TAF, the coded forecast for an airport. Pass it one bulletin
and the date that it arrived. It returns each hour's prevailing and possible conditions, a summary
in plain English, and the position of every group that it didn't understand.

## Try it
```sh
stet release taf.stet --lib c -o out
cc -O2 -iquote out hosts/c/show_taf.c out/taf_rt.c out/taf_try.c out/libtaf.a -pthread -o out/show_taf
out/show_taf 2027-01-31 < hosts/c/sample.txt
```
That decodes this bulletin, and prints [sample.expected](hosts/c/sample.expected).
```text
TAF EGLL 312000Z 3121/0103 24010KT 9999 SCT030
  TEMPO 3121/3123 4000 SHRA
  BECMG 3123/0101 VRB02KT
  FM010200 00000KT 0400 FG VV001 TNM01/0102Z=
```

## Call it
Compile this in place of show_taf.c. The generated out/taf.h explains every field.
```c
#include <stdio.h>
#include <string.h>
#include "taf.h"

int main(void) {
  const char *text = "TAF KJFK 312320Z 3123/0102 18012KT P6SM SKC TEMPO 0100/0101 2SM -SN=";
  taf_Bytes bulletin = {(const uint8_t *)text, strlen(text)};
  taf_Arrival arrival = {.year = 2026, .month = 12, .day = 31};

  taf_Heap heap = {.limit = 64 << 20};  // One for each bulletin.
  taf_ForecastOrProblem result;
  if (taf_try_decode(&heap, bulletin, &arrival, &result) != taf_RETURNED) {
    puts(taf_stopped());  // It ran out of memory.
  } else if (result.kind == taf_ForecastOrProblem_failed) {
    taf_Text why = taf_explain(&result.failed);
    printf("%.*s\n", (int)why.size, why.data);
    taf_drop_Text(&why);
  } else {
    printf("%.*s", (int)result.ok.summary.size, result.ok.summary.data);
    for (size_t i = 0; i < result.ok.hours.size; i++) {
      const taf_Hour *hour = &result.ok.hours.data[i];
      if (!hour->prevailing.visibility.is_some) continue;
      printf("%lld: %u m, %zu other possible\n", (long long)hour->start,
             hour->prevailing.visibility.value.meters, hour->possible.size);
    }
  }

  taf_free_heap(&heap);  // This frees the result.
}
```
- Times are Unix seconds, speeds are knots, visibility is meters and cloud heights are feet.
- Text has no zero byte after it. `taf_describe` puts one hour's conditions into words.
- The library keeps no state, so threads can decode at the same time, each with its own heap.
- A real bulletin takes about 10 microseconds. The result has an entry for each hour of each
  temporary section, so a hostile 64 KB bulletin can ask for a gigabyte. Keep the heap's `limit`.

It reads wind, visibility, weather and cloud groups, CAVOK and NSW, and FM, BECMG, TEMPO, INTER and
PROB sections. Anything else is reported as unread, including temperatures, wind shear and remarks.
[NOTES.md](NOTES.md) has the choices that it makes where a bulletin is unclear.

## What's proved
For any bytes and any arrival date:
- Decoding ends, and never panics. It can still run out of memory.
- The timeline has each hour of the decoded valid period exactly once, in order.
- Every unread position lies inside the bulletin.
- A day number resolves to the one date that has it, among the 28 days that are searched.

For the sections as they were read (src/timeline_rules.stet):
- Once a 'from' section prevails, nothing is left of the earlier prevailing conditions.
- A finished 'becoming' section changes the elements that it names, and no others.
- Striking out a temporary section never changes the prevailing conditions.
- A temporary section is among the possible conditions of each hour that it touches, with all that
  it names, until a 'from' section replaces it.

## What's only tested
Reading the header, the sections and the groups from the text; which 28 days are searched; that
every group which wasn't understood is reported; the rest of the possible conditions; the summary;
and the C callers. The timeline is also compared with a separate model on generated bulletins. The
sample bulletins were written by hand, and not taken from a live feed.

`taf_describe` and `taf_explain` check their arguments on each call, and abort on a malformed one.
What `taf_decode` returned is always well formed.
