// The reading and printing that the callers share.
#include <inttypes.h>
#include <stdio.h>
#include <stdlib.h>
#include <time.h>
#include "taf.h"

static const char *kind_name(taf_Kind kind) {
  switch (kind) {
    case taf_Kind_initial: return "initial";
    case taf_Kind_from: return "later";
    case taf_Kind_becoming: return "becoming";
    case taf_Kind_temporary: return "at times";
    case taf_Kind_chance: return "chance";
  }
  abort();
}

static const char *reason_name(taf_Reason reason) {
  switch (reason) {
    case taf_Reason_unknown: return "unknown";
    case taf_Reason_conflicting: return "conflicting";
    case taf_Reason_bad_section: return "in a bad section";
    case taf_Reason_heading: return "heading";
    case taf_Reason_remark: return "remark";
    case taf_Reason_after_end: return "after the end";
  }
  abort();
}

// The library's text has no zero byte after it.
static void print_text(taf_Text text, FILE *to) { fwrite(text.data, 1, text.size, to); }

static void print_conditions(const char *label, const taf_Conditions *conditions) {
  taf_Text words = taf_describe(conditions);
  printf("%12s  ", label);
  print_text(words, stdout);
  putchar('\n');
  taf_drop_Text(&words);
}

// Prints what prevails, after this heading, and then a line for each possibility and temperature.
static void print_hour_as(const char *heading, const taf_Hour *hour) {
  print_conditions(heading, &hour->prevailing);

  char label[32];
  for (size_t i = 0; i < hour->possible.size; i++) {
    const taf_Possible *possible = &hour->possible.data[i];
    const char *kind = kind_name(possible->kind);
    if (possible->percent.is_some) snprintf(label, sizeof label, "%d%% %s", possible->percent.value, kind);
    else snprintf(label, sizeof label, "%s", kind);
    print_conditions(label, &possible->conditions);
  }

  if (hour->high.is_some) printf("%12s  %d C\n", "high", hour->high.value);
  if (hour->low.is_some) printf("%12s  %d C\n", "low", hour->low.value);
}

static void print_unread(const taf_Unread *group, const uint8_t *bulletin) {
  printf("Unread at byte %" PRId64 " (%s): ", group->offset, reason_name(group->reason));
  for (int64_t i = 0; i < group->size; i++) {
    uint8_t byte = bulletin[group->offset + i];
    putchar(byte < 127 ? byte : '?');
  }
  putchar('\n');
}

// Returns the rest of a file, or NULL if it can't be read.
static uint8_t *read_all(FILE *file, size_t *size) {
  uint8_t *data = NULL;
  *size = 0;
  for (size_t capacity = 4096;; capacity *= 2) {
    uint8_t *larger = realloc(data, capacity);
    if (!larger) break;
    data = larger;
    *size += fread(data + *size, 1, capacity - *size, file);
    if (ferror(file)) break;
    if (*size < capacity) return data;
  }
  free(data);
  return NULL;
}

// Reads a date such as 2027-01-31. It's the library that says whether that's a real one.
static bool parse_arrival(const char *text, taf_Arrival *arrival) {
  char extra;
  return sscanf(text, "%4" SCNd64 "-%2" SCNd64 "-%2" SCNd64 "%c", &arrival->year, &arrival->month,
                &arrival->day, &extra) == 3;
}
