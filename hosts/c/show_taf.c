// Decodes the bulletin on standard input, and prints its summary, its hours and its unread groups.
//
//     show_taf 2027-01-31 < bulletin.txt
#include <inttypes.h>
#include <stdio.h>
#include <stdlib.h>
#include <time.h>
#include "taf.h"

static const char *kind_name(taf_Kind kind) {
  switch (kind) {
    case taf_Kind_initial: return "initial";
    case taf_Kind_from: return "later";
    case taf_Kind_becoming: return "becoming";
    case taf_Kind_temporary: return "at times";
    case taf_Kind_chance: return "chance";
  }
  abort();
}

static const char *reason_name(taf_Reason reason) {
  switch (reason) {
    case taf_Reason_unknown: return "unknown";
    case taf_Reason_conflicting: return "conflicting";
    case taf_Reason_bad_section: return "in a bad section";
    case taf_Reason_heading: return "heading";
    case taf_Reason_remark: return "remark";
    case taf_Reason_after_end: return "after the end";
  }
  abort();
}

// The library's text has no zero byte after it.
static void print_text(taf_Text text, FILE *to) { fwrite(text.data, 1, text.size, to); }

static void print_conditions(const char *label, const taf_Conditions *conditions) {
  taf_Text words = taf_describe(conditions);
  printf("%12s  ", label);
  print_text(words, stdout);
  putchar('\n');
  taf_drop_Text(&words);
}

static void print_hour(const taf_Hour *hour) {
  char label[32];
  time_t start = (time_t)hour->start;
  strftime(label, sizeof label, "%b %d %H:%M", gmtime(&start));
  print_conditions(label, &hour->prevailing);

  for (size_t i = 0; i < hour->possible.size; i++) {
    const taf_Possible *possible = &hour->possible.data[i];
    const char *kind = kind_name(possible->kind);
    if (possible->percent.is_some) snprintf(label, sizeof label, "%d%% %s", possible->percent.value, kind);
    else snprintf(label, sizeof label, "%s", kind);
    print_conditions(label, &possible->conditions);
  }
}

static void print_unread(const taf_Unread *group, const uint8_t *bulletin) {
  printf("Unread at byte %" PRId64 " (%s): ", group->offset, reason_name(group->reason));
  for (int64_t i = 0; i < group->size; i++) {
    uint8_t byte = bulletin[group->offset + i];
    putchar(byte < 127 ? byte : '?');
  }
  putchar('\n');
}

// Returns all of standard input, or NULL if it can't be read.
static uint8_t *read_input(size_t *size) {
  uint8_t *data = NULL;
  *size = 0;
  for (size_t capacity = 4096;; capacity *= 2) {
    uint8_t *larger = realloc(data, capacity);
    if (!larger) break;
    data = larger;
    *size += fread(data + *size, 1, capacity - *size, stdin);
    if (ferror(stdin)) break;
    if (*size < capacity) return data;
  }
  free(data);
  return NULL;
}

// Returns the exit status.
static int show(taf_Bytes bulletin, const taf_Arrival *arrival) {
  // With a heap, a lack of memory ends the call and not the process. Without a `limit`, a hostile
  // bulletin could take gigabytes.
  taf_Heap heap = {.limit = 64 << 20};
  taf_ForecastOrProblem result;
  taf_TryStatus status = taf_try_decode(&heap, bulletin, arrival, &result);
  if (status != taf_RETURNED) {
    fprintf(stderr, "show_taf: %s\n", status == taf_OUT_OF_MEMORY ? "out of memory" : taf_stopped());
    taf_free_heap(&heap);
    return 1;
  }

  bool is_ok = result.kind == taf_ForecastOrProblem_ok;
  if (is_ok) {
    const taf_Forecast *forecast = &result.ok;
    print_text(forecast->summary, stdout);
    putchar('\n');
    for (size_t i = 0; i < forecast->hours.size; i++) print_hour(&forecast->hours.data[i]);
    if (forecast->unread.size > 0) putchar('\n');
    for (size_t i = 0; i < forecast->unread.size; i++) print_unread(&forecast->unread.data[i], bulletin.data);
  } else {
    taf_Text why = taf_explain(&result.failed);
    fprintf(stderr, "show_taf: %.*s\n", (int)why.size, why.data);
    taf_drop_Text(&why);
  }

  taf_free_heap(&heap);  // This frees the result.
  return is_ok ? 0 : 1;
}

int main(int argc, char **argv) {
  taf_Arrival arrival;
  char extra;
  if (argc != 2 || sscanf(argv[1], "%4" SCNd64 "-%2" SCNd64 "-%2" SCNd64 "%c", &arrival.year, &arrival.month,
                          &arrival.day, &extra) != 3) {
    fputs("usage: show_taf YYYY-MM-DD < bulletin\n", stderr);
    return 2;
  }

  size_t size;
  uint8_t *bulletin = read_input(&size);
  if (!bulletin) {
    perror("show_taf: can't read the bulletin");
    return 1;
  }

  int status = show((taf_Bytes){bulletin, size}, &arrival);
  free(bulletin);
  if (fflush(stdout) != 0 || ferror(stdout)) {
    perror("show_taf: can't write the forecast");
    return 1;
  }
  return status;
}
