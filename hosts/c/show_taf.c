// Decodes the bulletin on standard input, and prints its summary, its hours and its unread groups.
//
//     show_taf 2027-01-31 < bulletin.txt
#include "show.h"

static void print_hour(const taf_Hour *hour) {
  char label[32];
  time_t start = (time_t)hour->start;
  strftime(label, sizeof label, "%b %d %H:%M", gmtime(&start));
  print_hour_as(label, hour);
}

// Returns the exit status.
static int show(taf_Bytes bulletin, const taf_Arrival *arrival) {
  // With a heap, a lack of memory ends the call and not the process. Without a `limit`, a hostile
  // bulletin could take gigabytes.
  taf_Heap heap = {.limit = 64 << 20};
  taf_ForecastOrProblem result;
  taf_TryStatus status = taf_try_decode(&heap, bulletin, arrival, &result);
  if (status != taf_RETURNED) {
    fprintf(stderr, "show_taf: %s\n", status == taf_OUT_OF_MEMORY ? "out of memory" : taf_stopped());
    taf_free_heap(&heap);
    return 1;
  }

  bool is_ok = result.kind == taf_ForecastOrProblem_ok;
  if (is_ok) {
    const taf_Forecast *forecast = &result.ok;
    print_text(forecast->summary, stdout);
    putchar('\n');
    for (size_t i = 0; i < forecast->hours.size; i++) print_hour(&forecast->hours.data[i]);
    if (forecast->unread.size > 0) putchar('\n');
    for (size_t i = 0; i < forecast->unread.size; i++) print_unread(&forecast->unread.data[i], bulletin.data);
  } else {
    taf_Text why = taf_explain(&result.failed);
    fprintf(stderr, "show_taf: %.*s\n", (int)why.size, why.data);
    taf_drop_Text(&why);
  }

  taf_free_heap(&heap);  // This frees the result.
  return is_ok ? 0 : 1;
}

int main(int argc, char **argv) {
  taf_Arrival arrival;
  if (argc != 2 || !parse_arrival(argv[1], &arrival)) {
    fputs("usage: show_taf YYYY-MM-DD < bulletin\n", stderr);
    return 2;
  }

  size_t size;
  uint8_t *bulletin = read_all(stdin, &size);
  if (!bulletin) {
    perror("show_taf: can't read the bulletin");
    return 1;
  }

  int status = show((taf_Bytes){bulletin, size}, &arrival);
  free(bulletin);
  if (fflush(stdout) != 0 || ferror(stdout)) {
    perror("show_taf: can't write the forecast");
    return 1;
  }
  return status;
}
