// Decodes bulletin files, each after the date that it arrived. Prints each airport's hours with the
// forecast that holds them, and then the problems and the unread groups.
//
//     show_feed 2027-01-07 first.txt 2027-01-08 second.txt
#include <errno.h>
#include <string.h>
#include "show.h"

// The command's arguments are a date and a file for each bulletin.
static const char *file_name(char **args, size_t bulletin) { return args[2 * bulletin + 1]; }

static void print_time(int64_t seconds) {
  char text[32];
  time_t at = (time_t)seconds;
  strftime(text, sizeof text, "%Y-%m-%d %H:%M", gmtime(&at));
  fputs(text, stdout);
}

static void print_held_hour(const taf_HeldHour *hour, const taf_Entry *holder, char **args) {
  bool is_canceled = hour->outlook.kind == taf_Outlook_canceled;
  const taf_Header *header = is_canceled ? &holder->outcome.problem.canceled : &holder->outcome.forecast.header;
  print_time(hour->start);
  printf(" %s by %s at byte %" PRId64, is_canceled ? "canceled" : "held", file_name(args, holder->bulletin),
         holder->offset);
  if (header->is_amended) fputs(", amended", stdout);
  if (header->is_corrected) fputs(", corrected", stdout);
  if (header->issued.is_some) {
    fputs(", issued ", stdout);
    print_time(header->issued.value);
  }
  putchar('\n');
  if (!is_canceled) print_hour_as("prevailing", &hour->outlook.forecast);
}

static void print_airports(const taf_Feed *feed, char **args) {
  for (size_t i = 0; i < feed->airports.size; i++) {
    const taf_Airport *airport = &feed->airports.data[i];
    print_text(airport->station, stdout);
    putchar('\n');
    for (size_t j = 0; j < airport->hours.size; j++) {
      const taf_HeldHour *hour = &airport->hours.data[j];
      print_held_hour(hour, &feed->entries.data[hour->entry], args);
    }
    putchar('\n');
  }
}

static void print_problems(const taf_Feed *feed, char **args) {
  for (size_t i = 0; i < feed->entries.size; i++) {
    const taf_Entry *entry = &feed->entries.data[i];
    if (entry->outcome.kind != taf_Outcome_problem) continue;
    taf_Text why = taf_explain(&entry->outcome.problem);
    printf("%s: Problem at byte %" PRId64 ": %.*s\n", file_name(args, entry->bulletin), entry->offset,
           (int)why.size, why.data);
    taf_drop_Text(&why);
  }
}

static void print_unread_groups(const taf_Feed *feed, const taf_DatedBulletin *bulletins, char **args) {
  for (size_t i = 0; i < feed->entries.size; i++) {
    const taf_Entry *entry = &feed->entries.data[i];
    if (entry->outcome.kind != taf_Outcome_forecast) continue;
    for (size_t j = 0; j < entry->outcome.forecast.unread.size; j++) {
      printf("%s: ", file_name(args, entry->bulletin));
      print_unread(&entry->outcome.forecast.unread.data[j], bulletins[entry->bulletin].text.data);
    }
  }
}

// Returns the exit status.
static int show(taf_DatedBulletinSlice bulletins, char **args) {
  taf_Heap heap = {0};  // A daemon should set its `limit`.
  taf_Feed feed;
  taf_TryStatus status = taf_try_decode_feed(&heap, bulletins, &feed);
  if (status == taf_RETURNED) {
    print_airports(&feed, args);
    print_problems(&feed, args);
    print_unread_groups(&feed, bulletins.data, args);
  } else {
    fprintf(stderr, "show_feed: %s\n", status == taf_OUT_OF_MEMORY ? "out of memory" : taf_stopped());
  }

  taf_free_heap(&heap);  // This frees the result.
  return status == taf_RETURNED ? 0 : 1;
}

static int usage(void) {
  fputs("usage: show_feed YYYY-MM-DD FILE [YYYY-MM-DD FILE]...\n", stderr);
  return 2;
}

// Returns the exit status.
static int load(const char *date, const char *name, taf_DatedBulletin *bulletin) {
  if (!parse_arrival(date, &bulletin->arrival)) return usage();

  FILE *file = fopen(name, "rb");
  bulletin->text.data = file ? read_all(file, &bulletin->text.size) : NULL;
  if (!bulletin->text.data) fprintf(stderr, "show_feed: can't read %s: %s\n", name, strerror(errno));
  if (file) fclose(file);
  return bulletin->text.data ? 0 : 1;
}

int main(int argc, char **argv) {
  if (argc < 3 || argc % 2 == 0) return usage();

  char **args = argv + 1;
  size_t count = (size_t)argc / 2;
  taf_DatedBulletin *bulletins = calloc(count, sizeof *bulletins);
  if (!bulletins) {
    perror("show_feed");
    return 1;
  }

  int status = 0;
  for (size_t i = 0; i < count && status == 0; i++) status = load(args[2 * i], file_name(args, i), &bulletins[i]);
  if (status == 0) status = show((taf_DatedBulletinSlice){bulletins, count}, args);
  for (size_t i = 0; i < count; i++) free((void *)bulletins[i].text.data);
  free(bulletins);
  if (fflush(stdout) != 0 || ferror(stdout)) {
    perror("show_feed: can't write the feed");
    return 1;
  }
  return status;
}
