// Decodes large feeds, to check that time and memory keep in step with the input.
#include <stdio.h>
#include <stdlib.h>
#include <string.h>
#include <time.h>
#include "taf.h"

#define EXPECT(condition) \
  ((condition) ? (void)0 : (fprintf(stderr, "line %d: expected %s\n", __LINE__, #condition), exit(1)))

static const char original[] = "TAF EGLL 071700Z 0718/0722 24010KT 9999 SCT030 TEMPO 0719/0722 4000 RA=";
static const taf_Arrival today = {.year = 2027, .month = 1, .day = 7};

enum { COPIES = 20000, SIZE = sizeof original - 1 };
static uint8_t text[COPIES * SIZE];
static taf_DatedBulletin bulletins[COPIES];
static taf_Heap heap;

static void fill_text(const char *piece) {
  size_t size = strlen(piece);
  for (size_t i = 0; i < sizeof text; i++) text[i] = (uint8_t)piece[i % size];
}

// Divides the text evenly among this many bulletins.
static taf_DatedBulletinSlice divide_text(size_t count) {
  size_t size = sizeof text / count;
  for (size_t i = 0; i < count; i++) {
    bulletins[i] = (taf_DatedBulletin){.text = {text + i * size, size}, .arrival = today};
  }
  return (taf_DatedBulletinSlice){bulletins, count};
}

// Expects the call to take under 3 seconds, and 200 bytes for each of the text's. The result lasts
// until the next call.
static taf_Feed decode(taf_DatedBulletinSlice input) {
  taf_free_heap(&heap);
  heap = (taf_Heap){.limit = 200 * sizeof text};
  clock_t start = clock();
  taf_Feed feed;
  EXPECT(taf_try_decode_feed(&heap, input, &feed) == taf_RETURNED);
  EXPECT(clock() - start < 3 * CLOCKS_PER_SEC);
  return feed;
}

static void expect_held_by(const taf_Airport *airport, int64_t entry) {
  EXPECT(airport->hours.size == 4);
  for (size_t i = 0; i < 4; i++) EXPECT(airport->hours.data[i].entry == entry);
}

static void test_copies(size_t bulletin_count) {
  fill_text(original);
  taf_Feed feed = decode(divide_text(bulletin_count));
  EXPECT(feed.entries.size == COPIES && feed.airports.size == 1);
  expect_held_by(&feed.airports.data[0], COPIES - 1);
}

static void test_many_airports(size_t bulletin_count) {
  enum { AIRPORTS = 4000 };
  fill_text(original);
  for (int i = 0; i < COPIES; i++) {
    int number = (COPIES - 1 - i) % AIRPORTS;  // The codes come in falling order.
    char code[] = {'K', 'A' + number / 26 / 26, 'A' + number / 26 % 26, 'A' + number % 26};
    memcpy(text + i * SIZE + strlen("TAF "), code, sizeof code);
  }

  taf_Feed feed = decode(divide_text(bulletin_count));
  EXPECT(feed.entries.size == COPIES && feed.airports.size == AIRPORTS);
  for (int i = 0; i < AIRPORTS; i++) expect_held_by(&feed.airports.data[i], COPIES - 1 - i);
}

static void test_many_years(void) {
  fill_text(original);
  taf_DatedBulletinSlice input = divide_text(COPIES);
  for (int i = 0; i < COPIES; i++) {
    bulletins[i].arrival = (taf_Arrival){.year = 9999 - i / 2, .month = 12 - i % 2, .day = 7};
  }

  taf_Feed feed = decode(input);
  EXPECT(feed.airports.size == 1 && feed.airports.data[0].hours.size == 4 * COPIES);
  for (int i = 0; i < 4 * COPIES; i++) EXPECT(feed.airports.data[0].hours.data[i].entry == COPIES - 1 - i / 4);
}

// A search for the end of a header mustn't go over the same groups again and again.
static void test_endless_headers(void) {
  const char *pieces[] = {"TAF ", "AMD ", "071700 ", "TAF 071700Z ", "= EGLL ", "= EGLL NIL "};
  for (size_t i = 0; i < sizeof pieces / sizeof *pieces; i++) {
    fill_text(pieces[i]);
    memcpy(text, "= EGLL ", 7);
    EXPECT(decode(divide_text(1)).airports.size == 0);
  }
}

int main(void) {
  test_copies(1);
  test_copies(COPIES);
  test_many_airports(1);
  test_many_airports(COPIES);
  test_many_years();
  test_endless_headers();
  taf_free_heap(&heap);
}
