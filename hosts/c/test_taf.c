// Uses the library as a daemon would: from several threads, on damaged and huge bulletins, and with
// every block counted.
#include <ctype.h>
#include <pthread.h>
#include <stdatomic.h>
#include <stdbool.h>
#include <stdio.h>
#include <stdlib.h>
#include <string.h>
#include "taf.h"

#define EXPECT(condition) \
  ((condition) ? (void)0 : (fprintf(stderr, "line %d: expected %s\n", __LINE__, #condition), exit(1)))

static atomic_long live_blocks;

static void *allocate(size_t size) { live_blocks++; return malloc(size); }
static void *allocate_zeros(size_t size) { live_blocks++; return calloc(1, size); }
static void *resize(void *block, size_t size) { live_blocks += !block; return realloc(block, size); }
static void release(void *block) { live_blocks -= !!block; free(block); }
static const taf_Allocator counting = {allocate, allocate_zeros, resize, release};

static const taf_Arrival new_year = {.year = 2027, .month = 1, .day = 1};
static const char sample[] =
    "TAF AMD KJFK 312320Z 3123/0206 18012G22KT 1 1/2SM -SN BR OVC008 TEMPO 0100/0103 M1/4SM +SN VV002\n"
    "FM010630 30015KT P6SM SCT035 PROB30 0110/0112 -SHSN BECMG 0118/0120 VRB03KT WS020/27040KT=";

static taf_Bytes bytes_of(const char *text) { return (taf_Bytes){(const uint8_t *)text, strlen(text)}; }

static void test_fields(void) {
  taf_ForecastOrProblem result = taf_decode(bytes_of(sample), &new_year);
  EXPECT(result.kind == taf_ForecastOrProblem_ok);
  taf_Forecast *forecast = &result.ok;
  EXPECT(forecast->header.station.size == 4 && memcmp(forecast->header.station.data, "KJFK", 4) == 0);
  EXPECT(forecast->header.is_amended && forecast->hours.size == 31);

  taf_Hour *midnight = &forecast->hours.data[1];
  EXPECT(midnight->start == 1798761600);  // The start of 2027.
  EXPECT(midnight->prevailing.wind.value.gust_knots.value == 22);
  EXPECT(midnight->prevailing.visibility.value.meters == 2414);
  EXPECT(midnight->prevailing.weather.data[0].phenomena.data[0] == taf_Phenomenon_snow);
  EXPECT(midnight->possible.size == 1 && midnight->possible.data[0].kind == taf_Kind_temporary);
  EXPECT(midnight->possible.data[0].conditions.sky.value.layers.data[0].cover == taf_Cover_obscured);

  taf_Conditions *last = &forecast->hours.data[30].prevailing;
  EXPECT(!last->wind.value.degrees.is_some && last->wind.value.knots == 3 && last->weather.size == 0);
  EXPECT(forecast->unread.size == 1 && forecast->unread.data[0].size == 13);
  EXPECT(sample + forecast->unread.data[0].offset == strstr(sample, "WS020"));
  taf_drop_Forecast(forecast);
}

static void test_problems(void) {
  taf_ForecastOrProblem result = taf_decode(bytes_of("TAF KJFK 010200Z 0100/0206 CNL="), &new_year);
  EXPECT(result.kind == taf_ForecastOrProblem_failed && result.failed.kind == taf_Problem_canceled);
  EXPECT(result.failed.canceled.valid.start == 1798761600);
  taf_drop_Problem(&result.failed);

  result = taf_decode((taf_Bytes){NULL, 0}, &new_year);
  EXPECT(result.kind == taf_ForecastOrProblem_failed && result.failed.kind == taf_Problem_no_valid_period);
}

static size_t offset_of(const char *group) { return (size_t)(strstr(sample, group) - sample); }

// Whether this byte of the sample is from one group up to the space before another.
static bool is_between(size_t at, const char *first, const char *next) {
  return offset_of(first) <= at && at < offset_of(next) - 1;
}

static bool ends_group(uint8_t byte) { return byte <= ' ' || byte == 0x7f || byte == '='; }

static void expect_same_prevailing(const taf_Forecast *a, const taf_Forecast *b, size_t first_hour) {
  EXPECT(a->hours.size == b->hours.size);
  for (size_t i = first_hour; i < a->hours.size; i++) {
    taf_Text ours = taf_describe(&a->hours.data[i].prevailing);
    taf_Text theirs = taf_describe(&b->hours.data[i].prevailing);
    EXPECT(ours.size == theirs.size && memcmp(ours.data, theirs.data, ours.size) == 0);
    taf_drop_Text(&ours);
    taf_drop_Text(&theirs);
  }
}

// Checks the hours of a sample whose byte `at` was changed against those of the sound one.
static void check_hours(const taf_Forecast *forecast, const taf_Forecast *sound, size_t at, int byte) {
  int64_t start = forecast->header.valid.start;
  for (size_t i = 0; i < forecast->hours.size; i++, start += 3600) {
    const taf_Hour *hour = &forecast->hours.data[i];
    EXPECT(hour->start == start);

    // The TEMPO section's quarter mile never prevails, wherever the damage is.
    EXPECT(!hour->prevailing.visibility.is_some || hour->prevailing.visibility.value.meters != 402);
  }
  EXPECT(start == forecast->header.valid.end);

  if (byte == '=') return;  // The forecast ends there.
  if (is_between(at, "TEMPO", "FM01") || is_between(at, "PROB30", "BECMG")) {
    expect_same_prevailing(forecast, sound, 0);
  } else if (is_between(at, "18012G", "TEMPO")) {
    expect_same_prevailing(forecast, sound, 8);  // From 07:00, the from section has replaced it all.
  } else if (at >= offset_of("BECMG")) {
    // The becoming section names only the wind.
    EXPECT(forecast->hours.data[30].prevailing.visibility.value.meters == 9656);
    EXPECT(forecast->hours.data[30].prevailing.sky.value.layers.data[0].feet.value == 3500);
  }
}

// Checks that the unread groups are whole and in order, and that they include what can't be read.
static void check_unread(const taf_Forecast *forecast, taf_Bytes damaged, size_t at) {
  bool has_damage = false, has_wind_shear = false;
  size_t end = 0, wind_shear = offset_of("27040KT") - 1;
  for (size_t i = 0; i < forecast->unread.size; i++) {
    size_t start = (size_t)forecast->unread.data[i].offset;
    EXPECT(start >= end);
    end = start + (size_t)forecast->unread.data[i].size;
    EXPECT(start < end && end <= damaged.size);
    EXPECT(start == 0 || ends_group(damaged.data[start - 1]) || damaged.data[start] == '=');
    EXPECT(end == damaged.size || ends_group(damaged.data[end]) || damaged.data[start] == '=');
    has_damage |= start <= at && at < end;
    has_wind_shear |= start <= wind_shear && wind_shear < end;
  }

  uint8_t byte = damaged.data[at];
  bool could_be_code = ends_group(byte) || isalnum(byte) || strchr("+-/", byte);
  EXPECT(has_damage || could_be_code);
  EXPECT(has_wind_shear || at == wind_shear);
}

enum { THREADS = 4 };

// Between them, the threads try each value of each byte of the sample. With no heap, a panic would
// end the process.
static void *decode_damaged(void *first_byte) {
  taf_ForecastOrProblem sound = taf_decode(bytes_of(sample), &new_year);
  EXPECT(sound.kind == taf_ForecastOrProblem_ok);
  for (size_t at = 0; at < sizeof sample - 1; at++) {
    for (int byte = *(int *)first_byte; byte < 256; byte += THREADS) {
      uint8_t damaged[sizeof sample - 1];
      memcpy(damaged, sample, sizeof damaged);
      damaged[at] = (uint8_t)byte;
      taf_Bytes bulletin = {damaged, sizeof damaged};
      taf_ForecastOrProblem result = taf_decode(bulletin, &new_year);
      if (result.kind == taf_ForecastOrProblem_ok) {
        check_hours(&result.ok, &sound.ok, at, byte);
        check_unread(&result.ok, bulletin, at);
        taf_drop_Forecast(&result.ok);
      } else {
        EXPECT(at < offset_of("18012G"));  // Only damage to the header costs the whole forecast.
        taf_drop_Problem(&result.failed);
      }
    }
    test_fields();
  }
  taf_drop_Forecast(&sound.ok);
  return NULL;
}

static void test_threads(void) {
  pthread_t threads[THREADS];
  int first_bytes[THREADS];
  for (int i = 0; i < THREADS; i++) {
    first_bytes[i] = i;
    EXPECT(pthread_create(&threads[i], NULL, decode_damaged, &first_bytes[i]) == 0);
  }
  for (int i = 0; i < THREADS; i++) EXPECT(pthread_join(threads[i], NULL) == 0);
}

// A megabyte of sections is a thousand times a long real bulletin.
static void test_huge(void) {
  enum { REPEATS = 20000 };
  const char head[] = "KJFK 0100/0206 9999", part[] = " FM010300 FG BECMG 0104/0105 BR TEMPO 0100/0206 RA X";
  char *text = malloc(sizeof head + REPEATS * strlen(part));
  EXPECT(text != NULL);
  char *end = stpcpy(text, head);
  for (int i = 0; i < REPEATS; i++) end = stpcpy(end, part);

  taf_ForecastOrProblem result;
  taf_Heap small = {.limit = 1 << 20};
  EXPECT(taf_try_decode(&small, bytes_of(text), &new_year, &result) == taf_OUT_OF_MEMORY);
  taf_free_heap(&small);

  result = taf_decode(bytes_of(text), &new_year);
  EXPECT(result.kind == taf_ForecastOrProblem_ok && result.ok.hours.size == 30);
  EXPECT(result.ok.sections.size == 1 + 3 * REPEATS && result.ok.unread.size == REPEATS);
  EXPECT(result.ok.hours.data[2].possible.size == REPEATS && result.ok.hours.data[3].possible.size == 1);
  taf_drop_Forecast(&result.ok);
  free(text);
}

int main(void) {
  taf_use_allocator(&counting);
  test_fields();
  test_problems();
  test_threads();
  test_huge();
  EXPECT(live_blocks == 0);
}
