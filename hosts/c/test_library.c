// Tests the library as an editor would call it: on a whole interview, from several threads, and
// when memory runs out. With the argument "hour", it tests only the marks, on an hour's recording.
#include <math.h>
#include <pthread.h>
#include <stdio.h>
#include <stdlib.h>
#include <string.h>
#include <time.h>

#include "mend.h"

#define CHECK(condition)                                              \
  do {                                                                \
    if (!(condition)) {                                               \
      fprintf(stderr, "line %d: failed: %s\n", __LINE__, #condition); \
      exit(1);                                                        \
    }                                                                 \
  } while (0)

enum { RATE = 48000, THREADS = 4, MARKS = 100000 };

// Each second of the test recording has the same damage, at these places.
enum { CLICK = 4000, DROPOUT = 12000, LONG_DROPOUT = 24000, HISS = 32000, PEAK = 40000 };

static int16_t original[RATE], damaged[RATE];

static void make_one_second(void) {
  uint32_t noise = 1;
  for (int i = 0; i < RATE; i++) {
    double angle = 2 * M_PI * 120 * i / RATE, voice = 0;
    for (int k = 1; k <= 6; k++) voice += 6000.0 / k * cos(k * angle);
    double swell = 1 + 0.5 * exp(-pow((i - PEAK) / 200.0, 2));
    noise = noise * 1664525 + 1013904223;
    original[i] = (int16_t)lround(voice * swell + (noise >> 28) - 7.5);
    damaged[i] = original[i] > 19000 ? 19000 : original[i];
    if (HISS <= i && i < HISS + 1920) damaged[i] = (int16_t)((int)((noise >> 16) % 41) - 20);
  }
  damaged[CLICK] -= 9000;
  memset(damaged + DROPOUT, 0, 100 * sizeof *damaged);
  memset(damaged + LONG_DROPOUT, 0, 2000 * sizeof *damaged);
}

static int16_t *record(size_t seconds) {
  int16_t *samples = malloc(seconds * sizeof damaged);
  CHECK(samples);
  for (size_t i = 0; i < seconds; i++) memcpy(samples + i * RATE, damaged, sizeof damaged);
  return samples;
}

// Checks one second's samples against its five entries in the report.
static void check_second(const int16_t *samples, const mend_Damage *damage) {
  CHECK(damage[0].kind == mend_Kind_click && damage[0].outcome == mend_Outcome_mended);
  CHECK(damage[1].kind == mend_Kind_dropout && damage[1].outcome == mend_Outcome_mended);
  CHECK(damage[2].kind == mend_Kind_dropout && damage[2].outcome == mend_Outcome_too_long);
  CHECK(damage[3].kind == mend_Kind_dropout && damage[3].outcome == mend_Outcome_too_long);
  CHECK(damage[4].kind == mend_Kind_clipped && damage[4].outcome == mend_Outcome_mended);

  for (int at = 0; at < RATE; at++) {
    bool is_mended = false;
    for (int i = 0; i < 5; i++) {
      int64_t offset = at - damage[i].start % RATE;
      is_mended |= damage[i].outcome == mend_Outcome_mended && 0 <= offset && offset < damage[i].length;
    }
    CHECK(is_mended ? abs(samples[at] - original[at]) < 200 : samples[at] == damaged[at]);
  }
}

static void test_interview(size_t seconds) {
  int16_t *samples = record(seconds);
  mend_Settings settings = mend_default_settings(RATE);
  mend_DamageListOrBadSetting result = mend_repair((mend_MutableI16Slice){samples, seconds * RATE}, &settings);
  CHECK(result.kind == mend_DamageListOrBadSetting_ok && result.ok.size == 5 * seconds);
  for (size_t i = 0; i < seconds; i++) check_second(samples + i * RATE, result.ok.data + 5 * i);
  mend_drop_DamageList(&result.ok);
  free(samples);
}

static void *run_thread(void *unused) {
  test_interview(10);
  return unused;
}

static void test_threads(void) {
  pthread_t threads[THREADS];
  for (int i = 0; i < THREADS; i++) CHECK(pthread_create(&threads[i], NULL, run_thread, NULL) == 0);
  for (int i = 0; i < THREADS; i++) CHECK(pthread_join(threads[i], NULL) == 0);
}

static void test_empty_buffer_and_bad_setting(void) {
  mend_MutableI16Slice nothing = {NULL, 0};
  mend_Settings settings = mend_default_settings(RATE);
  mend_DamageListOrBadSetting result = mend_repair(nothing, &settings);
  CHECK(result.kind == mend_DamageListOrBadSetting_ok && result.ok.size == 0);
  mend_drop_DamageList(&result.ok);

  settings = mend_default_settings(INT64_MIN);
  result = mend_repair(nothing, &settings);
  CHECK(result.kind == mend_DamageListOrBadSetting_failed && result.failed == mend_BadSetting_sample_rate);
}

static void test_running_out_of_memory(void) {
  int16_t *samples = record(10);
  mend_MutableI16Slice buffer = {samples, 10 * RATE};
  mend_Settings settings = mend_default_settings(RATE);
  mend_Heap heap = {.limit = 100000};
  CHECK(mend_TRY(&heap, mend_repair(buffer, &settings)) != mend_RETURNED);
  free(samples);
}

static double processor_seconds(void) { return (double)clock() / CLOCKS_PER_SEC; }

// Keeps the first half of an interview, with marks that are long, overlap and are in no order.
static void test_many_keep_marks(size_t seconds) {
  size_t size = seconds * RATE, half = size / 2;
  static mend_EditorMark marks[MARKS];
  for (size_t i = 0; i < MARKS; i++) {
    size_t start = i * 7919 % (half / 2);
    marks[i] = (mend_EditorMark){.start = start, .length = half - start - i % 1000, .kind = mend_MarkKind_keep};
  }

  int16_t *expected = record(seconds), *samples = record(seconds);
  mend_Settings settings = mend_default_settings(RATE);
  double start = processor_seconds();
  mend_DamageListOrBadSetting plain = mend_repair((mend_MutableI16Slice){expected, size}, &settings);
  double middle = processor_seconds();
  mend_DamageListOrRefusal result = mend_repair_with_marks(
      (mend_MutableI16Slice){samples, size}, &settings, (mend_EditorMarkSlice){marks, MARKS}, mend_Scope_everything);
  double without = middle - start, with = processor_seconds() - middle;
  printf("%zu s of sound took %.1f s without marks, and %.1f s with them\n", seconds, without, with);
  CHECK(with < without + 5);

  CHECK(plain.kind == mend_DamageListOrBadSetting_ok && result.kind == mend_DamageListOrRefusal_ok);
  CHECK(result.ok.size == 5 * seconds);
  for (size_t i = 0; i < result.ok.size; i++) {
    mend_Damage damage = plain.ok.data[i];
    bool is_kept = (size_t)damage.start < half && damage.outcome != mend_Outcome_too_long;
    CHECK(result.ok.data[i].outcome == (is_kept ? mend_Outcome_kept : damage.outcome));
  }
  for (size_t at = 0; at < size; at++) CHECK(samples[at] == (at < half ? damaged[at % RATE] : expected[at]));
  mend_drop_DamageList(&plain.ok);
  mend_drop_DamageList(&result.ok);
  free(expected);
  free(samples);
}

static void test_bad_mark(void) {
  int16_t *samples = record(1);
  mend_Settings settings = mend_default_settings(RATE);
  mend_EditorMark marks[] = {{.start = 0, .length = RATE, .kind = mend_MarkKind_keep},
                             {.start = INT64_MIN, .length = INT64_MAX, .kind = mend_MarkKind_click}};
  mend_DamageListOrRefusal result = mend_repair_with_marks((mend_MutableI16Slice){samples, RATE}, &settings,
                                                           (mend_EditorMarkSlice){marks, 2}, mend_Scope_everything);
  CHECK(result.kind == mend_DamageListOrRefusal_failed);
  CHECK(result.failed.kind == mend_Refusal_bad_mark && result.failed.bad_mark == 1);
  CHECK(!memcmp(samples, damaged, sizeof damaged));
  free(samples);
}

int main(int argc, char **argv) {
  make_one_second();
  if (argc == 2 && !strcmp(argv[1], "hour")) {
    test_many_keep_marks(60 * 60);
    return 0;
  }

  test_bad_mark();
  test_many_keep_marks(60);
  test_empty_buffer_and_bad_setting();
  test_running_out_of_memory();
  test_threads();
  test_interview(20 * 60);
  return 0;
}
