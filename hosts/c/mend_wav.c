// Stands in for the station's editor. It reads a 16-bit WAV file, has the library repair each
// channel, prints what was found, and writes a copy in which only the repaired samples differ.
#include <errno.h>
#include <inttypes.h>
#include <stdio.h>
#include <stdlib.h>
#include <string.h>

#include "mend.h"

enum { WAVE_PCM = 1, WAVE_EXTENSIBLE = 0xFFFE };

typedef struct {
  uint8_t *file, *sound;
  size_t file_size, channels, frames;
  int64_t sample_rate;
} Wav;

typedef struct {
  const char *in, *out, *marks_path;
  mend_Scope scope;
  mend_IntOrNone peak_level;
} Options;

// The marks of one channel.
typedef struct {
  mend_EditorMark *data;
  size_t size, capacity;
} Marks;

static const char *const mark_words[] = {
    [mend_MarkKind_click] = "click",
    [mend_MarkKind_dropout] = "dropout",
    [mend_MarkKind_clipped] = "clipped",
    [mend_MarkKind_keep] = "keep",
};

static const char *const kind_names[] = {
    [mend_Kind_click] = "click",
    [mend_Kind_dropout] = "dropout",
    [mend_Kind_clipped] = "clipped peak",
};

static const char *const outcome_names[] = {
    [mend_Outcome_mended] = "mended",
    [mend_Outcome_too_long] = "left alone: too long",
    [mend_Outcome_no_headroom] = "left alone: no headroom",
    [mend_Outcome_no_context] = "left alone: too little sound around it",
    [mend_Outcome_kept] = "left alone: kept",
    [mend_Outcome_not_marked] = "left alone: not marked",
};

static _Noreturn void fail(const char *subject, const char *problem) {
  fprintf(stderr, "mend_wav: %s: %s\n", subject, problem);
  exit(1);
}

static _Noreturn void fail_at_line(const char *path, size_t number, const char *problem) {
  fprintf(stderr, "mend_wav: %s: line %zu: %s\n", path, number, problem);
  exit(1);
}

static void *allocated(void *block) {
  if (!block) fail("memory", "there isn't enough");
  return block;
}

static void *allocate(size_t size) { return allocated(malloc(size ? size : 1)); }

static uint16_t le16(const uint8_t *at) { return (uint16_t)(at[0] | at[1] << 8); }
static uint32_t le32(const uint8_t *at) { return le16(at) | (uint32_t)le16(at + 2) << 16; }

static uint8_t *read_file(const char *path, size_t *size) {
  FILE *file = fopen(path, "rb");
  long end = file && fseek(file, 0, SEEK_END) == 0 ? ftell(file) : -1;
  if (end < 0) fail(path, "can't read it");
  rewind(file);
  *size = (size_t)end;
  uint8_t *bytes = allocate(*size);
  if (fread(bytes, 1, *size, file) != *size) fail(path, "can't read it");
  fclose(file);
  return bytes;
}

static Wav read_wav(const char *path) {
  Wav wav = {0};
  wav.file = read_file(path, &wav.file_size);
  if (wav.file_size < 12 || memcmp(wav.file, "RIFF", 4) || memcmp(wav.file + 8, "WAVE", 4)) {
    fail(path, "it isn't a WAV file");
  }

  for (size_t at = 12; at + 8 <= wav.file_size;) {
    uint8_t *name = wav.file + at, *body = name + 8;
    size_t size = le32(name + 4), left = wav.file_size - at - 8;
    if (size > left) size = left;  // A recorder whose battery died leaves a short last chunk.

    if (!memcmp(name, "fmt ", 4) && size >= 16) {
      uint16_t format = le16(body) == WAVE_EXTENSIBLE && size >= 26 ? le16(body + 24) : le16(body);
      if (format != WAVE_PCM || le16(body + 14) != 16) fail(path, "it isn't 16-bit PCM");
      wav.channels = le16(body + 2);
      wav.sample_rate = le32(body + 4);
    } else if (!memcmp(name, "data", 4) && wav.channels) {
      // A recorder may never have filled in the size, and then sound can't be told from other chunks.
      if (size == 0 && left > 0) fail(path, "its header says that it has no sound");
      wav.sound = body;
      wav.frames = size / (2 * wav.channels);
      return wav;
    }
    at += 8 + size + size % 2;
  }
  fail(path, "it has no sound");
}

static const char spaces[] = " \t\r\n";

static bool parse_number(const char *word, int64_t *number) {
  if (!word) return false;
  char *end;
  errno = 0;
  *number = strtoll(word, &end, 10);
  return !errno && !*end;
}

// Reads a line such as "2 10000 1 keep", and returns false if it's malformed.
static bool parse_mark(char *line, int64_t *channel, mend_EditorMark *mark) {
  if (!parse_number(strtok(line, spaces), channel) || !parse_number(strtok(NULL, spaces), &mark->start) ||
      !parse_number(strtok(NULL, spaces), &mark->length)) {
    return false;
  }

  const char *word = strtok(NULL, spaces);
  if (!word || strtok(NULL, spaces)) return false;
  for (mark->kind = 0; mark->kind < sizeof mark_words / sizeof *mark_words; mark->kind++) {
    if (!strcmp(word, mark_words[mark->kind])) return true;
  }
  return false;
}

static void add_mark(Marks *marks, mend_EditorMark mark) {
  if (marks->size == marks->capacity) {
    marks->capacity = 2 * marks->capacity + 16;
    marks->data = allocated(realloc(marks->data, marks->capacity * sizeof mark));
  }
  marks->data[marks->size++] = mark;
}

// Adds each of a file's marks to those of its channel. The library would refuse a bad mark too, but
// only after the channels before it had been repaired and listed.
static void read_marks(const char *path, const Wav *wav, Marks *by_channel) {
  FILE *file = fopen(path, "r");
  if (!file) fail(path, "can't read it");

  char *line = NULL;
  size_t capacity = 0;
  ssize_t size;
  for (size_t number = 1; (size = getline(&line, &capacity, file)) >= 0; number++) {
    if (strspn(line, spaces) == (size_t)size) continue;

    int64_t channel;
    mend_EditorMark mark;
    if (strlen(line) != (size_t)size || !parse_mark(line, &channel, &mark)) {
      fail_at_line(path, number, "it should be a channel, a start, a length, and click, dropout, clipped or keep");
    }
    if (channel < 1 || channel > (int64_t)wav->channels) {
      fail_at_line(path, number, "the recording has no such channel");
    }
    if (mark.start < 0 || mark.length < 1 || mark.length > (int64_t)wav->frames - mark.start) {
      fail_at_line(path, number, "a mark has to have a length of 1 or more, and lie inside the recording");
    }
    add_mark(&by_channel[channel - 1], mark);
  }

  // A keep mark that went unread would let its samples change.
  if (ferror(file) || !feof(file)) fail(path, "can't read it");
  free(line);
  fclose(file);
}

static mend_DamageList repair(mend_MutableI16Slice samples, const mend_Settings *settings) {
  mend_DamageListOrBadSetting result = mend_repair(samples, settings);
  if (result.kind == mend_DamageListOrBadSetting_failed) {
    fail(result.failed == mend_BadSetting_sample_rate ? "the sample rate" : "a setting", "out of range");
  }
  return result.ok;
}

static mend_DamageList repair_with_marks(mend_MutableI16Slice samples, const mend_Settings *settings,
                                         const Marks *marks, mend_Scope scope) {
  // The plain call gives the same answers in less memory.
  if (marks->size == 0 && scope == mend_Scope_everything) return repair(samples, settings);

  mend_DamageListOrRefusal result =
      mend_repair_with_marks(samples, settings, (mend_EditorMarkSlice){marks->data, marks->size}, scope);
  if (result.kind == mend_DamageListOrRefusal_failed) fail("a setting or a mark", "out of range");
  return result.ok;
}

// Prints a line for each stretch of damage.
static void print_list(const mend_DamageList *list, const mend_Settings *settings, size_t channel) {
  const char *cap = settings->peak_level.is_some ? " up to the peak level" : " up to full scale";
  for (size_t i = 0; i < list->size; i++) {
    const mend_Damage *damage = &list->data[i];
    printf("channel %zu, %.3f s, sample %" PRId64 ", length %" PRId64 ": %s, %s%s\n", channel + 1,
           (double)damage->start / (double)settings->sample_rate, damage->start, damage->length,
           kind_names[damage->kind], outcome_names[damage->outcome], damage->is_capped ? cap : "");
  }
}

static void repair_channel(Wav *wav, size_t channel, const mend_Settings *settings, const Marks *marks,
                           mend_Scope scope) {
  int16_t *samples = allocate(wav->frames * sizeof *samples);
  uint8_t *first = wav->sound + 2 * channel;
  size_t stride = 2 * wav->channels;

  for (size_t i = 0; i < wav->frames; i++) samples[i] = (int16_t)le16(first + i * stride);
  mend_DamageList list = repair_with_marks((mend_MutableI16Slice){samples, wav->frames}, settings, marks, scope);
  print_list(&list, settings, channel);
  mend_drop_DamageList(&list);
  for (size_t i = 0; i < wav->frames; i++) {
    first[i * stride] = (uint8_t)samples[i];
    first[i * stride + 1] = (uint8_t)((uint16_t)samples[i] >> 8);
  }
  free(samples);
}

static _Noreturn void fail_with_usage(void) {
  fputs("usage: mend_wav [--marks FILE] [--only-marked] [--peak-level N] IN.wav OUT.wav\n"
        "N is a whole number from 1 to 32767.\n",
        stderr);
  exit(2);
}

static Options read_options(int argc, char **argv) {
  Options options = {.scope = mend_Scope_everything};
  int at = 1;
  for (; at < argc; at++) {
    if (!strcmp(argv[at], "--only-marked")) {
      options.scope = mend_Scope_only_marked;
    } else if (!strcmp(argv[at], "--marks") && !options.marks_path) {
      options.marks_path = argv[++at];
    } else if (!strcmp(argv[at], "--peak-level")) {
      int64_t level;
      if (options.peak_level.is_some || !parse_number(argv[++at], &level) || level < 1 || level > INT16_MAX) {
        fail_with_usage();
      }
      options.peak_level = (mend_IntOrNone){.is_some = true, .value = level};
    } else {
      break;
    }
  }

  if (argc - at != 2) fail_with_usage();
  options.in = argv[at];
  options.out = argv[at + 1];
  return options;
}

int main(int argc, char **argv) {
  Options options = read_options(argc, argv);
  Wav wav = read_wav(options.in);
  mend_Settings settings = mend_default_settings(wav.sample_rate);
  settings.peak_level = options.peak_level;

  // Repairing no samples reports a bad setting, which comes ahead of a bad mark.
  mend_DamageList nothing = repair((mend_MutableI16Slice){NULL, 0}, &settings);
  mend_drop_DamageList(&nothing);

  Marks *marks = allocated(calloc(wav.channels, sizeof *marks));
  if (options.marks_path) read_marks(options.marks_path, &wav, marks);
  for (size_t channel = 0; channel < wav.channels; channel++) {
    repair_channel(&wav, channel, &settings, &marks[channel], options.scope);
    free(marks[channel].data);
  }
  free(marks);
  if (fflush(stdout) || ferror(stdout)) fail("the list", "can't write it");

  // The "x" refuses a file that exists, so that a slip can't overwrite the only copy of an interview.
  FILE *out = fopen(options.out, "wbx");
  if (!out) fail(options.out, "can't create it, or it already exists");
  if (fwrite(wav.file, 1, wav.file_size, out) != wav.file_size || fclose(out)) {
    remove(options.out);  // Part of an interview could be taken for all of it.
    fail(options.out, "can't write it");
  }
  free(wav.file);
  return 0;
}
