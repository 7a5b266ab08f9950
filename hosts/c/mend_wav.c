// Stands in for the station's editor. It reads a 16-bit WAV file, has the library repair each
// channel, prints what was found, and writes a copy in which only the repaired samples differ.
#include <inttypes.h>
#include <stdio.h>
#include <stdlib.h>
#include <string.h>

#include "mend.h"

enum { WAVE_PCM = 1, WAVE_EXTENSIBLE = 0xFFFE };

typedef struct {
  uint8_t *file, *sound;
  size_t file_size, channels, frames;
  int64_t sample_rate;
} Wav;

static const char *const kind_names[] = {
    [mend_Kind_click] = "click",
    [mend_Kind_dropout] = "dropout",
    [mend_Kind_clipped] = "clipped peak",
};

static const char *const outcome_names[] = {
    [mend_Outcome_mended] = "mended",
    [mend_Outcome_too_long] = "left alone: too long",
    [mend_Outcome_no_headroom] = "left alone: no headroom",
    [mend_Outcome_no_context] = "left alone: too little sound around it",
    [mend_Outcome_kept] = "left alone: kept",
    [mend_Outcome_not_marked] = "left alone: not marked",
};

static _Noreturn void fail(const char *subject, const char *problem) {
  fprintf(stderr, "mend_wav: %s: %s\n", subject, problem);
  exit(1);
}

static void *allocate(size_t size) {
  void *block = malloc(size ? size : 1);
  if (!block) fail("memory", "there isn't enough");
  return block;
}

static uint16_t le16(const uint8_t *at) { return (uint16_t)(at[0] | at[1] << 8); }
static uint32_t le32(const uint8_t *at) { return le16(at) | (uint32_t)le16(at + 2) << 16; }

static uint8_t *read_file(const char *path, size_t *size) {
  FILE *file = fopen(path, "rb");
  long end = file && fseek(file, 0, SEEK_END) == 0 ? ftell(file) : -1;
  if (end < 0) fail(path, "can't read it");
  rewind(file);
  *size = (size_t)end;
  uint8_t *bytes = allocate(*size);
  if (fread(bytes, 1, *size, file) != *size) fail(path, "can't read it");
  fclose(file);
  return bytes;
}

static Wav read_wav(const char *path) {
  Wav wav = {0};
  wav.file = read_file(path, &wav.file_size);
  if (wav.file_size < 12 || memcmp(wav.file, "RIFF", 4) || memcmp(wav.file + 8, "WAVE", 4)) {
    fail(path, "it isn't a WAV file");
  }

  for (size_t at = 12; at + 8 <= wav.file_size;) {
    uint8_t *name = wav.file + at, *body = name + 8;
    size_t size = le32(name + 4), left = wav.file_size - at - 8;
    if (size > left) size = left;  // A recorder whose battery died leaves a short last chunk.

    if (!memcmp(name, "fmt ", 4) && size >= 16) {
      uint16_t format = le16(body) == WAVE_EXTENSIBLE && size >= 26 ? le16(body + 24) : le16(body);
      if (format != WAVE_PCM || le16(body + 14) != 16) fail(path, "it isn't 16-bit PCM");
      wav.channels = le16(body + 2);
      wav.sample_rate = le32(body + 4);
    } else if (!memcmp(name, "data", 4) && wav.channels) {
      // A recorder may never have filled in the size, and then sound can't be told from other chunks.
      if (size == 0 && left > 0) fail(path, "its header says that it has no sound");
      wav.sound = body;
      wav.frames = size / (2 * wav.channels);
      return wav;
    }
    at += 8 + size + size % 2;
  }
  fail(path, "it has no sound");
}

// Repairs the samples of one channel, and prints a line for each stretch of damage.
static void repair(int16_t *samples, size_t count, const mend_Settings *settings, size_t channel) {
  mend_DamageListOrBadSetting result = mend_repair((mend_MutableI16Slice){samples, count}, settings);
  if (result.kind == mend_DamageListOrBadSetting_failed) {
    fail(result.failed == mend_BadSetting_sample_rate ? "the sample rate" : "a setting", "out of range");
  }

  for (size_t i = 0; i < result.ok.size; i++) {
    const mend_Damage *damage = &result.ok.data[i];
    printf("channel %zu, %.3f s, sample %" PRId64 ", length %" PRId64 ": %s, %s%s\n", channel + 1,
           (double)damage->start / (double)settings->sample_rate, damage->start, damage->length,
           kind_names[damage->kind], outcome_names[damage->outcome],
           damage->is_capped ? " up to full scale" : "");
  }
  mend_drop_DamageList(&result.ok);
}

static void repair_channel(Wav *wav, size_t channel, const mend_Settings *settings) {
  int16_t *samples = allocate(wav->frames * sizeof *samples);
  uint8_t *first = wav->sound + 2 * channel;
  size_t stride = 2 * wav->channels;

  for (size_t i = 0; i < wav->frames; i++) samples[i] = (int16_t)le16(first + i * stride);
  repair(samples, wav->frames, settings, channel);
  for (size_t i = 0; i < wav->frames; i++) {
    first[i * stride] = (uint8_t)samples[i];
    first[i * stride + 1] = (uint8_t)((uint16_t)samples[i] >> 8);
  }
  free(samples);
}

int main(int argc, char **argv) {
  if (argc != 3) {
    fputs("usage: mend_wav IN.wav OUT.wav\n", stderr);
    return 2;
  }

  Wav wav = read_wav(argv[1]);
  mend_Settings settings = mend_default_settings(wav.sample_rate);
  for (size_t channel = 0; channel < wav.channels; channel++) repair_channel(&wav, channel, &settings);
  if (fflush(stdout) || ferror(stdout)) fail("the list", "can't write it");

  // The "x" refuses a file that exists, so that a slip can't overwrite the only copy of an interview.
  FILE *out = fopen(argv[2], "wbx");
  if (!out) fail(argv[2], "can't create it, or it already exists");
  if (fwrite(wav.file, 1, wav.file_size, out) != wav.file_size || fclose(out)) {
    remove(argv[2]);  // Part of an interview could be taken for all of it.
    fail(argv[2], "can't write it");
  }
  free(wav.file);
  return 0;
}
