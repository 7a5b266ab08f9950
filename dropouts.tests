import random
import ./answers { Listing, listing_of, mended }
import ./mend { Settings, default_settings }
import ./recordings { Offset, Recorder, Voice, with_holes }
import ./speech
import ./states { damaged_spans }

fn found(samples: [i16], rate: SampleRate) -> List<Span> {
  var states = List.filled(samples.size, State.intact)
  mark_dropouts(samples, edit states, rate)
  damaged_spans(states)
}

test "zeros and a stuck sample are found exactly" {
  rate: SampleRate = each(8_000, 48_000)
  gap = Span { start: rate / 10, end: rate / 10 + samples_in(each(1, 30), rate) }
  var samples = speech.vowel(rate, each(0..3))
  samples[gap.start..gap.end].fill(each(0, samples[gap.start]))
  expect found(samples, rate) == [gap]
}

test "a dropout to hiss is found" {
  rate: SampleRate = each(8_000, 48_000)
  gap = Span { start: rate / 10, end: rate / 10 + samples_in(each(2, 30), rate) }
  var samples = speech.vowel(rate, each(0..3)), rng = random.new(1)
  for at in gap.start..gap.end { samples[at] = i16(rng.between(-8, 8)) }
  expect found(samples, rate) == [gap]
}

test "dropouts a millisecond apart are each found" {
  var samples = speech.vowel(16_000, 1)
  gaps = List.filled_by(4, i => Span { start: 1000 + 64 * i, end: 1048 + 64 * i })
  for gap in gaps { samples[gap.start..gap.end].fill(0) }
  expect found(samples, 16_000) == gaps
}

test "speech and its pauses have no dropouts" {
  rate: SampleRate = each(8_000, 16_000, 48_000)
  expect found(List.filled_by(30, seed => speech.phrase(rate, seed)).flatten(), rate).is_empty()
}

test "coarse samples that repeat aren't dropouts" {
  expect found(speech.coarse(speech.phrase(16_000, each(0..4))), 16_000).is_empty()
}

test "a pause between two bursts of noise isn't a dropout" {
  var samples = speech.phrase(48_000, 1)[..3000].list()
  for start in [300, 2000] { speech.add_click(edit samples, start, 240, 8000) }
  expect found(samples, 48_000).is_empty()
}

test "a pause between a click and a sharp start isn't a dropout" {
  var samples = speech.with_hiss(List.filled(3000, i16(0)) + speech.hum(48_000, 140.0), 20)
  speech.add_click(edit samples, each(1000, 2500), each(5, 240), 20_000)
  expect found(samples, 48_000).is_empty()
}

test "silence at either end of a recording isn't a dropout" {
  padding = List.filled(100, i16(0))
  expect found(padding + speech.vowel(8_000, 1) + padding, 8_000).is_empty()
}

test "the flat crests of a quiet hum aren't dropouts" {
  rate: SampleRate = each(8_000, 48_000)
  height = each(20.0, 200.0, 2000.0)
  hum = List.filled_by(rate / 10, i => height * (314.0 * F64(i) / F64(rate)).sin())
  expect found(hum.map(value => i16(value.round().to_int_clamped())), rate).is_empty()
}

test "true zeros under an offset are found exactly, in a voice or in a pause" {
  voice = each(speech.hum(48_000, 140.0), List.filled(24_000, i16(0)))
  var samples = speech.with_offset(speech.with_hiss(voice, each(1, 20)), each(100, -1000))
  gaps: List<Span> = [Span { start: 8_000, end: 8_240 }, Span { start: 10_000, end: 11_920 }]
  for gap in gaps { samples[gap.start..gap.end].fill(0) }
  expect found(samples, 48_000) == gaps
}

test "zeros and the hiss on an offset that they touch are one dropout" {
  var voice = speech.hum(48_000, 140.0)
  voice[10_000..11_920].fill(0)
  var samples = speech.with_offset(speech.with_hiss(voice, 1), each(100, -1000))
  start: Size = each(10_000, 11_000)
  samples[start..start + 920].fill(0)
  expect found(samples, 48_000) == [Span { start: 10_000, end: 11_920 }]
}

test "a pause on an offset isn't a dropout, even between digital silence and a sharp start" {
  word = speech.with_hiss(List.filled(3000, i16(0)) + speech.hum(48_000, 140.0), 4)
  expect found(List.filled(1000, i16(0)) + speech.with_offset(word, 1000), 48_000).is_empty()
}

test "a low, flat peak under hiss isn't taken for a gap on an offset" {
  tone = List.filled_by(4800, i => i16((1200.0 * (0.01 * F64(i)).sin()).to_int_clamped()))
  expect found(speech.with_hiss(speech.clipped(tone, 800), 4), 48_000).is_empty()
}

test "a long dropout to hiss is reported whole, and left alone" {
  (rate, start, length) = each(
    (48_000, 10_000, 1_920),
    (48_000, 10_000, 720),
    (48_000, 9_600, 4_800),  // Both of its ends are at zero crossings.
    (16_000, 3_333, 640),
    (44_100, 10_000, 1_764),
    (96_000, 20_000, 3_840),
  )
  hole = Span { start, end: start + length }
  damaged = with_holes(speech.hum(rate, 140.0), [hole])
  settings = default_settings(rate)
  (report, samples) = mended(damaged, settings)
  expect listing_of([hole], report, settings) == :exact and samples == damaged
}

test "a short dropout to hiss is rebuilt whole, unless the limit is 0" {
  (voice, hole) = (speech.hum(48_000, 140.0), Span { start: 10_000, end: 10_240 })
  (damaged, settings) = (with_holes(voice, [hole]), default_settings(48_000))
  (report, samples) = mended(damaged, settings)
  expect listing_of([hole], report, settings) == :exact
  expect speech.improvement(speech.with_hiss(voice, 20), damaged, samples) >= 15.0

  no_repairs = Settings { ..settings, max_length: 0 }
  (listed, unchanged) = mended(damaged, no_repairs)
  expect listing_of([hole], listed, no_repairs) == :exact and unchanged == damaged
}

test "a long dropout under an offset is reported whole, and left alone" {
  hole = Span { start: 10_000, end: 11_920 }
  damaged = speech.with_offset(with_holes(speech.hum(48_000, 140.0), [hole]), each(100, -1000))
  (report, samples) = mended(damaged)
  expect listing_of([hole], report) == :exact and samples == damaged
}

test "a short dropout under an offset is rebuilt whole" {
  (voice, hole) = (speech.hum(48_000, 140.0), Span { start: 10_000, end: 10_240 })
  offset: i16 = each(100, -1000)
  original = speech.with_offset(speech.with_hiss(voice, 20), offset)
  damaged = speech.with_offset(with_holes(voice, [hole]), offset)
  (report, samples) = mended(damaged)
  expect listing_of([hole], report) == :exact
  expect speech.improvement(original, damaged, samples) >= 20.0
}

fn rms(samples: [i16]) -> F64 {
  (F64(samples.sum(sample => Int(sample) * sample)) / F64(samples.size)).sqrt()
}

// Whether a hole is `contrast` times quieter than the 10 ms on each side of it.
fn has_contrast(samples: [i16], hole: Span, contrast: F64, rate: SampleRate) -> Bool {
  sides = [
    samples[..hole.start].last_items(rate / 100),
    samples[hole.end..].first_items(rate / 100),
  ]
  sides.all(side => contrast * rms(samples[hole.start..hole.end]) <= rms(side))
}

test "any hole a hundred times quieter than its sides is one whole dropout" (
  voice: Voice,
  recorder: Recorder,
  seed: u16,
) {
  set_time_limit(120s)
  expect expect_drawn_holes(voice, recorder.rate, seed, 0).all(gain => gain > 0.0)
}

test "any such hole is one whole dropout under an offset too" (
  voice: Voice,
  recorder: Recorder,
  seed: u16,
  offset: Offset,
) {
  set_time_limit(120s)
  for i, gain in expect_drawn_holes(voice, recorder.rate, seed, offset) {
    // A rare hole is rebuilt badly with no offset too, as README.md says.
    expect gain > 0.0 or gain > expect_drawn_holes(voice, recorder.rate, seed, 0)[i] - 1.0
  }
}

// Cuts a brief, a short and a long hole in turn, and expects each to be treated as rule 8 says.
// Returns the decibels that each repair gained.
fn expect_drawn_holes(voice: Voice, rate: SampleRate, seed: u16, offset: Offset) -> List<F64> {
  var rng = random.new(seed), gains = List<F64>()
  side = rate / 100
  sound = voice.sound(rate, seed)
  for longest_ms in [u16(2), 9, 100] {
    length = rng.between(samples_in(2, rate), samples_in(longest_ms, rate))
    start = rng.between(side, sound.size - length - side)
    hole = Span { start, end: start + length }

    // The hiss is turned down until it meets the rule, and sometimes much further.
    var hiss = 200, damaged = with_holes(sound, [hole], hiss)
    contrast = if rng.chance(0.5) { 100.0 } else { 100.0 + 500.0 * rng.float() }
    while not has_contrast(damaged, hole, contrast, rate) {
      hiss = hiss * 9 / 10
      damaged = with_holes(sound, [hole], hiss)
    }

    damaged = speech.with_offset(damaged, offset)
    settings = default_settings(rate)
    (report, samples) = mended(damaged, settings)
    expect listing_of([hole], report, settings) == :exact
    if length > side {
      expect samples == damaged
    } else if longest_ms < 10 {
      original = speech.with_offset(speech.with_hiss(sound, hiss), offset)
      gains.push(speech.improvement(original, damaged, samples))
    }
  }

  gains
}

// Cuts a hole that meets rule 8 anywhere in a sound, and returns how it's listed.
fn listing_of_drawn_hole(sound: [i16], rate: SampleRate, seed: Int) -> Listing {
  var rng = random.new(seed)
  loop {
    length = rng.between(samples_in(2, rate), samples_in([u16(2), 9, 40, 100][seed % 4], rate))
    start = rng.between(rate / 100, sound.size - length - rate / 100)
    hole = Span { start, end: start + length }
    damaged = with_holes(sound, [hole], [1, 4, 20][seed % 3])
    if has_contrast(damaged, hole, 100.0, rate) {
      settings = default_settings(rate)
      return listing_of([hole], mended(damaged, settings).0, settings)
    }
  }
}

// A cut at the start or the end of a sound can look like a fade, so not every one is found. This
// holds the library to the share that it reaches today.
test "nearly every hole in a phrase is one whole dropout" {
  set_time_limit(120s)
  (rate, count, least_exact, most_missed) =
    each((8_000, 400, 369, 15), (16_000, 300, 285, 11), (48_000, 200, 194, 4))
  listings = List.filled_by(count, seed => {
    sound = if seed % 5 < 3 { speech.phrase(rate, seed) } else { speech.words(rate, seed) }
    listing_of_drawn_hole(sound, rate, seed)
  })

  expect listings.count(listing => listing == :exact) >= least_exact
  expect listings.count(listing => listing == :missed) <= most_missed
}

test "a cable that keeps losing contact leaves a dropout each time" {
  rate: SampleRate = each(16_000, 48_000)
  (length, spacing) = (samples_in(each(3, 20), rate), samples_in(each(3, 6, 12), rate))
  holes = List.filled_by(4, i => {
    start = rate / 10 + i * (length + spacing)
    Span { start, end: start + length }
  })

  damaged = with_holes(speech.hum(rate, 140.0), holes)
  settings = default_settings(rate)
  expect listing_of(holes, mended(damaged, settings).0, settings) == :exact
}

test "a dropout to hiss and the clicks at its edges are one stretch" {
  hole = Span { start: 10_000, end: 10_000 + each(240, 1_920) }
  var damaged = with_holes(speech.hum(48_000, 140.0), [hole])
  for start in [hole.start - 5, hole.end] { speech.add_click(edit damaged, start, 5, 20_000) }

  [damage] = mended(damaged).0[..] else panic("there should be one")
  expect damage.kind == :dropout
  expect damage.start <= hole.start - 5 and damage.start + damage.length >= hole.end + 5
}

test "what a dropout leaves of an \"s\" isn't taken for a burst of noise" {
  start: Size = each(3400, 3750)
  hole = Span { start, end: start + 720 }
  damaged = with_holes(speech.phrase(48_000, 1), [hole], 4)
  expect listing_of([hole], mended(damaged).0) == :exact
}

test "an \"s\" between two dropouts isn't taken for static" {
  holes = [Span { start: 800, end: 1040 }, Span { start: 1680, end: 1920 }]
  damaged = with_holes(speech.sibilant(16_000, 1), holes, 4)
  settings = default_settings(16_000)
  expect listing_of(holes, mended(damaged, settings).0, settings) == :exact
}

test "a burst of noise or static that ends in a dropout is listed with it" {
  (hole, length) = (Span { start: 9_600, end: 11_520 }, samples_in(each(5, 20, 50), 48_000))
  var damaged = with_holes(speech.hum(48_000, 140.0), [hole])
  speech.add_click(edit damaged, hole.start - length, length, 9000)
  whole = Span { ..hole, start: hole.start - length }
  expect listing_of([whole], mended(damaged).0) == :exact
}

test "the voice after a dropout isn't judged by its first sample" {
  hole = Span { start: 676, end: 1415 }
  damaged = with_holes(speech.hum(8_000, 233.0)[..1600], [hole], 75)
  settings = default_settings(8_000)
  expect listing_of([hole], mended(damaged, settings).0, settings) == :exact
}

test "the sound between two dropouts is never listed with them" (
  voice: Voice?,
  recorder: Recorder,
  seed: u16,
) {
  var rng = random.new(seed)
  rate = recorder.rate
  var holes = List<Span>(), start: Size = samples_in(30, rate)
  for _ in 0..2 {
    end = start + rng.between(samples_in(2, rate), samples_in(40, rate))
    holes.push(Span { start, end })
    start = end + rng.between(samples_in(10, rate), samples_in(60, rate))
  }

  sound = if voice is some(kind) { kind.sound(rate, seed) } else { speech.sibilant(rate, seed) }
  damaged = with_holes(sound, holes, 0)
  settings = default_settings(rate)
  expect listing_of(holes, mended(damaged, settings).0, settings) == :exact
}

test "a dropout and the clicks at its edges are one repair" {
  original = speech.vowel(48_000, each(0..3))
  var damaged = copy original
  damaged[5000..5100].fill(0)
  speech.add_click(edit damaged, 4995, 5, 9000)
  speech.add_click(edit damaged, 5100, 5, 9000)

  (report, samples) = mended(damaged)
  expect report.map(damage => (damage.kind, damage.outcome)) == [(:dropout, :mended)]
  expect speech.improvement(original, damaged, samples) > 15.0
}

test "a sample that sticks near a crest is a dropout, and not a clipped peak" {
  (original, stuck) = (speech.vowel(16_000, 90), Span { start: 1384, end: 1433 })
  var damaged = copy original
  damaged[stuck.start..stuck.end].fill(original[stuck.start])
  settings = default_settings(16_000)
  (report, samples) = mended(damaged, settings)
  expect listing_of([stuck], report, settings) == :exact
  expect speech.improvement(original, damaged, samples) > 10.0
}

// One that sticks at the very top of the sound looks just like a clipped peak.
test "a stuck sample that the voice passes on both sides is a dropout" (
  recorder: Recorder,
  seed: u16,
) {
  var rng = random.new(seed), damaged = speech.vowel(recorder.rate, seed)
  (rate, side) = (recorder.rate, recorder.rate / 40)
  start = rng.between(side, rate / 10)
  stuck = Span { start, end: start + rng.between(samples_in(2, rate), samples_in(70, rate)) }
  value = damaged[start]
  damaged[stuck.start..stuck.end].fill(value)

  sides = [damaged[..start].last_items(side), damaged[stuck.end..].first_items(side)]
  if sides.all(sound => sound.any(sample => (Int(sample) - value) * value > 0)) {
    settings = default_settings(rate)
    expect listing_of([stuck], mended(damaged, settings).0, settings) == :exact
  }
}
