import math
import random
import ./answers { Listing, at_48_khz, listing_of, mended, shrunken }
import ./recordings { Offset, Recorder, Voice, plain_recording, with_holes, zeros }
import ./speech
import ./states { Span, samples_in }

test "a short dropout is mended, and a long one is reported and left alone" {
  original = speech.vowel(16_000, 2)
  var damaged = copy original
  damaged[800..880].fill(0)
  damaged[2000..2400].fill(0)

  (report, samples) = mended(damaged, default_settings(16_000))
  expect report == [
    Damage { start: 800, length: 80, kind: :dropout, outcome: :mended, is_capped: false },
    Damage { start: 2000, length: 400, kind: :dropout, outcome: :too_long, is_capped: false },
  ]
  expect samples[..800] == damaged[..800] and samples[880..] == damaged[880..]
  expect speech.improvement(original[..2000], damaged[..2000], samples[..2000]) > 10.0
}

test "a long dropout to hiss is reported whole, and left alone" {
  (rate, start, length) = each(
    (48_000, 10_000, 1_920),
    (48_000, 10_000, 720),
    (48_000, 9_600, 4_800),  // Both of its ends are at zero crossings.
    (16_000, 3_333, 640),
    (44_100, 10_000, 1_764),
    (96_000, 20_000, 3_840),
  )
  hole = Span { start, end: start + length }
  damaged = with_holes(speech.hum(rate, 140.0), [hole])
  settings = default_settings(rate)
  (report, samples) = mended(damaged, settings)
  expect listing_of([hole], report, settings) == :exact and samples == damaged
}

test "a short dropout to hiss is rebuilt whole, unless the limit is 0" {
  (voice, hole) = (speech.hum(48_000, 140.0), Span { start: 10_000, end: 10_240 })
  (damaged, settings) = (with_holes(voice, [hole]), default_settings(48_000))
  (report, samples) = mended(damaged, settings)
  expect listing_of([hole], report, settings) == :exact
  expect speech.improvement(speech.with_hiss(voice, 20), damaged, samples) >= 15.0

  no_repairs = Settings { ..settings, max_length: 0 }
  (listed, unchanged) = mended(damaged, no_repairs)
  expect listing_of([hole], listed, no_repairs) == :exact and unchanged == damaged
}

test "a long dropout under an offset is reported whole, and left alone" {
  hole = Span { start: 10_000, end: 11_920 }
  damaged = speech.with_offset(with_holes(speech.hum(48_000, 140.0), [hole]), each(100, -1000))
  (report, samples) = mended(damaged)
  expect listing_of([hole], report) == :exact and samples == damaged
}

test "a short dropout under an offset is rebuilt whole" {
  (voice, hole) = (speech.hum(48_000, 140.0), Span { start: 10_000, end: 10_240 })
  offset: i16 = each(100, -1000)
  original = speech.with_offset(speech.with_hiss(voice, 20), offset)
  damaged = speech.with_offset(with_holes(voice, [hole]), offset)
  (report, samples) = mended(damaged)
  expect listing_of([hole], report) == :exact
  expect speech.improvement(original, damaged, samples) >= 20.0
}

fn rms(samples: [i16]) -> F64 {
  (F64(samples.sum(sample => Int(sample) * sample)) / F64(samples.size)).sqrt()
}

// Whether a hole is `contrast` times quieter than the 10 ms on each side of it.
fn has_contrast(samples: [i16], hole: Span, contrast: F64, rate: SampleRate) -> Bool {
  sides = [
    samples[..hole.start].last_items(rate / 100),
    samples[hole.end..].first_items(rate / 100),
  ]
  sides.all(side => contrast * rms(samples[hole.start..hole.end]) <= rms(side))
}

test "any hole a hundred times quieter than its sides is one whole dropout" (
  voice: Voice,
  recorder: Recorder,
  seed: u16,
) {
  set_time_limit(120s)
  expect expect_drawn_holes(voice, recorder.rate, seed, 0).all(gain => gain > 0.0)
}

test "any such hole is one whole dropout under an offset too" (
  voice: Voice,
  recorder: Recorder,
  seed: u16,
  offset: Offset,
) {
  set_time_limit(120s)
  for i, gain in expect_drawn_holes(voice, recorder.rate, seed, offset) {
    // A rare hole in a lull is rebuilt badly with no offset too, as README.md says.
    expect gain > 0.0 or gain > expect_drawn_holes(voice, recorder.rate, seed, 0)[i] - 1.0
  }
}

// Cuts a brief, a short and a long hole in turn, and expects each to be treated as rule 8 says.
// Returns the decibels that each repair gained.
fn expect_drawn_holes(voice: Voice, rate: SampleRate, seed: u16, offset: Offset) -> List<F64> {
  var rng = random.new(seed), gains = List<F64>()
  side = rate / 100
  sound = voice.sound(rate, seed)
  for longest_ms in [u16(2), 9, 100] {
    length = rng.between(samples_in(2, rate), samples_in(longest_ms, rate))
    start = rng.between(side, sound.size - length - side)
    hole = Span { start, end: start + length }

    // The hiss is turned down until it meets the rule, and sometimes much further.
    var hiss = 200, damaged = with_holes(sound, [hole], hiss)
    contrast = if rng.chance(0.5) { 100.0 } else { 100.0 + 500.0 * rng.float() }
    while not has_contrast(damaged, hole, contrast, rate) {
      hiss = hiss * 9 / 10
      damaged = with_holes(sound, [hole], hiss)
    }

    damaged = speech.with_offset(damaged, offset)
    settings = default_settings(rate)
    (report, samples) = mended(damaged, settings)
    expect listing_of([hole], report, settings) == :exact
    if length > side {
      expect samples == damaged
    } else if longest_ms < 10 {
      original = speech.with_offset(speech.with_hiss(sound, hiss), offset)
      gains.push(speech.improvement(original, damaged, samples))
    }
  }

  gains
}

// Cuts a hole that meets rule 8 anywhere in a sound, and returns how it's listed.
fn listing_of_drawn_hole(sound: [i16], rate: SampleRate, seed: Int) -> Listing {
  var rng = random.new(seed)
  loop {
    length = rng.between(samples_in(2, rate), samples_in([u16(2), 9, 40, 100][seed % 4], rate))
    start = rng.between(rate / 100, sound.size - length - rate / 100)
    hole = Span { start, end: start + length }
    damaged = with_holes(sound, [hole], [1, 4, 20][seed % 3])
    if has_contrast(damaged, hole, 100.0, rate) {
      settings = default_settings(rate)
      return listing_of([hole], mended(damaged, settings).0, settings)
    }
  }
}

// A cut at the start or the end of a sound can look like a fade, so not every one is found. This
// holds the library to the share that it reaches today.
test "nearly every hole in a phrase is one whole dropout" {
  set_time_limit(120s)
  (rate, count, least_exact, most_missed) =
    each((8_000, 400, 369, 15), (16_000, 300, 285, 11), (48_000, 200, 194, 4))
  listings = List.filled_by(count, seed => {
    sound = if seed % 5 < 3 { speech.phrase(rate, seed) } else { speech.words(rate, seed) }
    listing_of_drawn_hole(sound, rate, seed)
  })

  expect listings.count(listing => listing == :exact) >= least_exact
  expect listings.count(listing => listing == :missed) <= most_missed
}

test "a cable that keeps losing contact leaves a dropout each time" {
  rate: SampleRate = each(16_000, 48_000)
  (length, spacing) = (samples_in(each(3, 20), rate), samples_in(each(3, 6, 12), rate))
  holes = List.filled_by(4, i => {
    start = rate / 10 + i * (length + spacing)
    Span { start, end: start + length }
  })

  damaged = with_holes(speech.hum(rate, 140.0), holes)
  settings = default_settings(rate)
  expect listing_of(holes, mended(damaged, settings).0, settings) == :exact
}

test "a dropout to hiss and the clicks at its edges are one stretch" {
  hole = Span { start: 10_000, end: 10_000 + each(240, 1_920) }
  var damaged = with_holes(speech.hum(48_000, 140.0), [hole])
  for start in [hole.start - 5, hole.end] { speech.add_click(edit damaged, start, 5, 20_000) }

  [damage] = mended(damaged).0[..] else panic("there should be one")
  expect damage.kind == :dropout
  expect damage.start <= hole.start - 5 and damage.start + damage.length >= hole.end + 5
}

test "what a dropout leaves of an \"s\" isn't taken for crackle" {
  start: Size = each(3400, 3750)
  hole = Span { start, end: start + 720 }
  damaged = with_holes(speech.phrase(48_000, 1), [hole], 4)
  expect listing_of([hole], mended(damaged).0) == :exact
}

test "an \"s\" between two dropouts isn't taken for static" {
  holes = [Span { start: 800, end: 1040 }, Span { start: 1680, end: 1920 }]
  damaged = with_holes(speech.sibilant(16_000, 1), holes, 4)
  settings = default_settings(16_000)
  expect listing_of(holes, mended(damaged, settings).0, settings) == :exact
}

test "crackle or static that ends in a dropout is listed with it" {
  (hole, length) = (Span { start: 9_600, end: 11_520 }, samples_in(each(5, 20, 50), 48_000))
  var damaged = with_holes(speech.hum(48_000, 140.0), [hole])
  speech.add_click(edit damaged, hole.start - length, length, 9000)
  whole = Span { ..hole, start: hole.start - length }
  expect listing_of([whole], mended(damaged).0) == :exact
}

test "the voice after a dropout isn't judged by its first sample" {
  hole = Span { start: 676, end: 1415 }
  damaged = with_holes(speech.hum(8_000, 233.0)[..1600], [hole], 75)
  settings = default_settings(8_000)
  expect listing_of([hole], mended(damaged, settings).0, settings) == :exact
}

test "the sound between two dropouts is never listed with them" (
  voice: Voice?,
  recorder: Recorder,
  seed: u16,
) {
  var rng = random.new(seed)
  rate = recorder.rate
  var holes = List<Span>(), start: Size = samples_in(30, rate)
  for _ in 0..2 {
    end = start + rng.between(samples_in(2, rate), samples_in(40, rate))
    holes.push(Span { start, end })
    start = end + rng.between(samples_in(10, rate), samples_in(60, rate))
  }

  sound = if voice is some(kind) { kind.sound(rate, seed) } else { speech.sibilant(rate, seed) }
  damaged = with_holes(sound, holes, 0)
  settings = default_settings(rate)
  expect listing_of(holes, mended(damaged, settings).0, settings) == :exact
}

test "a voice over hiss is left alone, with or without a pause" {
  voice = speech.hum(48_000, 140.0)
  paused = speech.with_pause(voice, Span { start: 10_000, end: 11_920 }, 960)
  expect is_left_alone(speech.with_hiss(each(voice, paused), 20), 48_000)
}

test "a short pause that a voice fades into isn't filled, however faint the hiss" {
  start: Size = 3200 + each(0..20)
  paused = speech.with_pause(speech.hum(16_000, 140.0), Span { start, end: start + 128 }, 160)
  expect is_left_alone(speech.with_hiss(paused, 2), 16_000)
}

// Whether nothing is listed, and nothing changes.
fn is_left_alone(recorded: [i16], rate: SampleRate) -> Bool {
  mended(recorded, default_settings(rate)) == ([], recorded.list())
}

// Fades a sound out and in again, for a pause of 2 to 40 ms that's well inside it.
fn with_drawn_pause(sound: [i16], rate: SampleRate, seed: Int) -> List<i16> {
  var rng = random.new(seed)
  start = rng.between(samples_in(50, rate), sound.size - samples_in(100, rate))
  pause = Span { start, end: start + rng.between(samples_in(2, rate), samples_in(40, rate)) }
  speech.with_pause(sound, pause, rng.between(samples_in(5, rate), samples_in(25, rate)))
}

const hisses: List<Int> = [1, 4, 20, 60]

test "nothing is listed in or beside a pause that a voice fades into" (
  voice: Voice,
  recorder: Recorder,
  seed: u16,
) {
  paused = with_drawn_pause(voice.sound(recorder.rate, seed), recorder.rate, seed)
  for hiss in hisses {
    expect is_left_alone(speech.with_hiss(paused, hiss), recorder.rate)
  }
}

test "a quick fade of a smooth voice isn't mended as a click" {
  paused = speech.with_pause(speech.hum(8_000, 208.0), Span { start: 451, end: 605 }, 43)
  expect is_left_alone(speech.with_hiss(paused, 1), 8_000)
}

test "words that fade into their pauses are left alone" {
  set_time_limit(120s)
  (rate, count) = each((8_000, 100), (16_000, 50), (48_000, 10))
  for seed in 0..count {
    expect is_left_alone(speech.with_hiss(speech.words(rate, seed), hisses[seed % 4]), rate)
  }
}

test "a swell or a pause is left alone, with or without an offset" {
  var swollen = speech.hum(48_000, 140.0)
  paused = speech.with_pause(swollen, Span { start: 10_000, end: 11_920 }, 960)
  for i, edit sample in swollen[10_000..12_400] {
    swell = 16_000.0 * (math.pi * F64(i) / 2_400.0).sin().powi(2)
    sample += i16(swell.round().to_int_clamped())
  }

  recorded = speech.with_offset(speech.with_hiss(each(swollen, paused), 20), each(0, 100, -1000))
  expect is_left_alone(recorded, 48_000)
}

test "an \"s\" between pauses isn't taken for static under an offset" {
  words = speech.with_hiss(speech.words(8_000, 14), 4)
  expect is_left_alone(speech.with_offset(words, 1000), 8_000)
}

test "words and their pauses are left alone under any offset" (seed: u16, offset: Offset) {
  set_time_limit(120s)
  rate: SampleRate = [8_000, 16_000, 22_050][seed % 3]
  words = speech.with_hiss(speech.words(rate, seed), hisses[seed % 4])
  expect is_left_alone(speech.with_offset(words, offset), rate)
}

// A pause that falls anywhere can leave just a scrap of a sound, which is much like a click. So
// this holds the library to the share that it reaches today.
test "few pauses in a phrase have the sound beside them listed" {
  set_time_limit(120s)
  (rate, count, most) = each((8_000, 300, 13), (16_000, 200, 5), (48_000, 100, 1))
  listed = List.filled_by(count, seed => seed).filter(seed => {
    paused = with_drawn_pause(speech.phrase(rate, seed), rate, seed)
    not is_left_alone(speech.with_hiss(paused, hisses[seed % 4]), rate)
  })

  expect listed.size <= most
}

test "crackle or static in a pause, or over a fade, is still listed" {
  (start, length) = (each(7_000, 9_400, 12_000), samples_in(each(5, 20, 50), 48_000))
  paused = speech.with_pause(speech.hum(48_000, 140.0), Span { start: 7_600, end: 16_000 }, 960)
  var samples = speech.with_hiss(paused, 4)
  speech.add_click(edit samples, start, length, each(1000, 9000))

  [damage] = mended(samples).0[..] else panic("there should be one")
  expect damage.kind == :click
  expect damage.start <= start and damage.start + damage.length >= start + length
}

test "clipped peaks are rebuilt outward, close to what they were" {
  // At 8 kHz a peak is only a sample or two, which say little about their neighbors.
  (rate, decibels) = each((8_000, 0.0), (48_000, 10.0))
  original = speech.vowel(rate, each(0..3))
  damaged = speech.clipped(original, 7000)

  (report, samples) = mended(damaged, default_settings(rate))
  expect report.all(damage => damage.kind == :clipped and damage.outcome == :mended)
  for at, sample in damaged {
    match sample {
      7000 => expect samples[at] >= 7000
      -7000 => expect samples[at] <= -7000
      else => expect samples[at] == sample
    }
  }

  expect speech.improvement(original, damaged, samples) > decibels
}

test "peaks that are all too brief to look flat aren't cut down as clicks" {
  damaged = speech.clipped(speech.vowel(16_000, 178), 10_000)
  expect shrunken(damaged, mended(damaged, default_settings(16_000)).1, 10_000) == []
}

test "a peak that leaps to the other ceiling isn't cut down as a dropout" {
  damaged = speech.clipped(speech.phrase(16_000, 181), 11_995)
  expect shrunken(damaged, mended(damaged, default_settings(16_000)).1, 11_995) == []
}

// It takes a few clipped samples to show a ceiling, so the lightest clipping here cuts ten.
test "no sample that was really clipped is made smaller" (seed: u16, is_bright: Bool) {
  set_time_limit(120s)
  rate: SampleRate = [8_000, 16_000, 22_050][seed % 3]
  sound = if is_bright { speech.phrase(rate, seed) } else { speech.vowel(rate, seed) }
  heights = sound.map(sample => sample.abs()).sorted().reversed()
  for count in [10, 30, 100, 500] {
    level = i16(heights[count])
    damaged = speech.clipped(sound, level)
    (_, samples) = mended(damaged, default_settings(rate))
    expect shrunken(damaged, samples, level).filter(at => sound[at].abs() > level) == []
  }
}

test "peaks clipped at full scale are reported, and mended once the volume is halved" {
  half = speech.vowel(16_000, 1, peak: 24_000.0)
  damaged = half.map(sample => i16((2 * Int(sample)).clamp(-32_768, 32_767)))
  (report, samples) = mended(damaged, default_settings(16_000))
  expect report.size > 0 and report.all(damage => damage.outcome == :no_headroom)
  expect samples == damaged

  quieter = damaged.map(sample => sample / 2)
  (second_report, rebuilt) = mended(quieter, default_settings(16_000))
  expect second_report.map(damage => damage.outcome) == List.filled(report.size, :mended)
  expect speech.improvement(half, quieter, rebuilt) > 10.0
}

test "clipping under a little noise is mended if its level is given" {
  original = speech.vowel(16_000, 1)
  var damaged = speech.clipped(original, 7000)
  for at, edit sample in damaged { sample += i16(at % 7 - 3) }

  (_, samples) = mended(damaged, Settings { ..default_settings(16_000), clip_level: 6990 })
  expect speech.improvement(original, damaged, samples) > 10.0
}

test "a crackle is mended" {
  rate: SampleRate = each(16_000, 48_000)
  original = speech.vowel(rate, each(0..3))
  var damaged = copy original
  for i in 0..12 {
    speech.add_click(edit damaged, rate / 20 + i * rate / 150, 1 + i % 5, 9000)
  }

  (report, samples) = mended(damaged, default_settings(rate))
  expect report.size == 12
  expect report.all(damage => damage.kind == :click and damage.outcome == :mended)
  expect speech.improvement(original, damaged, samples) > 15.0
}

test "crackle early in a word is mended" {
  original = speech.with_hiss(speech.words(48_000, 8), 4)
  var damaged = copy original
  speech.add_click(edit damaged, 31723, 233, 9000)

  (report, samples) = mended(damaged)
  expect report.size == 1
  expect speech.improvement(original, damaged, samples) > 6.0
}

test "crackle is found anywhere in a vowel, whatever came before that" (
  seed: u16,
  is_after_s: Bool,
) {
  var rng = random.new(seed)
  lead_in = if is_after_s { speech.sibilant(48_000, seed) } else { zeros(9600) }
  onset = rng.between(4000, 6000)
  word = lead_in.last_items(onset) + speech.vowel(48_000, seed)
  var samples = speech.with_hiss(speech.with_pause(word, Span { start: onset, end: onset }, 480), 4)
  (start, length) = (onset + rng.between(720, 3840), rng.between(1, 384))
  speech.add_click(edit samples, start, length, 9000)

  expect mended(samples).0
    .any(damage => damage.start <= start and damage.start + damage.length >= start + length)
}

// A click in a loud hiss can be missed, so this too holds the library to today's share.
test "most clicks anywhere in words are mended, and no repair makes the words worse" {
  set_time_limit(120s)
  (rate, count, least) = each((16_000, 100, 72), (48_000, 60, 49))
  gains = List.filled_by(count, seed => {
    original = speech.with_hiss(speech.words(rate, seed), 4)
    var damaged = copy original, rng = random.new(seed)
    length = rng.between(1, samples_in(8, rate))
    speech.add_click(edit damaged, rng.below(damaged.size - length), length, 9000)

    (_, samples) = mended(damaged, default_settings(rate))
    speech.improvement(original, damaged, samples)
  })

  expect gains.all(decibels => decibels >= 0.0)
  expect gains.count(decibels => decibels > 10.0) >= least
}

test "a click that hits full scale is mended, and isn't kept as a peak" {
  original = speech.vowel(48_000, each(0..3))
  var damaged = copy original
  damaged[5000..5008].fill(each(32_767, -32_768))

  (report, samples) = mended(damaged, Settings { ..at_48_khz, clip_level: each(none, 30_000) })
  expect report.map(damage => damage.outcome) == [:mended]
  expect speech.improvement(original, damaged, samples) > 30.0
}

test "crackle that overloads the recorder is mended, and isn't kept as peaks" {
  original = speech.vowel(48_000, 1)
  var damaged = copy original
  speech.add_noise(edit damaged, Span { start: 5000, end: 5200 }, 40_000.0)

  (report, samples) = mended(damaged)
  expect speech.improvement(original, damaged, samples) > 20.0
  expect report.map(damage => (damage.kind, damage.outcome)) == [(:click, :mended)]
}

// At 8 kHz a loud voice is itself nearly as rough as crackle, so README.md lists that as a gap.
test "crackle is one click, however hard it overloads the recorder" (seed: u16, is_long: Bool) {
  var rng = random.new(seed)
  rate: SampleRate = [16_000, 44_100, 48_000][seed % 3]
  (shortest, longest) = if is_long { (rate / 80, rate / 15) } else { (rate / 1000, rate / 125) }
  start = rng.between(rate / 50, rate / 10)
  burst = Span { start, end: start + rng.between(shortest, longest) }
  original = speech.vowel(rate, seed, peak: 8000.0)
  var damaged = copy original
  speech.add_noise(edit damaged, burst, 25_000.0 + 50_000.0 * rng.float())

  clip_level = if rng.chance(0.5) { 30_000 } else { none }
  (report, samples) = mended(damaged, Settings { ..default_settings(rate), clip_level })
  expect report.map(damage => damage.kind) == [:click]
  if is_long {
    expect samples == damaged
  } else {
    expect speech.improvement(original, damaged, samples) > 10.0
  }
}

test "a dropout and the clicks at its edges are one repair" {
  original = speech.vowel(48_000, each(0..3))
  var damaged = copy original
  damaged[5000..5100].fill(0)
  speech.add_click(edit damaged, 4995, 5, 9000)
  speech.add_click(edit damaged, 5100, 5, 9000)

  (report, samples) = mended(damaged)
  expect report.map(damage => (damage.kind, damage.outcome)) == [(:dropout, :mended)]
  expect speech.improvement(original, damaged, samples) > 15.0
}

test "a sample that sticks near a crest is a dropout, and not a clipped peak" {
  (original, stuck) = (speech.vowel(16_000, 90), Span { start: 1384, end: 1433 })
  var damaged = copy original
  damaged[stuck.start..stuck.end].fill(original[stuck.start])
  settings = default_settings(16_000)
  (report, samples) = mended(damaged, settings)
  expect listing_of([stuck], report, settings) == :exact
  expect speech.improvement(original, damaged, samples) > 10.0
}

// One that sticks at the very top of the sound looks just like a clipped peak.
test "a stuck sample that the voice passes on both sides is a dropout" (
  recorder: Recorder,
  seed: u16,
) {
  var rng = random.new(seed), damaged = speech.vowel(recorder.rate, seed)
  (rate, side) = (recorder.rate, recorder.rate / 40)
  start = rng.between(side, rate / 10)
  stuck = Span { start, end: start + rng.between(samples_in(2, rate), samples_in(70, rate)) }
  value = damaged[start]
  damaged[stuck.start..stuck.end].fill(value)

  sides = [damaged[..start].last_items(side), damaged[stuck.end..].first_items(side)]
  if sides.all(sound => sound.any(sample => (Int(sample) - value) * value > 0)) {
    settings = default_settings(rate)
    expect listing_of([stuck], mended(damaged, settings).0, settings) == :exact
  }
}

test "a burst of crackle beyond the limit is reported whole, wherever it falls" {
  start: Size = 1100 + 80 * each(0..8)
  var damaged = speech.vowel(16_000, 1)
  speech.add_click(edit damaged, start, 320, 9000)

  (report, samples) = mended(damaged, default_settings(16_000))
  expect report
    == [Damage { start, length: 320, kind: :click, outcome: :too_long, is_capped: false }]
  expect samples == damaged
}

// Expects the list to have just one click, which starts at most a millisecond before `leap`, and
// lasts from `fall` samples after it to twice that. Returns its outcome and the repaired samples.
fn expect_thump(
  recorded: [i16],
  leap: Size,
  fall: Size,
  settings: Settings,
) -> (repairs.Outcome, List<i16>) {
  (report, samples) = mended(recorded, settings)
  expect report.map(damage => damage.kind) == [:click]
  expect 0 <= leap - report[0].start <= settings.sample_rate / 1000
  expect fall <= report[0].start + report[0].length - leap <= 2 * fall
  (report[0].outcome, samples)
}

test "a long thump is reported whole, and left alone" {
  (rate, leap, height, decay, fall) = each(
    (48_000, 10_000, 16_000.0, 480.0, 1_106),
    (48_000, 10_000, -16_000.0, 960.0, 2_211),
    (16_000, 3_333, 16_000.0, 160.0, 369),
  )
  damaged = speech.with_thump(plain_recording(rate), leap, height, decay)
  expect expect_thump(damaged, leap, fall, default_settings(rate)) == (:too_long, damaged)
}

test "a long thump in a pause is reported whole, and left alone" {
  hiss = speech.with_hiss(zeros(24_000), 20)
  damaged = speech.with_thump(hiss, 10_000, 4000.0, 480.0)
  expect expect_thump(damaged, 10_000, 1_106, default_settings(48_000)) == (:too_long, damaged)
}

test "a short thump is rebuilt whole, unless the limit is shorter" {
  (original, settings) = (plain_recording(), default_settings(48_000))
  damaged = speech.with_thump(original, 10_000, 16_000.0, 90.0)
  (outcome, samples) = expect_thump(damaged, 10_000, 208, settings)
  expect outcome == :mended and speech.improvement(original, damaged, samples) >= 12.0
  expect expect_thump(damaged, 10_000, 208, Settings { ..settings, max_length: 150 })
    == (:too_long, damaged)
}

// A steady voice, an "s", a phrase or some words, as the seed chooses.
fn speech_under_thump(rate: SampleRate, seed: u16) -> List<i16> {
  match seed % 5 {
    0 => Voice.hum.sound(rate, seed)
    1 => speech.vowel(rate, seed)
    2 => speech.sibilant(rate, seed)
    3 => speech.phrase(rate, seed)
    else => speech.words(rate, seed)
  }
}

test "any thump of twice the speech's height is one whole click" (recorder: Recorder, seed: u16) {
  set_time_limit(120s)
  var rng = random.new(seed)
  (rate, side) = (recorder.rate, recorder.rate / 40)
  sound = speech.with_hiss(speech_under_thump(rate, seed).map(sample => sample / 4), 4)
  fall_ms = [3.0, 3.0 + 7.0 * rng.float(), 10.0 + 90.0 * rng.float(), 100.0][rng.below(4)]
  fall = (fall_ms * F64(rate) / 1000.0).ceil().to_int() else panic("not finite")
  leap = rng.between(side, sound.size - fall - side)

  // Most are as faint as the rule allows, given that the speech may step against the leap.
  sign = if rng.chance(0.5) { 1 } else { -1 }
  peak = sound[leap - side..leap + fall + side].map(sample => Int(sample).abs()).max() else 0
  least = max(2000, 2 * peak) + max(sign * (Int(sound[leap - 1]) - sound[leap]), 0)
  height = sign * (if rng.chance(0.7) { least } else { rng.between(least, 26_000) })
  original =
    speech.with_offset(sound, if rng.chance(0.5) { 0 } else { i16(rng.between(-1000, 1000)) })
  damaged = speech.with_thump(original, leap, F64(height), F64(fall) / 10.0.ln())

  (outcome, samples) = expect_thump(damaged, leap, fall, default_settings(rate))
  if outcome == :mended {
    expect speech.improvement(original, damaged, samples) > 0.0
  } else {
    expect outcome == :too_long and samples == damaged
  }
}

test "a pause or a consonant just before a thump isn't listed with it" {
  // The pause begins at 4,998, and the "t" at 5,998.
  leap: Size = each(5_110, 6_060, 6_160)
  damaged = speech.with_thump(
    speech.phrase(16_000, each(0..4)).map(sample => sample / 3),
    leap,
    20_000.0,
    160.0,
  )
  expect expect_thump(damaged, leap, 369, default_settings(16_000)) == (:too_long, damaged)
}

test "damage 25 ms after a thump is listed by itself, though the thump's tail goes on" {
  (voice, next) = (plain_recording(), 10_000 + 4_800 + 1_200)
  var samples = speech.with_thump(voice, 10_000, 20_000.0, 4_800.0 / 10.0.ln())
  kind: repairs.Kind = each(:click, :dropout)
  if kind == :click {
    samples = speech.with_thump(samples, next, -16_000.0, 90.0)
  } else {
    samples[next..next + 240].fill(0)
  }

  (report, _) = mended(samples)
  expect report.map(damage => (damage.start, damage.kind, damage.outcome))
    == [(10_000, :click, :too_long), (next, kind, :mended)]
}

test "a dropout to hiss is found under a thump's tail" {
  start: Size = 16_000 + 500 * each(0..8)
  hole = Span { start, end: start + each(240, 1_920) }
  cut = with_holes(speech.hum(48_000, 140.0), [hole], 4)
  samples = speech.with_thump(cut, 10_000, 20_000.0, 2000.0)
  (report, _) = mended(samples)
  expect report[0].start == 10_000 and listing_of([hole], report[1..]) == :exact
}

test "static is reported and left alone" {
  var damaged = speech.vowel(48_000, 1)
  speech.add_click(edit damaged, 2000, 4800, 9000)

  (report, samples) = mended(damaged)
  expect report.map(damage => (damage.kind, damage.outcome)) == [(:click, :too_long)]
  expect samples == damaged
}

test "undamaged speech is left exactly as it is" {
  rate: SampleRate = each(8_000, 16_000, 44_100)
  original = speech.phrase(rate, each(0..6))
  (report, samples) = mended(original, default_settings(rate))
  expect report.is_empty()
  expect samples == original
}

test "a click doesn't make the clipped peak that it touches smaller" {
  var damaged = speech.clipped(speech.vowel(48_000, 1), 7000)
  peak = 4000 + (damaged[4000..].find(7000) else panic("it should be clipped"))
  speech.add_click(edit damaged, peak - 12, 12, 3000)

  (report, samples) = mended(damaged)
  expect report.any(
    damage => damage.kind == :click and damage.start < peak < damage.start + damage.length
  )
  for at, sample in damaged {
    if at >= peak and sample == 7000 { expect samples[at] >= 7000 }
  }
}

test "the usual limit is 10 ms" {
  expect default_settings(44_100) == Settings {
    sample_rate: 44_100,
    max_length: 441,
    clip_level: none,
    click_threshold: 10.0,
    peak_level: none,
  }
}

test "an empty recording has no damage" {
  var samples = List<i16>()
  expect repair(edit samples, default_settings(48_000)).is_empty()
}

test "settings that are out of range are refused" {
  var samples: List<i16> = [1, 2, 3]
  usual = default_settings(48_000)
  expect repair(edit samples, default_settings(each(-1, 0, 7_999, 384_001))) fails :sample_rate
  expect repair(edit samples, Settings { ..usual, max_length: -1 }) fails :max_length
  expect repair(edit samples, Settings { ..usual, clip_level: each(0, 32_769) }) fails :clip_level
  expect repair(edit samples, Settings {
    ..usual,
    click_threshold: each(1.0, F64.nan()),
  }) fails :click_threshold
}

fn is_extreme(sample: i16) -> Bool { sample is 32_767 | -32_767 | -32_768 }

// Whether too few of the samples near a stretch are unlisted. A proof allows `no_context` when the
// solver gives up too, so the tests that use this show that it doesn't.
fn lacks_sound(damage: Damage, report: [Damage], size: Size, settings: Settings) -> Bool {
  reach = max(settings.sample_rate / 40, 2 * damage.length)
  (start, end) = (max(damage.start - reach, 0), min(damage.start + damage.length + reach, size))
  listed =
    report.sum(other => max(min(other.start + other.length, end) - max(other.start, start), 0))
  end - start - listed < max(settings.sample_rate / 500, 2 * damage.length)
}

// The spec's rules, checked on one call without using any of the library's own helpers.
fn expect_rules(recorded: [i16], settings: Settings) {
  (report, samples) = mended(recorded, settings)
  var untouched_from = 0
  for i, damage in report {
    (start, end) = (damage.start, damage.start + damage.length)
    expect start < end <= samples.size and (i == 0 or start > untouched_from)
    expect samples[untouched_from..start] == recorded[untouched_from..start]
    expect (damage.outcome == :too_long) == (damage.length > settings.max_length)
    expect damage.outcome == :mended or samples[start..end] == recorded[start..end]
    expect damage.outcome != :no_context or lacks_sound(damage, report, samples.size, settings)
    expect damage.outcome == :too_long
      or (damage.outcome == :no_headroom)
        == (damage.kind == :clipped and recorded[start..end].all(sample => is_extreme(sample)))
    for at in start..end {
      if damage.kind == :clipped {
        expect samples[at].sign() == recorded[at].sign()
        expect Int(samples[at]).abs() >= Int(recorded[at]).abs()
      }
    }

    untouched_from = end
  }

  expect samples[untouched_from..] == recorded[untouched_from..]
}

type Harm = click(i16) | stuck(i16) | silence | clipping(i16) | square_wave(i16)

fn do_harm(edit samples: [i16], harm: Harm) {
  for at, edit sample in samples {
    sample = match harm {
      :click(height) => i16.wrap(Int(height) * (at * at + 1))
      :stuck(value) => value
      :silence => 0
      :clipping(level) => i16(Int(sample).clamp(-Int(level).abs(), Int(level).abs()))
      :square_wave(level) => if at / 4 % 2 == 0 { level } else { ~level }
    }
  }
}

test "the rules hold for any mix of damage" (harms: List<(u16, u8, Harm)>, limit: u8, level: u16) {
  var samples = speech.vowel(8_000, limit % 4)[..800].list()
  for (place, length, harm) in harms {
    start = Int(place) * 37 % samples.size
    do_harm(edit samples[start..].first_items(length), harm)
  }

  clip_level = if 1 <= level <= 32_768 { Int(level) } else { none }
  expect_rules(samples, Settings { ..default_settings(8_000), max_length: limit, clip_level })
}

test "the rules hold for any samples at all" (samples: List<i16>, rate: SampleRate, limit: Size) {
  expect_rules(samples, default_settings(rate))
  expect_rules(samples, Settings {
    sample_rate: rate,
    max_length: limit,
    clip_level: 9,
    click_threshold: 1.01,
    peak_level: none,
  })
}
