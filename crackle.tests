// Tests that no plain click of a crackle is left unlisted, however close the others are.

import random
import ./answers { at_48_khz, mended, mended_with_marks }
import ./durations { SampleRate, samples_in }
import ./mend { Damage, Settings, default_settings }
import ./recordings { plain_recording, zeros }
import ./speech
import ./states { Span }
import ./steps { largest_step }

// A recording, and the same with a click at each of some places.
type Crackle { original: List<i16>, damaged: List<i16>, clicks: List<Span>, rate: SampleRate }

fn Crackle.new(original: [i16], rate: SampleRate = 48_000) -> Crackle {
  Crackle { original, damaged: original, clicks: [], rate }
}

// Adds a click, which overloads the recorder if it's large enough.
fn Crackle.add(edit self, start: Size, fault: [Int]) {
  for i, value in fault {
    @damaged[start + i] = i16((@damaged[start + i] + value).clamp(-32_768, 32_767))
  }

  @clicks.push(Span { start, end: start + fault.size })
}

fn entry_of(click: Span, report: [Damage]) -> Damage? {
  report.first_where(
    entry => entry.start <= click.start and click.end <= entry.start + entry.length
  )
}

// Expects every click to be inside an entry, every entry to be a mended click within 2 ms of the
// crackle, and the result to be over 20 dB closer.
fn Crackle.expect_all_mended(self) {
  (report, samples) = mended(@damaged, default_settings(@rate))
  expect @clicks.filter(click => entry_of(click, report) is none).size == 0

  whole = Span { start: @clicks[0].start, end: @clicks[@clicks.size - 1].end }
  near = whole.widened(samples_in(2, @rate), samples.size)
  for entry in report {
    expect (entry.kind, entry.outcome) == (:click, :mended)
    expect near.start <= entry.start and entry.start + entry.length <= near.end
  }

  expect speech.improvement(@original, @damaged, samples) > 20.0
}

// Adds the same click `count` times.
fn Crackle.with_row(take self, start: Size, spacing: Size, count: Size, fault: [Int]) -> Crackle {
  for k in 0..count { @add(start + spacing * k, fault) }
  self
}

test "thirty equal clicks in a row are all mended, with or without tails" {
  fault: List<Int> = each([8000], [8000, 4000, 2000, 1000])
  Crackle(plain_recording()).with_row(5000, 70, 30, fault).expect_all_mended()
}

test "with a limit of 0, they're all listed as too long" {
  crackle = thirty_clicks()
  (report, samples) = mended(crackle.damaged, Settings { ..at_48_khz, max_length: 0 })
  expect crackle.clicks.all(click => entry_of(click, report)?.outcome == :too_long)
  expect samples == crackle.damaged
}

test "a far higher threshold leaves them alone" {
  expect mended(thirty_clicks().damaged, Settings { ..at_48_khz, click_threshold: 1000.0 }).0 == []
}

// Thirty clicks of one sample each, which begin at 5,000 and are 70 apart.
fn thirty_clicks() -> Crackle { Crackle(plain_recording()).with_row(5000, 70, 30, [8000]) }

fn thirty_entries(start: Size = 5000) -> List<Damage> {
  List.filled_by(30, k => {
    Damage { start: start + 70 * k, length: 1, kind: :click, outcome: :mended, is_capped: false }
  })
}

test "they're each listed at a threshold of up to 40, and none is at 60" {
  (click_threshold, count) = each((1.5, 30), (10.0, 30), (40.0, 30), (60.0, 0))
  expect mended(thirty_clicks().damaged, Settings { ..at_48_khz, click_threshold }).0
    == thirty_entries()[..count]
}

test "keeping one click of a crackle changes no other" {
  var (expected, usual) = mended(thirty_clicks().damaged)
  expected[5].outcome = :kept
  usual[5350] = 1763
  expect mended_with_marks(thirty_clicks().damaged, [(5350, 1, :keep)]) == (expected, usual)
}

test "the repairs of a crackle are held at the peak level, by either call" {
  var (expected, usual) = mended(thirty_clicks().damaged)
  original = plain_recording()
  for at in [5000, 5280, 5350, 5630, 5700, 5980, 6190, 6470, 6540, 6820, 6890] {
    expected[(at - 5000) / 70].is_capped = true
    usual[at] = 5000 * original[at].sign()
  }

  settings = Settings { ..at_48_khz, peak_level: 5000 }
  expect mended(thirty_clicks().damaged, settings) == (expected, usual)
  expect mended_with_marks(thirty_clicks().damaged, [], settings) == (expected, usual)
}

test "a crackle is mended under an offset, between two silent ends" {
  (offset, silence) = (i16(each(1000, -1000)), zeros(4800))
  original = silence + speech.with_offset(plain_recording(), offset) + silence
  (report, samples) = mended(Crackle(original).with_row(9800, 70, 30, [8000]).damaged)
  expect report == thirty_entries(start: 9800)
  expect report.all(click => (samples[click.start] - original[click.start]).abs() <= 50)
}

test "a crackle, a thump and a dropout are all mended, but only the crackle heeds the threshold" {
  var damaged = speech.with_thump(thirty_clicks().damaged, 12_000, 16_000.0, 90.0)
  hiss = speech.with_hiss(zeros(24_000), 20)
  damaged[18_000..18_240].copy_from(hiss[18_000..18_240])
  others = [
    Damage { start: 12_000, length: 286, kind: :click, outcome: :mended, is_capped: false },
    Damage { start: 18_000, length: 240, kind: :dropout, outcome: :mended, is_capped: false },
  ]

  (report, samples) = mended(damaged)
  expect report == thirty_entries() + others
  expect speech.improvement(plain_recording(), damaged, samples) > 20.0

  (shorter, crackling) = mended(damaged, Settings { ..at_48_khz, click_threshold: 1000.0 })
  expect shorter == others and crackling[..12_000] == damaged[..12_000]
}

test "a long crackle of varied sizes, signs and spacing is all mended" {
  var crackle = Crackle(plain_recording())
  for k in 0..200 {
    crackle.add(5000 + 60 * k + k * k % 13, [(3000 + 1000 * (k % 6)) * (1 - 2 * (k % 2))])
  }

  crackle.expect_all_mended()
}

test "a crackle at 16 kHz is all mended" {
  Crackle(plain_recording(16_000), 16_000).with_row(2000, 24, 30, [8000]).expect_all_mended()
}

test "a crackle in a vowel of separate pulses is all mended" {
  Crackle(speech.pulses(is_soft: true)).with_row(4000, 70, 30, [8000]).expect_all_mended()
}

test "each click of a very dense crackle is mended, or inside an entry that's too long" {
  crackle = Crackle(plain_recording()).with_row(5000, 12, 200, [8000])
  (report, samples) = mended(crackle.damaged)
  for click in crackle.clicks {
    expect entry_of(click, report)?.outcome == :too_long
      or (samples[click.start] - crackle.original[click.start]).abs() <= 500
  }
}

test "a steady voice, a vowel of pulses and a loud consonant aren't crackle" {
  hiss = speech.with_hiss(zeros(24_000), 20)
  consonant = List.filled_by(hiss.size, i => {
    fade = F64(min(i - 6000, 12_000 - i).clamp(0, 960)) / 960.0
    i16((150.0 * F64(hiss[i]) * fade).round().to_int_clamped()) + hiss[i]
  })

  sounds = [plain_recording(), speech.pulses(), speech.pulses(is_soft: true), consonant]
  expect mended(sounds[each(0..4)]).0 == []
  expect mended(plain_recording(16_000), default_settings(16_000)).0 == []
}

// A fifth of a second of a hum, a vowel, a vowel of pulses, a vowel with a pause in it, or a pause.
fn sound_under_crackle(rate: SampleRate, seed: Int) -> List<i16> {
  match seed % 5 {
    0 => speech.with_hiss(speech.hum(rate, F64(90 + seed % 60)).first_items(rate / 5), 20)
    1 => speech.vowel(rate, seed, peak: 5000.0)
    2 => speech.pulses(is_soft: true).first_items(rate / 5).list()
    3 => {
      pause = Span { start: rate / 25, end: rate / 20 }
      speech.with_hiss(speech.with_pause(speech.vowel(rate, seed, 5000.0), pause, rate / 100), 4)
    }
    else => speech.with_hiss(zeros(rate / 5), seed % 3 * 10)
  }
}

// Clicks that are flat, die away, swell or swing. Each has a largest step of 8.
const shapes: List<List<Int>> = [
  [8],
  [8, 8],
  [8, 8, 8, 8],
  [8, 4, 2, 1],
  [1, 2, 4, 8],
  [4, -4],
  [2, -4, 4],
  [8, 2, 6],
]

// Adds up to 60 plain clicks of any shape and sign, the smallest of which are only just plain. From
// the end of one to the start of the next, there are `least` to `most` samples.
fn drawn_crackle(sound: [i16], rate: SampleRate, seed: Int, least: Size, most: Size) -> Crackle {
  var rng = random.new(seed), crackle = Crackle(sound, rate)
  var at = rng.between(rate / 100, rate / 25)
  for _ in 0..rng.between(3, 60) {
    shape = shapes[rng.below(shapes.size)]
    near = Span { start: at, end: at + shape.size }.widened(samples_in(5, rate), rate / 5)
    plain = max(2000, 4 * largest_step(crackle.original[near.start..near.end]))
    unit = rng.between(plain, 3 * plain).ceil_div(8) * (2 * rng.below(2) - 1)
    crackle.add(at, shape.map(value => value * unit))
    at = min(at + shape.size + rng.between(least, most), rate / 5 - 4)
    if at == rate / 5 - 4 { break }
  }

  crackle
}

// Whether a click is inside an entry that's left alone, or mended to within half of its damage.
fn Crackle.is_dealt_with(self, click: Span, report: [Damage], samples: [i16]) -> Bool {
  entry = entry_of(click, report) else return false
  (start, end) = (entry.start, entry.start + entry.length)
  entry.outcome != :mended
    or speech.improvement(@original[start..end], @damaged[start..end], samples[start..end]) > 6.0
}

test "plain clicks that are 1 ms or more apart are all mended, in any voice or pause" {
  set_time_limit(120s)
  rate: SampleRate = each(16_000, 48_000)
  longest = each(rate / 1000, rate / 400)
  for seed in 0..15 {
    drawn_crackle(sound_under_crackle(rate, seed), rate, seed, rate / 1000, longest)
      .expect_all_mended()
  }
}

test "no plain click stays unlisted or is wrongly called mended, however close the others are" {
  set_time_limit(120s)
  most: Size = each(4, 24, 120, 480)
  misleading = List.filled_by(15, seed => seed).filter(seed => {
    crackle = drawn_crackle(sound_under_crackle(48_000, seed), 48_000, seed, 0, most)
    (report, samples) = mended(crackle.damaged)
    not crackle.clicks.all(click => crackle.is_dealt_with(click, report, samples))
  })

  expect misleading == []
}

// The faint tail of a click can't be told from the noise, so it may be left out of the entry.
test "plain clicks in an \"s\" are all mended too, if they're 1 ms or more apart" {
  set_time_limit(120s)
  for seed in 0..5 {
    sound = speech.sibilant(48_000, seed).map(sample => sample / 3)
    crackle = drawn_crackle(sound, 48_000, seed, 48, 120)
    (report, samples) = mended(crackle.damaged)
    expect report.size == crackle.clicks.size
    for i, click in crackle.clicks {
      expect report[i].start < click.end and click.start < report[i].start + report[i].length
    }

    expect speech.improvement(sound, crackle.damaged, samples) > 15.0
  }
}

// At 8 kHz, clicks of four samples that are 1 ms apart are half of the sound. README.md gives that
// as a limit.
test "a regular crackle at a low rate is all mended, and its tails aren't taken for the voice" {
  tail: List<Int> = [12_000, 6000, 3000, 1500]
  (rate, spacing, size) = each((8_000, 8, 1), (8_000, 16, 4), (16_000, 16, 4))
  Crackle(plain_recording(rate), rate)
    .with_row(1000, spacing, 100, tail[..size])
    .expect_all_mended()
}

test "a crackle is all mended, even if it lasts from the first sample to the last" {
  set_time_limit(120s)
  rate: SampleRate = each(11_025, 16_000, 44_100, 96_000)
  original = speech.with_hiss(speech.hum(rate, 140.0).first_items(rate / 8).map(s => s / 2), 20)
  spacing = rate.ceil_div(1000)
  count = (original.size - 1) / spacing + 1
  Crackle(original[..(count - 1) * spacing + 1], rate)
    .with_row(0, spacing, count, [8000])
    .expect_all_mended()
}

test "clicks that overload the recorder are all mended, and aren't kept as peaks" {
  fault: List<Int> = each([60_000], [60_000, -60_000, 60_000, -60_000])
  rate: SampleRate = each(16_000, 48_000)
  Crackle(speech.vowel(rate, 1, peak: 5000.0), rate)
    .with_row(rate / 20, rate / 800, 30, fault)
    .expect_all_mended()
}

test "a crackle in a clipped voice is mended, and no peak beside its clicks shrinks" {
  original = speech.vowel(48_000, each(0..4))
  crackle = Crackle(speech.clipped(original, 8000)).with_row(3000, 70, 50, [each(12_000, -12_000)])
  (report, samples) = mended(crackle.damaged)
  expect crackle.clicks.all(click => entry_of(click, report)?.outcome == :mended)
  expect speech.improvement(original, crackle.damaged, samples) > 10.0
  for at, sample in crackle.damaged {
    if sample == crackle.original[at] and original[at].abs() > 8000 {
      expect samples[at] * sample.sign() >= 8000
    }
  }
}

test "no vowel of sharp pulses is taken for crackle, however high its pitch" {
  set_time_limit(120s)
  pulse = speech.pulses()[5000..5500].list()
  period: Size = each(100, 130, 170, 250, 350)
  var vowel = zeros(6000)
  for start in 500..5000 by period {
    fade = min(start - 500, 5000 - start).clamp(0, 960)
    for i, value in pulse { vowel[start + i] += i16(value * fade / 960) }
  }

  expect mended(speech.with_hiss(vowel, 20)).0 == []
}

test "no loud consonant is taken for crackle" {
  set_time_limit(120s)
  rate: SampleRate = each(8_000, 16_000, 48_000)
  listed = List.filled_by(20, seed => seed).filter(seed => {
    var rng = random.new(seed), noise = zeros(rate / 8)
    speech.add_noise(
      edit noise,
      Span { start: seed, end: noise.size },
      1000.0 + 7000.0 * rng.float(),
    )
    fade = rng.between(samples_in(5, rate), samples_in(20, rate))
    for pause in [Span { start: 0, end: rate / 50 }, Span { start: rate / 10, end: noise.size }] {
      noise = speech.with_pause(noise, pause, fade)
    }

    mended(speech.with_hiss(noise, 20), default_settings(rate)).0 != []
  })

  expect listed == []
}

test "a crackle is mended" {
  rate: SampleRate = each(16_000, 48_000)
  original = speech.vowel(rate, each(0..3))
  var damaged = copy original
  for i in 0..12 {
    speech.add_click(edit damaged, rate / 20 + i * rate / 150, 1 + i % 5, 9000)
  }

  (report, samples) = mended(damaged, default_settings(rate))
  expect report.size == 12
  expect report.all(damage => damage.kind == :click and damage.outcome == :mended)
  expect speech.improvement(original, damaged, samples) > 15.0
}
