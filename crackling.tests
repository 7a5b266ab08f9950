// Tests that no plain click of a crackle is left unlisted, however close the others are.

import ./mend { Damage, Settings, default_settings, repair }
import ./marks { SampleRate, Span, samples_in }
import ./speech

// A recording, and the same with a click at each of some places.
type Crackle { original: List<i16>, damaged: List<i16>, clicks: List<Span>, rate: SampleRate }

fn Crackle.new(original: [i16], rate: SampleRate = 48_000) -> Crackle {
  Crackle { original, damaged: original, clicks: [], rate }
}

// Adds a click, which overloads the recorder if it's large enough.
fn Crackle.add(edit self, start: Size, fault: [Int]) {
  for i, value in fault {
    @damaged[start + i] = i16((@damaged[start + i] + value).clamp(-32_768, 32_767))
  }

  @clicks.push(Span { start, end: start + fault.size })
}

// Returns the list and the samples.
fn Crackle.mended(self) -> (List<Damage>, List<i16>) {
  var samples = copy @damaged
  report = repair(edit samples, default_settings(@rate))
  (report, samples)
}

fn entry_of(click: Span, report: [Damage]) -> Damage? {
  report.first_where(
    entry => entry.start <= click.start and click.end <= entry.start + entry.length
  )
}

// Expects every click to be inside an entry, every entry to be a mended click within 2 ms of the
// crackle, and the result to be over 20 dB closer.
fn Crackle.expect_all_mended(self) {
  (report, samples) = @mended()
  expect @clicks.filter(click => entry_of(click, report) is none).size == 0

  whole = Span { start: @clicks[0].start, end: @clicks[@clicks.size - 1].end }
  near = whole.widened(samples_in(2, @rate), samples.size)
  for entry in report {
    expect (entry.kind, entry.outcome) == (:click, :mended)
    expect near.start <= entry.start and entry.start + entry.length <= near.end
  }

  expect speech.improvement(@original, @damaged, samples) > 20.0
}

fn plain_recording(rate: SampleRate = 48_000) -> List<i16> {
  speech.with_hiss(speech.hum(rate, 140.0), 20)
}

// Adds the same click `count` times.
fn Crackle.with_row(take self, start: Size, spacing: Size, count: Size, fault: [Int]) -> Crackle {
  for k in 0..count { @add(start + spacing * k, fault) }
  self
}

test "thirty equal clicks in a row are all mended, with or without tails" {
  fault: List<Int> = each([8000], [8000, 4000, 2000, 1000])
  Crackle(plain_recording()).with_row(5000, 70, 30, fault).expect_all_mended()
}

test "with a limit of 0, they're all listed as too long" {
  crackle = Crackle(plain_recording()).with_row(5000, 70, 30, [8000])
  var samples = copy crackle.damaged
  report = repair(edit samples, Settings { ..default_settings(48_000), max_length: 0 })
  expect crackle.clicks.all(click => entry_of(click, report)?.outcome == :too_long)
  expect samples == crackle.damaged
}

test "a long crackle of varied sizes, signs and spacing is all mended" {
  var crackle = Crackle(plain_recording())
  for k in 0..200 {
    crackle.add(5000 + 60 * k + k * k % 13, [(3000 + 1000 * (k % 6)) * (1 - 2 * (k % 2))])
  }

  crackle.expect_all_mended()
}

test "a crackle at 16 kHz is all mended" {
  Crackle(plain_recording(16_000), 16_000).with_row(2000, 24, 30, [8000]).expect_all_mended()
}

test "a crackle in a vowel of separate pulses is all mended" {
  Crackle(speech.pulses(is_soft: true)).with_row(4000, 70, 30, [8000]).expect_all_mended()
}

test "each click of a very dense crackle is mended, or inside an entry that's too long" {
  crackle = Crackle(plain_recording()).with_row(5000, 12, 200, [8000])
  (report, samples) = crackle.mended()
  for click in crackle.clicks {
    expect entry_of(click, report)?.outcome == :too_long
      or (samples[click.start] - crackle.original[click.start]).abs() <= 500
  }
}

test "a steady voice, a vowel of pulses and a loud consonant aren't crackle" {
  hiss = speech.with_hiss(List.filled(24_000, i16(0)), 20)
  consonant = List.filled_by(hiss.size, i => {
    fade = F64(min(i - 6000, 12_000 - i).clamp(0, 960)) / 960.0
    i16((150.0 * F64(hiss[i]) * fade).round().to_int_clamped()) + hiss[i]
  })

  sounds = [plain_recording(), speech.pulses(), speech.pulses(is_soft: true), consonant]
  expect Crackle(sounds[each(0..4)]).mended().0 == []
  expect Crackle(plain_recording(16_000), 16_000).mended().0 == []
}
