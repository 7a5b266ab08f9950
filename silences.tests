import math
import random
import ./answers { entries, mended }
import ./mend { Damage, default_settings }
import ./recordings { zeros }
import ./repairs { Kind, Outcome }
import ./speech

test "an interview between two silent ends isn't damage, and its clicks are mended" {
  words = List.filled_by(96_000, i => {
    (age, angle) = (i % 24_000, math.tau * F64(i) / 48_000.0)
    voice = 6000.0 * (140.0 * angle).sin()
      + 3000.0 * (420.0 * angle).sin()
      + 1500.0 * (700.0 * angle).sin()
    fade = F64(min(age - 6000, 18_000 - age).clamp(0, 960)) / 960.0
    i16((voice.round() / 4.0 * fade).round().to_int_clamped())
  })

  var damaged = zeros(4800) + speech.with_hiss(words, 20) + zeros(4800)
  clicks = [14_800, 38_800, 62_800].first_items(each(3, 0))
  for at in clicks { damaged[at] += 8000 }
  expect entries(mended(damaged).0)
    == clicks.map(at => (Size(at), Size(1), Kind.click, Outcome.mended))
}

test "silence at either end changes nothing that's listed" {
  set_time_limit(120s)
  rate: SampleRate = each(16_000, 48_000)
  changed = List.filled_by(24, seed => seed).filter(seed => {
    var rng = random.new(seed)
    var sound = match seed % 3 {
      0 => speech.vowel(rate, seed)
      1 => speech.sibilant(rate, seed)
      else => speech.with_hiss(speech.words(rate, seed).map(sample => sample / 4), 60)
    }

    for _ in 0..rng.below(3) { sound[rng.below(sound.size)] += 8000 }
    sizes =
      List.filled_by(2, _ => if rng.chance(0.2) { 0 } else { rng.between(rate / 1000, rate / 5) })
    expected = mended(sound, default_settings(rate)).0
      .map(damage => Damage { ..damage, start: sizes[0] + damage.start })
    mended(zeros(sizes[0]) + sound + zeros(sizes[1]), default_settings(rate)).0 != expected
  })

  expect changed == []
}

test "silent ends may be dithered, or have clicks of their own" {
  sound = speech.with_hiss(speech.words(48_000, 1).map(sample => sample / 4), 60)
  dither = speech.with_hiss(zeros(4800), 1)
  expect mended(dither + sound + dither).0 == []

  var damaged = zeros(4800) + sound + zeros(4800)
  clicks = [2000, damaged.size - 2000]
  for at in clicks { damaged[at] = 8000 }
  expect entries(mended(damaged).0)
    == clicks.map(at => (Size(at), Size(1), Kind.click, Outcome.mended))
}
