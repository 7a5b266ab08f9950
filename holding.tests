// Tests the peak level. With no marks, `mended_with_marks` tests both calls.

import random
import ./answers { at_48_khz, at_8_khz, is_under, marks_of, mended_with_marks }
import ./choices { MarkKind }
import ./mend { Damage, Scope, Settings, repair, repair_with_marks }
import ./recordings { crowded_recording, drawn_marks, knock, plain_recording, short_hole, spikes }
import ./repairs { Outcome }
import ./speech

fn held_at(peak_level: Int) -> Settings { Settings { ..at_48_khz, peak_level } }

fn flat() -> List<i16> { speech.clipped(plain_recording(), 6000) }

fn top(samples: [i16]) -> Int { samples.map(sample => Int(sample).abs()).max() else 0 }

fn outcomes(report: [Damage]) -> List<(Outcome, Bool)> {
  report.map(damage => (damage.outcome, damage.is_capped))
}

fn capped(report: [Damage]) -> List<Damage> {
  report.map(damage => Damage { ..damage, is_capped: true })
}

test "clipped peaks are rebuilt up to the peak level" {
  set_time_limit(120s)
  (full, _) = mended_with_marks(flat(), [])
  expect outcomes(full) == List.filled(280, (:mended, false))

  (report, samples) = mended_with_marks(flat(), [], held_at(6300))
  expect report == capped(full)
  for peak in report {
    expect top(samples[peak.start..peak.start + peak.length]) == 6300
  }
}

test "a level that no repair goes beyond changes nothing" {
  set_time_limit(120s)
  (recorded, level) =
    each((flat(), 7000), (spikes(), 5116), (spikes(), 32_767), (plain_recording(), 1))
  (report, samples) = mended_with_marks(recorded, [], held_at(level))
  expect (report, samples) == mended_with_marks(recorded, [])
  expect report.all(damage => not damage.is_capped)
}

test "clicks are held on both sides of zero, and only those that were held are capped" {
  (level, values, are_capped) = each(
    (4000, [3897, 4000, -4000], [false, true, true]),
    (1, [1, 1, -1], [true, true, true]),
    (5115, [3897, 5115, -4499], [false, true, false]),
  )
  (report, samples) = mended_with_marks(spikes(), [], held_at(level))
  expect report.size == 3
  for i, start in [10_000, 10_300, 15_000] {
    expect report[i]
      == Damage { start, length: 1, kind: :click, outcome: :mended, is_capped: are_capped[i] }
    expect Int(samples[start]) == values[i]
  }
}

test "a dropout is held, and the loud sound around it isn't" {
  dropout = Damage { start: 10_000, length: 240, kind: :dropout, outcome: :mended, is_capped: true }
  (report, samples) = mended_with_marks(short_hole(), [], held_at(5000))
  expect report == [dropout]
  expect samples[10_000..10_240].max() == 5000 and samples[10_000..10_240].min() == -5000
  expect top(samples) == 6787
  expect mended_with_marks(short_hole(), [], Settings { ..held_at(5000), max_length: 239 }).0
    == [Damage { ..dropout, outcome: :too_long, is_capped: false }]
}

test "marked damage is held too" {
  (report, samples) = mended_with_marks(knock(), [(10_000, 240, :click)], held_at(5000))
  expect report
    == [Damage { start: 10_000, length: 240, kind: :click, outcome: :mended, is_capped: true }]
  expect top(samples[10_000..10_240]) == 5000
}

test "a kept click stays beyond the level, and isn't capped" {
  (report, samples) = mended_with_marks(spikes(), [(10_300, 1, :keep)], held_at(4000))
  expect outcomes(report) == [(:mended, false), (:kept, false), (:mended, true)]
  expect (samples[10_000], samples[10_300], samples[15_000]) == (3897, 13_112, -4000)
}

test "peaks that were clipped at or beyond the level stay as recorded, and have no headroom" {
  set_time_limit(120s)
  (report, samples) = mended_with_marks(flat(), [], held_at(each(5000, 6000)))
  expect outcomes(report) == List.filled(280, (:no_headroom, false)) and samples == flat()
}

test "one step of headroom is enough for a peak to be mended" {
  set_time_limit(120s)
  expect outcomes(mended_with_marks(flat(), [], held_at(6001)).0)
    == List.filled(280, (:mended, true))
}

test "marked damage has no headroom either, if holding it would change nothing" {
  // This is 5,112, and its estimate is a little higher.
  at_level = plain_recording()[10_300]
  (length, kind) = each((2, MarkKind.clipped), (1, MarkKind.click))
  (report, samples) =
    mended_with_marks(plain_recording(), [(10_300, length, kind)], held_at(Int(at_level)))
  expect outcomes(report) == [(:no_headroom, false)] and samples == plain_recording()
}

test "a sample that's marked as clipped doesn't shrink, though the click beside it is held" {
  (report, samples) = mended_with_marks(spikes(), [(10_301, 1, :clipped)], held_at(4000))
  expect report[1]
    == Damage { start: 10_300, length: 2, kind: :click, outcome: :mended, is_capped: true }
  expect samples[10_300] == 4000 and samples[10_301] == spikes()[10_301] > 4000
}

test "the highest level holds a repair one short of negative full scale" {
  loud = plain_recording()[..4800].map(sample => i16((5 * Int(sample)).clamp(-30_000, 30_000)))
  (full, rebuilt) = mended_with_marks(loud, [])
  expect rebuilt.min() == -32_768 and rebuilt.max() == 32_767
  expect mended_with_marks(loud, [], held_at(32_767)) == (full, speech.clipped(rebuilt, 32_767))
}

test "a level out of range is refused, after the other settings and before a bad mark" {
  var samples = spikes()
  settings = held_at(each(0, -1, 32_768))
  marks = marks_of([(-1, 5, :click)])[..each(0, 1)].list()
  expect repair(edit samples, settings) fails :peak_level
  expect repair_with_marks(edit samples, settings, marks, :everything) fails :bad_setting(
    :peak_level
  )

  worse = Settings { ..settings, click_threshold: 1.0 }
  expect repair(edit samples, worse) fails :click_threshold
  expect repair_with_marks(edit samples, worse, marks, :everything) fails :bad_setting(
    :click_threshold
  )
  expect samples == spikes()
}

// With no level this click is mended to 5,118, which is 2,000 lower.
fn faint_click() -> List<i16> {
  var samples = plain_recording()
  samples[10_300] = 7118
  samples
}

test "a click is left alone if holding its repair would make it a bigger click" {
  (level, outcome, value) = each(
    (3119, (Outcome.mended, true), 3119),
    (3118, (Outcome.mended, true), 3118),
    (3117, (Outcome.no_headroom, false), 7118),
    (1, (Outcome.no_headroom, false), 7118),
  )
  (report, samples) = mended_with_marks(faint_click(), [], held_at(level))
  expect outcomes(report) == [outcome] and Int(samples[10_300]) == value
}

test "a stretch that the editor's mark adds to is held, however far that takes it" {
  (report, samples) = mended_with_marks(faint_click(), [(10_300, 2, :click)], held_at(1000))
  expect outcomes(report) == [(:mended, true)] and samples[10_300..10_302] == [1000, 1000]
}

test "a click that can't be held is still kept if it's marked to keep" {
  expect outcomes(mended_with_marks(faint_click(), [(10_300, 1, :keep)], held_at(1000)).0)
    == [(:kept, false)]
}

test "a dropout is held even at the lowest levels" {
  expect outcomes(mended_with_marks(short_hole(), [], held_at(each(1, 2, 100))).0)
    == [(:mended, true)]
}

test "any level holds just the repairs that go beyond it, whatever is marked" (
  seed: u16,
  scope: Scope,
) {
  var rng = random.stream(seed, 4)
  var hum = speech.with_hiss(speech.hum(8_000, 140.0)[..800], 20)
  speech.add_click(edit hum, rng.below(790), rng.between(1, 4), 3000)
  (recorded, highest) = if rng.chance(0.5) {
    (crowded_recording(seed), 32_767)
  } else {
    (hum, 7000)
  }

  (marks, level) = (drawn_marks(seed), rng.between(1, highest))
  (full, rebuilt) = mended_with_marks(recorded, marks, at_8_khz, scope)
  (report, samples) =
    mended_with_marks(recorded, marks, Settings { ..at_8_khz, peak_level: level }, scope)

  expect report.size == full.size
  for i, damage in report {
    (start, end) = (damage.start, damage.start + damage.length)
    if full[i].outcome != :mended or top(rebuilt[start..end]) <= level {
      expect damage == full[i] and samples[start..end] == rebuilt[start..end]
    } else if damage.outcome == :mended {
      expect damage == Damage { ..full[i], is_capped: true }
      expect samples[start..end] != recorded[start..end]
    } else {
      expect damage == Damage { ..full[i], outcome: :no_headroom, is_capped: false }
      expect samples[start..end] == recorded[start..end]

      // A clipped peak is only left alone if none of it can grow.
      for at in start..end {
        is_stuck = Int(recorded[at]).abs() >= level or rebuilt[at] == recorded[at]
        expect damage.kind != :clipped or is_stuck
      }
    }
  }

  for at, sample in samples {
    expect sample == recorded[at] or Int(sample) == Int(rebuilt[at]).clamp(-level, level)
    if is_under(marks, [:clipped], at, 1) { expect Int(sample).abs() >= Int(recorded[at]).abs() }
  }
}

test "no level makes a click in loud speech worse" (seed: u16) {
  var rng = random.new(seed)
  original = plain_recording()[..4800].list()
  var damaged = copy original
  speech.add_click(
    edit damaged,
    rng.between(1500, 3300),
    rng.between(1, 8),
    rng.between(1000, 8000),
  )
  (_, samples) = mended_with_marks(damaged, [], held_at(rng.between(1, 7000)))

  // A repair is judged against its estimate, which the hiss keeps a little off the original.
  expect speech.improvement(original, damaged, samples) > -0.5
}
