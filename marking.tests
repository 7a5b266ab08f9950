// Tests the call that takes the editor's marks.

import ./answers {
  BriefMark, at_48_khz, at_8_khz, entries, is_under, marks_of, mended, mended_with_marks,
}
import ./mend { Damage, Scope, Settings, default_settings, repair_with_marks }
import ./recordings { crowded_recording, drawn_marks, knock, plain_recording, short_hole, spikes }
import ./speech

test "with no marks, the answers are those of the call without them" {
  recorded = each(plain_recording(), knock(), spikes(), short_hole())
  expect mended_with_marks(recorded, []) == mended(recorded)
}

test "a knock that isn't found is mended once it's marked, unless it's too long" {
  expect mended(knock()).0 == []
  (report, samples) = mended_with_marks(knock(), [(10_000, 240, :click)])
  expect entries(report) == [(10_000, 240, :click, :mended)]
  expect speech.improvement(plain_recording(), knock(), samples) >= 30.0
  expect entries(
    mended_with_marks(knock(), [(10_000, 240, :click)], Settings { ..at_48_khz, max_length: 239 }).0
  ) == [(10_000, 240, :click, :too_long)]
}

test "marks that touch or repeat are one stretch, in any order" {
  var marks: List<BriefMark> = [(10_000, 100, :dropout), (10_000, 100, :dropout)]
  marks.insert(each(0..3), (10_100, 140, :click))
  (report, samples) = mended_with_marks(knock(), marks)
  expect entries(report) == [(10_000, 240, :dropout, :mended)]
  expect speech.improvement(plain_recording(), knock(), samples) >= 30.0
}

test "a mark and the dropout that it touches count toward one limit" {
  (report, samples) = mended_with_marks(short_hole(), [(10_240, 240, :click)])
  expect entries(report) == [(10_000, 480, :dropout, :mended)]
  expect speech.improvement(plain_recording(), short_hole(), samples) >= 30.0
  expect entries(mended_with_marks(short_hole(), [(10_240, 241, :click)]).0)
    == [(10_000, 481, :dropout, :too_long)]
}

test "a squashed peak that's marked as clipped grows" {
  var squashed = plain_recording()
  for edit sample in squashed[10_300..=10_330] { sample = 5000 + (sample - 5000).floor_div(4) }
  expect mended(squashed).0 == []

  (report, samples) = mended_with_marks(squashed, [(10_300, 31, :clipped)])
  expect entries(report) == [(10_300, 31, :clipped, :mended)]
  for at in 10_300..=10_330 { expect samples[at] >= squashed[at] }
  expect speech.improvement(plain_recording(), squashed, samples) >= 15.0
}

test "a click that's marked as clipped doesn't shrink" {
  (report, samples) = mended_with_marks(spikes(), [(10_000, 1, :clipped), (10_000, 1, :click)])
  expect entries(report)
    == [(10_000, 1, :clipped, :mended), (10_300, 1, :click, :mended), (15_000, 1, :click, :mended)]
  expect samples[10_000] == 11_903
}

test "zeros that are marked as clipped stay zero" {
  var silenced = plain_recording()
  silenced[10_000..10_100].fill(0)
  (report, samples) = mended_with_marks(silenced, [(10_000, 100, :clipped)])
  expect entries(report) == [(10_000, 100, :clipped, :mended)] and samples == silenced
}

test "a click under a keep mark is kept, even if it's marked as damage too" {
  var marks: List<BriefMark> = [(9_000, 1_001, :keep), (20_000, 4_000, :keep)]
  if each(false, true) { marks.push((10_000, 1, :click)) }
  (report, samples) = mended_with_marks(spikes(), marks)
  expect entries(report)
    == [(10_000, 1, :click, :kept), (10_300, 1, :click, :mended), (15_000, 1, :click, :mended)]
  expect samples[10_001..] == mended(spikes()).1[10_001..]
}

test "a stretch is kept whole for one sample, but not for a mark that only touches it" {
  expect entries(mended_with_marks(short_hole(), [(each(10_000, 10_239), 1, :keep)]).0)
    == [(10_000, 240, :dropout, :kept)]
  expect mended_with_marks(short_hole(), [(each(9_900, 10_240), 100, :keep)])
    == mended(short_hole())
}

test "damage that's too long says so, even under a keep mark" {
  expect entries(mended_with_marks(short_hole(), [(10_240, 241, :click), (0, 24_000, :keep)]).0)
    == [(10_000, 481, :dropout, :too_long)]
}

test "a kept peak doesn't change how the peaks after it are rebuilt" {
  recorded = speech.clipped(speech.vowel(48_000, 1)[..4800], 7000)
  (all, rebuilt) = mended(recorded)
  (start, length, _, _) = entries(all)[each(0..3)]
  (_, samples) = mended_with_marks(recorded, [(start, 1, :keep)])
  expect samples == rebuilt[..start] + recorded[start..start + length] + rebuilt[start + length..]
}

test "with only what's marked, the other clicks are listed and left alone" {
  (report, samples) = mended_with_marks(spikes(), [(10_300, 1, :click)], scope: :only_marked)
  expect entries(report) == [
    (10_000, 1, :click, :not_marked),
    (10_300, 1, :click, :mended),
    (15_000, 1, :click, :not_marked),
  ]
  expect samples[10_300] == mended(spikes()).1[10_300]
  expect mended_with_marks(spikes(), [(10_300, 1, :click), (15_000, 1, :keep)], scope: :only_marked)
    == (report[..2] + [Damage { ..report[2], outcome: :kept }], samples)
  expect entries(mended_with_marks(spikes(), [], scope: :only_marked).0) == [
    (10_000, 1, :click, :not_marked),
    (10_300, 1, :click, :not_marked),
    (15_000, 1, :click, :not_marked),
  ]
}

test "one marked sample has its whole stretch mended" {
  expect mended_with_marks(short_hole(), [(10_100, 1, :click)], scope: :only_marked)
    == mended(short_hole())
}

test "kept and not marked come before no headroom and no context" {
  peaks =
    speech.vowel(48_000, 1)[..2400].map(sample => i16((4 * Int(sample)).clamp(-32_768, 32_767)))
  (report, _) = mended(peaks)
  expect report.size > 0 and report.all(entry => entry.outcome == :no_headroom)
  expect mended_with_marks(peaks, [(0, 2400, :keep)]).0.all(entry => entry.outcome == :kept)
  expect mended_with_marks(peaks, [], scope: :only_marked).0
    .all(entry => entry.outcome == :not_marked)

  expect entries(mended_with_marks([5, 9, 7], [(1, 1, :click)]).0) == [(1, 1, :click, :no_context)]
  expect entries(mended_with_marks([5, 9, 7], [(1, 1, :click), (1, 1, :keep)]).0)
    == [(1, 1, :click, :kept)]
}

test "no repair learns from marked damage, even the recorder's offset" {
  (length, offset) = (each(240, 4800), i16(each(0, 1000)))
  marks: List<BriefMark> = [(9_000, 480, :dropout), (10_000, length, :click)]
  (_, samples) = mended_with_marks(speech.with_offset(knock(length), offset), marks)
  (_, expected) = mended_with_marks(speech.with_offset(plain_recording(), offset), marks)
  expect samples[..10_000] == expected[..10_000]
  expect length > 480 or samples == expected
}

test "a repair beside a long mark carries the recorder's offset on" {
  offset: i16 = each(1000, -1000)
  marks: List<BriefMark> = [(9_000, 480, :dropout), (9_720, 9_600, :click)]
  (_, centered) = mended_with_marks(plain_recording(), marks)
  (_, samples) = mended_with_marks(speech.with_offset(plain_recording(), offset), marks)
  carried = List.filled_by(480, i => Int(samples[9_000 + i]) - centered[9_000 + i]).sum() / 480
  expect (carried - offset).abs() <= 20
}

test "the first bad mark is refused, after any bad setting, and nothing changes" {
  bad: BriefMark =
    each((-1, 5, :click), (100, 0, :keep), (23_999, 2, :keep), (1, Int.max_value(), :click))
  marks = marks_of([(0, 24_000, :keep), bad, (24_000, 1, :click)])
  var samples = spikes()
  scope = each(Scope.all)
  expect repair_with_marks(edit samples, default_settings(48_000), marks, scope) fails :bad_mark(1)
  expect repair_with_marks(edit samples, default_settings(7_999), marks, scope) fails :bad_setting(
    :sample_rate
  )
  expect samples == spikes()
}

test "what's listed is what's found or marked, and what's marked as clipped never shrinks" (
  seed: u16,
) {
  (recorded, marks) = (crowded_recording(seed), drawn_marks(seed))
  (found, _) = mended_with_marks(recorded, [], at_8_khz)
  (report, samples) = mended_with_marks(recorded, marks, at_8_khz)
  for at, sample in recorded {
    expect report.any(damage => 0 <= at - damage.start < damage.length)
      == (found.any(damage => 0 <= at - damage.start < damage.length)
        or is_under(marks, [:click, :dropout, :clipped], at, 1))
    if is_under(marks, [:clipped], at, 1) {
      expect samples[at].sign() == sample.sign() and Int(samples[at]).abs() >= Int(sample).abs()
    }
  }
}

test "with no marks, any recording gets the answers of the call without them" (seed: u16) {
  recorded = crowded_recording(seed)
  expect mended_with_marks(recorded, [], at_8_khz) == mended(recorded, at_8_khz)
}

test "turning down any repairs changes no other, in any order" (seed: u16, scope: Scope) {
  (recorded, marks) = (crowded_recording(seed), drawn_marks(seed))
  (all, rebuilt) =
    mended_with_marks(recorded, marks.filter(((_, _, kind)) => kind != :keep), at_8_khz)
  var report = copy all, samples = copy rebuilt
  for edit damage in report {
    (start, length) = (damage.start, damage.length)
    is_kept = is_under(marks, [:keep], start, length)
    is_wanted = scope == :everything or is_under(marks, [:click, :dropout, :clipped], start, length)
    if length <= 80 and (is_kept or not is_wanted) {
      damage = Damage {
        ..damage,
        outcome: if is_kept { :kept } else { :not_marked },
        is_capped: false,
      }

      samples[start..start + length].copy_from(recorded[start..start + length])
    }
  }

  expect mended_with_marks(recorded, marks, at_8_khz, scope) == (report, samples)
  expect mended_with_marks(recorded, marks.reversed(), at_8_khz, scope) == (report, samples)
}
