// Helpers that call the library, and judge its answers.

import ./choices { MarkKind }
import ./mend { Damage, EditorMark, Scope, Settings, default_settings, repair, repair_with_marks }
import ./repairs { Kind, Outcome }
import ./states { Span }

pub const at_8_khz = default_settings(8_000)
pub const at_48_khz = default_settings(48_000)

// The list, and the samples as the call left them.
pub type Answer = (List<Damage>, List<i16>)

// A mark's start, length and kind.
pub type BriefMark = (Int, Int, MarkKind)

pub fn marks_of(marks: [BriefMark]) -> List<EditorMark> {
  marks.map(((start, length, kind)) => EditorMark { start, length, kind })
}

// Calls `repair` on a copy.
pub fn mended(recorded: [i16], settings: Settings = at_48_khz) -> Answer {
  var samples = copy recorded
  report = repair(edit samples, settings)
  (report, samples)
}

// Calls `repair_with_marks` on a copy. Expects no sample outside a mended entry to have changed,
// and both calls to agree if the editor had no say.
pub fn mended_with_marks(
  recorded: [i16],
  marks: [BriefMark],
  settings: Settings = at_48_khz,
  scope: Scope = :everything,
) -> Answer {
  var samples = copy recorded, expected = copy recorded
  report = repair_with_marks(edit samples, settings, marks_of(marks), scope)
  for damage in report {
    (start, end) = (damage.start, damage.start + damage.length)
    if damage.outcome == :mended { expected[start..end].copy_from(samples[start..end]) }
  }

  expect samples == expected
  if marks.is_empty() and scope == :everything {
    expect mended(recorded, settings) == (report, samples)
  }

  (report, samples)
}

// Whether any sample of a stretch is under a mark of those kinds.
pub fn is_under(marks: [BriefMark], kinds: [MarkKind], start: Int, length: Int) -> Bool {
  marks_of(marks).any(
    mark => kinds.has(mark.kind)
      and max(mark.start, start) < min(mark.start + mark.length, start + length)
  )
}

pub fn entries(report: [Damage]) -> List<(Size, Size, Kind, Outcome)> {
  report.map(damage => (damage.start, damage.length, damage.kind, damage.outcome))
}

pub type Listing =
  // The list has just a dropout for each hole, with at most a millisecond to spare on each side.
  // It's mended unless it's beyond the limit.
  | exact
  // Each hole is inside a dropout, but the list isn't exact.
  | loose
  // Some hole isn't listed as a whole dropout at all.
  | missed

// Returns how the holes, which are in order, were listed by a call with those settings.
pub fn listing_of(holes: [Span], report: [Damage], settings: Settings = at_48_khz) -> Listing {
  var listing: Listing = if report.size == holes.size { :exact } else { :loose }
  for i, hole in holes {
    place = report.find_where(
      damage => damage.kind == :dropout
        and damage.start <= hole.start
        and damage.start + damage.length >= hole.end
    ) else return :missed
    dropout = report[place]
    spare = max(hole.start - dropout.start, dropout.start + dropout.length - hole.end)
    outcome: Outcome = if dropout.length > settings.max_length { :too_long } else { :mended }
    if place != i or spare > settings.sample_rate / 1000 or dropout.outcome != outcome {
      listing = :loose
    }
  }

  listing
}

// Returns the places that are `level` or more from zero, and come out nearer to it or beyond it. It
// doesn't matter what the library took them for.
pub fn shrunken(recorded: [i16], samples: [i16], level: Int) -> List<Int> {
  List.filled_by(recorded.size, at => at).filter(at => {
    height = Int(recorded[at]).abs()
    height >= level and Int(samples[at]) * recorded[at].sign() < height
  })
}
