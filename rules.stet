// The rules that a repair is proved to keep, in terms of its report and of the recording before and
// after it.

part of repairs

pub spec fn Damage.has(self, at: Int) -> Bool { @start <= at < @start + @length }

// The report is in order, lies inside the recording, and names no sample twice.
pub spec fn is_orderly(report: [Damage], size: Int) -> Bool {
  (every damage in report { damage.length >= 1 and damage.start + damage.length <= size })
    and every j in 0..report.size {
      every i in 0..j { report[i].start + report[i].length < report[j].start }
    }
}

// Every sample that changed is inside a listed repair.
pub spec fn only_repairs_differ(report: [Damage], before: [i16], after: [i16]) -> Bool {
  after.size == before.size and every at in 0..before.size {
    after[at] == before[at] or any damage in report { damage.outcome == :mended and damage.has(at) }
  }
}

// Damage is called too long exactly when it's beyond the limit, and then none of it changed.
pub spec fn respects_limit(report: [Damage], limit: Int, before: [i16], after: [i16]) -> Bool {
  after.size == before.size and every damage in report {
    (damage.outcome == :too_long) == (damage.length > limit) and every at in 0..before.size {
      if damage.length > limit and damage.has(at) { after[at] == before[at] }
    }
  }
}

// Every sample of a clipped peak has kept its sign, and is no nearer to zero.
pub spec fn peaks_only_grow(report: [Damage], before: [i16], after: [i16]) -> Bool {
  after.size == before.size and every damage in report {
    every at in 0..before.size {
      if damage.kind == :clipped and damage.has(at) { is_outward(before[at], after[at]) }
    }
  }
}

// So has every sample whose state is clipped, even where it's part of a click or a dropout.
pub spec fn clipped_samples_only_grow(states: [State], before: [i16], after: [i16]) -> Bool {
  states.size == before.size and after.size == before.size and every at in 0..before.size {
    if states[at] == :clipped { is_outward(before[at], after[at]) }
  }
}

// The report has every damaged sample and no other, and each stretch's kind follows from its
// states.
pub spec fn lists_damage(report: [Damage], states: [State]) -> Bool {
  (every at in 0..states.size {
    (states[at] != :intact) == any damage in report { damage.has(at) }
  }) and every damage in report { has_right_kind(damage, states) }
}

pub spec fn Damage.is_turned_down(self) -> Bool { @outcome is :kept | :not_marked }

pub spec fn turns_none_down(report: [Damage]) -> Bool {
  every damage in report { not damage.is_turned_down() }
}

// A stretch within the limit is kept exactly when a keep mark overlaps it. Failing that, it's not
// marked exactly when the editor didn't ask for it.
pub spec fn respects_choices(
  report: [Damage],
  limit: Int,
  marks: [EditorMark],
  scope: Scope,
) -> Bool {
  every damage in report {
    is_kept = is_partly_under(marks, :keep, damage.start, damage.length)
    is_wanted = is_asked_for(marks, scope, damage.start, damage.length)
    (damage.outcome == :kept) == (damage.length <= limit and is_kept)
      and (damage.outcome == :not_marked)
        == (damage.length <= limit and not is_kept and not is_wanted)
  }
}

// No sample under a keep mark has changed.
pub spec fn spares_kept_samples(marks: [EditorMark], before: [i16], after: [i16]) -> Bool {
  after.size == before.size and every at in 0..before.size {
    if is_under(marks, :keep, at) { after[at] == before[at] }
  }
}

// Both reports have the same stretches. Each that `report` doesn't turn down has the same entry in
// both, and if it's mended, the same samples.
pub spec fn only_turns_down(all: [Damage], mended: [i16], report: [Damage], after: [i16]) -> Bool {
  report.size == all.size and after.size == mended.size and every i in 0..all.size {
    damage = report[i]
    (damage.start, damage.length, damage.kind) == (all[i].start, all[i].length, all[i].kind)
      and (damage.is_turned_down() or damage == all[i])
      and every at in 0..after.size {
        if damage.outcome == :mended and damage.has(at) { after[at] == mended[at] }
      }
  }
}

// Unless it's turned down, a stretch has no headroom exactly when it's a peak within the limit, and
// all at full scale.
pub spec fn explains_no_headroom(report: [Damage], limit: Int, before: [i16]) -> Bool {
  every damage in report {
    damage.is_turned_down()
      or (damage.outcome == :no_headroom)
        == (damage.length <= limit and damage.kind == :clipped and every at in 0..before.size {
          if damage.has(at) { before[at] >= 32_767 or before[at] <= -32_767 }
        })
  }
}

// A stretch only has no context if too little of the sound around that stretch itself is intact.
pub spec fn explains_no_context(report: [Damage], states: [State], rate: Int) -> Bool {
  every damage in report {
    if damage.outcome == :no_context {
      rebuilding.lacks_context(states, damage.start, damage.length, rate)
    }
  }
}

// No sample has a new value that's further from zero than the level.
pub spec fn stays_within(level: Int, before: [i16], after: [i16]) -> Bool {
  after.size == before.size
    and every at in 0..before.size { after[at] == before[at] or -level <= after[at] <= level }
}

// Nothing is said to be mended up to a level unless some of it changed.
pub spec fn capped_repairs_differ(report: [Damage], before: [i16], after: [i16]) -> Bool {
  after.size == before.size and every damage in report {
    if damage.is_capped {
      any at in 0..before.size { damage.has(at) and after[at] != before[at] }
    }
  }
}

// Whether a stretch is mended, and has a sample that's further from zero than the level, or that
// would have been if full scale hadn't stopped it.
pub spec fn Damage.goes_beyond(self, level: Int, samples: [i16]) -> Bool {
  @outcome == :mended
    and (@is_capped
      or any at in 0..samples.size { @has(at) and not (-level <= samples[at] <= level) })
}

// `all` and `mended` are the list and the samples with no peak level. Only a repair that goes
// beyond the level differs from them. It's held and capped, or else has no headroom and is as it
// was `before`.
pub spec fn only_holds(
  level: Int,
  all: [Damage],
  mended: [i16],
  report: [Damage],
  after: [i16],
  before: [i16],
  found: [State],
  states: [State],
) -> Bool {
  report.size == all.size and every i in 0..all.size {
    is_held_entry(level, all[i], mended, report[i], after, before, found, states)
  }
}

pub spec fn is_held_entry(
  level: Int,
  full: Damage,
  mended: [i16],
  damage: Damage,
  after: [i16],
  before: [i16],
  found: [State],
  states: [State],
) -> Bool {
  (start, end) = (full.start, full.start + full.length)
  if end > before.size
      or not (before.size == mended.size == after.size == found.size == states.size) {
    return false
  }

  if not full.goes_beyond(level, mended) {
    return damage == full and every at in start..end { after[at] == mended[at] }
  }

  is_in_vain = every at in start..end {
    at_most(level, mended[at], before[at], states[at]) == before[at]
  }

  is_worse = (every at in start..end { found[at] != :intact })
    and added_error(level, mended, before, states, start, end) > 0
  if is_in_vain or is_worse {
    return damage == Damage { ..full, outcome: :no_headroom, is_capped: false }
      and every at in start..end { after[at] == before[at] }
  }

  damage == Damage { ..full, is_capped: true } and every at in start..end {
    after[at] == at_most(level, mended[at], before[at], states[at])
  }
}

// A rebuilt sample stops at the level, unless it was clipped beyond that and so stays as recorded.
spec fn at_most(level: Int, rebuilt: Int, recorded: Int, state: State) -> Int {
  if state == :clipped and not (-level <= recorded <= level) { return recorded }
  if rebuilt > level { level } else if rebuilt < -level { -level } else { rebuilt }
}

// How much further from the full repair the held one is than the recording, by the sum of the
// squares.
pub spec fn added_error(
  level: Int,
  mended: [i16],
  before: [i16],
  states: [State],
  start: Int,
  end: Int,
) -> Int {
  at = end - 1
  if not (0 <= start <= at < mended.size and mended.size == before.size == states.size) { return 0 }
  (notch, error) =
    (at_most(level, mended[at], before[at], states[at]) - mended[at], Int(before[at]) - mended[at])
  added_error(level, mended, before, states, start, at) + notch * notch - error * error
}

// The added error of a stretch depends on no other repair.
pub proof fn added_error_is_local(
  level: Int,
  a: [i16],
  b: [i16],
  before: [i16],
  states: [State],
  start: Int,
  end: Int,
) {
  require a.size == b.size, 0 <= start <= end <= a.size, every at in start..end { a[at] == b[at] }
  claim added_error(level, a, before, states, start, end)
    == added_error(level, b, before, states, start, end)

  if start < end {
    added_error_is_local(level, a, b, before, states, start, end - 1)
  }
}

// Only a repair is ever called capped.
pub spec fn only_repairs_are_capped(report: [Damage]) -> Bool {
  every damage in report {
    if damage.is_capped { damage.outcome == :mended }
  }
}

// Each mended stretch holds estimates that the solver gave for its place.
pub spec fn holds_estimates(
  report: [Damage],
  states: [State],
  before: [i16],
  after: [i16],
) -> Bool {
  every damage in report {
    if damage.outcome == :mended {
      any rebuilding.estimate(_, _, target, _, _) returned some(values) {
        is_stored(damage, values, target.start, states, before, after)
      }
    }
  }
}

// Each sample of the stretch stands for its estimate, where `values` has those from `first` on.
// It's capped exactly if one of them was held at full scale.
spec fn is_stored(
  damage: Damage,
  values: [F64],
  first: Int,
  states: [State],
  before: [i16],
  after: [i16],
) -> Bool {
  (start, end) = (damage.start, damage.start + damage.length)
  first <= start
    and end <= first + values.size
    and end <= before.size
    and states.size == before.size
    and after.size == before.size
    and (every at in start..end {
      stands_for(after[at], values[at - first], before[at], states[at])
    })
    and damage.is_capped == any at in start..end { was_capped(after[at], values[at - first]) }
}

// The sample is the rounded estimate, or else the nearer end of the range, so it never wraps
// around. But a clipped one stays as it was recorded if its estimate is short of that.
spec fn stands_for(sample: i16, estimate: F64, recorded: i16, state: State) -> Bool {
  rounded = estimate.round()
  if state == :clipped and recorded >= 0 and rounded <= F64(recorded) { return sample == recorded }
  if state == :clipped and recorded <= 0 and rounded >= F64(recorded) { return sample == recorded }
  if rounded >= 32_767.0 { return sample == 32_767 }
  if rounded <= -32_768.0 { return sample == -32_768 }
  F64(sample) == rounded
}

spec fn was_capped(sample: i16, estimate: F64) -> Bool {
  (sample == 32_767 and estimate >= 32_767.5) or (sample == -32_768 and estimate <= -32_768.5)
}

spec fn has_right_kind(damage: Damage, states: [State]) -> Bool {
  is_peak = every at in 0..states.size {
    if damage.has(at) { states[at] == :clipped }
  }

  has_dropout = any at in 0..states.size { damage.has(at) and states[at] == :dropout }
  (damage.kind == :clipped) == is_peak and (damage.kind == :dropout) == has_dropout
}

spec fn is_outward(before: Int, after: Int) -> Bool {
  if before > 0 { after >= before } else if before < 0 { after <= before } else { after == 0 }
}
