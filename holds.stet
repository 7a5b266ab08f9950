// Holds repairs at the peak level. A repair can depend on the ones before it, so they're all made
// in full first. Then holding one changes no other.

part of repairs

// How far from zero a repair may go.
pub type PeakLevel = Int where 1 <= it <= 32_767

// Holds each repair in `samples` at `level`, and returns its `report` as it then stands. `states`
// has what was `found`, and the damage that the editor marked.
pub fn hold_repairs(
  edit samples: [i16],
  report: [Damage],
  recorded: [i16],
  found: [State],
  states: [State],
  level: PeakLevel,
) -> List<Damage> {
  require recorded.size == samples.size, found.size == samples.size, states.size == samples.size
  proved require is_orderly(report, samples.size)
  proved require clipped_samples_only_grow(states, recorded, samples)
  claim only_holds(level, report, old samples, result, samples, recorded, found, states)
  claim every at in 0..samples.size {
    samples[at] == (old samples)[at]
      or any damage in report { damage.outcome == :mended and damage.has(at) }
  }

  claim clipped_samples_only_grow(states, recorded, samples)

  var entries = List<Damage>()
  for i, damage in report {
    invariant entries.size == i
    invariant every k in 0..i {
      is_held_entry(level, report[k], old samples, entries[k], samples, recorded, found, states)
    }

    invariant every at in 0..samples.size {
      samples[at] == (old samples)[at]
        or any k in 0..i { report[k].outcome == :mended and report[k].has(at) }
    }

    entries.push(hold_repair(edit samples, damage, recorded, found, states, level))
  }

  entries
}

fn hold_repair(
  edit samples: [i16],
  damage: Damage,
  recorded: [i16],
  found: [State],
  states: [State],
  level: PeakLevel,
) -> Damage {
  require recorded.size == samples.size, found.size == samples.size, states.size == samples.size
  require damage.start + damage.length <= samples.size
  proved require every at in 0..samples.size {
    if damage.has(at) and states[at] == :clipped { is_outward(recorded[at], samples[at]) }
  }

  claim is_held_entry(level, damage, old samples, result, samples, recorded, found, states)
  claim every at in 0..samples.size {
    samples[at] == (old samples)[at] or (damage.outcome == :mended and damage.has(at))
  }

  (start, end) = (damage.start, damage.start + damage.length)
  is_within = not damage.is_capped and samples[start..end].all(sample => Int(sample).abs() <= level)
  if damage.outcome != :mended or is_within { return damage }

  // Where the speech itself is beyond the level, a held repair is a notch in it, which can be worse
  // than the damage. If the editor marked more than was found, that's for the editor to judge.
  span = Span { start, end }
  if is_held_in_vain(samples, span, recorded, states, level)
      or (not found[start..end].has(:intact)
        and is_worse_held(samples, span, recorded, states, level)) {
    samples[start..end].copy_from(recorded[start..end])
    return Damage { ..damage, outcome: :no_headroom, is_capped: false }
  }

  for at in start..end {
    samples[at] = held(samples[at], recorded[at], states[at], level)
  }

  Damage { ..damage, is_capped: true }
}

// Whether holding the repair of `span` would leave all of it as recorded.
fn is_held_in_vain(
  samples: [i16],
  span: Span,
  recorded: [i16],
  states: [State],
  level: PeakLevel,
) -> Bool {
  require recorded.size == samples.size, states.size == samples.size, span.end <= samples.size
  claim result == every at in span.start..span.end {
    held(samples[at], recorded[at], states[at], level) == recorded[at]
  }

  for at in span.start..span.end {
    if held(samples[at], recorded[at], states[at], level) != recorded[at] { return false }
  }

  true
}

// Whether holding the repair of `span` would take it further from the full one than the recording
// is.
fn is_worse_held(
  samples: [i16],
  span: Span,
  recorded: [i16],
  states: [State],
  level: PeakLevel,
) -> Bool {
  require recorded.size == samples.size, states.size == samples.size, span.end <= samples.size
  proved require every at in span.start..span.end {
    if states[at] == :clipped { is_outward(recorded[at], samples[at]) }
  }

  claim result == (added_error(level, samples, recorded, states, span.start, span.end) > 0)

  var excess: i128 = 0
  for at in span.start..span.end {
    invariant excess == added_error(level, samples, recorded, states, span.start, at)

    notch = Int(held(samples[at], recorded[at], states[at], level)) - samples[at]
    error = Int(recorded[at]) - samples[at]
    excess += notch * notch - error * error
  }

  excess > 0
}

// A clipped sample never shrinks, so one that was recorded beyond the level stays as it was.
fn held(rebuilt: i16, recorded: i16, state: State, level: PeakLevel) -> i16 {
  claim if state != :clipped or is_outward(recorded, rebuilt) {
    result == at_most(level, rebuilt, recorded, state)
  }

  reach = if state == :clipped { max(Int(recorded).abs(), level) } else { level }
  i16(Int(rebuilt).clamp(-reach, reach))
}
