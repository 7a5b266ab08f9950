// Holds repairs at the peak level. A repair can depend on the ones before it, so they're all made
// in full first. Then holding one changes no other.

part of repairs

// How far from zero a repair may go.
pub type PeakLevel = Int where 1 <= it <= 32_767

// Holds each repair in `samples` at `level`, and returns its `report` as it then stands. `marks`
// has what was `found`, and the damage that the editor marked.
pub fn hold_repairs(
  edit samples: [i16],
  report: [Damage],
  recorded: [i16],
  found: [Mark],
  marks: [Mark],
  level: PeakLevel,
) -> List<Damage> {
  require recorded.size == samples.size, found.size == samples.size, marks.size == samples.size
  proved require is_orderly(report, samples.size)

  var entries = List<Damage>()
  for damage in report {
    entries.push(hold_repair(edit samples, damage, recorded, found, marks, level))
  }

  entries
}

fn hold_repair(
  edit samples: [i16],
  damage: Damage,
  recorded: [i16],
  found: [Mark],
  marks: [Mark],
  level: PeakLevel,
) -> Damage {
  require recorded.size == samples.size, found.size == samples.size, marks.size == samples.size
  require damage.start + damage.length <= samples.size

  (start, end) = (damage.start, damage.start + damage.length)
  if damage.outcome != :mended or samples[start..end].all(sample => Int(sample).abs() <= level) {
    return damage
  }

  full = copy samples[start..end]
  for at in start..end {
    samples[at] = held(samples[at], recorded[at], marks[at], level)
  }

  // Where the speech itself is beyond the level, a held repair is a notch in it, which can be worse
  // than the damage. If the editor marked more than was found, that's for the editor to judge.
  if not found[start..end].has(:intact)
      and distance(samples[start..end], full) > distance(recorded[start..end], full) {
    samples[start..end].copy_from(recorded[start..end])
    return Damage { ..damage, outcome: :no_headroom, is_capped: false }
  }

  Damage { ..damage, is_capped: true }
}

// A clipped sample never shrinks, so one that was recorded beyond the level stays as it was.
fn held(rebuilt: i16, recorded: i16, mark: Mark, level: PeakLevel) -> i16 {
  reach = if mark == :clipped { max(Int(recorded).abs(), level) } else { level }
  i16(Int(rebuilt).clamp(-reach, reach))
}

// Returns the sum of the squared differences.
fn distance(a: [i16], b: [i16]) -> i128 {
  require a.size == b.size

  var total: i128 = 0
  for i, sample in a { total += (Int(sample) - b[i]) * (Int(sample) - b[i]) }
  total
}
