// Rules that compare two calls.

import ./choices { with_marks }
import ./mend { BadSetting, EditorMark, Refusal, Scope, Settings, repair, repair_with_marks }
import ./repairs {
  Draft, PeakLevel, added_error, added_error_is_local, only_holds, only_turns_down,
}
import ./search { find_damage }

// Turning down one repair changes no other. With any keep marks and either scope, each stretch
// that's not turned down gets the entry and the samples that it gets with just the damage marks.
pub fn turning_down_changes_no_other(
  recorded: [i16],
  settings: Settings,
  marks: [EditorMark],
  scope: Scope,
) -> ProofOnly<Bool> fails Refusal {
  claim if succeeds { result }

  var mended = copy recorded, samples = copy recorded
  damage_marks = marks.filter(mark => mark.kind != :keep)
  all = repair_with_marks(edit mended, settings, damage_marks, :everything)
  report = repair_with_marks(edit samples, settings, marks, scope)
  proof_only(only_turns_down(all, mended, report, samples))
}

// A peak level changes just the repairs that would go beyond it. If none would, the list and the
// samples are those of the call without it.
pub fn peak_level_only_holds(
  recorded: [i16],
  settings: Settings,
  level: PeakLevel,
) -> ProofOnly<Bool> fails BadSetting {
  claim if succeeds { result }

  var mended = copy recorded, samples = copy recorded
  usual = Settings { ..settings, peak_level: none }
  all = repair(edit mended, usual)
  report = repair(edit samples, Settings { ..settings, peak_level: level })
  found = find_damage(recorded, usual, usual.sample_rate)  // As a `spec`, it might not return.
  proof_only(
    only_holds(level, all, mended, report, samples, recorded, found, found)
      and (all.any(damage => damage.goes_beyond(level, mended))
        or (report == all and samples == mended))
  )
}

// The same goes for the call with marks.
pub fn peak_level_only_holds_with_marks(
  recorded: [i16],
  settings: Settings,
  level: PeakLevel,
  marks: [EditorMark],
  scope: Scope,
) -> ProofOnly<Bool> fails Refusal {
  claim if succeeds { result }

  var mended = copy recorded, samples = copy recorded
  usual = Settings { ..settings, peak_level: none }
  all = repair_with_marks(edit mended, usual, marks, scope)
  report = repair_with_marks(edit samples, Settings { ..settings, peak_level: level }, marks, scope)
  found = find_damage(recorded, usual, usual.sample_rate)
  spec states = with_marks(found, marks)
  spec full =
    Draft.new(recorded, found, states, min(usual.max_length, recorded.size), usual.sample_rate)
  spec whole = full.held_at(level, recorded, found, states)
  prove only_turns_down(full.report, full.samples, all, mended)
  prove only_turns_down(whole.report, whole.samples, report, samples)
  prove only_holds(
    level, full.report, full.samples, whole.report, whole.samples, recorded, found, states,
  )
  prove every i in 0..all.size {
    if all[i].is_turned_down() or report[i].is_turned_down() { all[i] == report[i] }
  }

  prove every i in 0..all.size {
    every at in 0..recorded.size {
      if all[i].has(at) and all[i].outcome != :mended { mended[at] == recorded[at] }
    }
  }

  prove every i in 0..all.size {
    every at in 0..recorded.size {
      if report[i].has(at) and report[i].outcome != :mended { samples[at] == recorded[at] }
    }
  }

  prove every i in 0..all.size {
    if all[i].outcome == :mended {
      added_error(level, mended, recorded, states, all[i].start, all[i].start + all[i].length)
        == added_error(
          level,
          full.samples,
          recorded,
          states,
          all[i].start,
          all[i].start + all[i].length,
        )
    }
  } by {
    if all[i].outcome == :mended {
      added_error_is_local(
        level,
        mended,
        full.samples,
        recorded,
        states,
        all[i].start,
        all[i].start + all[i].length,
      )
    }
  }

  prove only_holds(level, all, mended, report, samples, recorded, found, states)
  proof_only(
    only_holds(level, all, mended, report, samples, recorded, found, states)
      and (all.any(damage => damage.goes_beyond(level, mended))
        or (report == all and samples == mended))
  )
}
