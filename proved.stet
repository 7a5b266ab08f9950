// Rules that compare two calls.

import ./mend { EditorMark, Refusal, Scope, Settings, repair_with_marks }
import ./repairs { only_turns_down }

// Turning down one repair changes no other. With any keep marks and either scope, each stretch
// that's not turned down gets the entry and the samples that it gets with just the damage marks.
pub fn turning_down_changes_no_other(
  recorded: [i16],
  settings: Settings,
  marks: [EditorMark],
  scope: Scope,
) -> ProofOnly<Bool> fails Refusal {
  claim if succeeds { result }

  var mended = copy recorded, samples = copy recorded
  damage_marks = marks.filter(mark => mark.kind != :keep)
  all = repair_with_marks(edit mended, settings, damage_marks, :everything)
  report = repair_with_marks(edit samples, settings, marks, scope)
  proof_only(only_turns_down(all, mended, report, samples))
}
