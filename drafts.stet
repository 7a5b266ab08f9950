// Lets the editor turn repairs down. A repair can depend on the ones before it, so they're all made
// in a draft, and only then are the wanted ones copied to the recording.

part of repairs

// A copy of the recording with every repair made, and the list of them.
pub type Draft { pub readonly samples: List<i16>, pub readonly report: List<Damage> }
  claim is_orderly(@report, @samples.size)

// `states` has what was `found`, and the damage that the editor marked.
pub fn Draft.new(
  recorded: [i16],
  found: [State],
  states: [State],
  limit: Size,
  rate: SampleRate,
) -> Draft {
  require found.size == recorded.size, states.size == recorded.size
  claim result.samples.size == recorded.size
  claim lists_damage(result.report, states)
  claim every damage in result.report { (damage.outcome == :too_long) == (damage.length > limit) }
  claim clipped_samples_only_grow(states, recorded, result.samples)
  claim holds_estimates(result.report, states, recorded, result.samples)
  claim only_repairs_are_capped(result.report)
  claim turns_none_down(result.report)
  claim explains_no_headroom(result.report, limit, recorded)
  claim explains_no_context(result.report, states, rate) or rebuilding.solve failed _

  // A repair measures the recorder's offset from all the sound near it, so the editor's clicks and
  // dropouts are silenced. What was found stays, so that it's rebuilt as it is with no marks.
  silence = nearest_sample(intact_offset(recorded, states))
  var samples = List.filled_by(recorded.size, at => {
    if found[at] == :intact and states[at] is :click | :dropout { silence } else { recorded[at] }
  })

  report = mend_damage(edit samples, states, limit, rate)
  Draft { samples, report }
}

// Returns the draft with each of its repairs held at the peak level.
pub fn Draft.held_at(
  take self,
  level: PeakLevel,
  recorded: [i16],
  found: [State],
  states: [State],
) -> Draft {
  require recorded.size == @samples.size, found.size == @samples.size, states.size == @samples.size
  proved require clipped_samples_only_grow(states, recorded, @samples)
  claim result.samples.size == recorded.size
  claim clipped_samples_only_grow(states, recorded, result.samples)
  claim only_holds(
    level,
    old @report,
    old @samples,
    result.report,
    result.samples,
    recorded,
    found,
    states,
  )

  var samples = take @samples
  report = hold_repairs(edit samples, @report, recorded, found, states, level)
  Draft { samples, report }
}

// Copies the repairs that the editor wants to the recording, and lists all the damage.
pub fn Draft.apply(self, edit samples: [i16], choices: Choices) -> List<Damage> {
  require samples.size == @samples.size
  claim result.size == @report.size
  claim every i in 0..result.size { result[i] == decided(@report[i], choices) }
  claim only_turns_down(@report, @samples, result, samples)
  claim only_repairs_differ(result, old samples, samples)

  report = @report.map(damage => decided(damage, choices))
  for damage in report {
    (start, end) = (damage.start, damage.start + damage.length)
    if damage.outcome == :mended { samples[start..end].copy_from(@samples[start..end]) }
  }

  report
}

// Returns a draft's entry as it stands once the editor has had a say.
fn decided(damage: Damage, choices: Choices) -> Damage {
  if damage.outcome == :too_long { return damage }
  if choices.keeps(damage.start, damage.length) {
    return Damage { ..damage, outcome: :kept, is_capped: false }
  }

  if choices.asks_for(damage.start, damage.length) { return damage }
  Damage { ..damage, outcome: :not_marked, is_capped: false }
}
