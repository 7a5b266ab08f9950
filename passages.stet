// Fills in the damaged samples of a passage, with a predictor that's learned from the rest of it.

import ./interpolation { Unsolvable, are_rising, interpolate }
import ./predictor { Predictor }
import ./states { Span, State, intact_spans }

// Pinning a clipped sample can make another fall short, but after a few solves that's rare.
const max_solves = 3

// A working copy of some samples, which lie at `inside`. Unknown samples may be added beyond its
// ends, or the solver would assume silence there, and pull what's near it toward zero.
pub type Passage {
  // The samples as they were given, and as they now stand.
  pub readonly recorded: List<F64>,
  pub sound: List<F64>,
  pub readonly inside: Span,
  states: List<State>,
  offset: F64,
} where sound.size == recorded.size and states.size == recorded.size and inside.end <= recorded.size

// Adds `lead` unknown samples before the samples and `tail` after them, and takes out `offset`.
pub fn Passage.new(
  samples: [i16],
  states: [State],
  lead: Size,
  tail: Size,
  offset: F64 = 0.0,
) -> Passage {
  require states.size == samples.size
  claim result.inside == Span { start: lead, end: lead + samples.size }

  recorded =
    List.filled(lead, 0.0) + samples.map(sample => F64(sample) - offset) + List.filled(tail, 0.0)
  Passage {
    recorded,
    sound: recorded,
    inside: Span { start: lead, end: lead + samples.size },
    states: List.filled(lead, State.dropout) + states + List.filled(tail, State.dropout),
    offset,
  }
}

// Fills in the damage `rounds` times, and returns the last predictor that it used. The first is
// learned from the intact samples, and each later one from the filled-in passage.
pub fn Passage.fill(edit self, order: Size, rounds: Size) -> Predictor fails Unsolvable {
  require rounds >= 1

  var predictor = Predictor.learn(@sound, intact_spans(@states), order)
  @fill_once(predictor)
  for _ in 1..rounds {
    predictor = Predictor.learn(@sound, [@inside], order)
    @fill_once(predictor)
  }

  predictor
}

// Solves for every damaged sample. A clipped one that comes out short of its recorded value is
// pinned there, and the rest are solved again, so that the peak is shaped around it.
fn Passage.fill_once(edit self, predictor: Predictor) fails Unsolvable {
  var holes = List<Size>()
  for at, state in @states {
    if state != :intact { holes.push(at) }
  }

  for _ in 0..max_solves {
    invariant are_rising(holes, @sound.size)

    interpolate(edit @sound, holes, predictor)
    short = holes.filter(at => @is_short(at))
    if short.is_empty() { return }
    holes.retain(at => not @is_short(at))
    for at in short { @sound[at] = @recorded[at] }
  }
}

fn Passage.is_short(self, at: Size) -> Bool {
  require at < @sound.size

  @states[at] == :clipped and (@sound[at] - @recorded[at]) * (@recorded[at] + @offset) < 0.0
}
