// What's known about each sample of a recording, and the spans that describe a stretch of them.
//
// A list with one State for each sample is called `states`. Where the editor can add to it, what
// the search gave by itself is called `found`. A `mark` is always one of the editor's.

// Where the editor's marks give a sample a second kind, the one that's later here wins.
pub type State = intact | click | dropout | clipped

// The samples from `start` up to, but not including, `end`.
pub data Span { start: Size, end: Size } where start <= end

pub fn Span.size(self) -> Size { @end - @start }

// Whether the span has samples, all of which lie in a recording of `size` samples.
pub fn Span.is_within(self, size: Size) -> Bool { @start < @end <= size }

// Adds `margin` samples to each side, as far as a recording of `size` samples allows.
pub fn Span.widened(self, margin: Int, size: Size) -> Span {
  require margin >= 0, @end <= size

  Span { start: max(@start - margin, 0), end: @end + min(margin, size - @end) }
}

pub fn intact_spans(states: [State]) -> List<Span> { spans_of(states, is_intact: true) }

pub fn damaged_spans(states: [State]) -> List<Span> { spans_of(states, is_intact: false) }

// Whether the spans are in order, with at least one sample between any two.
pub spec fn are_apart(spans: [Span]) -> Bool {
  every j in 0..spans.size {
    every i in 0..j { spans[i].end < spans[j].start }
  }
}

// Returns each longest run of samples that are all intact, or else all damaged in some way.
fn spans_of(states: [State], is_intact: Bool = true) -> List<Span> {
  claim are_apart(result)
  claim every span in result { span.start < span.end <= states.size }
  claim every at in 0..states.size {
    ((states[at] == :intact) == is_intact) == any span in result { span.start <= at < span.end }
  }

  var spans = List<Span>(), start = 0
  for at, state in states {
    if (state == :intact) != is_intact {
      if start < at { spans.push(Span { start, end: at }) }
      start = at + 1
    }
  }

  if start < states.size { spans.push(Span { start, end: states.size }) }
  spans
}

// Returns the run of samples that begins at `start` and stays within `tolerance` of its first.
pub fn steady_run(samples: [i16], start: Size, tolerance: Int = 0) -> Span {
  require start < samples.size
  claim result.start == start and start < result.end <= samples.size

  var end = start + 1
  while end < samples.size and (Int(samples[end]) - samples[start]).abs() <= tolerance { end += 1 }
  Span { start, end }
}

// All damage has kept its kind, and no more samples are clipped.
pub spec fn keeps_damage(before: [State], after: [State]) -> Bool {
  after.size == before.size and every at in 0..before.size {
    after[at] == before[at] or (before[at] == :intact and after[at] != :clipped)
  }
}

// All damage has kept its kind, and any that's new is of the given kind.
pub spec fn only_adds(before: [State], after: [State], kind: State) -> Bool {
  after.size == before.size and every at in 0..before.size {
    after[at] == before[at] or (before[at] == :intact and after[at] == kind)
  }
}

// Marks the samples of `span` that aren't known to be damaged already.
pub fn mark_span(edit states: [State], span: Span, kind: State) {
  require span.end <= states.size
  claim every at in 0..states.size {
    spec before = (old states)[at]
    states[at] == if before == :intact and span.start <= at < span.end { kind } else { before }
  }

  for edit state in states[span.start..span.end] {
    if state == :intact { state = kind }
  }
}
