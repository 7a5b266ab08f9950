// What the person listening has marked, and which samples lie under it.

import ./states { Span, State, are_apart }

// The first three mark damage. With `keep`, any stretch of damage that overlaps it is left alone.
pub type MarkKind = click | dropout | clipped | keep

// Marks may overlap and repeat, and their order doesn't matter.
pub data EditorMark {
  // The index of its first sample.
  start: Int,
  // How many samples it has, which is at least 1. All of them have to be in the buffer.
  length: Int,
  kind: MarkKind,
}

// Which stretches of damage to mend. With `only_marked`, it's those that overlap a damage mark.
pub type Scope = everything | only_marked

pub fn EditorMark.fits(self, size: Size) -> Bool { @start >= 0 and 1 <= @length <= size - @start }

pub spec fn EditorMark.is_bad(self, size: Int) -> Bool {
  @start < 0 or @length < 1 or @start + @length > size
}

pub spec fn all_fit(marks: [EditorMark], size: Int) -> Bool {
  every mark in marks { not mark.is_bad(size) }
}

pub spec fn EditorMark.overlaps(self, start: Int, end: Int) -> Bool {
  @start < end and start < @start + @length
}

// Whether a sample is under a mark of that kind.
pub spec fn is_under(marks: [EditorMark], kind: MarkKind, at: Int) -> Bool {
  is_partly_under(marks, kind, at, 1)
}

// Whether any sample of a stretch is under a mark of that kind.
pub spec fn is_partly_under(marks: [EditorMark], kind: MarkKind, start: Int, length: Int) -> Bool {
  any mark in marks { mark.kind == kind and mark.overlaps(start, start + length) }
}

pub spec fn is_asked_for(marks: [EditorMark], scope: Scope, start: Int, length: Int) -> Bool {
  scope == :everything
    or is_partly_under(marks, :click, start, length)
    or is_partly_under(marks, :dropout, start, length)
    or is_partly_under(marks, :clipped, start, length)
}

// What a sample counts as. Keep marks play no part in this, and nor does the order of the marks.
pub spec fn state_at(found: State, marks: [EditorMark], at: Int) -> State {
  if found == :clipped or is_under(marks, :clipped, at) { return :clipped }
  if found == :dropout or is_under(marks, :dropout, at) { return :dropout }
  if found == :click or is_under(marks, :click, at) { :click } else { :intact }
}

spec fn any_overlaps(spans: [Span], start: Int, end: Int) -> Bool {
  any span in spans { span.start < end and start < span.end }
}

// The spans are in order, and overlap just the stretches that a mark of those kinds does.
spec fn match_marks(spans: [Span], marks: [EditorMark], kinds: [MarkKind]) -> Bool {
  are_apart(spans) and every start: Int {
    every end: Int {
      if start < end {
        any_overlaps(spans, start, end)
          == any mark in marks { kinds.has(mark.kind) and mark.overlaps(start, end) }
      }
    }
  }
}

// Which repairs the editor turns down.
pub type Choices { to_keep: List<Span>, to_mend: List<Span>, scope: Scope }

pub fn Choices.new(marks: [EditorMark], scope: Scope, size: Size) -> Choices {
  proved require all_fit(marks, size)
  claim every start in 0..size {
    every length in 1..=size {
      result.keeps(start, length) == is_partly_under(marks, :keep, start, length)
        and result.asks_for(start, length) == is_asked_for(marks, scope, start, length)
    }
  }

  to_keep = marked_spans(marks, [:keep], size)
  Choices { to_keep, to_mend: marked_spans(marks, [:click, :dropout, :clipped], size), scope }
}

// Whether any sample of a stretch is under a keep mark.
pub fn Choices.keeps(self, start: Size, length: Size) -> Bool { overlaps(@to_keep, start, length) }

// Whether a stretch is among those that the editor asked to have mended.
pub fn Choices.asks_for(self, start: Size, length: Size) -> Bool {
  @scope == :everything or overlaps(@to_mend, start, length)
}

// Whether any of the spans, which are in order, shares a sample with a stretch.
fn overlaps(spans: [Span], start: Size, length: Size) -> Bool {
  claim if are_apart(spans) { result == any_overlaps(spans, start, start + length) }

  next = spans.get(spans.partition_point(span => span.end <= start)) else return false
  next.start < start + length
}

// Returns the states that the search `found`, with the damage that the editor marked added.
pub fn with_marks(found: [State], marks: [EditorMark]) -> List<State> {
  proved require all_fit(marks, found.size)
  claim result.size == found.size
  claim every at in 0..found.size { result[at] == state_at(found[at], marks, at) }

  var states = copy found
  raise(edit states, marked_spans(marks, [:click], found.size), :click)
  raise(edit states, marked_spans(marks, [:dropout], found.size), :dropout)
  raise(edit states, marked_spans(marks, [:clipped], found.size), :clipped)
  states
}

// Gives the samples of `spans` that kind of damage, unless they have one that beats it.
fn raise(edit states: [State], spans: [Span], kind: State) {
  proved require every span in spans { span.end <= states.size }
  claim every at in 0..states.size {
    spec before = (old states)[at]
    spec is_marked = any_overlaps(spans, at, at + 1)
    states[at] == if is_marked and Int(kind) > Int(before) { kind } else { before }
  }

  for span in spans {
    for edit state in states[span.start..span.end] {
      if Int(kind) > Int(state) { state = kind }
    }
  }
}

// Returns the samples that are under a mark of those kinds, in order. The marks are merged, so that
// no later work depends on how much they overlap.
fn marked_spans(marks: [EditorMark], kinds: [MarkKind], size: Size) -> List<Span> {
  proved require all_fit(marks, size)
  claim every span in result { span.is_within(size) }
  claim match_marks(result, marks, kinds)

  chosen = marks.filter(mark => kinds.has(mark.kind)).sorted_by(mark => mark.start)
  var spans = List<Span>()
  for i, mark in chosen {
    invariant are_apart(spans) and every span in spans { span.is_within(size) }
    invariant every span in spans {
      every k in i..chosen.size { span.start <= chosen[k].start }
    }

    invariant every from: Int {
      every to: Int {
        if from < to {
          any_overlaps(spans, from, to) == any k in 0..i { chosen[k].overlaps(from, to) }
        }
      }
    }

    end = mark.start + mark.length
    if edit spans.last() is some(last) and mark.start <= last.end {
      last.end = max(last.end, end)
    } else {
      spans.push(Span { start: mark.start, end })
    }
  }

  spans
}
