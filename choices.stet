// What the person listening has marked, and which samples that covers.

import ./marks { Mark, Span }

// The first three mark damage. With `keep`, any stretch of damage that overlaps it is left alone.
pub type MarkKind = click | dropout | clipped | keep

// Marks may overlap and repeat, and their order doesn't matter.
pub data EditorMark {
  // The index of its first sample.
  start: Int,
  // How many samples it has, which is at least 1. All of them have to be in the buffer.
  length: Int,
  kind: MarkKind,
}

// Which stretches of damage to mend. With `only_marked`, it's those that overlap a damage mark.
pub type Scope = everything | only_marked

pub fn EditorMark.fits(self, size: Size) -> Bool { @start >= 0 and 1 <= @length <= size - @start }

pub spec fn all_fit(marks: [EditorMark], size: Size) -> Bool {
  every mark in marks { mark.fits(size) }
}

// Which repairs the editor turns down.
pub type Choices { to_keep: List<Span>, to_mend: List<Span>, scope: Scope }

pub fn Choices.new(marks: [EditorMark], scope: Scope, size: Size) -> Choices {
  proved require all_fit(marks, size)

  to_keep = covered_spans(marks, [:keep], size)
  Choices { to_keep, to_mend: covered_spans(marks, [:click, :dropout, :clipped], size), scope }
}

// Whether any sample of a stretch is under a keep mark.
pub fn Choices.keeps(self, start: Size, length: Size) -> Bool { overlaps(@to_keep, start, length) }

// Whether a stretch is among those that the editor asked to have mended.
pub fn Choices.asks_for(self, start: Size, length: Size) -> Bool {
  @scope == :everything or overlaps(@to_mend, start, length)
}

// Whether any of the spans, which are in order, shares a sample with a stretch.
fn overlaps(spans: [Span], start: Size, length: Size) -> Bool {
  next = spans.get(spans.partition_point(span => span.end <= start)) else return false
  next.start < start + length
}

// Returns what was `found`, along with the damage that the editor marked.
pub fn with_damage(found: [Mark], marks: [EditorMark]) -> List<Mark> {
  proved require all_fit(marks, found.size)
  claim result.size == found.size

  var damage = copy found
  raise(edit damage, covered_spans(marks, [:click], found.size), :click)
  raise(edit damage, covered_spans(marks, [:dropout], found.size), :dropout)
  raise(edit damage, covered_spans(marks, [:clipped], found.size), :clipped)
  damage
}

// Gives the samples of `spans` that kind of damage, unless they have one that beats it.
fn raise(edit damage: [Mark], spans: [Span], kind: Mark) {
  proved require every span in spans { span.end <= damage.size }

  for span in spans {
    for edit mark in damage[span.start..span.end] {
      if Int(kind) > Int(mark) { mark = kind }
    }
  }
}

// Returns the samples that are under a mark of those kinds, in order. The marks are merged, so that
// no later work depends on how much they overlap.
fn covered_spans(marks: [EditorMark], kinds: [MarkKind], size: Size) -> List<Span> {
  proved require all_fit(marks, size)
  claim every span in result { span.is_within(size) }

  var spans = List<Span>()
  for mark in marks.filter(mark => kinds.has(mark.kind)).sorted_by(mark => mark.start) {
    end = mark.start + mark.length
    if edit spans.last() is some(last) and mark.start <= last.end {
      last.end = max(last.end, end)
    } else {
      spans.push(Span { start: mark.start, end })
    }
  }

  spans
}
