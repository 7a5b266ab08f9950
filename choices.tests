import ./answers { marks_of }

test "marks that overlap, repeat or touch are merged, in any order" {
  marks = marks_of([(9, 1, :click), (2, 1, :click), (1, 4, :click), (5, 2, :click), (9, 1, :click)])
  expect marked_spans(each(marks, marks.reversed()), [:click], 10)
    == [Span { start: 1, end: 7 }, Span { start: 9, end: 10 }]
}

test "clipped beats dropout, and dropout beats click, whether marked or found" {
  (kind, expected) = each(
    (MarkKind.click, [State.click, :click, :dropout, :clipped]),
    (:dropout, [:dropout, :dropout, :dropout, :clipped]),
    (:clipped, [:clipped, :clipped, :clipped, :clipped]),
  )
  found: List<State> = [:intact, :click, :dropout, :clipped, :intact]
  states = with_marks(found, marks_of([(0, 4, kind), (0, 4, :click)]))
  expect states[..4] == expected[..] and states[4] == :intact
}
