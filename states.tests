test "damage of different kinds that touches is one span" {
  states: List<State> = [:click, :dropout, :intact, :intact, :clipped]
  expect damaged_spans(states) == [Span { start: 0, end: 2 }, Span { start: 4, end: 5 }]
  expect intact_spans(states) == [Span { start: 2, end: 4 }]
}

expect Span { start: 2, end: 5 }.widened(3, 7) == Span { start: 0, end: 7 }
