fn span(start: Int, end: Int) -> Span { Span { start, end } }

test "a later label gets only the time that was free" {
  var line = Timeline.new()
  line.fill(span(2, 4), 1)
  line.fill(span(6, 8), 1)
  line.fill(span(3, 7), 2)
  expect line.cut(span(3, 9)) == [
    Entry { span: span(3, 4), label: 1 },
    Entry { span: span(4, 6), label: 2 },
    Entry { span: span(6, 8), label: 1 },
  ]
  expect line.gaps(span(0, 9)) == [span(0, 2), span(8, 9)]
  expect line.gaps(span(2, 8)) == []
}
