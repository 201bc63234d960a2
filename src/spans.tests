fn span(start: Int, end: Int) -> Span { Span { start, end } }

test "spans that only touch have no overlap" {
  expect span(0, 5).overlap(span(3, 9)) == span(3, 5)
  expect span(0, 5).overlap(span(5, 9)) is none
}

test "spans that overlap, touch or nest are merged, in whatever order they come" {
  expect merge([]) == []
  expect merge([span(8, 9), span(0, 5), span(1, 2), span(5, 7), span(8, 9)])
    == [span(0, 7), span(8, 9)]
}
