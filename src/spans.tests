import ./sample_times { micros }

test "spans that only touch have no overlap" {
  expect micros(0, 5).overlap(micros(3, 9)) == micros(3, 5)
  expect micros(0, 5).overlap(micros(5, 9)) is none
}

test "spans that overlap, touch or nest are merged, in whatever order they come" {
  expect merge([]) == []
  expect merge([micros(8, 9), micros(0, 5), micros(1, 2), micros(5, 7), micros(8, 9)])
    == [micros(0, 7), micros(8, 9)]
}
