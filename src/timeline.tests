import ./sample_times { micros }

test "a later label gets only the time that was free" {
  var line = Timeline.new()
  line.fill(micros(2, 4), 1)
  line.fill(micros(6, 8), 1)
  line.fill(micros(3, 7), 2)
  expect line.cut(micros(3, 9)) == [
    Entry { span: micros(3, 4), label: 1 },
    Entry { span: micros(4, 6), label: 2 },
    Entry { span: micros(6, 8), label: 1 },
  ]
  expect line.gaps(micros(0, 9)) == [micros(0, 2), micros(8, 9)]
  expect line.gaps(micros(2, 8)) == []
}
