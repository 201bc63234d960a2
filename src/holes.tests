import ./patch_results { z_holes, z_reasons, z_samples, z_values }
import ./sample_replies { empty_patchwork, epochs, record, without_rate }
import ./sample_times { ms }

test "a change of instrument in the middle of a record leaves nothing to ask for" {
  var work = empty_patchwork(0, 4000)
  change = each(1200, 1500, 1800, 2000)
  described = epochs(1, 1, ms(0, change)) + epochs(2, 1, ms(change, 9000))
  work.patch(0, [record(0, [1, 2, 3, 4])], described)
  expect z_values(work) == [1, 2, 3, 4] and z_holes(work) == []
  expect work.channels[0].track.runs(work.span).map(run => run.piece.setup.instrument.scale)
    == [1.0, 2.0]
}

test "a change of instrument between jittery records that line up leaves nothing to ask for" {
  var work = empty_patchwork(0, 3000)
  described = epochs(1, 1, ms(0, 1900)) + epochs(2, 1, ms(1900, 9000))
  work.patch(0, [record(0, [1]), record(800, [2]), record(2000, [3])], described)
  expect z_samples(work) == [(0, 1, 0), (1000, 2, 0), (2000, 3, 0)] and z_holes(work) == []
}

test "a change to a slower rate leaves nothing to ask for" {
  var work = empty_patchwork(0, 2000)
  described = epochs(1, 10, ms(0, 200)) + epochs(1, 1, ms(200, 9000))
  work.patch(0, [record(0, [1, 2], hertz: 10), record(1000, [3])], described)
  expect z_values(work) == [1, 2, 3] and z_holes(work) == []
}

test "a window that ends between a change and the next sample lists that time as a hole" {
  var work = empty_patchwork(0, 3000)
  described = epochs(1, 1, ms(0, 800)) + epochs(2, 1, ms(800, 9000))
  work.patch(0, [record(0, [1]), record(1600, [2, 3])], described)
  expect z_holes(work) == [] and work.channels[0].holes(ms(0, 1000)) == [ms(500, 1000)]
}

test "epochs that don't quite meet leave a hole, though no sample is missing" {
  var work = empty_patchwork(0, 3000)
  work.patch(0, [record(0, [1, 2, 3])], epochs(1, 1, ms(0, 1199)) + epochs(1, 1, ms(1200, 9000)))
  expect z_values(work) == [1, 2, 3] and z_holes(work) == [ms(1199, 1200)]
}

test "an archive's own change of rate is a hole only if a sample is missing at both rates" {
  (before, after, start, holes) =
    each((2, 10, 1000, 0), (2, 10, 1100, 1), (10, 2, 600, 0), (10, 2, 700, 1))
  var work = empty_patchwork(0, start + 1)
  work.patch(
    0,
    [record(0, [1, 2], hertz: before), record(start, [3], hertz: after)],
    without_rate(),
  )
  expect z_values(work) == [1, 2, 3] and z_holes(work).size == holes
}

test "a record that lost all its samples to another isn't a side of a gap" {
  var work = empty_patchwork(0, 5000)
  work.patch(0, [record(0, [10]), record(400, [0]), record(3400, [13])], epochs())
  work.patch(1, [record(1000, [21, 22])], epochs())
  expect z_values(work) == [10, 21, 22, 13] and z_reasons(work) == [:overlap]
}

// Nothing says that the rate was the same, and at a faster one, samples would be missing.
test "an epoch with no rate and no samples is a hole, though it only just reaches into the window" {
  var work = empty_patchwork(0, 2000)
  work.patch(0, [record(900, [1, 2])], without_rate(ms(-9000, 100)) + without_rate(ms(100, 9000)))
  expect z_holes(work) == [ms(0, 400)]
}
