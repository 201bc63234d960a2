import ./miniseed { Record }
import ./patch_results { z_holes, z_reasons, z_samples, z_values }
import ./sample_replies { empty_patchwork, epochs, record, with_gap, without_rate }
import ./sample_times { ms }

test "a piece that doesn't belong is refused, and the gap is left for the next archive" {
  (offered, described, reason) = each(
    (record(2000, [1, 1, 1, 1], hertz: 2), epochs(hertz: 2), Reason.different_rate),
    (record(2000, [1, 1]), epochs(scale: 2), Reason.different_instrument),
    (record(2251, [1, 1]), epochs(), Reason.off_grid),
    (record(2000, [1, 1]), epochs(hertz: 2), Reason.undescribed),
    (record(2000, [1, 1]), epochs(span: ms(9000, 10_000)), Reason.undescribed),
  )
  var work = with_gap()
  work.patch(1, [offered], described)
  expect z_reasons(work) == [reason] and z_holes(work) == [ms(1500, 3500)]

  work.patch(2, [record(2000, [32, 33])], epochs())
  expect z_values(work) == [10, 11, 32, 33, 14]
}

test "every one of an instrument's settings has to match" {
  epoch = epochs()[0]
  same = epoch.instrument
  instrument = each(
    Instrument { ..same, sensor: "T240" },
    Instrument { ..same, scale_frequency: 2.0 },
    Instrument { ..same, units: "m/s**2" },
    Instrument { ..same, azimuth: 90.0 },
    Instrument { ..same, dip: none },
    Instrument { ..same, depth: 100.0 },
  )
  var work = with_gap()
  work.patch(1, [record(2000, [1, 1])], [Epoch { ..epoch, instrument }])
  expect z_reasons(work) == [:different_instrument]
}

test "an epoch describes a rate that it gives to within a thousandth" {
  (hertz, is_described) =
    each((0.016666667, true), (0.01667, true), (0.0167, false), (0.0166, false))
  rate = Rate.of(1, 60) else panic("a valid rate")
  var work = empty_patchwork(0, 5000)
  work.patch(0, [Record { ..record(0, [1]), rate }], [Epoch { ..epochs()[0], hertz }])
  expect z_values(work) == if is_described { [1] } else { [] }
  expect z_reasons(work) == if is_described { [] } else { [:undescribed] }
}

// ## Rates

test "in an epoch that gives no rate, the first archive's samples settle the rates" {
  var work = empty_patchwork(0, 9000)
  work.patch(0, [record(0, [1]), record(1000, [2, 3], hertz: 2)], without_rate())
  work.patch(1, [record(3000, [4]), record(5000, [5], hertz: 2)], without_rate())
  work.patch(2, [record(7000, [6], hertz: 4)], without_rate())
  expect z_values(work) == [1, 2, 3, 4, 5] and z_reasons(work) == [:different_rate]
}

test "an archive can't change to a rate that its epoch doesn't describe" {
  var work = empty_patchwork(0, 3000)
  work.patch(0, [record(0, [1]), record(1000, [2, 3], hertz: 2)], epochs())
  expect z_values(work) == [1] and z_reasons(work) == [:undescribed]
}

test "a rate from one epoch isn't allowed in another" {
  var work = empty_patchwork(0, 9000)
  described = without_rate(ms(0, 4000)) + without_rate(ms(4000, 9000))
  work.patch(0, [record(0, [1]), record(5000, [2], hertz: 2)], described)
  work.patch(1, [record(2000, [3], hertz: 2)], without_rate())
  expect z_values(work) == [1, 2] and z_reasons(work) == [:different_rate]
}

// ## Instruments and scales

test "a lower archive may have another instrument only after the better one's epoch" {
  var work = empty_patchwork(0, 4000)
  work.patch(0, [record(0, [10])], epochs(1, 1, ms(0, 2000)))
  work.patch(1, [record(0, [20, 21, 22, 23])], epochs(2))
  expect z_values(work) == [10, 22, 23] and z_reasons(work) == [:different_instrument]

  // This matches the piece after the gap, but the best archive says otherwise.
  work.patch(2, [record(1000, [31])], epochs(2))
  expect z_holes(work) == [ms(500, 2000)]
}

test "in an epoch that a better archive only describes, the first fitting samples settle the rate" {
  var work = empty_patchwork(0, 5000)
  work.patch(0, [record(0, [10])], epochs(1, 1, ms(0, 1000)) + epochs(2, 1, ms(1000, 9000)))
  work.patch(1, [record(1000, [21, 21], hertz: 2)], epochs(1, 2))
  work.patch(2, [record(1000, [31])], epochs(2))
  work.patch(3, [record(4000, [44, 44], hertz: 2)], epochs(2, 2))
  expect z_values(work) == [10, 31] and z_reasons(work).last() == :different_rate
  expect work.channels[0].refusals.any(refusal => refusal.reason is :different_instrument)
}

test "of an archive that supplies none of a channel's samples, only the scale counts" {
  (best, scale, is_kept) = each(
    (100, 95, true),
    (100, 105, true),
    (100, 94, false),
    (100, 106, false),
    (95, 100, false),
    (-100, -105, true),
    (-100, 100, false),
  )
  var work = empty_patchwork(0, 2000)
  work.patch(0, [record(50_000, [1]), record(0, [1], "N")], epochs(best, hertz: 1))
  work.patch(1, [record(0, [20, 21], hertz: 2)], epochs(scale, hertz: 2))
  expect z_values(work) == if is_kept { [20, 21] } else { [] }
  expect z_reasons(work) == if is_kept { [] } else { [:different_instrument] }
}

test "only the best description's scale counts, and a supplier's is still matched exactly" {
  var work = empty_patchwork(0, 3000)
  work.patch(0, [], epochs(100))
  work.patch(1, [], epochs(200))
  work.patch(2, [record(0, [20])], epochs(104))
  work.patch(3, [record(1000, [31])], epochs(100))
  work.patch(4, [record(2000, [42])], epochs(104))
  expect z_values(work) == [20, 42] and z_reasons(work) == [:different_instrument]
}

test "a supplier's description settles nothing where its scale is disputed" {
  var work = empty_patchwork(0, 4000)
  work.patch(0, [], epochs(100, 1, ms(0, 2000)) + epochs(200, 1, ms(2000, 9000)))
  work.patch(1, [record(0, [20, 21])], epochs(100))
  work.patch(2, [record(2000, [32, 33], hertz: 2)], epochs(201, 2))
  expect z_values(work) == [20, 21, 32, 33] and z_reasons(work) == []
}

test "of an archive whose samples are all off the grid, only the scale counts" {
  var work = empty_patchwork(0, 5000)
  around = epochs(100, 1, ms(0, 1500)) + epochs(100, 1, ms(3500, 9000))
  work.patch(0, [record(0, [10, 11]), record(4000, [14])], around)
  work.patch(1, [record(2400, [22])], epochs(100))
  work.patch(2, [record(2000, [32, 33])], epochs(101))
  expect z_values(work) == [10, 11, 32, 33, 14] and z_reasons(work) == [:off_grid]
}

// ## Samples that are off the grid

test "one sample in the gap that lines up saves the archive's others, before or after it" {
  var work = with_gap()
  (first, second) = each((2000, 3400), (1600, 3000))
  work.patch(1, [record(first, [22]), record(second, [23])], epochs())
  expect z_samples(work)[2..4] == [(first, 22, 1), (second, 23, 1)] and z_reasons(work) == []
}

test "a sample outside the gap, in another channel or at another rate saves none" {
  other =
    each(record(1000, [1]), record(4000, [1]), record(3000, [1], "N"), record(3000, [1], hertz: 2))
  var work = with_gap()
  work.patch(1, [record(2400, [22]), other], epochs())
  expect z_values(work) == [10, 11, 14] and z_reasons(work).has(:off_grid)
}

test "nothing is off the grid unless both sides have its instrument" {
  var work = empty_patchwork(0, 5000)
  change = each(1500, 3500)
  described = epochs(1, 1, ms(0, change)) + epochs(2, 1, ms(change, 9000))
  work.patch(0, [record(0, [10, 11]), record(4000, [14])], described)
  work.patch(1, [record(2400, [22, 23])], described)
  expect z_values(work) == [10, 11, 22, 23, 14] and z_reasons(work) == []
}
