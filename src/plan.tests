import ./sample_manifests { station_one }
import ./sample_times { seconds }

const no_margins = Margins { before: 0s, after: 0s }

fn quake_at(latitude: F64, longitude: F64, depth: F64 = 0.0) -> Quake {
  Quake { id: "q", time: 0, latitude, longitude, depth }
}

fn station_at(latitude: F64, longitude: F64) -> Station {
  Station { ..station_one(), latitude, longitude }
}

test "a window runs from the straight path at 13.8 km/s to the surface path at 2.5 km/s" {
  // A quarter of the way around, those are 9,010 km and 10,008 km long.
  expect window(quake_at(0.0, 0.0), station_at(90.0, 0.0), no_margins) == seconds(652, 4004)
  expect window(quake_at(30.0, 10.0), station_at(-30.0, -170.0), no_margins) == seconds(923, 8007)
  expect window(quake_at(5.0, 5.0, 601.0), station_at(5.0, 5.0), no_margins) == seconds(43, 241)
  expect window(quake_at(0.0, 179.5), station_at(0.0, -179.5), no_margins) == seconds(8, 45)
}

test "the margins widen a window, which is never empty" {
  margins = Margins { before: 60s, after: 2m }
  expect window(quake_at(5.0, 5.0), station_at(5.0, 5.0), margins) == seconds(-60, 121)
  expect window(quake_at(5.0, 5.0), station_at(5.0, 5.0), no_margins) == seconds(0, 1)
}

test "a window opens before the first wave in the standard travel time tables" {
  (degrees, arrival) =
    each((1.0, 19), (10.0, 144), (30.0, 370), (60.0, 608), (90.0, 781), (180.0, 1212))
  span = window(quake_at(0.0, 0.0), station_at(0.0, degrees), no_margins)
  expect span.has(arrival * utc.second)
}

test "a window that can't be written as dates is refused" {
  margins = Margins { before: 24h * 1_000_000, after: 0s }
  expect window(quake_at(0.0, 0.0), station_at(0.0, 0.0), margins) fails OutOfRange { quake: "q" }
}

test "a station and an earthquake can be anywhere" (quake: Quake, station: Station) {
  span = window(Quake { ..quake, time: 0 }, station, no_margins)
  expect 0 <= span.start and span.end <= 9000 * utc.second
}

type Small = Int where 0 <= it <= 20

test "each window is in exactly one job, which encloses it" (drawn: List<(Small, Small)>) {
  windows = List.filled_by(drawn.size, quake => {
    (start, extra) = drawn[quake]
    Window { quake, span: seconds(start * 3, start * 3 + extra + 1) }
  })

  jobs = combine(0, windows)
  for wanted in windows {
    expect jobs.sum(job => job.windows.count(other => other == wanted)) == 1
  }

  for job in jobs {
    expect job.windows.all(w => job.span.overlap(w.span) == w.span)
  }
}
