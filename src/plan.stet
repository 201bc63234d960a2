// Works out which span of time to ask for at each station.
import ./catalog { Quake, Station }
import ./spans { Span }
import ./utc

const earth_radius = 6371.0  // km

// In km/s. No wave travels faster anywhere in the Earth than a P wave at the base of the mantle,
// and the main surface waves have passed by the time that one at the slower speed would arrive.
const fastest_speed = 13.8
const slowest_speed = 2.5

pub type Margin = Duration where it >= 0s, "can't be negative"
pub data Margins { before: Margin, after: Margin }

// The time that's wanted of one earthquake, which is given by its position in the list.
pub data Window { quake: Size, span: Span }

// A span that's fetched from one station as a whole, and the windows that are cut from it.
pub data Job { station: Size, span: Span, windows: List<Window> }

pub data Plan { quakes: List<Quake>, stations: List<Station>, jobs: List<Job> }

pub data OutOfRange { quake: Text }

pub OutOfRange is Shown {
  fn text(self) -> LogLine { "the window of {@quake} reaches outside the years 0 to 9999" }
}

// The angle between the two places at the Earth's center, in radians. This form is accurate for
// neighbors and for opposite points alike.
fn angle_between(quake: Quake, station: Station) -> F64 {
  from = quake.latitude.to_radians()
  to = station.latitude.to_radians()
  apart = (station.longitude - quake.longitude).to_radians()
  east = to.cos() * apart.sin()
  north = from.cos() * to.sin() - from.sin() * to.cos() * apart.cos()
  east.hypot(north).atan2(from.sin() * to.sin() + from.cos() * to.cos() * apart.cos())
}

fn travel_micros(km: F64, speed: F64) -> Int {
  (km / speed * F64(utc.second)).round().to_int() else panic("a distance on Earth is finite")
}

// Opens before the first wave can arrive, which is by a straight line at the fastest speed, and
// closes after the slow waves have come along the surface. Both ends are whole seconds.
pub fn window(quake: Quake, station: Station, margins: Margins) -> Span {
  angle = angle_between(quake, station)
  radius = earth_radius - quake.depth
  straight = (earth_radius - radius * angle.cos()).hypot(radius * angle.sin())
  along_surface = (earth_radius * angle).hypot(quake.depth)

  first = quake.time + travel_micros(straight, fastest_speed) - margins.before.micros()
  last = quake.time + travel_micros(along_surface, slowest_speed) + margins.after.micros()
  start = first - first.floor_mod(utc.second)
  end = last - last.floor_mod(utc.second) + utc.second
  if not utc.is_writable(start) or not utc.is_writable(end) { fail OutOfRange { quake: quake.id } }

  Span { start, end }
}

// Whether the job's span is all of its windows' time, and no more.
pub spec fn Job.fits_windows(self) -> Bool {
  (every wanted in @windows {
    @span.start <= wanted.span.start and wanted.span.end <= @span.end
  })
    and every time: Int {
      if @span.has(time) {
        any wanted in @windows { wanted.span.has(time) }
      }
    }
}

// How many windows the jobs have for this earthquake at this station.
pub spec fn times_planned(jobs: [Job], station: Int, quake: Int) -> Int {
  jobs.sum(job => if job.station == station { job.windows.count(w => w.quake == quake) } else { 0 })
}

// Returns one job for each run of windows that overlap or touch.
fn combine(station: Size, windows: [Window]) -> List<Job> {
  claim every quake: Size {
    times_planned(result, station, quake) == windows.count(w => w.quake == quake)
  }

  claim every job in result {
    job.station == station and job.fits_windows() and every w in job.windows { windows.has(w) }
  }

  claim every j in 0..result.size {
    every i in 0..j { result[i].span.end < result[j].span.start }
  }

  merged = spans.merge(windows.map(w => w.span))
  var jobs = merged.map(span => Job { station, span, windows: [] })
  for done, wanted in windows {
    invariant jobs.size == merged.size
      and every i, job in jobs { job.station == station and job.span == merged[i] }

    invariant every job in jobs {
      every w in job.windows {
        windows.has(w) and job.span.start <= w.span.start and w.span.end <= job.span.end
      }
    }

    invariant every job in jobs {
      every w in windows[..done] {
        if job.span.start < w.span.end and w.span.start < job.span.end { job.windows.has(w) }
      }
    }

    prove spans.encloses(merged, wanted.span)
    at = jobs.partition_point(job => job.span.end < wanted.span.end)
    jobs[at].windows.push(wanted)
  }

  jobs
}

// Whether this is its earthquake's window at the station.
pub spec fn Window.is_for(self, quakes: [Quake], station: Station, margins: Margins) -> Bool {
  opaque

  @quake < quakes.size and window(quakes[@quake], station, margins) returns span and span == @span
}

fn windows_at(station: Station, quakes: [Quake], margins: Margins) -> List<Window> {
  claim if succeeds {
    (every quake in 0..quakes.size { result.count(w => w.quake == quake) == 1 })
      and every w in result { w.is_for(quakes, station, margins) }
  }

  var windows = List<Window>()
  for at, quake in quakes {
    invariant every other in 0..quakes.size {
      windows.count(w => w.quake == other) == if other < at { 1 } else { 0 }
    }

    invariant every w in windows { w.is_for(quakes, station, margins) }

    windows.push(Window { quake: at, span: window(quake, station, margins) })
  }

  windows
}

pub fn jobs_for(quakes: [Quake], stations: [Station], margins: Margins) -> List<Job> {
  // Each earthquake is in exactly one job at each station.
  claim if succeeds {
    every station in 0..stations.size {
      every quake in 0..quakes.size { times_planned(result, station, quake) == 1 }
    }
  }

  // It has its own window there, and the job asks for just its windows' time.
  claim if succeeds {
    every job in result {
      job.station < stations.size
        and job.fits_windows()
        and every w in job.windows { w.is_for(quakes, stations[job.station], margins) }
    }
  }

  // No time is in two of a station's jobs.
  claim if succeeds {
    every j in 0..result.size {
      every i in 0..j {
        if result[i].station == result[j].station { result[i].span.end < result[j].span.start }
      }
    }
  }

  var jobs = List<Job>()
  for at, station in stations {
    invariant every job in jobs {
      job.station < at
        and job.fits_windows()
        and every w in job.windows { w.is_for(quakes, stations[job.station], margins) }
    }

    invariant every done in 0..at {
      every quake in 0..quakes.size { times_planned(jobs, done, quake) == 1 }
    }

    jobs.append(combine(at, windows_at(station, quakes, margins)))
  }

  jobs
}

// Returns the jobs for just these earthquakes, whose windows are combined among themselves.
pub fn Job.narrowed_to(self, quakes: Set<Size>) -> List<Job> {
  // Each of them keeps its window, and the others lose theirs.
  claim every quake: Size {
    times_planned(result, @station, quake)
      == if quakes.has(quake) { @windows.count(w => w.quake == quake) } else { 0 }
  }

  // Only those windows' time is asked for, and none of it twice.
  claim every job in result {
    job.station == @station
      and job.fits_windows()
      and every w in job.windows { @windows.has(w) and quakes.has(w.quake) }
  }

  claim every j in 0..result.size {
    every i in 0..j { result[i].span.end < result[j].span.start }
  }

  combine(@station, @windows.filter(w => quakes.has(w.quake)))
}
