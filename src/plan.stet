// Works out which span of time to ask for at each station.
import ./catalog { Quake, Station }
import ./spans { Span }
import ./utc

const earth_radius = 6371.0  // km

// In km/s. No wave travels faster anywhere in the Earth than a P wave at the base of the mantle,
// and the main surface waves have passed by the time that one at the slower speed would arrive.
const fastest_speed = 13.8
const slowest_speed = 2.5

pub type Margin = Duration where it >= 0s, "can't be negative"
pub data Margins { before: Margin, after: Margin }

// The time that's wanted of one earthquake, which is given by its position in the list.
pub data Window { quake: Size, span: Span }

// A span that's fetched from one station as a whole, and the windows that are cut from it.
pub data Job { station: Size, span: Span, windows: List<Window> }

pub data Plan { quakes: List<Quake>, stations: List<Station>, jobs: List<Job> }

pub data OutOfRange { quake: Text }

pub OutOfRange is Shown {
  fn text(self) -> LogLine { "the window of {@quake} reaches outside the years 0 to 9999" }
}

// The angle between the two places at the Earth's center, in radians. This form is accurate for
// neighbors and for opposite points alike.
fn angle_between(quake: Quake, station: Station) -> F64 {
  from = quake.latitude.to_radians()
  to = station.latitude.to_radians()
  apart = (station.longitude - quake.longitude).to_radians()
  east = to.cos() * apart.sin()
  north = from.cos() * to.sin() - from.sin() * to.cos() * apart.cos()
  east.hypot(north).atan2(from.sin() * to.sin() + from.cos() * to.cos() * apart.cos())
}

fn travel_micros(km: F64, speed: F64) -> Int {
  (km / speed * F64(utc.second)).round().to_int() else panic("a distance on Earth is finite")
}

// Opens before the first wave can arrive, which is by a straight line at the fastest speed, and
// closes after the slow waves have come along the surface. Both ends are whole seconds.
pub fn window(quake: Quake, station: Station, margins: Margins) -> Span {
  angle = angle_between(quake, station)
  radius = earth_radius - quake.depth
  straight = (earth_radius - radius * angle.cos()).hypot(radius * angle.sin())
  along_surface = (earth_radius * angle).hypot(quake.depth)

  first = quake.time + travel_micros(straight, fastest_speed) - margins.before.micros()
  last = quake.time + travel_micros(along_surface, slowest_speed) + margins.after.micros()
  start = first - first.floor_mod(utc.second)
  end = last - last.floor_mod(utc.second) + utc.second
  if not utc.is_writable(start) or not utc.is_writable(end) { fail OutOfRange { quake: quake.id } }

  Span { start, end }
}

// Returns one job for each run of windows that overlap or touch.
fn combine(station: Size, windows: [Window]) -> List<Job> {
  var jobs = spans.merge(windows.map(w => w.span)).map(span => Job { station, span, windows: [] })
  for wanted in windows {
    at = jobs.partition_point(job => job.span.end < wanted.span.end)
    jobs[at].windows.push(wanted)
  }

  jobs
}

pub fn jobs_for(quakes: [Quake], stations: [Station], margins: Margins) -> List<Job> {
  var jobs = List<Job>()
  for at, station in stations {
    windows = List.filled_by(quakes.size, quake => {
      Window { quake, span: window(quakes[quake], station, margins) }
    })

    jobs.append(combine(at, windows))
  }

  jobs
}
