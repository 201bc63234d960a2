// Archives for the tests of main. They hold the same seconds for every station and channel, and
// the same values too, unless a channel has an offset.
import server/scenarios { FakeResponse, PeerRequest, Peers }
import ./sample_records { encode_record }
import ./utc

pub const midnight = 1_577_836_800 * utc.second  // of 2020-01-01

// So many samples from a second on, at `hertz` divided by `divisor`. The values count from `first`.
pub data Burst { second: Int, size: Int, hertz: Int, divisor: Int = 1, first: Int = 0 }

fn Burst.time_of(self, sample: Int) -> Int {
  midnight + @second * utc.second + sample * @divisor * utc.second / @hertz
}

// One record, at the archive's own rate. The values count from `first`.
pub data Sent { seconds: F64, size: Int, first: Int }

fn Sent.start(self) -> Int {
  midnight + ((@seconds * 1e6).round().to_int() else panic("a time"))
}

// An epoch, from one second after midnight to another.
pub data Told { from: Int = -1000, to: Int = 1000, scale: F64 = 1500.0 }

// An archive has the seconds in its ranges. A sample's value is `base` plus its number, counting
// from midnight.
pub data Holding {
  base: Int,
  ranges: List<(Int, Int)>,
  late_ranges: List<(Int, Int)> = [],  // Their samples are 0.02 s after the usual times.
  drift: Int = 0,                      // the microseconds that its clock gains in each second
  bursts: List<Burst> = [],            // what it has besides the ranges, in records of 400 samples
  records: List<Sent> = [],            // It has these as well.
  gives_rate: Bool = true,
  sensor: Text = "STS-2",
  scale: Int = 1500,
  hertz: Int = 1,
  record_seconds: Int = 4,
  offsets: Map<Text, Int> = Map(),      // added to the values of a channel such as XX.ONE.00.BHZ
  new_scale_at: Int? = none,            // the second from which the scale is doubled
  no_location: Text = "",               // how its records spell the empty location
  since: Text = "2000-01-01T00:00:00",  // when its first epoch starts
  told: List<Told> = [],                // If it has any, these take the place of the usual epochs.
  station_status: Int = 200,
}

// `asked` has each line of each request for samples, after the archive's name. `calls` has the
// archive and the service of every request, such as "a station".
pub shared data FakeArchives {
  holdings: Map<Text, Holding> = Map(),
  asked: List<Text> = [],
  calls: List<Text> = [],
}

// Like a real archive, it sends each record that touches the span whole.
fn records_for(holding: Holding, line: Str) -> List<u8> {
  [network, station, location, code, from, to] = line.words().list() else panic("a bad line")
  channel = "{network}.{station}.{location.replace("--", holding.no_location)}.{code}"
  (start, end) = (utc.parse(from) else panic("a bad start"), utc.parse(to) else panic("a bad end"))

  base = holding.base + (holding.offsets.get(channel) else 0)
  var body = List<u8>()
  for (ranges, delay) in [(holding.ranges, 0), (holding.late_ranges, 20_000)] {
    for (low, high) in ranges {
      for first in low..high by holding.record_seconds {
        size = min(holding.record_seconds, high - first) * holding.hertz
        at = midnight + first * (utc.second + holding.drift) + delay
        if at > end or at + (size - 1) * utc.second / holding.hertz < start { continue }
        values = List.filled_by(size, i => base + first * holding.hertz + i)
        body.append(encode_record(channel, at, holding.hertz, values))
      }
    }
  }

  for burst in holding.bursts {
    for done in 0..burst.size by 400 {
      size = min(400, burst.size - done)
      if burst.time_of(done) > end or burst.time_of(done + size - 1) < start { continue }
      values = List.filled_by(size, i => burst.first + done + i)
      body.append(encode_record(channel, burst.time_of(done), burst.hertz, values, burst.divisor))
    }
  }

  for sent in holding.records {
    last = sent.start() + (sent.size - 1) * utc.second / holding.hertz
    if sent.start() > end or last < start { continue }
    values = List.filled_by(sent.size, i => sent.first + i)
    body.append(encode_record(channel, sent.start(), holding.hertz, values))
  }

  body
}

// Like a real archive, it sends only the epochs that touch the span.
fn epochs_for(holding: Holding, line: Str) -> Text {
  words = line.words().list()
  sensor = "{words[..4].join("|")}|10|20|0|0|0|0|{holding.sensor}"
  hertz = if holding.gives_rate { "{holding.hertz}" } else { "" }
  if not holding.told.is_empty() {
    return holding.told
      .map(told => {
        times = [told.from, told.to].map(second => utc.format(midnight + second * utc.second))
        "{sensor}|{told.scale}|1|m/s|{hertz}|{times.join("|")}\n"
      })
      .join("")
  }

  earlier = "{sensor}|{holding.scale}|1|m/s|{hertz}|{holding.since}|"
  second = holding.new_scale_at else return "{earlier}\n"
  change = utc.format(midnight + second * utc.second).trim_suffix("Z")

  var text = ""
  if words[4] <= change { text.add("{earlier}{change}\n") }
  if words[5] >= change {
    text.add("{sensor}|{holding.scale * 2}|1|m/s|{hertz}|{change}|\n")
  }

  text
}

pub FakeArchives is Peers {
  fn respond(edit self, request: PeerRequest) -> FakeResponse {
    @calls.push("{request.peer} {request.route.get(2) else "unknown"}")
    holding = @holdings.get(request.peer) else return FakeResponse { status: 204 }
    lines = request.body.lines().filter(line => not line.contains("="))
    match request.route {
      ["POST", "fdsnws", "dataselect", "1", "query"] => {
        for line in lines {
          @asked.push("{request.peer} {line.replace("2020-01-01T00:", "")}")
        }

        body = lines.flat_map(line => records_for(holding, line))
        FakeResponse { status: if body.is_empty() { 204 } else { 200 }, binary_body: body }
      }
      ["POST", "fdsnws", "station", "1", "query"] => {
        if holding.station_status != 200 { return FakeResponse { status: holding.station_status } }
        FakeResponse { body: lines.map(line => epochs_for(holding, line)).join("") }
      }
      else => FakeResponse { status: 404 }
    }
  }
}
