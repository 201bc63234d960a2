// Archives for the tests of main. Each holds the same records and epochs for every station and
// channel, and the same values too, unless a channel has an offset.
import server/scenarios { FakeResponse, PeerRequest, Peers }
import ./sample_records { encode_record }
import ./sample_times { midnight }
import ./utc

// So many samples, at `hertz` divided by `divisor`. The values count up from `first`.
pub data HeldRecord {
  start: Int,  // in microseconds after midnight
  size: Int,
  first: Int = 0,
  hertz: Int,
  divisor: Int = 1,
}

fn HeldRecord.time_of(self, sample: Int) -> Int { @start + sample * @divisor * utc.second / @hertz }

// Cuts it into records that have at most this many samples.
pub fn HeldRecord.split(self, max_size: Int) -> List<HeldRecord> {
  List.filled_by(@size.ceil_div(max_size), at => {
    done = at * max_size
    size = min(max_size, @size - done)
    HeldRecord { ..self, start: @time_of(done), size, first: @first + done }
  })
}

// `from` and `to` are in seconds after midnight. An epoch with no `to` is still open.
pub data HeldEpoch {
  from: Int = -1000,
  to: Int? = none,
  sensor: Text = "STS-2",
  scale: F64 = 1500.0,
  hertz: Int? = 20,
}

// All that one archive has, and how it words its replies.
pub data Holding {
  records: List<HeldRecord>,
  epochs: List<HeldEpoch>,
  offsets: Map<Text, Int> = Map(),  // added to the values of a channel such as XX.ONE.00.BHZ
  no_location: Text = "",           // how its records spell the empty location
  omits_midnight: Bool = false,     // whether its epochs give a midnight as just the date
  station_status: Int = 200,
}

// ## Making holdings

// It has one epoch, and the seconds in these ranges. A sample's value is `base` plus its number,
// counting from midnight.
pub fn steady(ranges: [(Int, Int)], base: Int, hertz: Int = 1, record_seconds: Int = 4) -> Holding {
  records = ranges.flat_map(((from, to)) => {
    (start, size) = (from * utc.second, max(to - from, 0) * hertz)
    HeldRecord { start, size, first: base + from * hertz, hertz }.split(record_seconds * hertz)
  })

  Holding { records, epochs: [HeldEpoch { hertz }] }
}

pub fn at_20_hertz(ranges: [(Int, Int)], base: Int = 0) -> Holding {
  steady(ranges, base, hertz: 20, record_seconds: 20)
}

pub fn Holding.plus(self, records: List<HeldRecord>) -> Holding {
  Holding { ..self, records: @records + records }
}

// Its samples are 0.02 s after the usual times.
pub fn Holding.late(self) -> Holding {
  Holding {
    ..self,
    records: @records.map(held => HeldRecord { ..held, start: held.start + 20_000 }),
  }
}

// Its clock gains so many microseconds in each second.
pub fn Holding.drifting(self, gain: Int) -> Holding {
  records =
    @records.map(held => HeldRecord { ..held, start: held.start + held.start * gain / utc.second })
  Holding { ..self, records }
}

pub fn Holding.with_scale(self, scale: F64) -> Holding {
  Holding { ..self, epochs: @epochs.map(epoch => HeldEpoch { ..epoch, scale }) }
}

pub fn Holding.without_rate(self) -> Holding {
  Holding { ..self, epochs: @epochs.map(epoch => HeldEpoch { ..epoch, hertz: none }) }
}

// Its one epoch gives way at this second to one with twice the scale.
pub fn Holding.doubling_at(self, second: Int) -> Holding {
  [epoch] = @epochs else panic("it has one epoch")
  doubled = HeldEpoch { ..epoch, from: second, scale: epoch.scale * 2.0 }
  Holding { ..self, epochs: [HeldEpoch { ..epoch, to: second }, doubled] }
}

// ## Answering requests

// `asked` has each line of each request for samples, after the archive's name. `calls` has the
// archive and the service of every request, such as "a station".
pub shared data FakeArchives {
  holdings: Map<Text, Holding> = Map(),
  asked: List<Text> = [],
  calls: List<Text> = [],
}

// One line of a request. Its times are in microseconds after midnight, and both are included.
data Selection { codes: List<Text>, start: Int, end: Int }

fn parse_selection(line: Str) -> Selection {
  words = line.words().map(word => copy word)
  [start, end] = words[4..].map(time => (utc.parse(time) else panic("a bad time")) - midnight)
    else panic("a bad line")
  Selection { codes: words[..4], start, end }
}

// Like a real archive, it sends each record that touches the span whole.
fn Holding.records_for(self, wanted: Selection) -> List<u8> {
  channel = wanted.codes.join(".").replace("--", @no_location)
  offset = @offsets.get(channel) else 0
  @records
    .filter(held => held.start <= wanted.end and wanted.start <= held.time_of(held.size - 1))
    .flat_map(held => {
      values = List.filled_by(held.size, i => offset + held.first + i)
      encode_record(channel, midnight + held.start, held.hertz, values, held.divisor)
    })
}

fn Holding.spell_time(self, second: Int) -> Text {
  time = utc.format(midnight + second * utc.second)
  if @omits_midnight { time.trim_suffix("T00:00:00.000000Z") } else { time }
}

// Like a real archive, it sends only the epochs that touch the span.
fn Holding.epochs_for(self, wanted: Selection) -> Text {
  @epochs
    .filter(epoch => epoch.from * utc.second <= wanted.end)
    .filter(epoch => epoch.to.map(to => wanted.start <= to * utc.second) else true)
    .map(epoch => {
      instrument = "10|20|0|0|0|0|{epoch.sensor}|{epoch.scale}|1|m/s"
      hertz = epoch.hertz.map(given => "{given}") else ""
      end = epoch.to.map(to => @spell_time(to)) else ""
      "{wanted.codes.join("|")}|{instrument}|{hertz}|{@spell_time(epoch.from)}|{end}\n"
    })
    .join("")
}

pub FakeArchives is Peers {
  fn respond(edit self, request: PeerRequest) -> FakeResponse {
    @calls.push("{request.peer} {request.route.get(2) else "unknown"}")
    holding = @holdings.get(request.peer) else return FakeResponse { status: 204 }
    lines = request.body.lines().filter(line => not line.contains("="))
    match request.route {
      ["POST", "fdsnws", "dataselect", "1", "query"] => {
        for line in lines {
          @asked.push("{request.peer} {line.replace("2020-01-01T00:", "")}")
        }

        body = lines.flat_map(line => holding.records_for(parse_selection(line)))
        FakeResponse { status: if body.is_empty() { 204 } else { 200 }, binary_body: body }
      }
      ["POST", "fdsnws", "station", "1", "query"] => {
        if holding.station_status != 200 { return FakeResponse { status: holding.station_status } }
        FakeResponse { body: lines.map(line => holding.epochs_for(parse_selection(line))).join("") }
      }
      else => FakeResponse { status: 404 }
    }
  }
}
