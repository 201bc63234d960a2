// The user's lists of earthquakes and stations, which are CSV files.
import csv
import ./utc

pub type Latitude = F64 where -90.0 <= it <= 90.0, "must be from -90 to 90"
pub type Longitude = F64 where -180.0 <= it <= 180.0, "must be from -180 to 180"

// In kilometers below sea level. An earthquake in a mountain has a negative depth.
pub type Depth = F64 where -10.0 <= it <= 6371.0, "must be from -10 to 6371 km"

// A name that's safe to use for a file or in a message.
pub type Name = Text
  where is_name(it), "must be letters and digits, with any of - _ . after the first"

const name_bytes = ascii_set_where(c => c is 'a'..='z' | 'A'..='Z' | '0'..='9' | '-' | '_' | '.')

fn is_name(text: Str) -> Bool {
  text.get(0) is some('a'..='z' | 'A'..='Z' | '0'..='9') and text.bytes.all(c => name_bytes.has(c))
}

pub data Quake { id: Name, time: Int, latitude: Latitude, longitude: Longitude, depth: Depth }

// These are the columns of the USGS's catalog, whose other columns are ignored.
data QuakeRow is csv.Csv {
  id: Name,
  time: TimeText,
  latitude: Latitude,
  longitude: Longitude,
  depth: Depth,
}

type TimeText = Text where utc.parse(it) is not none, "must be a time such as 2011-03-11T05:46:24Z"

// The sizes are those of a miniSEED header. A code can't hold a wildcard, so a request for it can't
// match another station.
pub type NetworkCode = Text where is_code(it, 1, 2), "must be 1 or 2 capitals or digits"
pub type StationCode = Text where is_code(it, 1, 5), "must be 1 to 5 capitals or digits"
pub type LocationCode = Text where is_code(it, 0, 2), "must be at most 2 capitals or digits"
pub type Band = Text where is_code(it, 2, 2), "must be a channel's first 2 letters, such as BH"

pub type Directions = Text
  where is_code(it, 3, 3) and Set.of(it.bytes).size == 3,
    "must be 3 different capitals or digits, such as ZNE"

fn is_code(text: Str, min_size: Int, max_size: Int) -> Bool {
  min_size <= text.size <= max_size and text.bytes.all(c => c is 'A'..='Z' | '0'..='9')
}

// One sensor, with a channel for each of three directions.
pub data Station {
  network: NetworkCode,
  station: StationCode,
  location: LocationCode,
  band: Band,
  directions: Directions?,  // ZNE if it's left out
  latitude: Latitude,
  longitude: Longitude,
}

data StationRow is csv.Csv {
  network: NetworkCode,
  station: StationCode,
  location: LocationText,
  band: Band,
  directions: Directions?,
  latitude: Latitude,
  longitude: Longitude,
}

type LocationText = Text
  where is_code(read_location(it), 0, 2), "must be at most 2 capitals or digits, or --"

// The empty location may be spelled as two dashes.
pub fn read_location(text: Str) -> Str {
  if text == "--" { "" } else { text }
}

// Such as IU.ANMO.00.BH.
pub fn Station.id(self) -> Text { "{@network}.{@station}.{@location}.{@band}" }

// Such as BHZ, BHN and BHE.
pub fn Station.channels(self) -> List<Text> {
  (@directions else "ZNE").bytes.map(c => "{@band}{Char(c)}")
}

// Such as IU.ANMO.00.BHZ, which is how an archive's replies name a channel.
pub fn Station.full_channel_names(self) -> List<Text> {
  @channels().map(code => "{@network}.{@station}.{@location}.{code}")
}

pub data Repeated { name: Text }

pub Repeated is Shown {
  fn text(self) -> LogLine { "{@name} is listed twice" }
}

// Names that differ only in case count as the same, as they do on some disks.
pub fn refuse_repeats(names: [Text]) {
  var seen = Set<Text>()
  for name in names {
    if seen.has(name.lower_ascii()) { fail Repeated { name } }
    seen.add(name.lower_ascii())
  }
}

pub fn parse_quakes(text: Str) -> List<Quake> {
  rows = csv.decode<QuakeRow>(text, ',', csv.RecordOptions { trim_cells: true })
  refuse_repeats(rows.map(row => row.id))
  rows.map(row => Quake {
    id: row.id,
    time: utc.parse(row.time) else panic("a TimeText is a time"),
    latitude: row.latitude,
    longitude: row.longitude,
    depth: row.depth,
  })
}

pub fn parse_stations(text: Str) -> List<Station> {
  options = csv.RecordOptions { trim_cells: true, allow_missing: ["directions"] }
  stations = csv.decode<StationRow>(text, ',', options).map(row => Station {
    network: row.network,
    station: row.station,
    location: read_location(row.location),
    band: row.band,
    directions: row.directions,
    latitude: row.latitude,
    longitude: row.longitude,
  })

  refuse_repeats(stations.map(station => station.id()))
  stations
}
