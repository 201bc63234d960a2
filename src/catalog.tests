const quake_header = "time,latitude,longitude,depth,place,id\n"
const station_header = "network,station,location,band,directions,latitude,longitude\n"

test "earthquakes are read from a catalog that has other columns" {
  expect parse_quakes("{quake_header}1970-01-01T00:00:01.5Z,38.3,-142.4,29,\"Sea, east\",us1\n")
    == [Quake { id: "us1", time: 1_500_000, latitude: 38.3, longitude: -142.4, depth: 29.0 }]
}

test "an earthquake with an impossible cell is refused by its column" {
  (row, column) = each(
    ("yesterday,0,0,0,,a", "time"),
    ("2020-01-01T00:00:00Z,91,0,0,,a", "latitude"),
    ("2020-01-01T00:00:00Z,NaN,0,0,,a", "latitude"),
    ("2020-01-01T00:00:00Z,0,181,0,,a", "longitude"),
    ("2020-01-01T00:00:00Z,0,0,10000,,a", "depth"),
    ("2020-01-01T00:00:00Z,0,0,0,,../a", "id"),
  )
  expect parse_quakes("{quake_header}{row}") fails csv.RecordError(e) and e.column == column
}

test "two earthquakes can't share a folder" {
  rows = "2020-01-01T00:00:00Z,0,0,0,,a\n2021-01-01T00:00:00Z,0,0,0,,A"
  expect parse_quakes("{quake_header}{rows}") fails Repeated { name: "A" }
}

test "a station has three channels, which are Z, N and E unless it says otherwise" {
  stations = parse_stations("{station_header}IU,ANMO,00,BH,Z12,34.9,-106.5\nGE,WLF,,HH,,49.7,6.2")
  expect stations.map(station => station.id()) == ["IU.ANMO.00.BH", "GE.WLF..HH"]
  expect stations[0].channels() == ["BHZ", "BH1", "BH2"]
  expect stations[1].channels() == ["HHZ", "HHN", "HHE"]

  short = parse_stations("network,station,location,band,latitude,longitude\nGE,WLF,,HH,49.7,6.2")
  expect short == stations[1..]
}

test "a wildcard, a repeated direction or a repeated station is refused" {
  expect parse_stations("{station_header}IU,AN*,00,BH,ZNE,0,0") fails csv.RecordError { .. }
  expect parse_stations("{station_header}IU,ANMO,00,BH,ZNN,0,0") fails csv.RecordError { .. }
  expect parse_stations("{station_header}IU,A,,BH,ZNE,0,0\nIU,A,,BH,Z12,0,0") fails Repeated { .. }
}
