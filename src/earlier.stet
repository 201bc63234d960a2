// Reads back the manifest of a recording that an earlier run saved.
import json
import ./catalog { Station }
import ./grid { Grid, Positions, Rate }
import ./recording { Manifest, SetEntry }
import ./spans { Span }
import ./utc

// Consecutive samples of one direction, from one archive.
pub data Stretch { direction: Size, archive: Text, grid: Grid, positions: Positions }
  where positions.first < positions.end

pub data Earlier { manifest: Manifest, stretches: List<Stretch> }

// Why a manifest can't be taken for the planned recording's, such as "is for another window".
pub data Unfit { problem: Text }

fn direction_of(channel: Str, station: Station) -> Size {
  station.channels().find_where(code => code == channel)
    else fail Unfit { problem: "is for other directions" }
}

fn stretches_in(set: SetEntry, station: Station, window: Span) -> List<Stretch> {
  impossible = Unfit { problem: "can't be read: a set has an impossible start, rate or row" }
  origin = utc.parse(set.start) else fail impossible
  grid = Grid { rate: Rate.from_hertz(set.sample_rate) else fail impossible, origin }
  if not (window.has(origin) and 0 < set.rows <= grid.positions_in(window).end) { fail impossible }

  set.columns.flat_map(column => {
    direction = direction_of(column.channel, station)
    column.sources.map(source => {
      first = source.first_row
      if not (first >= 0 and 0 < source.rows <= set.rows - first) { fail impossible }
      positions = Positions { first, end: first + source.rows }
      Stretch { direction, archive: source.archive, grid, positions }
    })
  })
}

pub fn parse(text: [u8], quake: Str, station: Station, window: Span) -> Earlier {
  manifest = json.decode<Manifest>(text) catch e { fail Unfit { problem: "can't be read: {e}" } }
  if manifest.quake != quake { fail Unfit { problem: "is for another earthquake" } }
  if manifest.station != station.id() { fail Unfit { problem: "is for another station" } }
  if utc.parse(manifest.start) != window.start or utc.parse(manifest.end) != window.end {
    fail Unfit { problem: "is for another window" }
  }

  // A direction that has no column is named only by its holes and refusals.
  for hole in manifest.holes { _ = direction_of(hole.channel, station) }
  for refused in manifest.refused { _ = direction_of(refused.channel, station) }

  stretches = manifest.sets.flat_map(set => stretches_in(set, station, window))
  Earlier { manifest, stretches }
}
