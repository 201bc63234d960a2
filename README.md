# quakepatch

Assembles continuous recordings of earthquakes from several seismic archives. It works out the window that's needed at each station, combines the windows that overlap, asks the best archive, and then asks each of the others for just what's still missing. It writes the three directions side by side, with the source of each span and the holes that remain.

## Running it

    stet release -o out/quakepatch
    out/quakepatch plan --quakes examples/quakes.csv --stations examples/stations.csv

`plan` prints each span that would be requested, and the earthquakes in it. To fetch them, list your archives in archives.json, with the best first. Each `url` is the address before `/fdsnws/`, and has to offer the FDSN dataselect and station services.

    [{"name": "home", "url": "https://archive.example"},
     {"name": "mirror", "url": "https://mirror.example"}]

Then run:

    out/quakepatch fetch --quakes examples/quakes.csv --stations examples/stations.csv --archives archives.json --out recordings

- **Earthquakes** have an `id`, a `time`, a `latitude`, a `longitude` and a `depth` in km. Other columns are ignored, so a CSV from the USGS catalog will do.
- **Stations** have a `network`, `station`, `location`, `band`, `latitude` and `longitude`. `directions` is optional, and is ZNE by default.
- **A window** opens `--before` (1m) ahead of a wave that goes straight there at 13.8 km/s, and closes `--after` (2m) behind one that follows the surface at 2.5 km/s.
- **`--jobs`** (4) spans are fetched at once. Each is held in memory, where a day of three channels at 100 Hz takes about 350 MB. An archive may be silent for `--timeout` (1m), and a call is tried up to three times.

## What it writes

`--out` has to be new or empty. It gets a folder for each earthquake, which has these for each station:

- **`IU.ANMO.00.BH.1.csv`** is a set of samples, with a time and three values in each row. The values are the archive's raw counts, and a missing one is an empty cell. If the rate, the instrument or the clock changes, the rest is in `.2.csv`, and so on.
- **`IU.ANMO.00.BH.json`** is saved last. It lists the `sets`, with each column's instrument and the archive that each run of rows came from, and then the `holes`, the pieces that were `refused`, and any `troubles` with an archive.

| A piece is refused as | When |
|-|-|
| `different_rate`, `different_instrument` | A better archive's samples show that the channel was set up otherwise at that time. |
| `off_grid` | The gap has samples on both sides, which have its rate and instrument and share the same positions, and none of its archive's samples in that gap lines up with those positions. |
| `undescribed` | Its own archive doesn't say which instrument took samples at that time and rate. |

Samples line up if they're within a quarter of a period. `off_grid` is judged for each channel, on the whole combined span. Any other samples that have the right rate and instrument, but don't line up with those beside their gap, are kept in a set of their own, at their own times and with their source, since a station's clock may step or drift. As in any set, a written time may be up to a quarter of a period from the one that the archive sent.

**The program can't know whose clock was right.** Once samples are kept, lower archives aren't asked for that time, even if theirs would have lined up. So a set of its own may mean that an archive's times are wrong, and `off_grid` may refuse a clock that really stepped and came back.

| Exit code | Meaning |
|-|-|
| 0 | No recording has a hole. |
| 1 | Holes remain, though every archive answered. |
| 2 | An option or an input is wrong. Nothing was fetched. |
| 3 | An archive failed or sent unusable records. Everything was written, but a lower archive may have stood in. |
| 4 | The output couldn't be written. The recordings that have their JSON file are whole. |

## What's proved

- Merging spans cuts and loses none of them, adds no time, and leaves no time in two of the results.
- Among a channel's accepted pieces, each time belongs to one piece, from the best archive that has it, and no later piece takes it away. That pieces arrive in order of rank is checked on every call.
- A channel's gaps are exactly the time that no accepted piece covers.
- All the samples in a column have the same rate, instrument and clock, and the columns of a set share their times.
- A column has at most one value at a position. That value is the one that its piece has there, and a position in a gap has none. Cutting a record down to a piece moves no value.

## What's only tested

- Working out the windows, and turning gaps into requests and listed holes.
- Reading miniSEED and instrument descriptions, placing a record in time, and deciding whether to accept it. The last two, with the rule for `off_grid`, are compared with a model on generated replies.
- That a clock which slips by under a quarter of a period from record to record costs no samples and opens no hole, except by `off_grid`. It's tried on generated clocks. NOTES.md has the limit for a clock that steps back.
- That no accepted sample is left out of the sets, and what's written in the files.
- Slow, flaky and failing archives, crashes, and two runs at once, in simulation. test/fetch.py checks every cell of a two-hour recording that the built program fetches over HTTP.

The tests' archives were written from the published formats. The program hasn't been run against a real archive.
