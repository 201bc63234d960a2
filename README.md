# quakepatch

quakepatch collects continuous recordings of earthquakes from several seismic archives. You give it lists of earthquakes, stations and archives. It works out which stretch of time is needed at each station, asks the best archive for it, and then asks each of the others for just what's still missing. It writes a station's three directions side by side, and says which archive each value came from and what's still missing. It never invents a value, and never splices samples from different rates or instruments.

## Try it

These commands need Stet and Python 3, but no internet. The first builds the program. The second starts two stand-in archives, `home` and `mirror`, lists them in out/archives.json, and fetches three earthquakes at two stations from them.

    stet release -o out/quakepatch
    python3 examples/with_stand_ins.py out/quakepatch fetch --quakes examples/quakes.csv --stations examples/stations.csv --archives out/archives.json --out out/recordings --jobs 1

It prints a line for each earthquake at each station.

    maule IU.ANMO.00.BH: 1 set, 3 holes
    tohoku IU.ANMO.00.BH: 1 set, 0 holes
    ibaraki IU.ANMO.00.BH: 1 set, 0 holes
    maule GE.WLF..BH: 1 set, 3 holes
    tohoku GE.WLF..BH: 1 set, 0 holes
    ibaraki GE.WLF..BH: 1 set, 0 holes

A *set* is a table of samples, and a *hole* is a time for which samples are missing. Neither archive has ten seconds of maule, which is a hole in each of the three directions, so the exit code is 1. To run it again, delete out/recordings first.

The set out/recordings/tohoku/IU.ANMO.00.BH.1.csv begins like this. The stand-ins make up the same motion for every direction.

    time,BHZ,BH1,BH2
    2011-03-11T05:55:34.000000Z,588,588,588
    2011-03-11T05:55:34.050000Z,562,562,562

Beside it, IU.ANMO.00.BH.json shows that the mirror supplied the 600 rows that home lacked. Here it's shortened to one of its three columns.

    {"quake": "tohoku", "station": "IU.ANMO.00.BH",
     "start": "2011-03-11T05:55:34.000000Z", "end": "2011-03-11T06:49:54.000000Z",
     "sets": [{
       "file": "IU.ANMO.00.BH.1.csv", "start": "2011-03-11T05:55:34.000000Z", "sample_rate": 20, "rows": 65200,
       "columns": [{
         "channel": "BHZ",
         "instrument": {"sensor": "STS-2", "scale": 1500, "scale_frequency": 1, "units": "m/s", "azimuth": 0, "dip": 0, "depth": 0},
         "sources": [
           {"archive": "home", "first_row": 0, "rows": 5320, "start": "2011-03-11T05:55:34.000000Z"},
           {"archive": "mirror", "first_row": 5320, "rows": 600, "start": "2011-03-11T06:00:00.000000Z"},
           {"archive": "home", "first_row": 5920, "rows": 59280, "start": "2011-03-11T06:00:30.000000Z"}]}]}],
     "holes": [], "refused": [], "troubles": []}

## Words that this page uses

- A *channel* is one direction at one station, such as IU.ANMO.00.BHZ.
- A *window* is the time that's needed for one earthquake at one station, and a *recording* is what's written for it. Windows that overlap or touch are combined into one *span*, which one *job* fetches.
- An archive's *rank* is its place in your list, where the first is the best. A *trouble* is a call to an archive that failed, or a reply that couldn't all be used.
- A *record* is a run of samples as an archive sent it, and a *piece* is a part of one.
- An *epoch* is a time for which an archive describes a channel's instrument. That description includes the *scale*, which is how many counts the instrument gives for a unit of motion.
- A *period* is the time from one sample to the next, and a *position* is a time at which a set's clock is due to take a sample. A record *lines up* with a set if it has the same rate, and starts within a quarter of a period of a position.
- A sample's *sent* time is the one that its record gives it, and its *written* time is that of its row. They differ where a record was moved to a set that it lines up with.
- A *gap* is any time that no accepted piece covers. It's a hole unless it's only the time between two samples.

## Fetching from your own archives

List your archives in archives.json, with the best first. Each `url` is the address before `/fdsnws/`. It has to offer the FDSN dataselect service for samples, in miniSEED 2, and the station service for instruments, as text.

    [{"name": "home", "url": "https://archive.example"},
     {"name": "mirror", "url": "https://mirror.example"}]

Then `plan` prints each span that would be requested, with the earthquakes in it, and `fetch` requests them.

    out/quakepatch plan --quakes examples/quakes.csv --stations examples/stations.csv
    out/quakepatch fetch --quakes examples/quakes.csv --stations examples/stations.csv --archives archives.json --out recordings

- **Earthquakes** have an `id`, a `time`, a `latitude`, a `longitude` and a `depth` in km. Other columns are ignored, so a CSV from the USGS catalog will do.
- **Stations** have a `network`, `station`, `location`, `band`, `latitude` and `longitude`. `directions` is optional, and is ZNE by default. A location of `--` is the empty one, here and in an archive's replies, and is written as empty.
- **A window** opens `--before` (1m) ahead of a wave that goes straight there at 13.8 km/s, and closes `--after` (2m) behind one that follows the surface at 2.5 km/s.
- **`--jobs`** (4) spans are fetched at once. A recording's line is printed as it's saved or kept, so the lines' order can vary.
- **`--timeout`** (1m) is how long an archive may be silent. A call is tried up to three times. If it still fails, that's a trouble, and the next archive is asked in its place.
- **`--without NAME`** leaves an archive out of this run, as when it has stopped answering. Give it again to leave out several. The name has to be exactly one in your list, and one archive has to be left. The others are asked and patched as if it weren't listed, so its description doesn't check their scales either. It isn't a trouble, and nothing is printed or written about it.

| Exit code | Meaning |
|-|-|
| 0 | No recording has a hole. |
| 1 | Holes remain, though every archive that was asked answered. |
| 2 | An option or an input is wrong, or the folder can't be resumed. Nothing was fetched. |
| 3 | An archive failed or sent unusable records. Everything was written, but a lower archive may have stood in. |
| 4 | The output couldn't be written. The recordings that have their JSON file are whole. |

## What it writes

`--out` has to be new or empty, unless you resume. It gets a folder for each earthquake, which has these for each station:

- **`IU.ANMO.00.BH.1.csv`** is a set, which runs from its first sample to its last. Each row has a time and three values. The values are the archive's raw counts, which are never resampled, and a missing one is an empty cell. If the rate, the instrument or the clock changes, the rest is in `.2.csv`, and so on. Directions whose rates or clocks differ go in separate sets, which may overlap in time.
- **`IU.ANMO.00.BH.json`** is saved last. It lists the `sets`, with each column's instrument and the archive that each run of rows came from, and then the `holes`, the pieces that were `refused`, and any `troubles` with an archive.

## Which samples are kept

Where archives disagree, the better one's samples are kept. A piece that doesn't belong is refused, even if that leaves a hole, and the JSON gives one of these reasons.

| A piece is refused as | When |
|-|-|
| `different_rate`, `different_instrument` | A better archive, which supplied some of the channel's samples, shows that it was set up otherwise at that time. Any rate will do that it supplied in that epoch, and its own change of rate starts a new set. |
| `different_instrument` | The best archive that describes that time supplied none of the channel's samples, and the piece's scale is more than 5% from the one that it gives. |
| `off_grid` | The gap has samples on both sides, which have its rate and instrument and share the same positions, and none of its archive's samples in that gap lines up with those positions. |
| `undescribed` | Its own archive doesn't say which instrument took samples at that time and rate. An epoch whose scale is empty or 0 says nothing. |
| `overlap` | An earlier record from the same archive has those times, and at least one other value, as when a clock steps back. The waveform may jump where the listed time ends. It isn't a hole, and doesn't change the exit code. |

`off_grid` is judged for each channel, on the whole span. Any other samples that have the right rate and instrument, but don't line up with those beside their gap, are kept in a set of their own, since a station's clock may step or drift. They keep their own times and their source.

Instruments and gaps go by the times that were sent. Two neighboring samples have a gap between them if they were sent over one and a half periods apart, and one is a *second value* for the same time if under half a period. A record that lines up still starts a set of its own if moving it would take a sample across a change of instrument, or misstate where it meets its neighbors.

NOTES.md has the finer rules.

## Resuming

Add `--resume` to fetch into a folder that earlier runs wrote. It fetches the planned recordings that have no JSON file or list a trouble, and with `--holes` also those that list a hole. The rest are skipped. `plan --out FOLDER`, with or without `--holes`, prints the spans that this would request, and changes nothing.

Each window is fetched whole, so old and new samples are never mixed. **The new recording replaces the old one unless it would lose a sample.** An old sample is safe if, in its direction, the new recording either:
- has a sample from the same archive or a better one, less than one of the new sample's periods away, or
- lists that archive as refused at that time, for `different_rate`, `different_instrument` or `off_grid`.

Ranks are those of the present list, where archives are known by their exact names, and one that's no longer listed is below them all. One that's left out by `--without` keeps its rank, so only a better archive can replace its samples. A better archive's samples may replace faster ones from a lower archive. If any sample isn't safe, the old recording is kept as it is. To have it fetched afresh regardless, delete its JSON file.

    tohoku IU.ANMO.00.BH: 1 set, 0 holes
    maule IU.ANMO.00.BH: kept; home: dataselect service: answered 503
    skipped 4, saved 1, kept 1

A resume prints lines like those. Its exit code covers all the planned recordings as they now stand, and is also 3 if this run met a trouble.

- **A resume is refused,** before anything is fetched or changed, if a planned recording's JSON can't be read, is for another earthquake, station, window or directions, or lists a set whose file is missing. So keep `--before` and `--after` as they were.
- **Your own files are left alone,** unless they're named just like a set, as `IU.ANMO.00.BH.3.csv` is. A save removes any of those that its JSON doesn't list.
- **If a run stops while it replaces a recording,** that recording may have no JSON file for now. Its files are in a hidden folder such as `.IU.ANMO.00.BH.replacing`, so don't delete that. The next resume that has it in its plan ends with the old recording or the new one, even if every archive is down.

## Limits

The tests' archives were written from the published formats. **The program hasn't been run against a real archive.**

**Clocks**
- **The program can't know whose clock was right.** Once samples are kept, lower archives aren't asked for that time, even if theirs would have lined up. So a set of its own may mean that an archive's times are wrong, and `off_grid` may refuse a clock that really stepped and came back, or one that drifts, if the archives cut their records differently.
- **A written time may be up to a quarter of a period from the one that was sent.** If a record gives a measured rate, its later samples may be up to another quarter from their measured times.
- **A clock that steps back by over half a period loses the samples that overlap.** If their values differ from those that were kept, they're listed as `overlap`.
- **Where a clock drifts, each direction moves to a new set at the start of one of its own records.** So for a while, samples that were taken together can be in separate sets.

**Holes**
- **A window's edge can have a false hole of one sample,** which gives exit code 1. That happens if an archive trims its reply to the request, a record starts at or just after the window's end, or the window ends just after a change of instrument or rate. A sample that was taken within a quarter of a period of the edge may fall on either side of it.
- **Epochs that don't quite meet leave a hole,** even if no sample is missing. Any samples between them are `undescribed`.
- **Epochs that meet but give no rate aren't quite the same as one.** If one of them has no samples and just reaches into a window, that time is a hole. Where three records overlap at their edge, one more sample may be kept, but never a second value.
- **A change of rate within an epoch can hide a short gap.** Nothing says when the rate changed, so faster samples that are missing within one period of a slower sample aren't listed or asked for.
- **All the gaps go in one request.** An archive that limits a request's size can't fill a recording that has very many, and is a trouble each time.

**Archives**
- **A lower archive stands in for `undescribed` samples, with no trouble.** If the best archive's station service answers 204, or gives no scale or a wrong rate, you can get a mirror's samples with exit code 0. Only `refused` says so, and a resume skips that recording. Records whose empty location is padded with zero bytes are ignored, and not even listed.
- **A stale scale within 5% can pass.** Against an archive that supplied none of a channel's samples, only the scale is checked, and only that closely.
- **A reply with no length can be cut off unnoticed.** If that happens between two records, the reply looks whole, and a lower archive stands in with no trouble listed. A description with no length and no final newline is a trouble, though it may be whole.
- **Damage to uncompressed samples isn't noticed,** since they have no checksum. Nor is any other damage that leaves a record looking sound.
- **A failed TLS handshake also prints lines on standard error,** besides being listed as a trouble.
- **Each span is held in memory,** where a day of three channels at 100 Hz takes about 350 MB. An archive that sends a record again for each gap adds the size of those copies.

**Resuming**
- **A resume goes by what it asks for now.** With `--without`, or for part of a span that was fetched together, it can accept samples that the first run refused. They may replace a lower archive's good ones, and nothing records that.
- **Nothing records that an archive was left out.** So a later resume won't go back to it for a recording that has no hole or trouble.
- **Safe samples can still be lost,** as when a better archive's clock differs a little and it lacks one, or its description has them all refused. At a rate such as 30 Hz, rounding at a window's edge can instead keep an old recording that could have been replaced.
- **A set's file only has to be there,** so one that was cut short isn't noticed. An earthquake's folder can't be a link to somewhere outside `--out`, and the message then wrongly blames its JSON.

## What's proved

A proved rule holds for every input. The proofs start once the archives' replies have been read, and end when the rows and the JSON are handed over to be saved. They don't rule out a crash, or an archive that's wrong about its own instrument.

A piece *covers* the time that its samples stand for as they were sent, which is half a period on each side, unless another piece or an epoch's edge cuts that short. Working out that half period is only tested. Unless a rule says otherwise, a sample's time is its written one.

**The plan**
- Each earthquake has its window in exactly one of a station's jobs. A job's span is all of its windows' time and no more, and no time is in two of a station's jobs.
- Unless writing fails, a job saves one recording for each of its windows, under that window's earthquake, or else keeps the one that was found there.

**Requests and holes**
- A channel's gaps are exactly the time that no accepted piece covers.
- Every gap is a hole, unless it's only the time between two samples, by the rule under "Holes and requests" in NOTES.md. It isn't proved that a sample is really missing in every hole.
- A gap with no samples beside it is always a hole. So is one that skips a position of the samples beside it, unless one of those stands for that time, or both the clock and the rate or instrument change across it.
- An archive that's named by `--without` is never asked, for samples or for instruments. No other is left out, and each keeps its rank in the whole list.
- The archives that aren't left out are taken in order of rank, and each gets the holes that remain, and nothing else, as its requests. No hole is given up on until each of them has had its turn.
- The JSON lists each hole in its window, and no other. Moving its edges to the written times is only tested.

**Accepted samples**
- A record is recognized as lining up with other samples exactly when it has their rate, and starts within a quarter of a period of one of their positions.
- Every accepted piece is part of a record that its archive sent for that channel, with the same rate and the same values in the same order. The record's start has moved by at most a quarter of a period.
- Every sample has the instrument that its own archive gives for the time that it was sent for, and for its written time too.
- A piece is never accepted if its scale is more than 5% from the first one that was noted for that time. Scales are noted from better archives that supplied none of the channel's samples. Noting and remembering them, and the arithmetic of 5%, are only tested.
- Cutting a record down to a piece keeps every sample in the time that it's cut to.
- Among a channel's accepted pieces, each time belongs to one piece, from the best archive that has it, and no later piece takes it away. That pieces arrive in order of rank is checked on every call.

**Sets and files**
- A window's sets have every accepted sample whose time is in the window, under its own direction, and no other.
- No direction has two values for exactly the same time, even in different sets. That they were sent half a period apart is only tested.
- All the samples in a column have the same rate, instrument and clock, and the columns of a set share their times.
- A set gets one row for each position from its first sample to its last, in order. A row has its time and a cell for each direction, which has that sample's value, or is empty if there's none.
- The JSON gives each set's rate and number of rows, and each column's instrument. It credits each value's row to the archive that the value came from, and an empty cell to none.
- The JSON is saved only after each of its sets has been saved.

**Resuming**
- When a job is cut down to the recordings that were chosen, it keeps just their windows. The new jobs' spans are those windows' time and no more, and don't overlap. Choosing the recordings is only tested.
- A recording that was found in the folder is replaced only if each of its samples is safe, by the rule above. Safe doesn't mean kept: the new recording may have just a nearby sample, or a refusal. Finding the old one, and reading its samples' times and archives from its JSON, are only tested, as is the allowance for rounded times under "Resuming" in NOTES.md.
- The check of the folder only reads it. Until that has passed, nothing is fetched, and no stopped run's files are moved or removed.
- A replacement moves no file until the new recording has been saved. Where that's saved, which files are moved, and recovering from a stop, are only tested.

## What's only tested

These promises rest on tests, which try examples and generated inputs, but not every input.

- **The inputs and replies are read correctly.** That covers your lists and options, each window's times, the wording of the requests, miniSEED records and descriptions of instruments.
- **Every sample that belongs is accepted, and each refusal has the right reason.** A program that refused every piece would pass the proofs. So the choice of each record's times, and what's kept and refused, are compared with a separate model on generated replies.
- **No sample's scale is more than 5% from that of the best archive to describe its time.** Nor does a sample have an instrument that's denied by a better archive with samples of that channel, unless that archive's own scale is disputed.
- **A change of clock, rate, instrument or epoch costs no sample,** apart from the refusals and limits above. Lining a record up never hides a gap, opens a hole, or drops or repeats a sample, and samples on one steady clock share a set.
- **If an archive sent two different values for a sample, the JSON says so.** A mere copy isn't listed.
- **The output is as this page describes it.** That covers the files' names, the sets' order, how numbers and times are spelled, the lists of refusals and troubles, and the exit code. An empty cell between two values is in a listed hole.
- **Every job is run, and slow or failing archives never put a value in the wrong place.** Of two runs that start on one folder together, only one writes.
- **A fresh run with `--without` does just what one with a shorter list would.**
- **A resume fetches the right recordings, and replaces one whenever every sample is safe.** A program that kept them all would pass the proofs. It also refuses a folder that doesn't fit, and leaves your other files alone.
- **No recording is lost or mixed by a kill, a power cut or a failing disk.** Those are simulated, during a first run, a replacement and its recovery.
- **Long recordings are fetched correctly.** The built program is tried over HTTP on two hours at 100 Hz, and on a day with 17,280 gaps in each direction.

## Working on it

`stet prove --thorough` proves the claims, and `stet test --thorough --scripts` runs the tests, including the scripts in test/. src/main.stet is the command, src/fetch.stet runs the jobs, and the top of src/patchwork.stet says where each step of patching is. src/sent_times.stet explains how the code keeps sent and written times apart.
