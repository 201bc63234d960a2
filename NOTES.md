# Notes

## Open questions
None.

## Rules that must always hold
An archive that I leave out of a run doesn't count in rules 4 and 7.

1. A sample position never has two values.
2. Every number that I get was sent by an archive for that channel and that time. It names that archive, and has the instrument that the archive gave for the time that it was sent for. A gap stays empty, and is listed as a hole.
3. Samples that differ in their rate or instrument settings, or that don't line up, are never spliced.
4. Where archives disagree, I get the higher-ranked one's accepted samples, however slowly it answered.
5. Every earthquake's window is asked for, unless a resume skips it, and no samples outside those windows are. No archive is asked for a time twice, apart from retries, and a lower one is asked only for what's still missing. One that I leave out gets no request of any kind.
6. A station's clock stepping or drifting never costs me samples, and lining up a record never hides a gap, opens a hole, or drops or repeats a sample. README.md gives the exceptions, which are `off_grid`, a clock that steps back and a window's edge.
7. No sample that I get has a scale more than 5% from the one that the best archive to describe its time gave. A placeholder isn't a scale, and never costs me another archive's samples.
8. If the archive that gave me a sample also sent another value for it, the recording says so.
9. Resuming never costs me a sample, or swaps it for a lower archive's, unless a better archive's answer has it refused.
10. Wherever a run stops, a recording that has its JSON is whole and from one run, and one that I had isn't lost.
11. My own files, and recordings outside the plan, are never touched. A recording's set files are those named like `XX.ONE..BH.2.csv`, with a number from 1 and no leading zero, whoever made them.

## Other rules
These add to SPEC.md and README.md, and use README.md's words.

### Replies
- Only 204 or an empty reply means that an archive has nothing. A 404 or a redirect is a trouble. A trouble is listed in every recording that's cut from the same span.
- If no try at a reply arrives whole, the whole records of the longest are used.
- An archive that sends no samples is still asked for its description, unless it's the last that isn't left out, or it failed to answer for samples. Failing to get a description is a trouble.
- Samples may be 16-bit or 32-bit integers, floats, Steim-1 or Steim-2. Older encodings and miniSEED 3 are a trouble. A value of -0 is written as 0.
- A record is skipped, as a trouble, if it's damaged, is marked as padded, has a leap second in it, or has a rate outside one sample a day to 100 kHz. Reading goes on from the next header, and a whole damaged stretch counts as one skipped record.
- If a record's measured rate strays by over a quarter of a period within it, it's treated as several shorter records from a drifting clock. But if that rate is also over a thousandth from the nominal one, the record is skipped.

### Instruments and rates
- The settings that count are the sensor's name, its scale and that scale's frequency and units, and its azimuth, dip and depth. They have to match exactly, so archives that round a scale or spell a sensor differently aren't spliced. The full response (poles and zeros) isn't compared.
- An epoch's start or end that has a date but no time is midnight UTC. An earthquake needs its time.
- An archive's epochs that meet or overlap count as one if they give the same rate and instrument. Where they overlap and disagree, neither describes anything.
- An epoch describes samples at any rate if it gives none, and otherwise those within a thousandth of its own.
- The best archive that supplies samples from an epoch settles the rates and the instrument for all of that epoch. It also settles the instrument for its other epochs of that channel, where the first archive to supply samples with that instrument settles the rates. Samples that are refused settle nothing.
- The 5% is of the better archive's scale, and applies if that archive supplied none of the channel's samples in the span. Where a lower archive's scale is further off, its samples are `different_instrument` whatever their rate, and its description settles nothing.

### A record's times
- A record prefers the times of the samples beside its hole, then those of the record before it in that hole, even if that one was refused, and then any other set's.
- A sample is described, kept or refused by its sent time. So a record isn't moved to a set's times if one of its samples would have another instrument there, or would be refused at just one of the two times.
- Nor is it moved if its written times would misstate a gap or a second value, where it meets or overlaps another set or its archive's next record. It takes other times that it lines up with, or keeps its own. But a better archive's record isn't moved back for a lower one's, so where those meet, the written times can be up to a quarter of a period nearer or farther apart than was sent.
- Any of an archive's samples in a gap saves it from `off_grid`, if it has the sides' rate and lines up with them, even if that sample is itself refused for its instrument or loses to an overlapping record.

### Second values
- A second value is left out, within an archive as between two. An edge where two epochs meet makes no difference to gaps or second values, between samples with one rate and instrument. After a clock steps back by whole periods, the set just carries on.
- Where one archive's records overlap, the one that starts first wins. If any sample that a record lost that way differs from the one that was kept, all that it lost that way is listed as `overlap`, which asks nothing of a lower archive. Samples that lose to a better archive, or are refused for another reason, aren't listed as that. Nor is a second copy of a whole record, whatever the first lost.

### Holes and requests
- A sample stands for half a period on each side of it, so holes and requests begin and end between samples. A request's edges go by the sent times, so that an archive which trims its reply leaves nothing out, but never reach past the span's. A listed hole's or refusal's edges go by the written times, and so does which window a sample is in.
- A gap that's only the time between two samples is neither asked for nor listed. It counts as that only if, all through it, a side has the settled rate and instrument, and no such side has a position there that's over half a period from both sides' samples. If the two sides don't share their positions, those are the positions of the sides' records as they were sent. If an epoch has several rates, it's enough that this holds for one of them, so a clean change of rate never gives a hole. Each window is judged by its own sides.
- No archive is asked for a lone sample between kept ones that were sent under one and a half periods apart, since that looks like a step of the clock.

### Resuming
- Old samples are known from the JSON alone. If a period isn't a whole number of microseconds, as at 30 Hz, an old sample's time is known only to a microsecond. A distance within 2 microseconds of a period may then count as a whole one, so that rounding can't hide a lost sample, and a refusal is matched against the later time.
- A JSON can't be read if its sets have a time, a rate or rows that no run could have written. A scale of 0 is readable, since earlier versions wrote it.
- A JSON is for other directions if it names a channel that the station doesn't have. The same directions in another order are the same, and the recordings that a resume skips or keeps have the old order.
- A stopped replacement is finished or dropped only once the whole folder has passed its checks. That recording is then skipped or fetched like any other, and `plan --out` goes by what such a resume would find.

### Options
- A fetch can't share its folder with another fetch or a `plan --out`, though two plans can share one. `plan --holes` without `--out` is a wrong option, and so are an `--out` that `plan` can't read and `plan --without`.
- `--without` doesn't change which recordings a resume fetches, and the whole list of archives still has to be valid. A mistake in the list is reported first, and then the first name that isn't in it, before `--out` is made or changed.
