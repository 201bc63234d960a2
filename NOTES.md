# Notes

## Open questions
None.

## Rules that must always hold
1. A sample position never has two values.
2. Every number that I get was sent by an archive for that channel and that time. A gap stays empty, and is listed as a hole.
3. Pieces with different sampling rates or instrument settings are never spliced.
4. Where archives disagree, I get the higher-ranked one's accepted samples, however slowly it answered.
5. Every earthquake's window is asked for, unless a resume skips it, overlapping windows are asked for once, and a lower archive is asked only for what's still missing.
6. Every span that I get names the archive that it came from.
7. A station's clock stepping or drifting never costs me samples, except by the `off_grid` refusal that README.md gives. The other rules below have its limits, for a clock that steps back and at a window's edge.
8. Samples that don't line up are never in one set.
9. No sample that I get has a scale more than 5% from the one that the best archive to describe its time gave.
10. If the archive that gave me a sample also sent another value for it, the recording says so.
11. Resuming never costs me a sample, or swaps it for a lower archive's, unless a better archive's answer has it refused.
12. Wherever a run stops, a recording that has its JSON is whole and from one run, and one that I had isn't lost.
13. A resume asks for no samples outside the windows that it has to fetch, and for none twice from one archive, apart from retries.
14. My own files, and recordings outside the plan, are never touched. The other rules below say which files count as a recording's.
15. An archive that I leave out gets no request of any kind.
16. A placeholder scale never costs me another archive's samples.
17. Every sample has the instrument that its archive gave for the time that it was sent for.
18. Lining up a record never hides a gap, opens a hole, or drops or repeats a sample, except at a window's edge.

## Other rules
- Archives are asked through the FDSN web services: dataselect for samples, in miniSEED 2, and station for instruments, as text.
- If a better archive is still down after its retries, the next is asked in its place. The recording says so, and the exit code is 3.
- If the instrument really changes during a window, both parts are kept, as separate sets. But a lower archive's piece that contradicts a better archive's instrument is refused, even if that leaves a hole.
- The instrument settings that count are the sensor's name, its scale and that scale's frequency and units, and its azimuth, dip and depth. They have to match exactly, so archives that round a scale or spell a sensor differently aren't spliced. The full response (poles and zeros) isn't compared.
- The best archive that supplies samples from an instrument's epoch settles the rate and instrument for all of that epoch. It also settles the instrument for its other epochs of that channel, where the first archive to supply samples with that instrument settles the rate. Samples that are refused settle nothing.
- If an archive supplies none of a channel's samples in a combined span, only the scale in its description counts. Where it's the best to describe a time, a lower archive whose scale differs by more than 5% of the better one's is refused as `different_instrument`, whatever its rate, and the lower archive's description settles nothing for that time. Exactly 5% passes.
- An archive that sends no samples is still asked for its description, unless it's the last that isn't left out, or it failed to answer for samples. Failing to get a description is a trouble.
- The archive that settled an epoch's rate may change it. Its samples at another rate are kept in a new set, if its epoch describes them, by giving no rate or one within a thousandth of theirs. A lower archive's piece may have any rate that this archive supplied in that epoch, and is otherwise refused as `different_rate`.
- A change of rate within an epoch may have come at either end of a gap, so the gap is a hole only if both rates have a position in it. A clean change never gives a hole.
- An archive's epochs that meet or overlap count as one, if they give the same rate and instrument.
- An epoch's start or end that has a date but no time is midnight UTC. An earthquake needs its time.
- An epoch whose scale is empty or 0 describes nothing, and neither do two epochs of one archive where they overlap and disagree. A recording that was saved with a scale of 0 still resumes.
- A record within a quarter of a period of a set's times is given those times. Values are never resampled. If the clock steps or drifts further, within an archive or between two, a new set starts.
- Gaps and second values go by the times that were sent, within an archive as between two. Neighboring samples with one rate and instrument have a gap between them if they're over one and a half periods apart, and none if they're under that. Over half a period apart, neither is a second value. An edge where two epochs meet between them changes none of this.
- A record isn't moved to a set's times if its written times would then say otherwise, where it meets or overlaps another set or its archive's next record. It takes other times that it lines up with, or keeps its own. But a better archive's record isn't moved back for a lower one's, so where those meet, the written times can be up to a quarter of a period nearer or farther apart than was sent.
- A sample is described, kept or refused by the time that it was sent for. A record isn't moved to a set's times if one of its samples would have another instrument at its new time, or would be refused at just one of the two.
- A record that lines up with no kept samples takes the times of the record before it in the same gap, if it lines up with those, even if that record was refused.
- A window has the samples whose written times are in it, so one that was taken within a quarter of a period of its edge may fall on either side.
- Requests don't reach past a combined span's edges. So an archive that trims to the request doesn't send a sample that was taken just outside, even if its written time would be inside, and that time is a hole. So it is if a record starts at or just after the span's end, whatever the archive sends.
- Directions whose rates or clocks differ go in separate sets, which may overlap in time. When a clock drifts, each direction goes by its own records and prefers to continue its own set, so they needn't change sets together.
- Any of an archive's samples in a gap saves it from `off_grid`, if it has the sides' rate and lines up with them, even if that sample is itself refused for its instrument or loses to an overlapping record. A sample at another rate doesn't.
- Where one archive's records overlap, the one that starts first wins. If any of the samples that a record lost that way differs in value from the one that was kept for its time, all that it lost that way is listed as `overlap`. Samples that were merely sent twice, that lose to a better archive, or that are refused for another reason aren't listed as that. A second copy of a whole record counts as merely sent twice, whatever the first lost. An `overlap` is no hole, asks nothing of a lower archive, and doesn't change the exit code.
- A sample within half a period of the time that a kept one was sent for counts as a second value for that time, and is left out. So a clock that steps back by under half a period loses nothing, and a longer step loses the samples that overlap. After a step of whole periods the set just carries on.
- No archive is asked for a lone sample between kept ones that were sent under one and a half periods apart, since that looks like a step of the clock.
- A sample stands for half a period on each side of it, so holes and requests begin and end between samples. A request's edges go by the sent times, so that an archive which trims its reply leaves nothing out. A listed hole's or refusal's go by the written times.
- A gap that's only the time between two samples is neither asked for nor listed. It counts as that only if, all through it, a side has the settled rate and instrument, and no such side has a position there that's over half a period from both sides' samples. If the two sides don't share their positions, those are the positions of the sides' records as they were sent. If an epoch has several rates, it's enough that this holds for one of them. A window is judged by its own sides, so one that ends between a change of instrument and the next sample lists that time as a hole, though nothing is missing. So does one that just reaches into an epoch with no samples, unless that gives the same rate and instrument as the one beside it.
- A value of -0 is written as 0.
- A set runs from its first sample to its last. What's missing outside that is listed only as a hole.
- A record is skipped, and counts as trouble, if it's damaged, is marked as padded, has a leap second in it, or has a rate outside one sample a day to 100 kHz.
- If a record's measured rate strays by over a quarter of a period within it, it's treated as several shorter records from a drifting clock. But if that rate is also over a thousandth from the nominal one, the record is skipped.
- After damage, reading goes on from the next header, and the whole damaged stretch counts as one skipped record. miniSEED 2 has no checksum but Steim's last sample, so damage that leaves a record looking sound isn't noticed.
- Samples may be 16-bit or 32-bit integers, floats, Steim-1 or Steim-2. Older encodings and miniSEED 3 count as trouble.
- If no try at a reply arrives whole, the whole records of the longest are used.
- A reply that gives no length isn't trouble, though it looks whole if it's cut off between two records.
- Only 204 or an empty reply means that an archive has nothing. A 404 or a redirect is trouble.
- A trouble is listed in every recording that's cut from the same combined span.
- `fetch` prints a line for each recording as it's saved or kept, so their order varies.
- A resume fetches a planned recording that has no JSON or lists a trouble, and with `--holes` one that lists a hole. It replaces an old recording only if every old sample is safe, and otherwise keeps it byte for byte.
- An old sample is safe if, in its direction, the new recording has a sample from the same archive or a better one less than one new period away, or lists its archive as refused at that time for `different_rate`, `different_instrument` or `off_grid`. Ranks are those of the present list, where archives are known by their exact names, and one that isn't listed is below them all. One that's left out by `--without` keeps its rank.
- Old samples are known from the JSON alone, and a set's file only has to be there. If a period isn't a whole number of microseconds, as at 30 Hz, an old sample's time is known only to a microsecond. A distance within 2 microseconds of a period may then count as a whole one, so that rounding can't hide a lost sample, and a refusal is matched against the later time.
- A JSON is for other directions if it names a channel that the station doesn't have. The same directions in another order are the same, so after a change from ZNE to ENZ a resume goes ahead, and the recordings that it skips or keeps have the old order.
- A JSON can't be read if its sets have a time, a rate or rows that no run could have written.
- A recording's set files are those named like `XX.ONE..BH.2.csv`, with a number from 1 and no leading zero, whoever made them.
- A replacement that was stopped is finished or dropped by the next resume that has that recording in its plan, once nothing has been refused. The recording is then skipped or fetched like any other, and `plan --out` goes by what that resume would find.
- `plan --out` and a fetch can't share a folder either, though two plans can. `plan --holes` without `--out` is a wrong option, and so is an `--out` that `plan` can't read.
- `fetch --without NAME` leaves an archive out of one run. The others are asked and patched as if it weren't listed, so it neither supplies nor describes anything in that run, and rules 4 and 9 are about the others. It's no trouble, nothing is printed or written about it, and it doesn't change which recordings a resume fetches.
- Each `--without` has to be exactly a name in the list, and may be repeated. At least one archive has to be left, and the whole list has to be valid. Otherwise the exit code is 2, before `--out` is made or changed. A mistake in the list is reported first, and then the first name that isn't in it. `plan` doesn't take the option.
