# Reviews

## 2027-01-09, at c292bbf

Three bugs were found. Each costs or spoils one sample for each direction, and gives exit code 0.

### What was tried
The built program was run against archives on a local socket.
- About 3,400 generated cases, each a fetch and then a resume, with every cell checked against what was sent. They had three archives, two overlapping windows, six rates, a boundary between epochs, steady, jittery and drifting clocks, repeated and trimmed records, and `--without`. The three bugs came from these.
- Odd values for `--without` and the other options, odd text in the catalog and in descriptions, silent and busy archives, two runs at once, links, a JSON cut short, and my own files beside a recording.
- 120 resumes killed at a random moment, 13 of them during a replacement. Each recording ended as the old one or the new, byte for byte.
- A day at 100 Hz, 8 hours with 13,000 gaps for each direction, 4,319 sets, 2,000 earthquakes, and 2,000 stations. None took over 5 s.

### Bugs
Each is a fetch of q at XX.ONE..BH for 0 to 600 s after 2020-01-01T00:00:00Z, and holds for each direction. Samples are at 20 Hz. Unless it says otherwise, an archive describes one epoch, at 20 Hz with a scale of 1500.

**1. A new instrument's first sample is spliced into the old instrument's set.**
- *Input:* The only archive has a scale of 1500 until 300 s, and 3000 from then on. It sends a record that starts at 0.04 s, with the 5,999 values from 0 up, and one that starts at exactly 300 s, with the 6,001 values from 900000 up.
- *Right answer:* 900000 is in the set whose scale is 3000, since its archive says that the new instrument took it. Rule 3 says that different instruments are never spliced. It does go there if the first record starts at 0.035 s.
- *What it did:* It printed `2 sets, 0 holes`, with exit code 0. The set whose scale is 1500 ends with the rows `00:04:59.940000Z,5998` and `00:04:59.990000Z,900000`. So that sample reads as twice the true motion.
- *The same fault loses a sample.* End the first epoch at 100 s, and give its record 2,000 values. Then 900000 is in no set and is refused as `undescribed`, though it was sent for 300 s and the second epoch describes it. That's against rule 7.

**2. With a drifting clock, a missing sample is neither asked for nor listed.**
- *Input:* The list is a, b. Both have seven records, where record k, from 0, starts at 99.99 × k s and has the 2,000 values from 2000 × k up. So the clock slips by a fifth of a period for each record. Archive a lacks just the value 7999, which is the last of record 3.
- *Right answer:* 7999 comes from b, or is a hole if a is the only archive (rules 2 and 7). It does come from b if the missing value is 3999. NOTES.md excuses a lone sample between ones that are under 1.5 periods apart, but a sent these two 1.8 periods apart, at 399.87 and 399.96 s.
- *What it did:* It printed `3 sets, 0 holes`, with exit code 0, and never called b. Set 2 ends with 7998 at 399.88 s, and set 3 starts with 8000 at 399.95 s. It prints the same with a alone.

**3. A sample gets two values where one epoch ends and the next starts.**
- *Input:* The list is a, b. Both describe two epochs that meet at 300 s and have the same instrument. Archive a sends 6,000 samples from 0.04 s, so its last is at 299.99 s. Archive b sends 12,000 from 0.005 s, with other values.
- *Right answer:* b's samples are kept from 300.055 s, as they are if there's one epoch. Its sample at 300.005 s is 0.3 of a period from a's last. NOTES.md says that one within half a period is a second value, and is left out (rules 1 and 4).
- *What it did:* It printed `2 sets, 0 holes`, with exit code 0. Set 1 ends with a's sample at 299.99 s, and set 2 starts with b's at 300.005 s. In generated cases, archives that shared one drifting clock gave the very same sample twice in this way.
- *A false hole comes in the same place.* One archive has two epochs with the same instrument, which meet at 200 s. It sends six records of 2,000 samples, where record k starts at 0.04 + 100.01 × k s. Nothing is missing, and with one epoch it prints `0 holes`. With two it lists a hole from 200 to 200.035 s, with exit code 1.

### For the owner to decide
These follow README.md or NOTES.md, but could hurt a user. Each was seen.

1. **A resume with `--without` can swap good samples for a stale mirror's, and leave no trace.** Archive a describes a scale of 1500 and has no samples, b has everything at 3000, and c has 0 to 500 s at 1500. A first run refuses b and keeps c's. `--resume --holes --without a` replaces those with b's, with exit code 0, and later resumes skip the recording. Should a recording say who was left out?
2. **A resume can lose samples that count as safe.** The old recording has all 12,000 of b's, from when a was down. If a then has the window at 1 Hz, its 600 rows replace them, with exit code 0. If b now has nothing, and a has all but one sample on a clock that's 1 ms later, that one becomes a hole.
3. **A set file that's cut short isn't noticed.** After I emptied one, `--resume --holes` skipped its recording, with exit code 0.
4. **Epochs that don't quite meet give a hole, though nothing is missing.** One ends at 00:04:59.9999, and the next starts at 00:05:00 with the same instrument. All 12,000 rows are there, but each direction lists a hole of 0.1 ms, with exit code 1, and `--holes` fetches it again every time. If the first ends at 00:04:59, that second's 20 samples are refused as `undescribed`.
5. **An earthquake's folder can't be a link to somewhere outside `--out`, and the advice is wrong.** A resume exits with code 2, says that the JSON can't be read, and says to delete it. The JSON is sound, and the refusal is the same when there's no JSON. `--out` itself can be a link.
6. **The open question in NOTES.md.** The old recording has a's first 100 s, and b now has everything. `--resume --holes --without a` keeps the old one, with its 500 s hole.
7. **The limits that README.md and NOTES.md give are real.**
   - With exit code 0: a reply with no length that was cut off let b stand in for half the window, a scale that was 4.7% off passed, a change from 0.1 Hz to 20 Hz left 5 s neither covered nor listed, and a damaged byte in an uncompressed record was written as 2130706441.
   - With exit code 1: an archive that trims its replies left a false hole at the window's end, and `off_grid` refused 100 s that were 20 ms late.

## 2027-01-09, a second review, at c836694

Three more bugs were found. One takes minutes and gigabytes for a small recording, and two cost or misreport one sample for each direction. The code hasn't changed since the review above, so its bugs stand too.

### What was tried
The built program was run against archives on a local socket, mostly where the review above didn't go.
- About 4,700 generated cases, each a fetch and then a resume, with the cells checked against what was sent. Each direction had its own gaps and records. They had measured rates, clocks that step more than once, changes of rate and instrument in just one direction, and rates from one a day to 100 kHz. None panicked.
- All six encodings in both byte orders, with clock corrections and shuffled records, and dates from 1964 and at a year's end. Every value was right. So were 1,220 windows, against a separate calculation.
- Replies that were chunked, compressed, cut off, reset, stalled or slow, Retry-After, odd URLs and descriptions, signals, a full standard output, too few file descriptors, and odd files and links in `--out`.
- For speed: many gaps inside one of a lower archive's records, 2,000 aftershocks with a stale mirror, a new rate in each record, and a span of three days. Only the first was slow.

### Bugs
Unless it says otherwise, these have the same setting as the bugs above.

**1. Many short gaps inside a lower archive's records take minutes and gigabytes.**
- *Input:* The window is a day, from `--before 0s --after 86399s`, and the rate is 1 Hz. The list is a, b. Archive a lacks every fifth sample, as after a lossy link. Archive b has everything, in 4,096-byte Steim-2 records of 6,000 samples, where sample k is k mod 7. It answers each line of a request with the whole records that the line touches, as test/fdsn_server.py does. That comes to 209 MB.
- *Right answer:* The same files, in seconds. There are only 86,400 rows, and NOTES.md allows for records that are sent twice. If b sends each record once, it takes 0.7 s and 82 MB.
- *What it did:* It took 240 s and 4.5 GB, and printed `1 set, 0 holes`. With every tenth sample missing it took 61 s and 1.8 GB, and with every twentieth 11 s. With every fifth missing and 700 samples in each of b's records, it took 5 s.
- *Other jobs wait for it.* Beside such a station, two others whose replies came after 5 s didn't ask for their instruments until 99 s.
- *The memory also grows at 100 Hz.* A day in which a lacks one second in every 20 took 891 MB, or 453 MB if b sent each record once. README.md says about 350 MB.

**2. After one small step of the clock, a second opens a false hole or drops a sample.**
- *Input:* The list is a, b, and both have the same three records. They start at 0, 200.01 and 400.03 s, and have the values from 0, 4000 and 8000 up. The first two have 4,000 each, and the third has 4,100. So the clock steps forward by 0.2 of a period, and then by 0.4.
- *Right answer:* No hole, since nothing is missing. NOTES.md says that a record isn't moved to a set's times if that would drop a sample or open a hole where it meets another set. It does print `0 holes` for the second step alone (0, 200 and 400.02 s), and if both steps are 0.4 (0, 200.02 and 400.04 s).
- *What it did:* It wrote the second record from 200 s, and printed `2 sets, 3 holes`, with exit code 1. The hole is from 399.975 to 400.005 s. `--resume --holes` fetches it again and lists the same.
- *Steps back drop a sample.* Start the records at 0, 199.99 and 399.972 s. Then 8000 is in no set and is refused as `overlap`, with exit code 0, though it was sent 0.64 of a period after 7999. It's kept with the second step alone (0, 200 and 399.982 s). The NOTES.md line on half a period from a written time permits this loss, but the line on moving a record forbids it.

**3. A window ends in a false hole, though the sample for it was sent.**
- *Input:* The only archive sends a record that starts at 0.04 s, with the 11,999 values from 0 up, and one that starts at exactly 600 s, with the 400 values from 11999 up. Both are whole, and both are in its reply.
- *Right answer:* No hole. The second record lines up, so 11999 is written at 599.99 s. That's what happens if it starts at 599.999 s, or if another earthquake's window starts at 600 s. README.md allows a false hole here only if the archive trims its reply, or after a change of instrument or rate.
- *What it did:* It printed `1 set, 3 holes`, with exit code 1. The set ends with 11998, and the hole is from 599.965 to 600 s. A lower archive with the same records doesn't fill it, and neither does `--resume --holes`.
- If the second record starts at 600.001 s, it isn't sent, and there's the same hole. So an archive needn't trim to cause one.

**The first review's bug 1 also comes with a steady clock.** At 30 Hz, with that bug's epochs, send the 8,999 values from 1 up at 0.033333 s, and those from 900000 up at 300 s. The set whose scale is 1500 ends with 900000, at 299.999999 s.

### For the owner to decide
These follow README.md or NOTES.md, or neither says, but they could hurt a user. Each was seen.

1. **A scale of 0 counts as a real one, and can make a resume delete a whole recording.** The old recording has all 12,000 of b's samples, from when a was down. Archive a comes back with no samples, and a scale of 0. `--resume` refuses b as `different_instrument`, deletes the set, and prints `0 sets, 3 holes` and `saved 1`. Two archives that both give 0 are spliced, too. Should 0 mean that there's no scale? Should a resume ever trade samples for nothing?
2. **A lower archive can stand in for the best one, with exit code 0 and no trouble.** Archive a sends everything, but its station service answers 204, or gives a rate of 0. Its samples are refused as `undescribed`, b's differing ones are written, and the line says `1 set, 0 holes`. After the 204, `--resume --holes` skips the recording, even once a is mended. If a's records pad their empty location with zero bytes, they're ignored, and even the JSON says nothing. Should these be troubles?
3. **`--resume --holes` can accept what the first run refused, though no archive has changed.** The windows are q, from 0 to 600 s, and r, from 600 to 1200 s. Archive a has only q's samples, and gives a dip of -90. Archive b has everything, and gives +90. The first run refuses b for r. The resume asks for r alone, so only the scale is compared, and it saves b's samples with exit code 0. Units aren't compared in that case either, so M/S**2 passes against M/S.
4. **`off_grid` refuses good samples from a clock that just drifts steadily.** Both archives have the same samples, where sample k was taken at 0.050005 × k s. Archive a has records of 400, and lacks the one from 3200. Archive b has records of 4,000. Its 20 s are refused and left as a hole, but they're accepted if b's long records start from sample 400. README.md warns only of a clock that stepped and came back.
5. **An archive that limits a request's size never fills a recording with many gaps.** Two hours with 720 gaps for each direction go in one request of 2,160 lines. An archive that answers 413 above 1,000 lines supplies nothing, with exit code 3, and a resume does the same.
6. **At 30 Hz, a resume can keep an old recording though every archive has recovered.** Two archives' records can put the sample at a window's edge a microsecond apart, one inside and one outside. The old one then isn't safe, by NOTES.md's allowance for rounding, so the recording keeps its trouble and the lower archive's samples.
7. **A description with no length and no final newline is a trouble,** though NOTES.md says that a reply with no length isn't. All that archive's samples are refused, with exit code 3.
