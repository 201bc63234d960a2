# Reviews

## 2027-01-09, at c292bbf

Three bugs were found. Each costs or spoils one sample for each direction, and gives exit code 0.

### What was tried
The built program was run against archives on a local socket.
- About 3,400 generated cases, each a fetch and then a resume, with every cell checked against what was sent. They had three archives, two overlapping windows, six rates, a boundary between epochs, steady, jittery and drifting clocks, repeated and trimmed records, and `--without`. The three bugs came from these.
- Odd values for `--without` and the other options, odd text in the catalog and in descriptions, silent and busy archives, two runs at once, links, a JSON cut short, and my own files beside a recording.
- 120 resumes killed at a random moment, 13 of them during a replacement. Each recording ended as the old one or the new, byte for byte.
- A day at 100 Hz, 8 hours with 13,000 gaps for each direction, 4,319 sets, 2,000 earthquakes, and 2,000 stations. None took over 5 s.

### Bugs
Each is a fetch of q at XX.ONE..BH for 0 to 600 s after 2020-01-01T00:00:00Z, and holds for each direction. Samples are at 20 Hz. Unless it says otherwise, an archive describes one epoch, at 20 Hz with a scale of 1500.

**1. A new instrument's first sample is spliced into the old instrument's set.**
- *Input:* The only archive has a scale of 1500 until 300 s, and 3000 from then on. It sends a record that starts at 0.04 s, with the 5,999 values from 0 up, and one that starts at exactly 300 s, with the 6,001 values from 900000 up.
- *Right answer:* 900000 is in the set whose scale is 3000, since its archive says that the new instrument took it. Rule 3 says that different instruments are never spliced. It does go there if the first record starts at 0.035 s.
- *What it did:* It printed `2 sets, 0 holes`, with exit code 0. The set whose scale is 1500 ends with the rows `00:04:59.940000Z,5998` and `00:04:59.990000Z,900000`. So that sample reads as twice the true motion.
- *The same fault loses a sample.* End the first epoch at 100 s, and give its record 2,000 values. Then 900000 is in no set and is refused as `undescribed`, though it was sent for 300 s and the second epoch describes it. That's against rule 7.

**2. With a drifting clock, a missing sample is neither asked for nor listed.**
- *Input:* The list is a, b. Both have seven records, where record k, from 0, starts at 99.99 × k s and has the 2,000 values from 2000 × k up. So the clock slips by a fifth of a period for each record. Archive a lacks just the value 7999, which is the last of record 3.
- *Right answer:* 7999 comes from b, or is a hole if a is the only archive (rules 2 and 7). It does come from b if the missing value is 3999. NOTES.md excuses a lone sample between ones that are under 1.5 periods apart, but a sent these two 1.8 periods apart, at 399.87 and 399.96 s.
- *What it did:* It printed `3 sets, 0 holes`, with exit code 0, and never called b. Set 2 ends with 7998 at 399.88 s, and set 3 starts with 8000 at 399.95 s. It prints the same with a alone.

**3. A sample gets two values where one epoch ends and the next starts.**
- *Input:* The list is a, b. Both describe two epochs that meet at 300 s and have the same instrument. Archive a sends 6,000 samples from 0.04 s, so its last is at 299.99 s. Archive b sends 12,000 from 0.005 s, with other values.
- *Right answer:* b's samples are kept from 300.055 s, as they are if there's one epoch. Its sample at 300.005 s is 0.3 of a period from a's last. NOTES.md says that one within half a period is a second value, and is left out (rules 1 and 4).
- *What it did:* It printed `2 sets, 0 holes`, with exit code 0. Set 1 ends with a's sample at 299.99 s, and set 2 starts with b's at 300.005 s. In generated cases, archives that shared one drifting clock gave the very same sample twice in this way.
- *A false hole comes in the same place.* One archive has two epochs with the same instrument, which meet at 200 s. It sends six records of 2,000 samples, where record k starts at 0.04 + 100.01 × k s. Nothing is missing, and with one epoch it prints `0 holes`. With two it lists a hole from 200 to 200.035 s, with exit code 1.

### For the owner to decide
These follow README.md or NOTES.md, but could hurt a user. Each was seen.

1. **A resume with `--without` can swap good samples for a stale mirror's, and leave no trace.** Archive a describes a scale of 1500 and has no samples, b has everything at 3000, and c has 0 to 500 s at 1500. A first run refuses b and keeps c's. `--resume --holes --without a` replaces those with b's, with exit code 0, and later resumes skip the recording. Should a recording say who was left out?
2. **A resume can lose samples that count as safe.** The old recording has all 12,000 of b's, from when a was down. If a then has the window at 1 Hz, its 600 rows replace them, with exit code 0. If b now has nothing, and a has all but one sample on a clock that's 1 ms later, that one becomes a hole.
3. **A set file that's cut short isn't noticed.** After I emptied one, `--resume --holes` skipped its recording, with exit code 0.
4. **Epochs that don't quite meet give a hole, though nothing is missing.** One ends at 00:04:59.9999, and the next starts at 00:05:00 with the same instrument. All 12,000 rows are there, but each direction lists a hole of 0.1 ms, with exit code 1, and `--holes` fetches it again every time. If the first ends at 00:04:59, that second's 20 samples are refused as `undescribed`.
5. **An earthquake's folder can't be a link to somewhere outside `--out`, and the advice is wrong.** A resume exits with code 2, says that the JSON can't be read, and says to delete it. The JSON is sound, and the refusal is the same when there's no JSON. `--out` itself can be a link.
6. **The open question in NOTES.md.** The old recording has a's first 100 s, and b now has everything. `--resume --holes --without a` keeps the old one, with its 500 s hole.
7. **The limits that README.md and NOTES.md give are real.**
   - With exit code 0: a reply with no length that was cut off let b stand in for half the window, a scale that was 4.7% off passed, a change from 0.1 Hz to 20 Hz left 5 s neither covered nor listed, and a damaged byte in an uncompressed record was written as 2130706441.
   - With exit code 1: an archive that trims its replies left a false hole at the window's end, and `off_grid` refused 100 s that were 20 ms late.
