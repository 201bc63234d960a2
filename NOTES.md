# Notes

## Open questions
- **Which archives?** SPEC.md names no protocol. The program speaks the FDSN web services that the public seismic archives share: dataselect for samples, in miniSEED 2, and station for instruments, as text.
- **What if a better archive is down?** After its retries, the next archive is asked in its place. The recording and the exit code both say so, since a later run might give other values.
- **What if the instrument really changes during a window?** Both parts are kept, as separate sets. But a lower archive's piece that contradicts a better archive's instrument is refused, even if that leaves a hole.

## Rules that must always hold
1. A sample position never has two values.
2. Every number that I get was sent by an archive for that channel and that time. A gap stays empty, and is listed as a hole.
3. Pieces with different sampling rates or instrument settings are never spliced.
4. Where archives disagree, I get the higher-ranked one's value, however slowly it answered.
5. Every earthquake's window is asked for, overlapping windows are asked for once, and a lower archive is asked only for what's still missing.
6. Every span that I get names the archive that it came from.
