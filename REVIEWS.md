# Reviews

## 2027-01-08, of c2463a1
**No bug found.**

### What was tried
All of it was on the built program.
- **Values and checksums.** 6,720 random conversions matched an independent model byte for byte, and zlib's CRC-32. They had up to 8 axes, values of 1 byte to 5 MiB, budgets from two values up, and up to four passes. About half were series, even or uneven, and most had a header or a trailer.
- **Limits.** 83,867 random plans of up to 64 PiB had no panic, and none took over 4 s. A million files with the largest `--first` and `--step`, values of 3 GiB, and 26 axes all converted correctly.
- **Speed.** 2,889 random conversions of about 256 MiB in a memory file system, many at the edge of the one-pass rule, took at most 3.5 s. None made more than about three times the preview's requests.
- **Names.** Links as inputs, outputs and folders, long and non-UTF-8 names, pipes, the input as the output, and the report appended to the input.
- **During a run.** An input that's rewritten, cut short, replaced, relinked, moved or removed. A second run, the output's name being taken, and its folder being moved or removed. Signals, ignored or not. Failed reads, writes, syncs and prints, and a file system that can't reserve space or lock.

### Known gaps, for the owner to decide
README.md or NOTES.md names each of these, so they aren't counted as bugs. The one that could hurt most is first.

1. **An input that's still being written through a memory map can give a mixed output, with no warning.** NOTES.md says that a change which keeps the size and the time of modification isn't noticed. That can happen by accident, since Linux doesn't update the time when a mapped page is written again. A process mapped one of four 4,096-byte snapshots and filled it with `a`, and then with `b` during the run. The run exited with 0 and printed a checksum, and the output had 512 old bytes of that snapshot and 3,584 new ones. A single input did the same, and so did a plain rewrite whose time was set back. The checksum can't show it, and the snapshots may then be deleted. Is a warning in README.md enough?
2. **A finished output can be left without its checksum.** With `--checksum`, if the disk that takes the report fills up after the preview, the run exits with 101 and the output stays. A second run is refused, since the name is taken. The user has to convert again, or use another tool on a file whose checksum was never recorded.
3. **A killed run leaves a hidden file the size of the array.** After SIGKILL, which a scheduler sends at a job's limit, `.out.….saving~` stayed until the next run for that same output. If there's none, it goes on using the user's quota, and nothing tells them.
4. **A real calendar makes a series' requests far smaller.** This was 1,980 monthly files, with `--shape time=60265,lat=96,lon=144 --value-size 4 --from lat,lon,time --to time=1,lat,lon --memory 32M`. With one round of twelve lengths it took about 8,000 reads and 4,000 writes. With every month from 1850 to 2014 listed, for the leap years, it took 1,560,000 reads and 121,000 writes, as its preview said. Both took about 5 s here, but a network file system would be likely to feel it.
5. **A rare cut is missing from the estimate.** With those layouts, `--memory 2M`, and three files of 20 steps among 1,201 of 30, the preview said 15,640 reads and the run made about 44,500. The byte counts don't depend on that estimate.
