# Reviews

## 2027-01-08, of c2463a1
**No bug found.**

### What was tried
All of it was on the built program.
- **Values and checksums.** 6,720 random conversions matched an independent model byte for byte, and zlib's CRC-32. They had up to 8 axes, values of 1 byte to 5 MiB, budgets from two values up, and up to four passes. About half were series, even or uneven, and most had a header or a trailer.
- **Limits.** 83,867 random plans of up to 64 PiB had no panic, and none took over 4 s. A million files with the largest `--first` and `--step`, values of 3 GiB, and 26 axes all converted correctly.
- **Speed.** 2,889 random conversions of about 256 MiB in a memory file system, many at the edge of the one-pass rule, took at most 3.5 s. None made more than about three times the preview's requests.
- **Names.** Links as inputs, outputs and folders, long and non-UTF-8 names, pipes, the input as the output, and the report appended to the input.
- **During a run.** An input that's rewritten, cut short, replaced, relinked, moved or removed. A second run, the output's name being taken, and its folder being moved or removed. Signals, ignored or not. Failed reads, writes, syncs and prints, and a file system that can't reserve space or lock.

### Known gaps, for the owner to decide
README.md or NOTES.md names each of these, so they aren't counted as bugs. The one that could hurt most is first.

1. **An input that's still being written through a memory map can give a mixed output, with no warning.** NOTES.md says that a change which keeps the size and the time of modification isn't noticed. That can happen by accident, since Linux doesn't update the time when a mapped page is written again. A process mapped one of four 4,096-byte snapshots and filled it with `a`, and then with `b` during the run. The run exited with 0 and printed a checksum, and the output had 512 old bytes of that snapshot and 3,584 new ones. A single input did the same, and so did a plain rewrite whose time was set back. The checksum can't show it, and the snapshots may then be deleted. Is a warning in README.md enough?
2. **A finished output can be left without its checksum.** With `--checksum`, if the disk that takes the report fills up after the preview, the run exits with 101 and the output stays. A second run is refused, since the name is taken. The user has to convert again, or use another tool on a file whose checksum was never recorded.
3. **A killed run leaves a hidden file the size of the array.** After SIGKILL, which a scheduler sends at a job's limit, `.out.….saving~` stayed until the next run for that same output. If there's none, it goes on using the user's quota, and nothing tells them.
4. **A real calendar makes a series' requests far smaller.** This was 1,980 monthly files, with `--shape time=60265,lat=96,lon=144 --value-size 4 --from lat,lon,time --to time=1,lat,lon --memory 32M`. With one round of twelve lengths it took about 8,000 reads and 4,000 writes. With every month from 1850 to 2014 listed, for the leap years, it took 1,560,000 reads and 121,000 writes, as its preview said. Both took about 5 s here, but a network file system would be likely to feel it.
5. **A rare cut is missing from the estimate.** With those layouts, `--memory 2M`, and three files of 20 steps among 1,201 of 30, the preview said 15,640 reads and the run made about 44,500. The byte counts don't depend on that estimate.

## 2027-01-08, of fa969e8
**One bug, of speed.** No run on this machine's own file systems gave a wrong value or checksum.

### Bug: an even series is read in tiny requests when its chunks don't divide its files
**Input.** Twenty yearly files of 757,915,200 bytes each, in weekly chunks, with any contents. `plan` shows it without the files.

    rechunk run 's#' out --shape time=7300,lat=721,lon=1440 --value-size 2 \
        --from lon,lat,time=7 --to time=1,lat,lon --split time=365 --memory 16M

**The right answer** is one pass of large requests, in about half a minute here. SPEC.md asks for large reads and writes, and the budget holds a whole old chunk (13.9 MiB) with the seven new ones that it makes. NOTES.md lets a chunk be read in parts, but nothing here calls for parts so small. README.md warns only of uneven files, and these are even.

**What it did.** It made 85 million reads of 177 bytes, as its preview said, and took over two minutes. A smaller budget was three times as quick, and files one day shorter were five times as quick. These are single runs with `--checksum`, on a local disk with a cold cache. The first three printed the same checksum.

| Files | Budget | Passes | Reads made | Time |
|-|-|-|-|-|
| 365 days | 16M | 1 | 85,479,000 | 127 s |
| 365 days | 64M | 1 | 21,370,000 | 91 s |
| 365 days | 12M | 2 | 177,000 | 39 s |
| 364 days (`time=7280`) | 16M | 1 | 33,000 | 26 s |

With 256M the preview still has 6 million reads. A second case, `--shape time=10000,lat=361,lon=720 --value-size 4 --split time=1000 --memory 8M` with the same layouts, took 95 s, against 13 s for the same array in one file. Previews show it for `--from lat,lon,time=7` and for tiled chunks too. In each case the split axis varies fastest.

### What was tried
All of it was on the built program, where the first review didn't look.
- **Plans.** About 210,000 plans of realistic grids, each compared with half the budget, and as a series with one file. That found the bug.
- **A real disk.** About 30 conversions of 2 to 15 GB, with a cold cache.
- **Memory.** In 372 random runs, of up to four passes and with huge pages allowed, the process peaked at most 8.7 MiB over its preview. NOTES.md allows about 10.
- **The temporary file.** `--temp` and the output's folder through links and `..`, on another file system, missing, or not a folder.
- **A job's surroundings.** Closed standard streams, limits on open files, file size and address space, being suspended and resumed, and a stop during a slow sync. A `chmod` or a hard link of the input during a run.
- **Older kernels and network file systems**, imitated by failing system calls with strace: no `openat2`, `statx`, `preadv2`, `renameat2` or hard links, a failed `close`, and missing locks.
- **Options.** Odd sizes and axis names, repeated options, plans of up to 56 axes, and headers and trailers of 4 GiB or more.

### Gaps, for the owner to decide
In each of these, NOTES.md promises more than the program does. They aren't counted as bugs, since the first needed a staged race, and an owner could fairly want the other two. The first review's five gaps are still open.

1. **Two runs for one output, where locks aren't shared, can name an unfinished file.** That's so of two nodes on a file system with local locks only. It was imitated by having strace grant every lock and hold the first run's rename for 1.5 s, while the second started. The first exited with 0 and printed `7a4b869b`, when `out` was the second's unfinished file, with a CRC-32 of `1279cb9e`. It became right when the second finished. Without that delay, the first run failed cleanly. Should rules 5 and 10 say that they need working locks?
2. **A request to stop can leave the hidden file.** With README.md's `plan` example at `time=2000` and `--temp /dev/shm`, Ctrl-C in the first second went unanswered for 3 to 4 s. A second Ctrl-C, 0.3 s after the first, ended the run with no message and left `.out.….saving~`, of 8.3 GB. A single SIGTERM left the file too, when strace stalled a read or a write for over 30 s. NOTES.md and README.md say that these signals leave no file.
3. **Without locks, a killed run blocks the next.** With locks refused by strace, the run after a SIGKILL didn't remove the hidden file, as NOTES.md says it will. It exited with 1 and "it's busy", and said to remove the file by hand. So a requeued job would fail until someone did.
