# Notes

## Open questions about the spec
None.

## Rules that must always hold
1. Every value keeps its coordinates, including in partial chunks at the edges.
2. The bytes read and written are exactly those in the preview.
3. No intermediate file is used when a single pass reading each chunk once fits the budget.
4. My array's values never take more memory than my budget.
5. The new file appears whole or not at all, provided that overlapping runs for it share their locks. No file of mine is changed or replaced.
6. A preview touches no file.
7. A series gives exactly the output that the same array in one file would give, whatever the split, the layouts and the budget. No header or trailer byte is read, or reaches it.
8. A series is never joined on disk when one pass fits.
9. A bad or changing file anywhere in the series leaves no output.
10. The checksum that's printed is the CRC-32 of the file that got the output's name, whatever the layouts, the split and the budget.
11. The output is the same, byte for byte, with or without `--checksum`.
12. A run succeeds only if the file that got the name is the one that it wrote.

## Other rules
- A file is raw values, and the command line describes it. An input's header and trailer are skipped, and the output has neither. Zarr, HDF5 and NetCDF containers aren't read.
- "A single pass reading each chunk once" means whole chunks both read and written. It fits when the budget holds a box that's as long on each axis as the longer of the old and new chunks, and one pass is then used even if more would make larger requests. In a series, the old chunk is the largest that's really in any file.
- A chunk may be read or written in parts, provided that no byte is read or written twice in a pass. So a chunk may be larger than the budget, and one pass is also used below the size above, if it's the cheapest plan.
- `--request-cost` sets how large a "large" read or write is. The default, 32K, suits a solid-state disk. On a hard disk, 256K or more is likely to be better.
- The budget covers the buffers that hold the array's values. The program itself takes up to about 10 MiB more, where the allocator holds on to an earlier pass's freed slabs or rounds up to huge pages, and each file of a series takes what README.md says. The system's file cache isn't counted.
- The output gets a new file's usual permissions, from the umask, even if the input is private.
- SIGUSR1, SIGUSR2 and SIGALRM aren't caught, so they end a run as a kill does, unless the job was set to ignore them.
- The output has to be a new name. An existing file is refused, and never replaced.
- Each input file has to be a regular file, or a link to one, of exactly the size of its header, its values and its trailer. `run` checks them all before it prints or creates anything, and names the first bad one in the series.
- If an input file is replaced, or its size or time of modification changes, between that check and the end of the first pass, the run fails and names it. A change in place that keeps both isn't noticed. Nor is a replacement in a series that also gets the old inode, on a file system that records no time of creation.
- A series is last checked when the first pass ends. A change or a removal until then fails the run, even after that file's own last read, and a later one doesn't.
- Replacing a single input before the first pass ends fails the run. That file is held open, so only moving or removing it doesn't. Its size and time of modification are watched until the last pass ends.
- A series has at most 1,000,000 files. `--first` is from 0 to 1,000,000,000,000, `--step` is from 1 to the same, and both need `--split`.
- A request ends at a file's end, and plans and their estimates allow for that. The preview writes the number of files with commas, like its other counts.
- Blocks follow a series' files only if that's estimated to make the requests about a tenth cheaper, and to be worth any more memory. The number of passes is chosen before that, for even blocks.
- Every axis has at least one value, and the array has at most 64 PiB. A chunk that's longer than its axis is the whole axis.
- In a size, K, M, G, T and P are powers of 1,024, with or without a B. The budget has to hold at least two values.
- A request is at most 4 MiB, and at most an eighth of the budget, unless one value is larger. Memory that wouldn't make the copy quicker is left unused.
- A copy uses up to four cores, and fewer if the budget or the array is small. The plan doesn't depend on how many the machine has.
- The output is synced as it's written, unless its requests average under 16 KiB. It's always synced once more before it gets its name.
- The temporary space is one file the size of the array, however many passes there are, since the unfinished output holds every other intermediate layout. The output's own space is on top of that. Both are reserved before the copy starts, where the file system can do so.
- Until the output has its name, a failure or a request to stop (SIGINT, SIGTERM, SIGHUP, SIGQUIT or SIGXCPU) leaves no file behind. But if the disk is stalled, a second Ctrl-C, or 30 s of waiting, ends the run as a kill does.
- Space is reserved 32 MiB at a time, and a stop is answered between those steps. A disk that reports too little free space is asked for it all at once, so a stop waits for its refusal.
- A run looks at the output's name once more, after it has synced the folder. If that's another file, or has already been moved or removed, the run exits with 1, names the output, and leaves whatever is there.
- Once a run has given its own file the output's name, it's whole and it stays, even if the run then gets a signal, or fails to sync the folder or to print its totals.
- Any other fatal signal, a power loss, or running out of memory or threads partway can leave the unfinished output under a hidden name, which the next run for that output removes. On a file system without locks, that run is refused until the file is removed by hand.
- `run` ends by printing the bytes that it read and wrote, and then, with `--checksum`, the output's CRC-32. A run that fails prints neither, even if the output already has its name.
- If those lines can't all be printed, standard error says that the output is complete, and has any `CRC-32:` line. That goes for a closed pipe too, which ends the run by SIGPIPE and not with 101.
- The checksum is of the bytes as they were written. The output isn't read back, so by rule 2 the preview and the totals are the same with or without `--checksum`.
- The exit code is 2 for a mistake in the command line, 1 for a problem with a file, 101 if the totals can't be printed, and 102 if the machine can't give the planned memory or a thread.
