# Notes

## Rules that must always hold
1. Every value keeps its coordinates, including in partial chunks at the edges.
2. The bytes read and written are exactly those in the preview.
3. No intermediate file is used when a single pass reading each chunk once fits the budget, even to join a series.
4. My array's values never take more memory than my budget.
5. The new file appears whole or not at all, provided that overlapping runs for it share their locks. No file of mine is changed or replaced.
6. A run succeeds only if the file that got the output's name is the one that it wrote.
7. A preview touches no file.
8. A series gives exactly the output that the same array in one file would give, whatever the split, the layouts and the budget. No header or trailer byte is read, or reaches it.
9. A bad or changing file anywhere in a series leaves no output.
10. The checksum that's printed is the CRC-32 of the file that got the output's name, whatever the layouts, the split and the budget. Asking for it changes no byte of that file.

## Other rules

### The command line
- Every axis has at least one value, and the array has at most 64 PiB. A chunk that's longer than its axis is the whole axis.
- In a size, K, M, G, T and P are powers of 1,024, with or without a B. The budget has to hold at least two values.
- `--first` is from 0 to 1,000,000,000,000, `--step` is from 1 to the same, and both need `--split`.
- The exit code is 2 for a mistake in the command line, 1 for a problem with a file, 101 if the totals can't be printed, and 102 if the machine can't give the planned memory or a thread.

### The plan
- "A single pass reading each chunk once" means whole chunks both read and written. It fits when the budget holds a box that's as long on each axis as the longer of the old and new chunks, and one pass is then used even if more would make larger requests. In a series, the old chunk is the largest that's really in any file.
- A chunk may be read or written in parts, provided that no byte is read or written twice in a pass. So a chunk may be larger than the budget, and one pass is also used below the size above, if it's the cheapest plan.
- A request is at most 4 MiB, and at most an eighth of the budget, unless one value is larger. It ends at a file's end, and plans and their estimates allow for that.
- Blocks follow a series' files only if that's estimated to make the requests about a tenth cheaper, and to be worth any more memory. The number of passes is chosen before that, for even blocks.
- The budget covers the buffers that hold the array's values, and memory that wouldn't make the copy quicker is left unused. The program itself takes up to about 10 MiB more, where the allocator holds on to an earlier pass's freed slabs or rounds up to huge pages. The system's file cache isn't counted.
- A copy uses fewer than four cores if the budget or the array is small. The plan doesn't depend on how many the machine has.
- The temporary space is one file the size of the array, however many passes there are, since the unfinished output holds every other intermediate layout. The output's own space is on top of that. Both are reserved before the copy starts, where the file system can do so.

### The files
- Each input file has to be a regular file, or a link to one, of exactly the size of its header, its values and its trailer. `run` checks them all before it prints or creates anything, and names the first bad one in the series.
- An input file that's replaced, or whose size or time of modification changes, between that check and the end of the first pass, fails the run and is named, even after its own last read. So does a series' file that's removed by then, and a later change to a series doesn't matter. A single input is held open, so only moving or removing it is harmless, but its size and time are watched until the last pass ends. A replacement in a series goes unnoticed if it has the old size, time and inode, on a file system that records no time of creation.
- The output has no header or trailer. It gets a new file's usual permissions, from the umask, even if the input is private.
- The output is synced as it's written, unless its requests average under 16 KiB. It's always synced once more before it gets its name.

### How a run ends
- Until the output has its name, a failure or a request to stop (SIGINT, SIGTERM, SIGHUP, SIGQUIT or SIGXCPU) leaves no file behind. A stop is answered after each 32 MiB of space that's reserved, but a disk that reports too little free space is asked for it all at once, so a stop waits for its refusal. Any other fatal signal, a power loss, or running out of memory or threads partway can leave the hidden file, as a kill does. That includes SIGUSR1, SIGUSR2 and SIGALRM, unless the job was set to ignore them.
- Once a run has given its own file the output's name, that file is whole and it stays, even if the run then gets a signal, or fails to sync the folder or to print its totals. After syncing the folder, the run looks at the name once more. If that's another file, or has been moved or removed, the run exits with 1, names the output, and leaves whatever is there.
- A run that fails prints neither its totals nor a checksum, even if the output already has its name. A closed pipe that loses those lines gets the same message on standard error as a full log, but ends the run by SIGPIPE and not with 101.
