# Notes

## Open questions about the spec
- **Which file format?** The spec names none, so a file is raw values with no header, and the command line describes it. Chunks follow one another, and a chunk at an edge is stored at its real size, with no padding. Zarr, HDF5 and NetCDF containers aren't read.
- **When does "a single pass reading each chunk once" fit?** A pass that reads and writes whole chunks, in any order, has to hold a box that's as long on each axis as the longer of the old and new chunks. So one pass is used whenever that box fits the budget, even if more passes would make larger requests. That covers every way of scheduling such a pass. But the spec only speaks of reading. If that pass may write new chunks in parts, it fits as soon as one old chunk does, and the README's example of two passes would have to take one, with far smaller requests.
- **May a chunk be read or written in parts?** Taken as yes, provided that no byte is read or written twice in a pass. So a chunk may be larger than the budget, and one pass is also used below the size above, if it's the cheapest plan.
- **How large is a "large" read or write?** That depends on the disk, so it's set by `--request-cost`. The default, 32K, suits a solid-state disk, where one pass of smaller requests beats two passes of larger ones. On a hard disk, 256K or more is likely to be better.
- **What does the budget cover?** The buffers that hold the array's values. The program itself takes a few megabytes more, up to about 10 MiB where the allocator holds on to an earlier pass's freed slabs or rounds up to huge pages. That's more than a small budget, and a job's memory limit has to allow for it. The system's file cache isn't counted.
- **Who may read the output?** It gets a new file's usual permissions, from the umask, even if the input is private. It could take the input's, as `cp` does.
- **Should SIGUSR1, SIGUSR2 and SIGALRM remove the unfinished output?** Some batch schedulers send them as a warning, and they end a run as a kill does. The library can catch them, but then they would also stop a job that was set to ignore them.

## Rules that must always hold
1. Every value keeps its coordinates, including in partial chunks at the edges.
2. The bytes read and written are exactly those in the preview.
3. No intermediate file is used when a single pass reading each chunk once fits the budget.
4. My array's values never take more memory than my budget.
5. The new file appears whole or not at all, and no file of mine is changed or replaced.
6. A preview touches no file.

## Other rules
- The output has to be a new name. An existing file is refused, and never replaced.
- The input has to be a regular file of exactly the array's size. If its size or time of modification changes during the copy, the run fails. A change that keeps both isn't noticed.
- Every axis has at least one value, and the array has at most 64 PiB. A chunk that's longer than its axis is the whole axis.
- In a size, K, M, G, T and P are powers of 1,024, with or without a B. The budget has to hold at least two values.
- A request is at most 4 MiB, and at most an eighth of the budget, unless one value is larger. Memory that wouldn't make the copy quicker is left unused.
- A copy uses up to four cores, and fewer if the budget or the array is small. The plan doesn't depend on how many the machine has.
- The output is synced as it's written, unless its requests average under 16 KiB. It's always synced once more before it gets its name.
- The temporary space is one file the size of the array, however many passes there are, since the unfinished output holds every other intermediate layout. The output's own space is on top of that. Both are reserved before the copy starts, where the file system can do so.
- Until the output has its name, a failure or a request to stop (SIGINT, SIGTERM, SIGHUP, SIGQUIT or SIGXCPU) leaves no file behind.
- Once the output has its name, it's whole and it stays, even if the run then gets a signal, or fails to sync the folder or to print its totals.
- Any other fatal signal, a power loss, or running out of memory or threads partway can leave the unfinished output under a hidden name, which the next run for that output removes.
- `run` ends by printing the bytes that it read and wrote.
- The exit code is 2 for a mistake in the command line, 1 for a problem with a file, 101 if the totals can't be printed, and 102 if the machine can't give the planned memory or a thread.
