// These tests run the real main on a simulated machine.
import sim
import server/scenarios {
  CommandResult, check_all_or_nothing, check_concurrent, main_host, read_file, read_file_bytes,
  run_command, write_file,
}
import ./layouts { Layout }
import ./model

fn with_tool(scene: fn()) { scenarios.run(main, autostart: false, scene) }

// Previews, and mistakes in the options.

const climate = "--shape time=1000,lat=720,lon=1440 --value-size 4 --from time=1,lat,lon"

test "the preview of one pass" with scenarios {
  with_tool(() => {
    stdout = """
      Array: time=1000,lat=720,lon=1440, 4,147,200,000 bytes (3.9 GiB)
      Pass 1 of 1, in blocks of time=1000,lat=40,lon=1440
        reads the input as time=1,lat,lon, in about 18,000 requests of 225.0 KiB
        writes the output as lat=10,lon=10,time, in about 1,080 requests of 3.7 MiB
      Memory: 247,177,216 bytes (235.7 MiB)
      Temporary space: 0 bytes
      To read: 4,147,200,000 bytes (3.9 GiB)
      To write: 4,147,200,000 bytes (3.9 GiB)

      """
    expect run_command("plan {climate} --to lat=10,lon=10,time --memory 256M --request-cost 256K")
      == CommandResult { stdout }
  })
}

test "the preview of three passes" with scenarios {
  with_tool(() => {
    stdout = """
      Array: time=1000,lat=720,lon=1440, 4,147,200,000 bytes (3.9 GiB)
      Pass 1 of 3, in blocks of time=14,lat=45,lon=1440
        reads the input as time=1,lat,lon, in about 16,000 requests of 253.1 KiB
        writes the unfinished output as time=14,lon,lat=5, in about 10,368 requests of 390.6 KiB
      Pass 2 of 3, in blocks of time=112,lat=5,lon=1440
        reads the unfinished output as time=14,lon,lat=5, in about 10,368 requests of 390.6 KiB
        writes the temporary file as time=112,lat=5,lon=90, in about 10,368 requests of 390.6 KiB
      Pass 3 of 3, in blocks of time=1000,lat=10,lon=90
        reads the temporary file as time=112,lat=5,lon=90, in about 20,736 requests of 195.3 KiB
        writes the output as lat=10,lon=10,time, in about 10,368 requests of 390.6 KiB
      Memory: 4,153,088 bytes (4.0 MiB)
      Temporary space: 4,147,200,000 bytes (3.9 GiB)
      To read: 12,441,600,000 bytes (11.6 GiB)
      To write: 12,441,600,000 bytes (11.6 GiB)

      """
    expect run_command("plan {climate} --to lat=10,lon=10,time --memory 4M --request-cost 256K")
      == CommandResult { stdout }
  })
}

test "requests of 28 KiB are only worth a second pass on a disk that's slow to start them"
    with scenarios {
  with_tool(() => {
    command = "plan {climate} --to lat=1,lon=1,time --memory 32M"
    expect run_command(command).stdout.contains("Pass 1 of 1")
    expect run_command("{command} --request-cost 256K").stdout.contains("Pass 1 of 2")
  })
}

test "a budget that just holds a box with both chunks takes one pass, and a byte less takes two"
    with scenarios {
  command = "plan --shape y=4096,x=4096 --value-size 4 --from y=1,x=16 --to x=1,y=16"
  one_pass = """
    Array: y=4096,x=4096, 67,108,864 bytes (64.0 MiB)
    Pass 1 of 1, in blocks of y=16,x=14
      reads the input as y=1,x=16, in about 1,200,128 requests of 55 B
      writes the output as x=1,y=16, in about 1,048,576 requests of 64 B
    Memory: 1,024 bytes (1.0 KiB)
    Temporary space: 0 bytes
    To read: 67,108,864 bytes (64.0 MiB)
    To write: 67,108,864 bytes (64.0 MiB)

    """
  two_passes = """
    Array: y=4096,x=4096, 67,108,864 bytes (64.0 MiB)
    Pass 1 of 2, in blocks of y=4,x=56
      reads the input as y=1,x=16, in about 541,201 requests of 123 B
      writes the temporary file as y=4,x=7, in about 600,064 requests of 111 B
    Pass 2 of 2, in blocks of y=32,x=7
      reads the temporary file as y=4,x=7, in about 600,064 requests of 111 B
      writes the output as x=1,y=16, in about 544,768 requests of 123 B
    Memory: 1,020 bytes
    Temporary space: 67,108,864 bytes (64.0 MiB)
    To read: 134,217,728 bytes (128.0 MiB)
    To write: 134,217,728 bytes (128.0 MiB)

    """
  with_tool(() => {
    expect run_command("{command} --request-cost 256K --memory 1024")
      == CommandResult { stdout: one_pass }
    expect run_command("{command} --request-cost 256K --memory 1023")
      == CommandResult { stdout: two_passes }
  })
}

fn expect_refusal(options: Str, message: Str) {
  result = run_command("plan {options}")
  expect result.exit_code == 2 and result.stdout == "" and result.stderr.contains(message)
}

test "a mistake in an option is named" with scenarios {
  with_tool(() => {
    expect_refusal("{climate} --to lat,lon --memory 1G", "--to: the axis time is missing")
    expect_refusal("{climate} --to lat,lon,z --memory 1G", "--to: --shape has no axis z")
    expect_refusal("{climate} --to lat,lon,time --memory lots", "--memory has to be a size")
    expect_refusal("{climate} --to lat,lon,time --memory 7", "at least two values")
    expect_refusal("{climate} --to lat,lon,time", "--memory is needed")
    expect_refusal(
      "--shape time=3,x=5 --value-size 4 --from time=1,x --to x=1,time --memory 7",
      "--memory",
    )

    rest = "--from x,y --to y,x --memory 1G"
    expect_refusal("--shape x=2,y=0 --value-size 4 {rest}", "--shape: the length of y has to be")
    expect_refusal("--shape x=2,y=2 --value-size 0 {rest}", "--value-size has to be a size")
    expect_refusal("--shape x=9999999999,y=9999999999 --value-size 1 {rest}", "larger than 64 PiB")
  })
}

// Runs on one file.

// Three snapshots of five places. The letter is the time, and the digit is the place.
const snapshots = "a1a2a3a4a5b1b2b3b4b5c1c2c3c4c5"
const small = "--shape time=3,x=5 --value-size 2 --from time=1,x"
const two_by_two = "--shape time=2,x=2 --value-size 2 --from time=1,x --to x=1,time"

fn file_names() -> List<Text> {
  var names = List<Text>()
  main_host().edit_disk(disk => { names = disk.files.keys().sorted() })
  names
}

test "snapshots become histories, with partial chunks at the edges" with scenarios {
  with_tool(() => {
    write_file("in", snapshots)
    expect run_command("run in whole {small} --to x=1,time --memory 1K").exit_code == 0
    expect read_file("whole") == "a1b1c1a2b2c2a3b3c3a4b4c4a5b5c5"
    expect run_command("run in tiled {small} --to x=2,time=2 --memory 1K").exit_code == 0
    expect read_file("tiled") == "a1b1a2b2c1c2a3b3a4b4c3c4a5b5c5"
    expect read_file("in") == snapshots and file_names() == ["in", "tiled", "whole"]
  })
}

test "a chunk that's longer than its axis is the whole axis" with scenarios {
  with_tool(() => {
    write_file("in", "abcdefghijkl")
    stdout = """
      Array: time=2,y=2,x=3, 12 bytes
      Pass 1 of 1, in blocks of time=2,y=2,x=3
        reads the input as time=1,y,x, in about 1 request of 12 B
        writes the output as x=2,y=1,time, in about 1 request of 12 B
      Memory: 24 bytes
      Temporary space: 0 bytes
      To read: 12 bytes
      To write: 12 bytes
      Read: 12 bytes
      Wrote: 12 bytes
      CRC-32: 57eebe0d

      """
    array = "--shape time=2,y=2,x=3 --value-size 1 --from time=1,y=5,x=99 --to x=2,y=1,time=1000"
    expect run_command("run in out {array} --memory 1KB --checksum") == CommandResult { stdout }
    expect read_file("out") == "agbhdjekcifl"
  })
}

// An array, its old and new layouts, the size of a value, and the options that describe those.
fn any_conversion() -> (Array, Layout, Layout, Int, Text) {
  shape = model.any_array()
  array = Array.parse(List.filled_by(shape.size, axis => "a{axis}={shape[axis]}").join(","))
  from = model.any_layout(shape)
  to = model.any_layout(shape)
  size = sim.one_of([1, 3, 8])
  options =
    "--shape {array.shape_text(shape)} --value-size {size} --memory {size * (16 + Sim.below(99))}"
      + " --from {array.layout_text(from)} --to {array.layout_text(to)}"

  (array, from, to, size, options)
}

fn remove_output() {
  main_host().edit_disk(disk => { _ = disk.files.swap_remove("out") })
}

// Runs a small job of one pass, whose preview has these lines before its totals.
fn expect_checksum(arguments: Str, preview: Str, output: Str, checksum: Str) {
  size = "{output.size} bytes"
  stdout = """
    {preview}
    Memory: {2 * output.size} bytes
    Temporary space: 0 bytes
    To read: {size}
    To write: {size}
    Read: {size}
    Wrote: {size}
    CRC-32: {checksum}

    """
  expect run_command("run {arguments} --memory 1M --checksum") == CommandResult { stdout }
  expect read_file("out") == output
}

fn expect_run_as_planned(input: Str, options: Str) {
  planned = run_command("plan {options}").stdout
  [.., to_read, to_write] = planned.lines() else panic("the preview ends with its totals")
  totals = "{to_read.replace("To read", "Read")}\n{to_write.replace("To write", "Wrote")}\n"
  expect run_command("run {input} out {options}") == CommandResult { stdout: planned + totals }

  // A checksum changes nothing but the last line.
  output = read_file_bytes("out") else panic("the run succeeded")
  remove_output()
  expect run_command("plan {options} --checksum") == CommandResult { stdout: planned }
  expect run_command("run {input} out {options} --checksum")
    == CommandResult { stdout: "{planned}{totals}CRC-32: {model.crc32(output).hex(8)}\n" }
  expect read_file_bytes("out") == output
}

test "any run matches the model, and moves the bytes that its preview gives" (_seed: u32)
    with scenarios {
  (_, from, to, size, options) = any_conversion()
  with_tool(() => {
    write_file("in", model.file_bytes(from, size))
    expect_run_as_planned("in", options)
    expect read_file_bytes("out") == model.file_bytes(to, size)
    expect file_names() == ["in", "out"]
  })
}

fn expect_failure(operands: Str, message: Str) {
  result = run_command("run {operands} {small} --to x=1,time --memory 1K")
  expect (result.exit_code, result.stderr) == (1, "rechunk: {message}\n")
}

test "a file that can't be used is named, and nothing changes" with scenarios {
  with_tool(() => {
    write_file("in", snapshots)
    write_file("long", snapshots + "!")
    expect_failure("missing out", `"missing": no such file or folder`)
    expect_failure("long out", `"long" has 31 bytes, but --shape and --value-size describe 30`)
    expect_failure("in long", `"long": it already exists`)
    expect_failure("in ./in", `"in": it already exists`)
    expect_failure("in new/", `"new/": it's a folder`)
    expect_failure("/tmp out", `"/tmp": it's a folder`)
    expect_failure("in nowhere/out", `"nowhere": no such file or folder`)
    expect read_file("in") == snapshots and read_file("long") == snapshots + "!"
    expect file_names() == ["in", "long"]
  })
}

test "an output that exists is left as it was" with scenarios {
  with_tool(() => {
    write_file("in", "a1a2b1b2")
    write_file("out", "mine")
    result = run_command("run in out {two_by_two} --memory 1M")
    expect result.exit_code == 1 and result.stderr.contains("exists")
    expect read_file("out") == "mine"
  })
}

test "a header and a trailer are skipped, and # is ordinary without --split" with scenarios {
  with_tool(() => {
    write_file("run#1.bin", "HEAD:a1a2b1b2END")
    options = "--shape time=2,x=2 --value-size 2 --from time=1,x --to x=1,time --memory 1M"
    stdout = """
      Array: time=2,x=2, 8 bytes
      Pass 1 of 1, in blocks of time=2,x=2
        reads the input as time=1,x, in about 1 request of 8 B
        writes the output as x=1,time, in about 1 request of 8 B
      Memory: 16 bytes
      Temporary space: 0 bytes
      To read: 8 bytes
      To write: 8 bytes
      Read: 8 bytes
      Wrote: 8 bytes

      """
    expect run_command("run run#1.bin out {options} --header 5 --trailer 3")
      == CommandResult { stdout }
    expect read_file("out") == "a1b1a2b2"
  })
}

test "a header and a trailer count in a file's size, and can't be negative" with scenarios {
  with_tool(() => {
    write_file("in", snapshots)
    option = each("--header", "--trailer")
    expect_failure("in out {option} 1K", `"in" has 30 bytes, but the options describe 1054`)
    expect_refusal("{small} --to x,time --memory 1K {option} -1", "{option} has to be a size")
    expect run_command("run in out {small} --to x,time --memory 1K {option} 0").exit_code == 0
  })
}

// Series.

test "a series of snapshots becomes histories, and other files are ignored" with scenarios {
  with_tool(() => {
    write_file("snap_000.bin", "a1a2a3a4a5")
    write_file("snap_001.bin", "b1b2b3b4b5")
    write_file("snap_002.bin", "c1c2c3c4c5")
    write_file("snap_003.bin", "not part of it")
    stdout = """
      Array: time=3,x=5, 30 bytes
      Input: 3 files, split along time
      Pass 1 of 1, in blocks of time=3,x=5
        reads the input as time=1,x, in about 3 requests of 10 B
        writes the output as x=1,time, in about 1 request of 30 B
      Memory: 60 bytes
      Temporary space: 0 bytes
      To read: 30 bytes
      To write: 30 bytes
      Read: 30 bytes
      Wrote: 30 bytes

      """
    expect run_command("run snap_###.bin out {small} --to x=1,time --memory 1M --split time=1")
      == CommandResult { stdout }
    expect read_file("out") == "a1b1c1a2b2c2a3b3c3a4b4c4a5b5c5"
  })
}

test "a series may have lengths in turn, numbered folders, headers and trailers" with scenarios {
  with_tool(() => {
    write_file("step5/t.raw", "HDRa1b1a2b2T")
    write_file("step10/t.raw", "HDRc1c2T")
    write_file("step15/t.raw", "HDRd1d2T")
    array = "--shape time=4,x=2 --value-size 2 --from x,time --to time,x --memory 1M"
    input = "--split time=2+1 --first 5 --step 5 --header 3 --trailer 1"
    expect run_command("run step#/t.raw out {array} {input}").exit_code == 0
    expect read_file("out") == "a1a2b1b2c1c2d1d2"
  })
}

test "chunks start afresh in each file" with scenarios {
  with_tool(() => {
    write_file("part0", "abABcC")
    write_file("part1", "deDE")
    array = "--shape time=2,x=5 --value-size 1 --from time,x=2 --to time,x --memory 4"
    expect run_command("run part# out {array} --split x=3 --header 0").exit_code == 0
    expect read_file("out") == "abcdeABCDE"
  })
}

test "values keep their coordinates where a file ends inside a chunk" with scenarios {
  with_tool(() => {
    write_file("s0", "abABcdCDeE")
    write_file("s1", "fgFGhiHIjJ")
    arguments = "s# out --shape time=10,x=2 --value-size 1 --from x,time=2 --split time=5"
    preview = """
      Array: time=10,x=2, 20 bytes
      Input: 2 files, split along time
      Pass 1 of 1, in blocks of time=10,x=2
        reads the input as x,time=2, in about 2 requests of 10 B
        writes the output as time=1,x, in about 1 request of 20 B
      """
    expect_checksum("{arguments} --to time=1,x", preview, "aAbBcCdDeEfFgGhHiIjJ", "163440b8")

    remove_output()
    tight = run_command("run {arguments} --to time=1,x --memory 5 --checksum")
    expect tight.exit_code == 0 and tight.stdout.ends_with("CRC-32: 163440b8\n")
    expect read_file("out") == "aAbBcCdDeEfFgGhHiIjJ"

    remove_output()
    expect run_command("run {arguments} --to x,time=3 --memory 6").exit_code == 0
    expect read_file("out") == "abcABCdefDEFghiGHIjJ"
  })
}

test "values keep their coordinates in uneven files that take several blocks" with scenarios {
  with_tool(() => {
    for index, values in ["abcABC", "deDE", "fghFGH", "iI", "jJ"] {
      write_file("s{index}", "HDR{values}")
    }

    array = "--shape time=10,x=2 --value-size 1 --from x,time --to time=1,x --memory 12"
    expect run_command("run s# out {array} --split time=3+2+3+1+1 --header 3").exit_code == 0
    expect read_file("out") == "aAbBcCdDeEfFgGhHiIjJ"
  })
}

test "any run on a series matches the model, and leaves its files as they were" (_seed: u32)
    with scenarios {
  (array, from, to, size, options) = any_conversion()
  input = model.any_series(from)
  (first, step) = (Sim.below(12), 1 + Sim.below(3))
  (header, trailer) = ("H".repeat(Sim.below(4)), "T".repeat(Sim.below(4)))
  contents = input.file_bytes(size).map(values => concat([header, values, trailer]))
  lengths = input.lengths.map(length => "{length}").join("+")
  series = "--split {array.names[input.axis]}={lengths} --first {first} --step {step}"
  margins = "--header {header.size} --trailer {trailer.size}"

  with_tool(() => {
    for index, bytes in contents { write_file("in{first + index * step}", bytes) }
    expect_run_as_planned("in#", "{options} {series} {margins}")
    expect read_file_bytes("out") == model.file_bytes(to, size)
    for index, bytes in contents { expect read_file_bytes("in{first + index * step}") == bytes }
    expect file_names().size == contents.size + 1
  })
}

fn expect_bad_series(options: Str, message: Str) {
  before = file_names()
  expect run_command("run snap_###.bin out {small} --to x=1,time --memory 1M {options}")
    == CommandResult { exit_code: 1, stderr: "rechunk: {message}\n" }
  expect file_names() == before
}

test "the first bad file in a series is named, before anything is printed or made" with scenarios {
  with_tool(() => {
    write_file("snap_000.bin", "a1a2a3a4a5")
    write_file("snap_002.bin", "c1c2")
    expect_bad_series("--split time=1", `"snap_001.bin": no such file or folder`)

    write_file("snap_001.bin", "a1a2a3a4a5b1b2b3b4b5")
    write_file("snap_002.bin", "c1c2c3c4c5d1d2d3d4d5")
    expect_bad_series(
      "--split time=2 --first 1",
      `"snap_002.bin" has 20 bytes, but the options describe 10`,
    )

    write_file("snap_005.bin/inside", "")
    expect_bad_series("--split time=1 --step 5", `"snap_005.bin": it's a folder`)

    main_host().edit_disk(disk => { disk.denied = ["snap_001.bin"] })
    expect_bad_series("--split time=2 --first 1", `"snap_001.bin": access is denied`)
  })
}

test "a mistake in a series' options is named" with scenarios {
  with_tool(() => {
    job = "{small} --to x=1,time --memory 1M"
    expect_refusal("{job} --split z=1", "--split: --shape has no axis z")
    expect_refusal("{job} --split time", "--split: the axis time needs a length")
    for lengths in ["0", "1+0", "9+0", "-1", "1+", "1,x=2"] {
      expect_refusal("{job} --split time={lengths}", "--split: the length of time has to be")
    }

    for option in ["--first", "--step"] {
      expect_refusal("{job} {option} 1", "--first and --step need --split")
      expect_refusal("{job} --split time=1 {option} -1", "{option} has to be")
      expect_refusal("{job} --split time=1 {option} 1000000000001", "{option} has to be")
      expect run_command("plan {job} --split time=1 {option} 1000000000000").exit_code == 0
    }

    expect_refusal("{job} --split time=1 --step 0", "--step has to be a whole number from 1")
    expect_refusal(
      "--shape t=1000001 --value-size 1 --from t --to t --memory 1M --split t=1",
      "more than 1,000,000 files",
    )

    write_file("day0/snap_0.bin", snapshots)
    for input in ["day#/snap_#.bin", "day0/snap_0.bin"] {
      result = run_command("run {input} out {job} --split time=3")
      expect result.exit_code == 2
        and result.stdout == ""
        and result.stderr.contains("one run of #")
    }

    expect file_names() == ["day0/snap_0.bin"]
  })
}

test "the preview's second line counts a series' files" with scenarios {
  with_tool(() => {
    decade = "--shape time=3650,lat=720,lon=1440 --value-size 4 --from time=1,lat,lon"
    command = "plan {decade} --to lat=10,lon=10,time --memory 256M --first 1 --header 128"
    for (split, line) in [
      ("time=31+28+31+30+31+30+31+31+30+31+30+31", "Input: 120 files, split along time"),
      ("time=1", "Input: 3,650 files, split along time"),
      ("lon=9999", "Input: 1 file, split along lon"),
    ] {
      result = run_command("{command} --split {split}")
      expect result.exit_code == 0 and result.stdout.lines()[1] == line
    }
  })
}

test "the preview of blocks that follow monthly files" with scenarios {
  with_tool(() => {
    stdout = """
      Array: time=3650,lat=720,lon=1440, 15,137,280,000 bytes (14.1 GiB)
      Input: 120 files, split along time
      Pass 1 of 1, in blocks of time=31,lat=256,lon=1440
        reads the input as lat,lon,time, in about 14,480 requests of 1020.9 KiB
        writes the output as time=1,lat,lon, in about 29,200 requests of 506.3 KiB
      Memory: 49,905,664 bytes (47.6 MiB)
      Temporary space: 0 bytes
      To read: 15,137,280,000 bytes (14.1 GiB)
      To write: 15,137,280,000 bytes (14.1 GiB)

      """
    decade = "--shape time=3650,lat=720,lon=1440 --value-size 4 --from lat,lon,time"
    months = "--split time=31+28+31+30+31+30+31+31+30+31+30+31"
    expect run_command("plan {decade} --to time=1,lat,lon --memory 128M {months}")
      == CommandResult { stdout }
  })
}

// The job has to take one pass, with no more than this many reads, and as few writes.
fn expect_few_requests(options: Str, most: Int) {
  stdout = run_command("plan {options} --to time=1,lat,lon").stdout
  counts = stdout.lines().filter_map(line => {
    (try line.cut_text("in about ").1).cut(' ').0.replace(",", "").to_int()
  })

  expect counts.size == 2 and counts[0] <= most and counts[1] <= most
}

test "files that their chunks don't divide are read in large requests" with scenarios {
  with_tool(() => {
    years = "--shape time=7300,lat=721,lon=1440 --value-size 2 --split time=365"
    for memory in ["16M", "64M", "256M"] {
      expect_few_requests("{years} --from lon,lat,time=7 --memory {memory}", 100_000)
    }

    thousands = "--shape time=10000,lat=361,lon=720 --value-size 4 --split time=1000"
    expect_few_requests("{thousands} --from lon,lat,time=7 --memory 8M", 100_000)
  })
}

test "monthly files with leap years are read in large requests" with scenarios {
  years = List.filled_by(165, index => {
    year = 1850 + index
    "31+{28 + Int(year % 4 == 0 and year != 1900)}+31+30+31+30+31+31+30+31+30+31"
  })

  array = "--shape time=60265,lat=96,lon=144 --value-size 4 --from lat,lon,time"
  with_tool(
    () => expect_few_requests("{array} --memory 32M --split time={years.join("+")}", 20_000)
  )
}

// The checksum.

test "the checksum is the CRC-32 of gzip, zip and PNG" with scenarios {
  with_tool(() => {
    write_file("in", "123456789")
    preview = """
      Array: x=9, 9 bytes
      Pass 1 of 1, in blocks of x=9
        reads the input as x, in about 1 request of 9 B
        writes the output as x, in about 1 request of 9 B
      """
    expect_checksum(
      "in out --shape x=9 --value-size 1 --from x --to x",
      preview,
      "123456789",
      "cbf43926",
    )
  })
}

test "the checksum is of the new file, and a preview has none" with scenarios {
  with_tool(() => {
    write_file("snapshots", snapshots)
    options = "{small} --to x=1,time"
    preview = """
      Array: time=3,x=5, 30 bytes
      Pass 1 of 1, in blocks of time=3,x=5
        reads the input as time=1,x, in about 1 request of 30 B
        writes the output as x=1,time, in about 1 request of 30 B
      """
    totals = "Memory: 60 bytes\nTemporary space: 0 bytes\nTo read: 30 bytes\nTo write: 30 bytes\n"
    expect run_command("plan {options} --memory 1M --checksum")
      == CommandResult { stdout: "{preview}\n{totals}" }
    expect file_names() == ["snapshots"]
    expect_checksum(
      "snapshots out {options}",
      preview,
      "a1b1c1a2b2c2a3b3c3a4b4c4a5b5c5",
      "3119122b",
    )
  })
}

test "the checksum of a series leaves out its headers and trailers" with scenarios {
  with_tool(() => {
    write_file("snap_0.bin", "HDR:a1a2END")
    write_file("snap_1.bin", "HDR:b1b2END")
    preview = """
      Array: time=2,x=2, 8 bytes
      Input: 2 files, split along time
      Pass 1 of 1, in blocks of time=2,x=2
        reads the input as time=1,x, in about 2 requests of 4 B
        writes the output as x=1,time, in about 1 request of 8 B
      """
    arguments = "snap_#.bin out {two_by_two} --split time=1 --header 4 --trailer 3"
    expect_checksum(arguments, preview, "a1b1a2b2", "956317f0")
  })
}

test "the checksum covers the partial chunks at the edges" with scenarios {
  with_tool(() => {
    write_file("in", "abcdefghijkl")
    preview = """
      Array: time=4,x=3, 12 bytes
      Pass 1 of 1, in blocks of time=4,x=3
        reads the input as time=1,x, in about 1 request of 12 B
        writes the output as x=2,time=3, in about 1 request of 12 B
      """
    arguments = "in out --shape time=4,x=3 --value-size 1 --from time=1,x --to x=2,time=3"
    expect_checksum(arguments, preview, "adgbehjkcfil", "9bac6146")
  })
}

test "a checksum keeps its leading zeros, even if it's all zeros" with scenarios {
  with_tool(() => {
    preview = """
      Array: time=2,x=2, 8 bytes
      Pass 1 of 1, in blocks of time=2,x=2
        reads the input as time=1,x, in about 1 request of 8 B
        writes the output as x=1,time, in about 1 request of 8 B
      """
    write_file("in", "a1a1b1b9")
    expect_checksum("in out {two_by_two}", preview, "a1b1a1b9", "00f77021")

    bytes: [u8; 4] = [0x9d, 0x0a, 0xd9, 0x6d]
    write_file("in", bytes)
    result =
      run_command("run in new --shape x=4 --value-size 1 --from x --to x --memory 2 --checksum")
    expect result.stdout.ends_with("\nCRC-32: 00000000\n")
  })
}

test "a run that fails prints no checksum" with scenarios {
  with_tool(() => {
    options = "{small} --to x=1,time --memory 1M --checksum"
    write_file("snapshots", "a1a2a3a4a5")
    expect run_command("run snapshots out {options}") == CommandResult {
      exit_code: 1,
      stderr: "rechunk: \"snapshots\" has 10 bytes, but --shape and --value-size describe 30\n",
    }

    // This one gets as far as its preview.
    write_file("snapshots", snapshots)
    main_host().edit_disk(disk => { disk.free_bytes = 10 })
    result = run_command("run snapshots out {options}")
    expect result.exit_code == 1 and result.stdout == run_command("plan {options}").stdout
    expect file_names() == ["snapshots"]
  })
}

test "the help lists --checksum" with scenarios {
  with_tool(() => {
    expect run_command(each("--help", "run --help", "plan --help")).stdout.contains("--checksum")
  })
}

// Failures, races and the temporary file.

// A transposition, with too little memory for one good pass.
const square = "--shape y=64,x=64 --value-size 1 --from y=1,x --to x=1,y --memory 512"

fn with_square(scene: fn()) {
  with_tool(() => {
    write_file("in", List.filled_by(4096, i => u8(i % 251)))
    expect run_command("plan {square}").stdout.contains("the temporary file")
    scene()
  })
}

// This job and the next make few requests, so that the gate has time for a fault at each of them.
test "whatever fails, the output is whole or isn't there" with scenarios {
  set_time_limit(120s)
  options = "--shape y=20,x=20 --value-size 1 --from y=1,x --to x=1,y --memory 256"
  with_tool(() => {
    write_file("in", List.filled_by(400, i => u8(i % 251)))
    expect run_command("plan {options}").stdout.contains("the temporary file")
    check_all_or_nothing("run in out {options}")
  })
}

test "whatever fails while cores share the copy, the output is whole or isn't there"
    with scenarios {
  set_time_limit(120s)
  array = Array.parse("y=16,x=16")
  from = array.parse_layout("y,x")
  to = array.parse_layout("x,y")
  job = Job { from, to, value_size: 4 << 10, budget: 8 << 20, request_cost: 32 << 10 }
  expect Plan(job).room.cores > 1

  with_tool(() => {
    write_file("in", List.filled_by(256, i => List.filled(job.value_size, u8(i))).flatten())
    check_all_or_nothing(
      "run in out --shape y=16,x=16 --value-size 4K --from y,x --to x,y --memory 8M"
    )
  })
}

test "whatever fails while a series is read, the output is whole or isn't there" with scenarios {
  set_time_limit(120s)
  with_tool(() => {
    write_file("in0", "Ha1a2a3a4a5b1b2b3b4b5")
    write_file("in1", "Hc1c2c3c4c5")
    check_all_or_nothing("run in# out {small} --to x=1,time --memory 40 --split time=2 --header 1")
  })
}

test "of two runs that make the same file, only one succeeds" with scenarios {
  with_square(() => {
    other = "--shape y=64,x=64 --value-size 1 --from y=1,x --to x=2,y --memory 1M"
    check_concurrent("run in out {other}", "run in out {square}", busy: ["busy"])
  })
}

test "a disk with no room for the temporary file is left as it was" with scenarios {
  with_square(() => {
    main_host().edit_disk(disk => { disk.free_bytes = 6000 })
    result = run_command("run in out {square}")
    expect result.exit_code == 1 and result.stderr.contains("full")
    expect file_names() == ["in"]
  })
}

test "the temporary folder is only needed by a plan of several passes" with scenarios {
  with_square(() => {
    expect run_command("run in out {square} --temp nowhere").stderr
      == "rechunk: \"nowhere\": no such file or folder\n"
    expect file_names() == ["in"]
    expect run_command("run in out {square} --temp /tmp").exit_code == 0
    expect read_file_bytes("out") == List.filled_by(4096, i => u8((i % 64 * 64 + i / 64) % 251))

    write_file("small", snapshots)
    expect run_command("run small new {small} --to x,time --memory 1K --temp nowhere").exit_code
      == 0
  })
}

test "two passes leave nothing in the temporary folder, or anywhere if it's missing"
    with scenarios {
  letters = "abcdefghijklmnopqrst"
  options = "--shape time=20,x=20 --value-size 1 --from time=1,x --to x=1,time --memory 256"
  stdout = """
    Array: time=20,x=20, 400 bytes
    Pass 1 of 2, in blocks of time=4,x=20
      reads the input as time=1,x, in about 13 requests of 30 B
      writes the temporary file as time=11,x=11, in about 22 requests of 18 B
    Pass 2 of 2, in blocks of time=20,x=11
      reads the temporary file as time=11,x=11, in about 13 requests of 30 B
      writes the output as x=1,time, in about 20 requests of 20 B
    Memory: 252 bytes
    Temporary space: 400 bytes
    To read: 800 bytes
    To write: 800 bytes
    Read: 800 bytes
    Wrote: 800 bytes
    CRC-32: f0d22656

    """
  with_tool(() => {
    write_file("in", letters.bytes.flat_map(letter => List.filled(20, letter)))
    write_file("scratch/keep", "mine")
    missing = run_command("run in out {options} --temp nowhere")
    expect missing.exit_code == 1 and missing.stderr.contains("nowhere")
    expect file_names() == ["in", "scratch/keep"]

    expect run_command("run in out {options} --temp scratch --checksum") == CommandResult { stdout }
    expect read_file("out") == letters.repeat(20)
    expect file_names() == ["in", "out", "scratch/keep"]
  })
}
