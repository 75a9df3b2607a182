// These tests run the real main on a simulated machine.
import sim
import server/scenarios {
  CommandResult, check_all_or_nothing, check_concurrent, main_host, read_file, read_file_bytes,
  run_command, write_file,
}
import ./model

fn with_tool(scene: fn()) { scenarios.run(main, autostart: false, scene) }

const climate = "--shape time=1000,lat=720,lon=1440 --value-size 4 --from time=1,lat,lon"

test "the preview of one pass" with scenarios {
  with_tool(() => {
    stdout = """
      Array: time=1000,lat=720,lon=1440, 4,147,200,000 bytes (3.9 GiB)
      Pass 1 of 1, in blocks of time=1000,lat=40,lon=1440
        reads the input as time=1,lat,lon, in about 18,000 requests of 225.0 KiB
        writes the output as lat=10,lon=10,time, in about 1,080 requests of 3.7 MiB
      Memory: 247,177,216 bytes (235.7 MiB)
      Temporary space: 0 bytes
      To read: 4,147,200,000 bytes (3.9 GiB)
      To write: 4,147,200,000 bytes (3.9 GiB)

      """
    expect run_command("plan {climate} --to lat=10,lon=10,time --memory 256M --request-cost 256K")
      == CommandResult { stdout }
  })
}

test "the preview of three passes" with scenarios {
  with_tool(() => {
    stdout = """
      Array: time=1000,lat=720,lon=1440, 4,147,200,000 bytes (3.9 GiB)
      Pass 1 of 3, in blocks of time=14,lat=45,lon=1440
        reads the input as time=1,lat,lon, in about 16,000 requests of 253.1 KiB
        writes the unfinished output as time=14,lon,lat=5, in about 10,368 requests of 390.6 KiB
      Pass 2 of 3, in blocks of time=112,lat=5,lon=1440
        reads the unfinished output as time=14,lon,lat=5, in about 10,368 requests of 390.6 KiB
        writes the temporary file as time=112,lat=5,lon=90, in about 10,368 requests of 390.6 KiB
      Pass 3 of 3, in blocks of time=1000,lat=10,lon=90
        reads the temporary file as time=112,lat=5,lon=90, in about 20,736 requests of 195.3 KiB
        writes the output as lat=10,lon=10,time, in about 10,368 requests of 390.6 KiB
      Memory: 4,153,088 bytes (4.0 MiB)
      Temporary space: 4,147,200,000 bytes (3.9 GiB)
      To read: 12,441,600,000 bytes (11.6 GiB)
      To write: 12,441,600,000 bytes (11.6 GiB)

      """
    expect run_command("plan {climate} --to lat=10,lon=10,time --memory 4M --request-cost 256K")
      == CommandResult { stdout }
  })
}

test "requests of 28 KiB are only worth a second pass on a disk that's slow to start them"
    with scenarios {
  with_tool(() => {
    command = "plan {climate} --to lat=1,lon=1,time --memory 32M"
    expect run_command(command).stdout.contains("Pass 1 of 1")
    expect run_command("{command} --request-cost 256K").stdout.contains("Pass 1 of 2")
  })
}

fn expect_refusal(options: Str, message: Str) {
  result = run_command("plan {options}")
  expect result.exit_code == 2 and result.stdout == "" and result.stderr.contains(message)
}

test "a mistake in an option is named" with scenarios {
  with_tool(() => {
    expect_refusal("{climate} --to lat,lon --memory 1G", "--to: the axis time is missing")
    expect_refusal("{climate} --to lat,lon,z --memory 1G", "--to: --shape has no axis z")
    expect_refusal("{climate} --to lat,lon,time --memory lots", "--memory has to be a size")
    expect_refusal("{climate} --to lat,lon,time --memory 7", "at least two values")
    expect_refusal("{climate} --to lat,lon,time", "--memory is needed")

    rest = "--from x,y --to y,x --memory 1G"
    expect_refusal("--shape x=2,y=0 --value-size 4 {rest}", "--shape: the length of y has to be")
    expect_refusal("--shape x=2,y=2 --value-size 0 {rest}", "--value-size has to be a size")
    expect_refusal("--shape x=9999999999,y=9999999999 --value-size 1 {rest}", "larger than 64 PiB")
  })
}

// Three snapshots of five places. The letter is the time, and the digit is the place.
const snapshots = "a1a2a3a4a5b1b2b3b4b5c1c2c3c4c5"
const small = "--shape time=3,x=5 --value-size 2 --from time=1,x"

fn file_names() -> List<Text> {
  var names = List<Text>()
  main_host().edit_disk(disk => { names = disk.files.keys().sorted() })
  names
}

test "snapshots become histories, with partial chunks at the edges" with scenarios {
  with_tool(() => {
    write_file("in", snapshots)
    expect run_command("run in whole {small} --to x=1,time --memory 1K").exit_code == 0
    expect read_file("whole") == "a1b1c1a2b2c2a3b3c3a4b4c4a5b5c5"
    expect run_command("run in tiled {small} --to x=2,time=2 --memory 1K").exit_code == 0
    expect read_file("tiled") == "a1b1a2b2c1c2a3b3a4b4c3c4a5b5c5"
    expect read_file("in") == snapshots and file_names() == ["in", "tiled", "whole"]
  })
}

test "any run matches the model, and moves the bytes that its preview gives" (_seed: u32)
    with scenarios {
  shape = model.any_array()
  array = Array.parse(List.filled_by(shape.size, axis => "a{axis}={shape[axis]}").join(","))
  from = model.any_layout(shape)
  to = model.any_layout(shape)
  size = sim.one_of([1, 3, 8])
  options =
    "--shape {array.shape_text(shape)} --value-size {size} --memory {size * (16 + Sim.below(99))}"
      + " --from {array.layout_text(from)} --to {array.layout_text(to)}"

  with_tool(() => {
    write_file("in", model.file_bytes(from, size))
    planned = run_command("plan {options}").stdout
    [.., to_read, to_write] = planned.lines() else panic("the preview ends with its totals")
    totals = "{to_read.replace("To read", "Read")}\n{to_write.replace("To write", "Wrote")}\n"
    expect run_command("run in out {options}") == CommandResult { stdout: planned + totals }
    expect read_file_bytes("out") == model.file_bytes(to, size)
    expect file_names() == ["in", "out"]
  })
}

fn expect_failure(operands: Str, message: Str) {
  result = run_command("run {operands} {small} --to x=1,time --memory 1K")
  expect (result.exit_code, result.stderr) == (1, "rechunk: {message}\n")
}

test "a file that can't be used is named, and nothing changes" with scenarios {
  with_tool(() => {
    write_file("in", snapshots)
    write_file("long", snapshots + "!")
    expect_failure("missing out", `"missing": no such file or folder`)
    expect_failure("long out", `"long" has 31 bytes, but --shape and --value-size describe 30`)
    expect_failure("in long", `"long": it already exists`)
    expect_failure("in ./in", `"in": it already exists`)
    expect_failure("in new/", `"new/": it's a folder`)
    expect_failure("/tmp out", `"/tmp": it's a folder`)
    expect_failure("in nowhere/out", `"nowhere": no such file or folder`)
    expect read_file("in") == snapshots and read_file("long") == snapshots + "!"
    expect file_names() == ["in", "long"]
  })
}

test "a header and a trailer are skipped, and # is ordinary without --split" with scenarios {
  with_tool(() => {
    write_file("run#1.bin", "HEAD:a1a2b1b2END")
    options = "--shape time=2,x=2 --value-size 2 --from time=1,x --to x=1,time --memory 1M"
    stdout = """
      Array: time=2,x=2, 8 bytes
      Pass 1 of 1, in blocks of time=2,x=2
        reads the input as time=1,x, in about 1 request of 8 B
        writes the output as x=1,time, in about 1 request of 8 B
      Memory: 16 bytes
      Temporary space: 0 bytes
      To read: 8 bytes
      To write: 8 bytes
      Read: 8 bytes
      Wrote: 8 bytes

      """
    expect run_command("run run#1.bin out {options} --header 5 --trailer 3")
      == CommandResult { stdout }
    expect read_file("out") == "a1b1a2b2"
  })
}

test "a header and a trailer count in a file's size, and can't be negative" with scenarios {
  with_tool(() => {
    write_file("in", snapshots)
    option = each("--header", "--trailer")
    expect_failure("in out {option} 1K", `"in" has 30 bytes, but the options describe 1054`)
    expect_refusal("{small} --to x,time --memory 1K {option} -1", "{option} has to be a size")
    expect run_command("run in out {small} --to x,time --memory 1K {option} 0").exit_code == 0
  })
}

// A transposition, with too little memory for one good pass.
const square = "--shape y=64,x=64 --value-size 1 --from y=1,x --to x=1,y --memory 512"

fn with_square(scene: fn()) {
  with_tool(() => {
    write_file("in", List.filled_by(4096, i => u8(i % 251)))
    expect run_command("plan {square}").stdout.contains("the temporary file")
    scene()
  })
}

// This job and the next make few requests, so that the gate has time for a fault at each of them.
test "whatever fails, the output is whole or isn't there" with scenarios {
  set_time_limit(120s)
  options = "--shape y=20,x=20 --value-size 1 --from y=1,x --to x=1,y --memory 256"
  with_tool(() => {
    write_file("in", List.filled_by(400, i => u8(i % 251)))
    expect run_command("plan {options}").stdout.contains("the temporary file")
    check_all_or_nothing("run in out {options}")
  })
}

test "whatever fails while cores share the copy, the output is whole or isn't there"
    with scenarios {
  set_time_limit(120s)
  array = Array.parse("y=16,x=16")
  from = array.parse_layout("y,x")
  to = array.parse_layout("x,y")
  job = Job { from, to, value_size: 4 << 10, budget: 8 << 20, request_cost: 32 << 10 }
  expect Plan(job).room.cores > 1

  with_tool(() => {
    write_file("in", List.filled_by(256, i => List.filled(job.value_size, u8(i))).flatten())
    check_all_or_nothing(
      "run in out --shape y=16,x=16 --value-size 4K --from y,x --to x,y --memory 8M"
    )
  })
}

test "of two runs that make the same file, only one succeeds" with scenarios {
  with_square(() => {
    other = "--shape y=64,x=64 --value-size 1 --from y=1,x --to x=2,y --memory 1M"
    check_concurrent("run in out {other}", "run in out {square}", busy: ["busy"])
  })
}

test "a disk with no room for the temporary file is left as it was" with scenarios {
  with_square(() => {
    main_host().edit_disk(disk => { disk.free_bytes = 6000 })
    result = run_command("run in out {square}")
    expect result.exit_code == 1 and result.stderr.contains("full")
    expect file_names() == ["in"]
  })
}

test "the temporary folder is only needed by a plan of several passes" with scenarios {
  with_square(() => {
    expect run_command("run in out {square} --temp nowhere").stderr
      == "rechunk: \"nowhere\": no such file or folder\n"
    expect file_names() == ["in"]
    expect run_command("run in out {square} --temp /tmp").exit_code == 0
    expect read_file_bytes("out") == List.filled_by(4096, i => u8((i % 64 * 64 + i / 64) % 251))

    write_file("small", snapshots)
    expect run_command("run small new {small} --to x,time --memory 1K --temp nowhere").exit_code
      == 0
  })
}
