// These tests run the real main on a simulated machine.
import server/scenarios { CommandResult, run_command }

fn with_tool(scene: fn()) { scenarios.run(main, autostart: false, scene) }

const climate = "--shape time=1000,lat=720,lon=1440 --value-size 4 --from time=1,lat,lon"

test "the preview of one pass" with scenarios {
  with_tool(() => {
    stdout = """
      Array: time=1000,lat=720,lon=1440, 4,147,200,000 bytes (3.9 GiB)
      Pass 1 of 1, in blocks of time=1000,lat=45,lon=1440
        reads the input as time=1,lat,lon, in about 16,000 requests of 253.1 KiB
        writes the output as lat=10,lon=10,time, in about 2,320 requests of 1.7 MiB
      Memory: 263,394,304 bytes (251.2 MiB)
      Temporary space: 0 bytes
      To read: 4,147,200,000 bytes (3.9 GiB)
      To write: 4,147,200,000 bytes (3.9 GiB)

      """
    expect run_command("plan {climate} --to lat=10,lon=10,time --memory 256M")
      == CommandResult { stdout }
  })
}

test "the preview of three passes" with scenarios {
  with_tool(() => {
    stdout = """
      Array: time=1000,lat=720,lon=1440, 4,147,200,000 bytes (3.9 GiB)
      Pass 1 of 3, in blocks of time=14,lat=45,lon=1440
        reads the input as time=1,lat,lon, in about 16,000 requests of 253.1 KiB
        writes the unfinished output as time=14,lon,lat=5, in about 7,911 requests of 511.9 KiB
      Pass 2 of 3, in blocks of time=112,lat=5,lon=1440
        reads the unfinished output as time=14,lon,lat=5, in about 10,368 requests of 390.6 KiB
        writes the temporary file as time=112,lat=5,lon=90, in about 7,911 requests of 511.9 KiB
      Pass 3 of 3, in blocks of time=1000,lat=10,lon=90
        reads the temporary file as time=112,lat=5,lon=90, in about 20,736 requests of 195.3 KiB
        writes the output as lat=10,lon=10,time, in about 7,911 requests of 511.9 KiB
      Memory: 4,153,088 bytes (4.0 MiB)
      Temporary space: 4,147,200,000 bytes (3.9 GiB)
      To read: 12,441,600,000 bytes (11.6 GiB)
      To write: 12,441,600,000 bytes (11.6 GiB)

      """
    expect run_command("plan {climate} --to lat=10,lon=10,time --memory 4M")
      == CommandResult { stdout }
  })
}

fn expect_refusal(options: Str, message: Str) {
  result = run_command("plan {options}")
  expect result.exit_code == 2 and result.stdout == "" and result.stderr.contains(message)
}

test "a mistake in an option is named" with scenarios {
  with_tool(() => {
    expect_refusal("{climate} --to lat,lon --memory 1G", "--to: the axis time is missing")
    expect_refusal("{climate} --to lat,lon,z --memory 1G", "--to: --shape has no axis z")
    expect_refusal("{climate} --to lat,lon,time --memory lots", "--memory has to be a size")
    expect_refusal("{climate} --to lat,lon,time --memory 7", "at least two values")
    expect_refusal("{climate} --to lat,lon,time", "--memory is needed")

    rest = "--from x,y --to y,x --memory 1G"
    expect_refusal("--shape x=2,y=0 --value-size 4 {rest}", "--shape: the length of y has to be")
    expect_refusal("--shape x=2,y=2 --value-size 0 {rest}", "--value-size has to be a size")
    expect_refusal("--shape x=9999999999,y=9999999999 --value-size 1 {rest}", "larger than 64 PiB")
  })
}
