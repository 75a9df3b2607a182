import file_details
import sim
import system { FakeDisk, FileTime }
import tasks
import ../layouts { Layout }
import ../model
import ../patterns { Numbering, Pattern }
import ../plans { Job }
import ../series { Split }
import ./inputs { Margins }

with Fs, Disk, FileInfo, FileControl = FakeDisk.new()

const value_size = 16 << 10

// A file of large values, each of which is one byte over and over.
fn file_of(values: [u8]) -> List<u8> { values.flat_map(value => List.filled(value_size, value)) }

const rows = file_of([1, 2, 3, 4, 5, 6])
const columns = file_of([1, 4, 2, 5, 3, 6])

fn out() -> Output { Output { folder: ".", name: "out", temp_folder: "." } }

fn transposition() -> Job {
  from = Layout { array: [2, 3], order: [0, 1], chunk: [1, 1] }
  to = Layout { ..from, order: [1, 0] }
  Job { from, to, value_size, budget: 2 * value_size, request_cost: 1 }
}

// Transposes "in" to "out" a value at a time, and starts a sync whenever it has written one.
// `meanwhile` comes between the check and the copy.
fn transpose(meanwhile: fn() fails io.Error) {
  plan = Plan(transposition())
  input = inputs.open(:one("in"), Margins {}, plan)
  meanwhile()
  _ = rewrite(plan, input, Output { ..out(), bytes_per_sync: value_size })
}

// The syncs that were made beside the writes. The one before the naming is of the whole file.
fn early_syncs() -> Size { Disk.sync_yielding.calls.count(call => not call.args.whole) }

// The system reports a lost write only once, so the later syncs would succeed.
test "whichever early sync fails, the output doesn't get its name" {
  Fs.files["in"] = rows
  good_syncs = each(0..5)
  for _ in 0..good_syncs { Disk.sync_yielding.answer_next(:done) }
  Disk.sync_yielding.answer_next(each(:failed(:other), :failed(:full), :canceled))
  expect transpose(() => {}) fails io.Error { path: "out", .. }
  expect early_syncs() == good_syncs + 1 and Fs.files.keys() == ["in"]
}

test "whatever the disk does, a named output is whole, and every early sync of it succeeded" {
  Fs.files["in"] = rows
  is_done = simulate(() => {
    transpose(() => {}) catch _ { return false }
    true
  })

  if is_done { expect Fs.files.has("out") }
  if Fs.files.get("out") is some(output) {
    expect output == columns
    expect Disk.sync_yielding.calls.all(call => call.args.whole or call.result is some(:done))
    if is_done { Disk.restart(Sim.below(9)) } else { Disk.drop_cache() }
    expect Fs.files.get("out") == columns
  }
}

test "whatever the disk does, a checksum that's returned is that of the output" {
  Fs.files["in"] = [1, 2, 3, 4, 5, 6]
  plan = Plan(Job { ..transposition(), value_size: 1, budget: 2 })
  outcome: Outcome? = simulate(() => {
    input = inputs.open(:one("in"), Margins {}, plan) catch _ { return none }
    rewrite(plan, input, Output { ..out(), wants_checksum: true }) catch _ { return none }
  })

  if outcome is some(made) {
    expect Fs.files["out"] == [1, 4, 2, 5, 3, 6] and made.checksum == model.crc32(Fs.files["out"])
  }
}

// The same transposition, from a file for each row.
fn transpose_series(meanwhile: fn() fails io.Error) {
  Fs.write_file("in0", concat(["HEAD", file_of([1, 2, 3])]))
  Fs.write_file("in1", concat(["HEAD", file_of([4, 5, 6])]))
  plan = Plan(Job { ..transposition(), split: Split.of(0, 2, [1]) })
  pattern = Pattern.parse("in#", Numbering { first: 0, step: 1 }) else panic("it has a #")
  input = inputs.open(:series(pattern), Margins { header: 4 }, plan)
  meanwhile()
  _ = rewrite(plan, input, out())
}

type Change = grown | shrunk | touched | replaced

fn Change.apply(self, path: Path) {
  had = io.read(path)
  modified = io.open(path).stat().modified
  match self {
    :grown => io.open_to_write(path).resize(had.size + 1)
    :shrunk => io.open_to_write(path).resize(had.size - 1)
    :touched => {}
    :replaced => io.save(path, had)
  }

  time = if self is :touched { FileTime.from_seconds(1) } else { modified }
  file_details.set_times(path, time, time)
}

test "a series' file that changes after the check is named, and leaves no output" {
  change = each(Change.all)
  expect transpose_series(() => change.apply("in0")) fails io.Error {
    path: "in0",
    reason: :changed,
    ..,
  }

  expect transpose_series(() => change.apply("in1")) fails io.Error {
    path: "in1",
    reason: :changed,
    ..,
  }

  expect Fs.files.keys().sorted() == ["in0", "in1"]
}

test "a single input that changes after the check is named, and leaves no output" {
  Fs.write_file("in", rows)
  change = each(Change.all)
  expect transpose(() => change.apply("in")) fails io.Error { path: "in", reason: :changed, .. }

  // `Fs.files` also has a file that was replaced while it was open, though it has no name.
  expect io.list_names(".") == ["in"]
}

test "a change is noticed whichever read it comes before, even the last" {
  // Reads take no time here, so the pass would be over before a change that took any.
  sim.set_max_delay(0ms)
  change = each(Change.all)
  reads_before = each(1..6)
  expect tasks.all(
    () => transpose_series(() => {}),
    () => {
      while Disk.read_at.calls.size < reads_before { _ = tasks.yield_now() }
      change.apply("in1")
    },
  ) fails io.Error { path: "in1", reason: :changed, .. }
  expect not Fs.files.has("out")
}

// The bytes that the disk has been asked to reserve, read or write.
fn disk_work() -> Int {
  Disk.reserve.calls.sum(call => call.args.count)
    + (Disk.read_at.calls.size + Disk.write_at.calls.size) * value_size
}

// 100 MiB, moved a value at a time.
fn large_transposition() -> Job {
  from = Layout { array: [80, 80], order: [0, 1], chunk: [1, 1] }
  Job { ..transposition(), from, to: Layout { ..from, order: [1, 0] } }
}

test "whenever a stop comes, the disk is given little more to do, and nothing is left" {
  sim.set_max_delay(0ms)

  // The run is stopped before it needs more of an input than this.
  Fs.write_file("in", rows)
  input = inputs.open(:one("in"), Margins {}, Plan(transposition()))

  plan = Plan(large_transposition())
  work_before = each(1, 40 << 20, 100 << 20, (100 << 20) + 1)
  _ = tasks.race(
    () => {
      expect rewrite(plan, input, out()) fails io.Error { reason: :canceled, .. }
    },
    () => while disk_work() < work_before { _ = tasks.yield_now() },
  )

  expect work_before <= disk_work() <= work_before + (64 << 20)
  expect io.list_names(".") == ["in"]
}
