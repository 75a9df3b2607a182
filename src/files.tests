import sim
import system { FakeDisk }
import ./layouts { Layout }
import ./plans { Job }

with Fs, Disk, FileInfo, FileControl = FakeDisk.new()

const value_size = 16 << 10

// A file of large values, each of which is one byte over and over.
fn file_of(values: [u8]) -> List<u8> { values.flat_map(value => List.filled(value_size, value)) }

const rows = file_of([1, 2, 3, 4, 5, 6])
const columns = file_of([1, 4, 2, 5, 3, 6])

// Transposes "in" to "out" a value at a time, and starts a sync whenever it has written one.
fn transpose() {
  from = Layout { array: [2, 3], order: [0, 1], chunk: [1, 1] }
  to = Layout { ..from, order: [1, 0] }
  plan = Plan(Job { from, to, value_size, budget: 2 * value_size, request_cost: 1 })
  _ = rewrite(
    plan,
    open_input("in", none, Margins {}, plan),
    ".",
    "out",
    ".",
    sync_bytes: value_size,
  )
}

// The syncs that were made beside the writes. The one before the naming is of the whole file.
fn early_syncs() -> Size { Disk.sync_yielding.calls.count(call => not call.args.whole) }

// The system reports a lost write only once, so the later syncs would succeed.
test "whichever early sync fails, the output doesn't get its name" {
  Fs.files["in"] = rows
  good_syncs = each(0..5)
  for _ in 0..good_syncs { Disk.sync_yielding.answer_next(:done) }
  Disk.sync_yielding.answer_next(each(:failed(:other), :failed(:full), :canceled))
  expect transpose() fails io.Error { path: "out", .. }
  expect early_syncs() == good_syncs + 1 and Fs.files.keys() == ["in"]
}

test "whatever the disk does, a named output is whole, and every early sync of it succeeded" {
  Fs.files["in"] = rows
  is_done = simulate(() => {
    transpose() catch _ { return false }
    true
  })

  if is_done { expect Fs.files.has("out") }
  if Fs.files.get("out") is some(output) {
    expect output == columns
    expect Disk.sync_yielding.calls.all(call => call.args.whole or call.result is some(:done))
    if is_done { Disk.restart(Sim.below(9)) } else { Disk.drop_cache() }
    expect Fs.files.get("out") == columns
  }
}
