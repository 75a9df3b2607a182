import sim
import tasks
import ./in_memory
import ./model
import ./model_sources { source_of }
import ./sources { Spacing }

// Runs the pass, and checks the new file, and that each byte was read once and written once.
fn expect_copy(pass: Pass, value_size: Extent, buffer: Extent, core_count: Extent) {
  var memory = Memory(value_size, Room { window: volume(pass.block), buffer, cores: core_count })
  expect in_memory.run_pass(pass, edit memory, [model.file_bytes(pass.source.given, value_size)])
    == model.file_bytes(pass.to, value_size)
}

test "any pass keeps every value's coordinates, and moves each byte once" (_seed: u32) {
  array = model.any_array()
  pass = Pass {
    source: Source(model.any_layout(array)),
    to: model.any_layout(array),
    block: model.any_shape_in(array),
  }

  expect_copy(pass, sim.one_of([1, 2, 3, 4, 8, 16]), 1 + Sim.below(volume(array)), 1 + Sim.below(4))
}

test "any pass gives from a series what it would from one file, and moves each byte once" (
  _seed: u32,
) {
  array = model.any_array()
  input = model.any_series(model.any_layout(array))
  to = model.any_layout(array)
  pass = Pass { source: source_of(input, each(Spacing.all)), to, block: model.any_shape_in(array) }

  size = sim.one_of([1, 2, 3, 4, 8, 16])
  buffer = 1 + Sim.below(volume(array))
  var memory = Memory(size, Room { window: volume(pass.block), buffer, cores: 1 + Sim.below(4) })
  expect in_memory.run_pass(pass, edit memory, input.file_bytes(size)) == model.file_bytes(to, size)
}

test "every pair of layouts of a small array" {
  var all = List<Layout>()
  for chunk in model.points(Region { start: [1, 1], shape: [3, 4] }) {
    for order in [[0, 1], [1, 0]] {
      all.push(Layout { array: [3, 4], order: [order[0], order[1]], chunk: [chunk[0], chunk[1]] })
    }
  }

  for from in all {
    for to in all {
      expect_copy(Pass { source: Source(from), to, block: [3, 4] }, 2, 12, 1)
      expect_copy(Pass { source: Source(from), to, block: [2, 3] }, 2, 5, 1)
      expect_copy(Pass { source: Source(from), to, block: [3, 3] }, 2, 4, 2)
    }
  }
}

test "snapshots become histories, with partial chunks and blocks on every axis" {
  from = Layout { array: [37, 11, 23], order: [0, 1, 2], chunk: [1, 11, 23] }
  to = Layout { array: [37, 11, 23], order: [1, 2, 0], chunk: [20, 4, 5] }
  expect_copy(Pass { source: Source(from), to, block: [30, 8, 21] }, 4, 1000, each(1, 4))
}

// A job has to be large for its plan to use several cores, so these passes are planned by hand.
test "several cores share three passes, with unequal slabs and odd sizes of value" {
  snapshots = Layout { array: [23, 7, 11], order: [0, 1, 2], chunk: [2, 7, 10] }
  first = Layout { ..snapshots, order: [2, 0, 1], chunk: [5, 3, 4] }
  second = Layout { ..snapshots, order: [1, 0, 2], chunk: [13, 2, 3] }
  histories = Layout { ..snapshots, order: [1, 2, 0], chunk: [20, 2, 2] }
  chain = [
    Pass { source: Source(snapshots), to: first, block: [5, 7, 11] },
    Pass { source: Source(first), to: second, block: [13, 5, 5] },
    Pass { source: Source(second), to: histories, block: [23, 5, 3] },
  ]

  value_size = each(1, 3, 4, 7)
  room = Room { window: 385, buffer: 29, cores: each(2, 3, 4) }
  var memory = Memory(value_size, room), file = model.file_bytes(snapshots, value_size)
  for pass in chain {
    slabs = Region.whole(pass.block).parts(pass.slab_shape(room))
    expect slabs.any(slab => slab.shape != slabs[0].shape)

    file = in_memory.run_pass(pass, edit memory, [file])
    expect file == model.file_bytes(pass.to, value_size)
  }
}

test "the copy is the same in whatever order the cores take their turns" {
  from = Layout { array: [9, 5, 7], order: [0, 1, 2], chunk: [1, 3, 4] }
  to = Layout { array: [9, 5, 7], order: [1, 2, 0], chunk: [9, 2, 2] }
  simulate(() => expect_copy(Pass { source: Source(from), to, block: [9, 4, 7] }, 2, 40, 4))
}

test "a piece with more runs than a batch holds" {
  from = Layout { array: [3, 2 * max_batch + 1], order: [0, 1], chunk: [1, 2 * max_batch + 1] }
  to = Layout { ..from, order: [1, 0], chunk: from.array }
  expect_copy(Pass { source: Source(from), to, block: [2, 2 * max_batch + 1] }, 1, 10_000, 1)
}

type Broken = bad_byte | canceled

test "one core's failure is the pass's, though it cancels the others" {
  from = Layout { array: [8, 8], order: [0, 1], chunk: [8, 8] }
  pass = Pass { source: Source(from), to: Layout { ..from, order: [1, 0] }, block: [8, 8] }
  bad = each(0, 30, 63)
  simulate(() => {
    var memory = Memory(1, Room { window: 64, buffer: 8, cores: 4 })
    expect run(
      pass,
      edit memory,
      index => index,
      (_, at, edit bytes) => {
        if not tasks.yield_now() { fail Broken.canceled }
        if at <= bad < at + bytes.size { fail Broken.bad_byte }
      },
      _ => {},
    ) fails Broken.bad_byte
  })
}
