import sim
import ./model

// Runs the pass, and checks the new file, and that each byte was read once and written once.
fn expect_copy(pass: Pass, value_size: Extent, buffer_values: Extent) {
  input = model.file_bytes(pass.from, value_size)
  var output = List.filled(input.size, u8(0))
  var reads = List.filled(input.size, 0), writes = List.filled(input.size, 0)
  var memory = Memory(value_size, volume(pass.block), buffer_values)
  pass.run(
    edit memory,
    (at, edit bytes) => {
      bytes.copy_from(input[at..at + bytes.size])
      for edit count in reads[at..at + bytes.size] { count += 1 }
    },
    (at, bytes) => {
      output[at..at + bytes.size].copy_from(bytes)
      for edit count in writes[at..at + bytes.size] { count += 1 }
    },
  )

  expect output == model.file_bytes(pass.to, value_size)
  expect reads.all(count => count == 1) and writes.all(count => count == 1)
}

test "any pass keeps every value's coordinates, and moves each byte once" (_seed: u32) {
  array = model.any_array()
  pass = Pass {
    from: model.any_layout(array),
    to: model.any_layout(array),
    block: model.any_shape_in(array),
  }

  expect_copy(pass, sim.one_of([1, 2, 3, 4, 8, 16]), 1 + Sim.below(volume(array)))
}

test "every pair of layouts of a small array" {
  var all = List<Layout>()
  for chunk in model.points(Region { start: [1, 1], shape: [3, 4] }) {
    for order in [[0, 1], [1, 0]] {
      all.push(Layout { array: [3, 4], order: [order[0], order[1]], chunk: [chunk[0], chunk[1]] })
    }
  }

  for from in all {
    for to in all {
      expect_copy(Pass { from, to, block: [3, 4] }, 2, 12)
      expect_copy(Pass { from, to, block: [2, 3] }, 2, 5)
    }
  }
}

test "snapshots become histories, with partial chunks and blocks on every axis" {
  from = Layout { array: [37, 11, 23], order: [0, 1, 2], chunk: [1, 11, 23] }
  to = Layout { array: [37, 11, 23], order: [1, 2, 0], chunk: [20, 4, 5] }
  expect_copy(Pass { from, to, block: [30, 8, 21] }, 4, 1000)
}
