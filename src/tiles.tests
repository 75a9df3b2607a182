import random
import sim

// The plain version: one byte at a time, in the order given.
fn plain_copy(from: [u8], edit to: [u8], width: Int, loops: [Loop]) {
  if loops.is_empty() {
    for i in 0..width { to[i] = from[i] }
    return
  }

  for at in 0..loops[0].count {
    plain_copy(from[at * loops[0].from..], edit to[at * loops[0].to..], width, loops[1..])
  }
}

// The whole destination is compared, so a write outside the box is caught too.
fn expect_plain_result(width: Extent, loops: [Loop]) {
  var rng = random.new(1)
  from = List.filled_by(width + loops.sum(each => (each.count - 1) * each.from), _ => {
    u8(rng.below(256))
  })

  var fast = List.filled(width + loops.sum(each => (each.count - 1) * each.to), u8(7))
  var plain = copy fast
  copy_box(from, edit fast, width, copy loops)
  plain_copy(from, edit plain, width, loops)
  expect fast == plain
}

// The steps of a box that's stored in a random order, sometimes inside a larger one.
fn any_steps(width: Extent, counts: [Int]) -> List<Int> {
  var order = List<Int>(), steps = List.filled(counts.size, 0), step: Int = width
  for axis in 0..counts.size { order.insert(Sim.below(axis + 1), axis) }
  for axis in order {
    steps[axis] = step
    step *= counts[axis] + Sim.below(3) / 2
  }

  steps
}

test "any box is copied as the plain version copies it" (_seed: u32) {
  width = sim.one_of([1, 2, 3, 4, 8, 12, 16])
  rank = Sim.below(6)
  counts = List.filled_by(rank, _ => 1 + Sim.below([0, 300, 150, 34, 12, 7][rank]))
  from = any_steps(width, counts)
  to = any_steps(width, counts)
  expect_plain_result(width, List.filled_by(rank, i => {
    Loop { count: counts[i], from: from[i], to: to[i] }
  }))
}

test "transpositions around the size of a vector and of a tile" {
  for width in [1, 2, 4, 8] {
    lanes = 16 / width
    for rows in [lanes - 1, lanes, lanes + 1, 2 * lanes - 1, 2 * lanes, 131] {
      for columns in [lanes - 1, lanes, 2 * lanes, 2 * lanes + 1, 129] {
        expect_plain_result(width, [
          Loop { count: rows, from: columns * width, to: width },
          Loop { count: columns, from: width, to: rows * width },
        ])
      }
    }
  }
}

test "an item that's larger than a tile" {
  expect_plain_result(20_000, [
    Loop { count: 2, from: 20_000, to: 60_000 },
    Loop { count: 3, from: 40_000, to: 20_000 },
  ])
}

test "a tile fits the cache, and is long on both sides" {
  square = [Loop { count: 5000, from: 20_000, to: 4 }, Loop { count: 5000, from: 4, to: 20_000 }]
  expect tile_of(square, 4).map(each => each.count) == [64, 64]
}

test "a large box, whose steps don't divide evenly" {
  expect_plain_result(4, [
    Loop { count: 301, from: 2000, to: 4 },
    Loop { count: 499, from: 4, to: 1300 },
  ])

  expect_plain_result(110_000, [Loop { count: 5, from: 110_001, to: 110_002 }])
}
