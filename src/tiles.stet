// Copies a box of values between two buffers that arrange them differently. It goes a tile at a
// time, so that each cache line on either side is used in full before it's evicted.
part proofs/loops, proofs/planes

import ./shapes { Extent, volume }

// A tile's source and its destination fit in a first-level cache together.
const tile_bytes = 16 * 1024
const vector_bytes = 16  // the narrowest that's used

// One loop of a copy: how many steps it takes, and how many bytes each moves on either side.
pub data Loop { count: Extent, from: Size, to: Size }

// The offsets of one byte in the source and in the destination.
pub spec data Move { from: Int, to: Int }

// Whether some combination of the loops' steps, and one of `width` bytes, make this move.
pub spec fn makes(loops: [Loop], width: Int, move: Move) -> Bool {
  outer = loops.last() else return move.from == move.to and 0 <= move.to < width
  any steps in 0..outer.count {
    makes(loops[..loops.size - 1], width, move.less(outer, steps))
  }
}

pub spec fn Move.less(self, each: Loop, steps: Int) -> Move {
  Move { from: @from - steps * each.from, to: @to - steps * each.to }
}

// A copy that's asked for.
pub spec data Transfer { from: List<u8>, loops: List<Loop>, width: Int }

// Whether the destination has a byte here that one of the moves brings here.
pub spec fn Transfer.has_reached(self, to: [u8], at: Int) -> Bool {
  0 <= at < to.size and any source in 0..@from.size {
    makes(@loops, @width, Move { from: source, to: at }) and to[at] == @from[source]
  }
}

// Whether every byte that has changed is one that the copy was to write.
pub spec fn Transfer.is_under_way(self, before: [u8], after: [u8]) -> Bool {
  after.size == before.size
    and every at in 0..after.size { after[at] == before[at] or @has_reached(after, at) }
}

pub spec fn Transfer.is_done(self, before: [u8], after: [u8]) -> Bool {
  @is_under_way(before, after) and every move: Move {
    if makes(@loops, @width, move) { @has_reached(after, move.to) }
  }
}

// Copies `width` bytes for each combination of the loops' steps, which may be listed in any order.
// In the destination, each loop's step has to pass over all that the shorter steps write.
pub fn copy_box(from: [u8], edit to: [u8], width: Extent, take loops: List<Loop>) {
  claim Transfer { from, loops: old loops, width }.is_done(old to, to)

  item_bytes = simplify(edit loops, width)
  whole_tile = tile_of(loops, item_bytes)
  order = loop_order(whole_tile, item_bytes)
  var tile = order.map(index => whole_tile[index])
  ordered = order.map(index => loops[index])
  proof reordering_keeps_moves(loops, order, item_bytes)
  prove ordered + tile[ordered.size..] == ordered
  copy_tiles(from, edit to, item_bytes, ordered, edit tile, 0)
  proof alike_is_done(
    Transfer { from, loops: ordered, width: item_bytes },
    Transfer { from, loops: old loops, width },
    old to,
    to,
  )
}

// Joins loops that continue one another on both sides, and returns the number of bytes that can be
// copied as one item. It leaves at least two loops, sorted by their steps in the destination.
fn simplify(edit loops: List<Loop>, width: Extent) -> Extent {
  claim are_alike(loops, result, old loops, width)

  loops.retain(each => each.count > 1)
  proof single_steps_add_nothing(old loops, width)
  spec unsorted = loops
  loops.sort_by(each => each.to)
  proof any_order_is_alike(loops, unsorted, width)
  var joined: List<Loop> = [Loop { count: width, from: 1, to: 1 }]
  proof bytes_are_a_loop(joined)
  for done, next in loops {
    proof alike_with_one_more(joined, 1, loops[..done], width, next)
    spec unjoined = joined
    edit last = joined[joined.size - 1]
    if next.from == last.from * last.count and next.to == last.to * last.count {
      last.count *= next.count
      proof joining_is_alike(unjoined, next, joined)
    } else {
      joined.push(next)
    }
  }

  proof bytes_are_a_loop(joined)
  item = joined.remove(0)
  while joined.size < 2 {
    proof any_loop_can_be_outermost([], Loop { count: 1, from: 0, to: 0 }, joined, item.count)
    joined.insert(0, Loop { count: 1, from: 0, to: 0 })
  }

  loops = joined
  item.count
}

// Shrinks the box to a tile, cutting first where that breaks up the fewest cache lines.
fn tile_of(loops: [Loop], item_bytes: Extent) -> List<Loop> {
  claim result.size == loops.size and has_steps_of(result, loops)

  var tile = copy loops, items = volume(loops.map(each => each.count))
  while items > 1 and items * item_bytes > tile_bytes {
    index = tile.find_max_by(each => (each.count - 1) * min(each.from, each.to))
      else panic("a tile has loops")
    count = tile[index].count

    // The largest power of two below the count, so that vectors divide it.
    tile[index].count = 1 << (u64(count - 1).bit_width() - 1)
    items = items / count * tile[index].count
  }

  tile
}

// Orders the loops from the inside out: a transposition's two if there's one, and then the longest.
fn loop_order(tile: [Loop], item_bytes: Extent) -> List<Int> {
  claim is_permutation(result, range_list(0, tile.size))

  var order = List.filled_by(tile.size, index => index)
  prove order == range_list(0, tile.size)
  if tile.find_where(each => each.from == item_bytes) is some(row)
      and row > 0
      and is_transposition(tile[0], tile[row], item_bytes) {
    order.swap(1, row)
    order[2..].sort_by(index => -tile[index].count)
  } else {
    order.sort_by(index => -tile[index].count)
  }

  order
}

// Whether the two loops turn rows into columns, and are long enough to do it in vectors.
fn is_transposition(column: Loop, row: Loop, item_bytes: Extent) -> Bool {
  item_bytes is 1 | 2 | 4 | 8
    and column.to == item_bytes
    and row.from == item_bytes
    and min(column.count, row.count) * item_bytes >= vector_bytes
}

// Steps through `loops` a tile at a time. The tile's counts are lowered for the last of each.
// `ahead` is the distance from the start of `from` to the tile that comes after all these.
fn copy_tiles(
  from: [u8],
  edit to: [u8],
  item_bytes: Extent,
  loops: [Loop],
  edit tile: [Loop],
  ahead: Int,
) {
  proved require has_steps_of(tile, loops)
  spec transfer = Transfer { from, loops: loops + (old tile)[loops.size..], width: item_bytes }
  claim tile == old tile
  claim transfer.is_done(old to, to)

  outer = loops.last() else return copy_tile(from, edit to, item_bytes, tile, ahead)
  index = loops.size - 1
  full = tile[index].count
  spec others = loops[..index] + tile[index + 1..]
  proof any_loop_can_be_outermost(loops[..index], outer, tile[index + 1..], item_bytes)
  for at in 0..outer.count by full {
    invariant tile == (old tile).with_item_at(index, Loop { ..outer, count: tile[index].count })
    invariant transfer.is_under_way(old to, to) and transfer.has_steps(to, others, outer, at)

    spec before = to
    tile[index].count = min(full, outer.count - at)
    copy_tiles(
      from[at * outer.from..],
      edit to[at * outer.to..],
      item_bytes,
      loops[..index],
      edit tile,
      if at + full < outer.count { full * outer.from } else { ahead - at * outer.from },
    )
    proof steps_are_done(
      transfer,
      loops[..index],
      outer,
      (old tile)[index + 1..],
      at,
      tile[index],
      before,
      to,
    )
  }

  tile[index].count = full
}

fn copy_tile(from: [u8], edit to: [u8], item_bytes: Extent, tile: [Loop], ahead: Int) {
  spec transfer = Transfer { from, loops: tile, width: item_bytes }
  claim transfer.is_done(old to, to)

  if tile.size == 2 {
    return copy_plane(from, edit to, item_bytes, tile[0], tile[1], ahead)
  }

  outer = tile[tile.size - 1]
  inner = tile[..tile.size - 1]
  for at in 0..outer.count {
    spec before = to
    copy_tile(from[at * outer.from..], edit to[at * outer.to..], item_bytes, inner, ahead)
    proof part_is_done(transfer, inner, outer, at, before, to)
  }
}

// Each common size gets code of its own, in which the size is a constant.
fn copy_plane(from: [u8], edit to: [u8], item_bytes: Extent, inner: Loop, outer: Loop, ahead: Int) {
  claim plane(from, item_bytes, inner, outer).is_done(old to, to)

  if is_transposition(inner, outer, item_bytes) {
    is_wide = min(inner.count, outer.count) * item_bytes >= 2 * vector_bytes
    return match (item_bytes, is_wide) {
      (1, _) => transpose<16, 16>(from, edit to, inner, outer, ahead)
      (2, false) => transpose<8, 16>(from, edit to, inner, outer, ahead)
      (2, true) => transpose<16, 32>(from, edit to, inner, outer, ahead)
      (4, false) => transpose<4, 16>(from, edit to, inner, outer, ahead)
      (4, true) => transpose<8, 32>(from, edit to, inner, outer, ahead)
      (_, false) => transpose<2, 16>(from, edit to, inner, outer, ahead)
      (_, true) => transpose<4, 32>(from, edit to, inner, outer, ahead)
    }
  }

  match item_bytes {
    1 => copy_items(from, edit to, 1, inner, outer)
    2 => copy_items(from, edit to, 2, inner, outer)
    4 => copy_items(from, edit to, 4, inner, outer)
    8 => copy_items(from, edit to, 8, inner, outer)
    16 => copy_items(from, edit to, 16, inner, outer)
    else => copy_items(from, edit to, item_bytes, inner, outer)
  }
}

inline fn copy_items(from: [u8], edit to: [u8], item_bytes: Extent, inner: Loop, outer: Loop) {
  spec transfer = plane(from, item_bytes, inner, outer)
  claim transfer.is_done(old to, to)

  for row in 0..outer.count {
    var from_at = row * outer.from, to_at = row * outer.to
    for column in 0..inner.count {
      invariant from_at == row * outer.from + column * inner.from
      invariant to_at == row * outer.to + column * inner.to

      spec before = to
      to[to_at..to_at + item_bytes].copy_from(from[from_at..from_at + item_bytes])
      proof item_is_copied(transfer, before, to, row, column)
      from_at += inner.from
      to_at += inner.to
    }
  }

  proof plane_is_done(transfer, old to, to)
}

// Transposes in squares of n by n items, where n items fill a vector of `width` bytes. The last
// square on each side overlaps the one before if it has to, since copying an item twice does no
// harm. The processor can't guess which lines the next tile needs, so this fetches them.
simd fn transpose<n, width>(from: [u8], edit to: [u8], column: Loop, row: Loop, ahead: Int) {
  proved require column.to == width / n
    and row.from == width / n
    and min(column.count, row.count) >= n
  spec transfer = plane(from, width / n, column, row)
  claim transfer.is_done(old to, to)

  for left in 0..row.count by n {
    invariant transfer.is_under_way(old to, to) and transfer.has_items(to, 0, left, column.count)

    x = min(left, row.count - n)
    for top in 0..column.count by n {
      invariant transfer.is_under_way(old to, to) and transfer.has_items(to, 0, left, column.count)
      invariant transfer.has_items(to, x, x + n, top)

      y = min(top, column.count - n)
      spec before = to
      transpose_square<n, width>(from, edit to, column, row, x, y, ahead)
      proof items_stay(transfer, old to, before, to)
    }
  }

  proof plane_is_done(transfer, old to, to)
}

inline fn transpose_square<n, width>(
  from: [u8],
  edit to: [u8],
  column: Loop,
  row: Loop,
  x: Int,
  y: Int,
  ahead: Int,
) {
  proved require column.to == width / n and row.from == width / n
  proved require 0 <= x <= row.count - n and 0 <= y <= column.count - n
  spec transfer = plane(from, width / n, column, row)
  claim transfer.is_under_way(old to, to)
  claim every r in x..x + n {
    every c in y..y + n { transfer.has_item(to, r, c) }
  }

  from_at = y * column.from + x * (width / n)
  to_at = x * row.to + y * (width / n)
  rows = transposed<n, width>(load_square<n, width>(from, from_at, column.from, ahead))
  for r in 0..n {
    spec before = to
    at = to_at + r * row.to
    edit line = to[at..at + width]
    for k in 0..width { line[k] = rows[r][k] }
    proof line_is_copied(transfer, before, to, x + r, y, n)
  }
}

inline fn load_square<n, width>(
  from: [u8],
  from_at: Int,
  step: Size,
  ahead: Int,
) -> [[u8; width]; n] {
  claim every r in 0..n {
    every k in 0..width { from.get(from_at + r * step + k) == result[r][k] }
  }

  var rows = [[u8(0); width]; n]
  for r in 0..n {
    at = from_at + r * step
    line = from[at..at + width]
    from.prefetch(at + ahead)
    for k in 0..width { rows[r][k] = line[k] }
  }

  rows
}

inline fn transposed<n, width>(square: [[u8; width]; n]) -> [[u8; width]; n] {
  spec item = width / n
  claim every r in 0..n {
    every k in 0..width { result[r][k] == square[k / item][r * item + k % item] }
  }

  var rows = square
  for round in 0..4 {
    if (1 << round) < n { rows = mix<n, width>(rows, round) }
  }

  rows
}

// One of the log2(n) rounds that transpose a square. Within each 16 bytes they interleave pairs of
// rows. A wider vector has a last round, which swaps two of the square's quarters.
inline fn mix<n, width>(rows: [[u8; width]; n], round: Int) -> [[u8; width]; n] {
  item = width / n
  side = vector_bytes / item
  var mixed = [[u8(0); width]; n]
  for r in 0..n {
    for k in 0..width {
      mixed[r][k] = if (1 << round) < side {
        first = r / side * side + r % side / 2
        lane = k / 16 * 16 + r % 2 * 8 + k % 16 / (2 * item) * item + k % item
        if k / item % 2 == 0 { rows[first][lane] } else { rows[first + side / 2][lane] }
      } else if k < vector_bytes {
        rows[r % side][(r / side * 16 + k) % width]
      } else {
        rows[(r % side + side) % n][(r / side * 16 + k - 16) % width]
      }
    }
  }

  mixed
}
