// Why a copy of two loops, by items or in vectors, makes the moves that were asked for.
part of tiles

spec fn plane(from: [u8], item_bytes: Int, inner: Loop, outer: Loop) -> Transfer {
  Transfer { from, loops: [inner, outer], width: item_bytes }
}

// The move of an item's first byte, in a copy of two loops.
spec fn Transfer.item(self, row: Int, column: Int) -> Move {
  [inner, outer] = @loops else return Move { from: 0, to: 0 }
  Move { from: row * outer.from + column * inner.from, to: row * outer.to + column * inner.to }
}

spec fn Transfer.has_item(self, to: [u8], row: Int, column: Int) -> Bool {
  start = @item(row, column).to
  every at in start..start + @width { @has_reached(to, at) }
}

spec fn Transfer.has_items(self, to: [u8], first_row: Int, end_row: Int, columns: Int) -> Bool {
  every row in first_row..end_row {
    every column in 0..columns { @has_item(to, row, column) }
  }
}

// A copy never undoes its own work, even where two squares overlap.
proof fn items_stay(transfer: Transfer, original: [u8], before: [u8], after: [u8]) {
  require transfer.is_under_way(original, before), transfer.is_under_way(before, after)
  claim transfer.is_under_way(original, after)
  claim every row: Size {
    every column: Size {
      if transfer.has_item(before, row, column) { transfer.has_item(after, row, column) }
    }
  }
}

proof fn byte_is_copied(transfer: Transfer, to: [u8], row: Int, column: Int, byte: Int) {
  spec item = transfer.item(row, column)

  require transfer.loops.size == 2, 0 <= byte < transfer.width
  require 0 <= column < transfer.loops[0].count, 0 <= row < transfer.loops[1].count
  require to.get(item.to + byte) is some(copied) and transfer.from.get(item.from + byte) == copied

  claim transfer.has_reached(to, item.to + byte)

  move = Move { from: item.from + byte, to: item.to + byte }
  in_row = move.less(transfer.loops[1], row)
  prove makes(transfer.loops[..1][..0], transfer.width, in_row.less(transfer.loops[0], column))
}

proof fn item_is_copied(transfer: Transfer, before: [u8], after: [u8], row: Int, column: Int) {
  spec item = transfer.item(row, column)

  require transfer.loops.size == 2,
    0 <= column < transfer.loops[0].count,
    0 <= row < transfer.loops[1].count
  require after.size == before.size, 0 <= item.to <= after.size - transfer.width
  require every at in 0..after.size {
    if item.to <= at < item.to + transfer.width {
      transfer.from.get(at - item.to + item.from) == after[at]
    } else {
      after[at] == before[at]
    }
  }

  claim transfer.is_under_way(before, after) and transfer.has_item(after, row, column)

  prove every at in item.to..item.to + transfer.width { transfer.has_reached(after, at) } by {
    byte_is_copied(transfer, after, row, column, at - item.to)
  }
}

// The same for `count` items that are side by side in the destination.
proof fn line_is_copied(
  transfer: Transfer,
  before: [u8],
  after: [u8],
  row: Int,
  first: Int,
  count: Int,
) {
  spec start = transfer.item(row, first).to
  spec size = transfer.width

  require transfer.loops.size == 2, size > 0, transfer.loops[0].to == size, count > 0
  require 0 <= first <= transfer.loops[0].count - count, 0 <= row < transfer.loops[1].count
  require after.size == before.size, 0 <= start <= after.size - count * size
  require every at in 0..after.size {
    start <= at < start + count * size or after[at] == before[at]
  }

  require every k in 0..count * size {
    transfer.from.get(transfer.item(row, first + k / size).from + k % size) == after[start + k]
  }

  claim transfer.is_under_way(before, after)
  claim every column in first..first + count { transfer.has_item(after, row, column) }

  prove every at in start..start + count * size { transfer.has_reached(after, at) } by {
    byte_is_copied(transfer, after, row, first + (at - start) / size, (at - start) % size)
  }
}

proof fn plane_is_done(transfer: Transfer, before: [u8], after: [u8]) {
  require transfer.loops.size == 2, transfer.is_under_way(before, after)
  require transfer.has_items(after, 0, transfer.loops[1].count, transfer.loops[0].count)
  claim transfer.is_done(before, after)
}
