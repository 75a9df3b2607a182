// Why loops can be reordered, joined and cut into tiles without changing the moves that they make.
part of tiles

spec fn are_alike(a: [Loop], a_width: Int, b: [Loop], b_width: Int) -> Bool {
  every move: Move { makes(a, a_width, move) == makes(b, b_width, move) }
}

spec fn has_steps_of(tile: [Loop], loops: [Loop]) -> Bool {
  loops.size <= tile.size
    and every i in 0..loops.size { tile[i].from == loops[i].from and tile[i].to == loops[i].to }
}

// Whether the other loops have made their moves for each of the first `count` steps of `outer`.
spec fn Transfer.has_steps(self, to: [u8], others: [Loop], outer: Loop, count: Int) -> Bool {
  every move: Move {
    every steps in 0..count {
      if makes(others, @width, move.less(outer, steps)) { @has_reached(to, move.to) }
    }
  }
}

proof fn one_more_loop(loops: [Loop], outer: Loop, width: Int) {
  claim every move: Move {
    makes(loops + [outer], width, move)
      == any steps in 0..outer.count { makes(loops, width, move.less(outer, steps)) }
  }
}

proof fn any_loop_can_be_outermost(front: [Loop], each: Loop, back: [Loop], width: Int) {
  claim every move: Move {
    makes(front + [each] + back, width, move)
      == any steps in 0..each.count { makes(front + back, width, move.less(each, steps)) }
  }

  decreases back.size

  if back.last() is some(outer) {
    inner = back[..back.size - 1]
    any_loop_can_be_outermost(front, each, inner, width)
    prove front + [each] + back == front + [each] + inner + [outer]
    prove front + back == front + inner + [outer]
    one_more_loop(front + [each] + inner, outer, width)
    one_more_loop(front + inner, outer, width)
    prove every move: Move {
      every i in 0..each.count {
        every j in 0..outer.count {
          move.less(each, i).less(outer, j) == move.less(outer, j).less(each, i)
        }
      }
    }
  }
}

proof fn alike_with_one_more(a: [Loop], a_width: Int, b: [Loop], b_width: Int, outer: Loop) {
  require are_alike(a, a_width, b, b_width)
  claim are_alike(a + [outer], a_width, b + [outer], b_width)
}

proof fn any_order_is_alike(a: [Loop], b: [Loop], width: Int) {
  require is_permutation(a, b)
  claim are_alike(a, width, b, width)
  decreases a.size

  if a.last() is some(outer) {
    at = b.find(outer) else 0
    any_order_is_alike(a[..a.size - 1], b[..at] + b[at + 1..], width)
    any_loop_can_be_outermost(b[..at], outer, b[at + 1..], width)
  }
}

proof fn reordering_keeps_moves(loops: [Loop], order: [Int], width: Int) {
  require is_permutation(order, range_list(0, loops.size)),
    every index in order { 0 <= index < loops.size }
  claim are_alike(order.map(index => loops[index]), width, loops, width)

  prove range_list(0, loops.size).map(index => loops[index]) == loops

  any_order_is_alike(order.map(index => loops[index]), loops, width)
}

proof fn single_steps_add_nothing(loops: [Loop], width: Int) {
  claim are_alike(loops.filter(each => each.count > 1), width, loops, width)

  if loops.last() is some(outer) {
    inner = loops[..loops.size - 1]
    single_steps_add_nothing(inner, width)
    prove every move: Move { move.less(outer, 0) == move }
  }
}

proof fn bytes_are_a_loop(loops: [Loop]) {
  require loops.size >= 1, loops[0].from == 1, loops[0].to == 1
  claim are_alike(loops, 1, loops[1..], loops[0].count)

  last = loops.size - 1
  if last > 0 {
    bytes_are_a_loop(loops[..last])
  } else {
    prove every move: Move {
      makes(loops[..0], 1, move.less(loops[0], move.to)) == (move.from == move.to)
    }
  }
}

proof fn joining_is_alike(loops: [Loop], next: Loop, joined: [Loop]) {
  spec last = loops.size - 1

  require last >= 0,
    joined.size == loops.size,
    joined[..last] == loops[..last],
    has_steps_of(joined, loops)
  require next.from == loops[last].from * loops[last].count,
    next.to == loops[last].to * loops[last].count
  require joined[last].count == loops[last].count * next.count

  claim are_alike(joined, 1, loops + [next], 1)

  (inner, both) = (loops[last], joined[last])
  prove every move: Move {
    if makes(joined, 1, move) { makes(loops + [next], 1, move) }
  } by {
    prove every steps in 0..both.count {
      if makes(loops[..last], 1, move.less(both, steps)) { makes(loops + [next], 1, move) }
    } by {
      prove move.less(both, steps)
        == move.less(next, steps / inner.count).less(inner, steps % inner.count)
    }
  }

  prove every move: Move {
    if makes(loops + [next], 1, move) { makes(joined, 1, move) }
  } by {
    prove every i in 0..next.count {
      every j in 0..inner.count {
        if makes(loops[..last], 1, move.less(next, i).less(inner, j)) { makes(joined, 1, move) }
      }
    } by {
      prove move.less(next, i).less(inner, j) == move.less(both, i * inner.count + j)
    }
  }
}

proof fn alike_is_done(a: Transfer, b: Transfer, before: [u8], after: [u8]) {
  require a.from == b.from, are_alike(a.loops, a.width, b.loops, b.width), a.is_done(before, after)
  claim b.is_done(before, after)
}

// What a copy that starts some steps along `outer` does for the whole copy.
proof fn part_is_done(
  whole: Transfer,
  loops: [Loop],
  outer: Loop,
  steps: Int,
  before: [u8],
  after: [u8],
) {
  spec (from, to) = (steps * outer.from, steps * outer.to)

  require 0 <= from <= whole.from.size,
    0 <= to <= before.size,
    after.size == before.size,
    after[..to] == before[..to]
  require Transfer { from: whole.from[from..], loops, width: whole.width }.is_done(
    before[to..],
    after[to..],
  )
  require every move: Move {
    if makes(loops, whole.width, move.less(outer, steps)) { makes(whole.loops, whole.width, move) }
  }

  claim whole.is_under_way(before, after)
  claim every move: Move {
    if makes(loops, whole.width, move.less(outer, steps)) { whole.has_reached(after, move.to) }
  }
}

// The same for a copy that takes several of `outer`'s steps, as `some_of`.
proof fn steps_are_done(
  whole: Transfer,
  front: [Loop],
  outer: Loop,
  back: [Loop],
  first: Int,
  some_of: Loop,
  before: [u8],
  after: [u8],
) {
  spec (from, to) = (first * outer.from, first * outer.to)

  require whole.loops == front + [outer] + back, 0 <= first <= outer.count - some_of.count
  require some_of.from == outer.from, some_of.to == outer.to
  require 0 <= from <= whole.from.size,
    0 <= to <= before.size,
    after.size == before.size,
    after[..to] == before[..to]
  require Transfer {
    from: whole.from[from..],
    loops: front + [some_of] + back,
    width: whole.width,
  }.is_done(before[to..], after[to..])

  claim whole.is_under_way(before, after)
  claim every move: Move {
    every steps in first..first + some_of.count {
      if makes(front + back, whole.width, move.less(outer, steps)) {
        whole.has_reached(after, move.to)
      }
    }
  }

  any_loop_can_be_outermost(front, outer, back, whole.width)
  any_loop_can_be_outermost(front, some_of, back, whole.width)
  prove every move: Move {
    every steps in 0..some_of.count {
      move.less(outer, first).less(some_of, steps) == move.less(outer, first + steps)
    }
  }

  part_is_done(whole, front + [some_of] + back, outer, first, before, after)
}
