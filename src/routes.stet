// Searches for the intermediate layouts that make a copy cheapest. Each extra pass reads and writes
// the whole array again, but it can make every request far larger.
//
// It's a shortest path. The nodes are the blocks that a pass might use, and the edge between two of
// them is the best layout for a file that one writes and the other reads.
import ./blocks { Room }
import ./estimates
import ./layouts { Layout }
import ./passes { Pass, leads, splits_only_input }
import ./series { Split }
import ./shapes { Extent, Shape, product }
import ./sources { Source }

// The cheapest known way to have read the array in blocks of one shape.
data Arrival {
  cost: F64,        // in requests
  previous: Size?,  // the block of the pass before, if there is one
  layout: Layout,   // the file that's read
  is_settled: Bool = false,
}

spec fn Arrival.is_reached_from(self, from: Layout) -> Bool {
  @layout.array == from.array and (@previous is not none or @layout == from)
}

// Returns the cheapest passes that it finds. `pass_cost` is the number of requests that take as
// long as moving one pass's bytes. With a `split`, the first pass reads that series.
pub fn cheapest(
  from: Layout,
  to: Layout,
  room: Room,
  pass_cost: F64,
  split: Split? = none,
) -> List<Pass> {
  claim leads(result, from, to), splits_only_input(result, split)
  claim every pass in result { pass.source.given.array == from.array }
  claim every pass in result { product(pass.block) <= room.window }

  source = Source(from, split)
  target = to.simplest()
  nodes = blocks.candidates(source, target, room.window)
  var arrivals = nodes.map(block => {
    reads = estimates.reads(source, block, block, room.buffer)
    Arrival { cost: F64(reads), previous: none, layout: from }
  })

  var last = 0, lowest = F64.infinity()
  while nearest_unsettled(arrivals) is some(at) and arrivals[at].cost < lowest {
    // A way with no pass before it reads the old layout, so tracing any way back ends there.
    invariant every arrival in arrivals { arrival.is_reached_from(from) }

    arrivals[at].is_settled = true
    cost = arrivals[at].cost
    total = cost + F64(estimates.in_file(target, nodes[at], room.buffer))
    if total < lowest { (last, lowest) = (at, total) }

    for next, edit arrival in arrivals {
      invariant every each in arrivals { each.is_reached_from(from) }

      if cost + pass_cost >= min(arrival.cost, lowest) { continue }
      (layout, count) = best_between(from, nodes[at], nodes[next], room)
      through = cost + pass_cost + F64(count)
      if through < arrival.cost { arrival = Arrival { cost: through, previous: at, layout } }
    }
  }

  var route: List<Pass> = [Pass { source: Source(arrivals[last].layout), to, block: nodes[last] }]
  while arrivals[last].previous is some(previous) {
    // The route is built from its end, so each pass writes what the one listed before it reads.
    invariant route.size >= 1 and route[0].to == to
    invariant route[route.size - 1].source.given == arrivals[last].layout
    invariant every i in 1..route.size { route[i].to == route[i - 1].source.given }
    invariant every pass in route {
      pass.source.given.array == from.array and pass.source.files is :one
    }

    route.push(Pass {
      source: Source(arrivals[previous].layout),
      to: arrivals[last].layout,
      block: nodes[previous],
    })

    last = previous
  }

  route[route.size - 1].source = source
  route.reversed()
}

fn nearest_unsettled(arrivals: [Arrival]) -> Size? {
  nearest = try arrivals.find_min_by(arrival => (arrival.is_settled, arrival.cost))
  if arrivals[nearest].is_settled { none } else { nearest }
}

// Returns the layout that takes the fewest requests to write in one shape of block and read in
// another, and that number.
fn best_between(from: Layout, written: Shape, reread: Shape, room: Room) -> (Layout, Int) {
  claim result.0.array == from.array

  rank = written.size
  overlap: Shape = List.filled_by(rank, axis => min(written[axis], reread[axis]))
  divisor: Shape = List.filled_by(rank, axis => {
    // A block that spans an axis cuts no chunk on it.
    if max(written[axis], reread[axis]) == from.array[axis] {
      overlap[axis]
    } else {
      written[axis].gcd(reread[axis])
    }
  })

  // One side gets long runs if the axes on which its blocks are the longer ones vary fastest.
  for_reader = from.order.sorted_by(axis => F64(reread[axis]) / F64(written[axis]))
  for_writer = from.order.sorted_by(axis => F64(written[axis]) / F64(reread[axis]))
  options = [
    (overlap, for_writer),
    (overlap, for_reader),
    (written, for_reader),
    (reread, for_writer),
    (divisor, for_writer),
    (divisor, for_reader),
  ]

  costed = options.map(((chunk, order)) => {
    layout = Layout { array: from.array, order, chunk }
    simplest = layout.simplest()
    writes = estimates.in_file(simplest, written, room.buffer)
    (layout, writes + estimates.in_file(simplest, reread, room.buffer))
  })

  costed.min_by(option => option.1) else panic("there are six options")
}
