import sim
import ./model

fn cost_of(route: [Pass], room: Room, pass_cost: F64) -> F64 {
  count = route.sum(pass => {
    estimates.in_file(pass.source.layout, pass.block, room.buffer)
      + estimates.in_file(pass.to.simplest(), pass.block, room.buffer)
  })

  F64(count) + F64(route.size) * pass_cost
}

test "a route leads from the old layout to the new, and costs no more than one pass" (_seed: u32) {
  array = model.any_array()
  from = model.any_layout(array)
  to = model.any_layout(array)
  room = Room { window: 1 + Sim.below(40), buffer: 1 + Sim.below(40) }
  pass_cost = sim.one_of([0.25, 4.0, 64.0])

  route = cheapest(from, to, room, pass_cost)
  expect route[0].source.given == from and route[route.size - 1].to == to
  for i in 1..route.size { expect route[i].source.given == route[i - 1].to }
  for block in blocks.candidates(Source(from), to.simplest(), room.window) {
    expect cost_of(route, room, pass_cost)
      <= cost_of([Pass { source: Source(from), to, block }], room, pass_cost)
  }
}

// With p passes and a window of M values, every run can have M^(p / (p + 1)) of them.
test "each pass that's added to a transposition makes its runs longer" {
  side = 1 << 20
  rows = Layout { array: [side, side], order: [0, 1], chunk: [1, side] }
  columns = Layout { array: [side, side], order: [1, 0], chunk: [side, 1] }
  room = Room { window: 1 << 12, buffer: 1 << 12 }
  for (request_cost, pass_count, shortest_run) in [(8, 1, 64), (256, 2, 256), (2048, 3, 512)] {
    route = cheapest(rows, columns, room, 2.0 * F64(side * side / request_cost))
    expect route.size == pass_count
    for pass in route {
      for layout in [pass.source.given, pass.to] {
        expect estimates.in_file(layout.simplest(), pass.block, room.buffer)
          <= side * side / shortest_run
      }
    }
  }
}
