import sim
import ./copies { Memory }
import ./in_memory
import ./model
import ./model_sources { source_of, split_of }
import ./shapes { Region }

fn any_job() -> Job {
  array = model.any_array()
  value_size = sim.one_of([1, 3, 4])
  Job {
    from: model.any_layout(array),
    to: model.any_layout(array),
    value_size,
    budget: 2 * value_size + Sim.below(value_size * sim.one_of([10, 60, 700])),
    request_cost: sim.one_of([4, 64, 1 << 20]),
  }
}

// 1,000 snapshots of 1,000 by 1,000 values, which become one history for each location.
fn snapshots_job(budget: Size) -> Job {
  from = Layout { array: [1000, 1000, 1000], order: [0, 1, 2], chunk: [1, 1000, 1000] }
  to = Layout { ..from, order: [1, 2, 0], chunk: [1000, 1, 1] }
  Job { from, to, value_size: 4, budget, request_cost: 1 << 18 }
}

// The plan has to give the new layout, in its budget and with the bytes that it says. If the job
// has a split, `series` is the model of its input.
fn expect_good_plan(job: Job, series: model.Series? = none) -> Plan {
  plan = Plan(job)
  expect plan.memory_bytes() <= job.budget

  var files: List<List<u8>> = match series {
    some(input) => input.file_bytes(job.value_size)
    none => [model.file_bytes(job.from, job.value_size)]
  }

  var memory = Memory(job.value_size, plan.room), bytes_each_way = 0
  for pass in plan.passes {
    files = [in_memory.run_pass(pass, edit memory, files)]
    bytes_each_way += files[0].size
  }

  expect files[0] == model.file_bytes(job.to, job.value_size)
  expect bytes_each_way == plan.bytes_each_way()
  plan
}

test "any plan does its job" (_seed: u32) { _ = expect_good_plan(any_job()) }

test "any plan for a series does its job" (_seed: u32) {
  job = any_job()
  input = model.any_series(job.from)
  _ = expect_good_plan(Job { ..job, split: split_of(input) }, input)
}

// The arrays above are too small for more passes to pay, as a rule.
fn any_larger_job() -> Job {
  array: Shape = List.filled_by(3, _ => 12 + Sim.below(12))
  from = model.any_layout(array)
  Job {
    from,
    to: model.any_layout(array),
    value_size: 1,
    budget: 400 + Sim.below(600),
    request_cost: 1 << 20,
  }
}

test "any plan of several passes does its job" (_seed: u32) {
  loop {
    job = any_larger_job()
    if Plan(job).passes.size > 1 {
      expect expect_good_plan(job).temporary_bytes() == volume(job.from.array)
      return
    }
  }
}

test "any plan of several passes for a series does its job" (_seed: u32) {
  loop {
    joined = any_larger_job()
    input = model.any_series(joined.from)
    job = Job { ..joined, split: split_of(input) }
    if Plan(job).passes.size > 1 {
      expect expect_good_plan(job, input).temporary_bytes() == volume(job.from.array)
      return
    }
  }
}

fn chunk_of(layout: Layout, point: [Int]) -> List<Int> {
  List.filled_by(point.size, axis => point[axis] / layout.chunk[axis])
}

// Reads the old chunks once each in the given order, writes each new chunk as soon as it's whole,
// and returns the most values that were held at once.
fn peak_of_one_pass(old_chunk_of: fn([Int]) -> List<Int>, to: Layout, order: [List<Int>]) -> Int {
  var unread = Map<List<Int>, Int>(), sizes = Map<List<Int>, Int>()
  var old_chunks = Map<List<Int>, List<List<Int>>>()
  for point in order {
    unread.increment(chunk_of(to, point))
    sizes.increment(chunk_of(to, point))
    old_chunks.get_or_insert(old_chunk_of(point), []).push(chunk_of(to, point))
  }

  var held = 0, peak = 0
  for _, destinations in old_chunks {
    held += destinations.size
    peak = max(peak, held)
    for chunk in destinations {
      edit left = unread.get_or_insert(chunk, 0)
      left -= 1
      if left == 0 {
        held -= sizes.get(chunk) else panic("every chunk was counted")
      }
    }
  }

  peak
}

test "if any order of reading each chunk once fits, there's no intermediate file" (_seed: u32) {
  job = any_job()
  for order in [job.from, job.to, model.any_layout(job.from.array)] {
    peak = peak_of_one_pass(point => chunk_of(job.from, point), job.to, model.file_order(order))
    plan = Plan(Job { ..job, budget: max(peak, 2) * job.value_size })
    expect plan.passes.size == 1 and plan.temporary_bytes() == 0
  }
}

test "if any order of reading each of a series' chunks once fits, it isn't joined" (_seed: u32) {
  job = any_job()
  input = model.any_series(job.from)
  files = input.file_orders()
  var chunks = Map<List<Int>, List<Int>>()
  for index, points in files {
    for point in points {
      local = List.filled_by(point.size, axis => point[axis] - points[0][axis])
      chunks[point] = chunk_of(job.from, local) + [index]
    }
  }

  for order in [files.flatten(), model.file_order(job.from), model.file_order(job.to)] {
    peak = peak_of_one_pass(point => chunks.get(point) else panic("it's in a file"), job.to, order)
    tight = Job { ..job, budget: max(peak, 2) * job.value_size, split: split_of(input) }
    expect tight.least_for_one_pass() <= peak and Plan(tight).temporary_bytes() == 0
  }
}

test "the rule for one pass holds to the byte, even where two passes would be cheaper" {
  from = Layout { array: [4096, 4096], order: [0, 1], chunk: [1, 16] }
  to = Layout { ..from, order: [1, 0], chunk: [16, 1] }
  job = Job { from, to, value_size: 4, budget: 16 * 16 * 4, request_cost: 1 << 18 }
  expect Plan(job).passes.size == 1
  expect Plan(Job { ..job, budget: job.budget - 1 }).passes.size > 1
}

test "the rule for one pass goes by the largest chunk that's really in any file" {
  from = Layout { array: [4096, 4096], order: [0, 1], chunk: [1, 20] }
  to = Layout { ..from, order: [1, 0], chunk: [16, 1] }

  // The last length is cut to 16 by the axis's end.
  lengths = List<Extent>.filled(510, 8) + [1000]
  job = Job {
    from,
    to,
    value_size: 4,
    budget: 16 * 16 * 4,
    request_cost: 1 << 18,
    split: Split.of(1, 4096, lengths),
  }

  expect job.least_for_one_pass() == 16 * 16 and Plan(job).passes.size == 1
  expect Job { ..job, split: Split.of(1, 4096, [8, 30]) }.least_for_one_pass() == 16 * 20
}

test "blocks line up with files that the chunks don't divide" {
  from = Layout { array: [2400, 100, 100], order: [1, 2, 0], chunk: [10, 100, 100] }
  to = Layout { ..from, order: [0, 1, 2], chunk: [1, 100, 100] }
  split = Split.of(0, 2400, [23])
  plan = Plan(Job { from, to, value_size: 4, budget: 4 << 20, request_cost: 32 << 10, split })
  [pass] = plan.passes else panic("one pass fits")
  expect pass.block[0] % 23 == 0

  // Each of four cores reads its part of a file's three chunks.
  expect plan.requests(pass).reads <= 4 * 3 * 2400.ceil_div(23)
}

test "monthly files of histories are read in whole months, since even blocks would cut them" {
  from = Layout { array: [3650, 720, 1440], order: [1, 2, 0], chunk: [3650, 720, 1440] }
  to = Layout { ..from, order: [0, 1, 2], chunk: [1, 720, 1440] }
  split = Split.of(0, 3650, [31, 28, 31, 30, 31, 30, 31, 31, 30, 31, 30, 31])
  plan = Plan(Job { from, to, value_size: 4, budget: 128 << 20, request_cost: 32 << 10, split })
  [pass] = plan.passes else panic("one pass fits")
  expect pass.source.files is :series(_, :by_file) and pass.block[0] >= 31
  requests = plan.requests(pass)
  expect plan.array_bytes / max(requests.reads, requests.writes) > 256 << 10
}

// A series of grids that's split on its first axis, where each new chunk is one position long. The
// budget is several times what one pass needs.
fn any_roomy_series() -> (Job, Split) {
  usual = sim.one_of([5, 30, 365, 1000])
  lengths = List<Extent>.filled_by(sim.one_of([1, 4, 40]), _ => usual + Sim.below(4))
  array: Shape = [40 * usual, 50 + Sim.below(700), 50 + Sim.below(1400)]
  tile = sim.one_of([10, 48, 2000])
  chunk: Shape = [sim.one_of([3, 7, 24, array[0]]), min(tile, array[1]), min(tile, array[2])]
  split = Split.of(0, array[0], lengths) else panic("there are few files")
  job = Job {
    from: Layout { ..model.any_layout(array), chunk },
    to: Layout { ..model.any_layout(array), chunk: [1, array[1], array[2]] },
    value_size: 4,
    budget: 8,
    request_cost: 32 << 10,
    split,
  }

  (Job { ..job, budget: job.least_for_one_pass() * job.value_size * sim.one_of([2, 5, 20]) }, split)
}

// What the requests in the preview of a single pass cost.
fn previewed_cost(job: Job) -> F64 {
  plan = Plan(job)
  [pass] = plan.passes else panic("one pass fits")
  job.prices().total(plan.requests(pass))
}

test "a series' requests cost little more than those of its files, alone or joined" (_seed: u32) {
  (job, split) = any_roomy_series()
  from = split.file_layout(job.from, split.longest)
  one_file = Job { ..job, from, to: split.file_layout(job.to, split.longest), split: none }
  alone = F64(split.file_count()) * previewed_cost(one_file)
  joined =
    previewed_cost(Job { ..job, from: Layout { ..job.from, chunk: from.chunk }, split: none })
  expect previewed_cost(job) <= 2.0 * max(alone, joined)
}

test "a smaller budget takes more passes, and never more than one temporary file" {
  for (budget, pass_count) in [(1 << 32, 1), (1 << 28, 1), (1 << 24, 2), (1 << 18, 3)] {
    plan = Plan(snapshots_job(budget))
    expect plan.passes.size == pass_count
    expect plan.temporary_bytes() == if pass_count == 1 { 0 } else { 4_000_000_000 }
  }
}

test "passes take turns between the output and the temporary file" {
  three = Plan(snapshots_job(1 << 18))
  expect List.filled_by(4, done => three.place_after(done))
    == [:input, :output, :temporary, :output]
  two = Plan(snapshots_job(1 << 24))
  expect List.filled_by(3, done => two.place_after(done)) == [:input, :temporary, :output]
}

test "the largest arrays can be planned" {
  arrays: List<Shape> = [[1 << 56], [1 << 28, 1 << 28], [3, 1 << 26, 357_913_941]]
  for array in arrays {
    axes = List<Size>.filled_by(array.size, axis => axis)
    from = Layout { array, order: axes, chunk: array }
    to = Layout { array, order: axes.reversed(), chunk: array.map(extent => extent / 2 + 1) }
    for budget in [2, 1000, 1 << 56] {
      plan = Plan(Job { from, to, value_size: 1, budget, request_cost: 1 << 56 })
      expect plan.memory_bytes() <= budget and plan.bytes_each_way() >= volume(array)
    }
  }
}

test "only the last pass is synced early, and only if its writes are large" {
  two = Plan(snapshots_job(1 << 24))
  expect not two.syncs_early(0) and two.syncs_early(1)
  expect not Plan(snapshots_job(1 << 12)).syncs_early(Plan(snapshots_job(1 << 12)).passes.size - 1)
}

test "a large budget goes unused sooner for small reads than for small writes, or a slow disk" {
  forth = Job { ..snapshots_job(1 << 32), request_cost: 32 << 10 }
  back = Job { ..forth, from: forth.to, to: forth.from }
  expect 32 << 20 < Plan(forth).memory_bytes() < 128 << 20
  expect 128 << 20 < Plan(back).memory_bytes() < 512 << 20
  expect Plan(Job { ..forth, request_cost: 1 << 20 }).memory_bytes() > 512 << 20
}

// The preview's numbers of requests have to be near those that the passes really make.
fn expect_fair_estimates(plan: Plan, factor: Int) {
  var memory = Memory(plan.value_size, plan.room)
  for pass in plan.passes {
    previewed = plan.requests(pass)
    made = in_memory.count_requests(pass, edit memory)
    expect made.reads <= factor * previewed.reads and previewed.reads <= factor * made.reads
    expect made.writes <= factor * previewed.writes and previewed.writes <= factor * made.writes
  }
}

test "the preview counts the small reads where cores share a block that cuts the old chunks" {
  from = Layout { array: [63, 243, 368], order: [1, 2, 0], chunk: [3, 27, 17] }
  to = Layout { ..from, chunk: [6, 11, 19] }
  plan = Plan(Job { from, to, value_size: 1, budget: 32 << 20, request_cost: 32 << 10 })
  expect plan.room.cores > 1
  expect_fair_estimates(plan, 2)
}

// Chunks are small beside the array, so that cutting them makes many more requests than not.
fn any_plan_of_small_chunks() -> Plan {
  rank = 2 + Sim.below(2)
  array: Shape = List.filled_by(rank, _ => 10 + Sim.below(if rank == 2 { 190 } else { 30 }))
  [from, to] = List.filled_by(2, _ => {
    Layout { ..model.any_layout(array), chunk: array.map(_ => 1 + Sim.below(6)) }
  }) else panic("there are two")

  block: Shape = array.map(length => sim.one_of([length, length - Sim.below(length - 2)]))
  cores = 1 + Sim.below(4)
  room = Room {
    window: volume(block),
    buffer: volume(block).ceil_div(cores << Sim.below(4)),
    cores,
  }

  passes: List<Pass> = [Pass { source: Source(from), to, block }]
  Plan { passes, room, value_size: 1, array_bytes: volume(array) }
}

test "the preview's requests are near the real ones for any pass, on any number of cores" (
  _seed: u32,
) {
  expect_fair_estimates(any_plan_of_small_chunks(), 6)
}

test "the preview's requests are near the real ones for any series" (_seed: u32) {
  var plan = any_plan_of_small_chunks()
  input = model.any_series(plan.passes[0].source.given)
  plan.passes[0].source = source_of(input, each(:even, :by_file))
  expect_fair_estimates(plan, 6)
}
