// Decides the passes of a copy, and how they use the memory budget.
import ./blocks { Room }
import ./estimates { Prices, Requests }
import ./layouts { Layout }
import ./passes { Pass, leads, splits_only_input }
import ./routes
import ./series { Split }
import ./shapes { Extent, Shape, product, single, volume }
import ./sources { Source }

// Requests gain little from being larger.
const max_request_bytes = 4 << 20

// Enough for a quick disk's requests, and small enough to stay in a core's cache.
const ample_buffer_bytes = 1 << 20

// A smaller buffer isn't worth handing to another core. More cores would only wait to write, since
// most file systems let one write to a file at a time.
const min_core_buffer_bytes = 128 << 10
const max_cores = 4

// What starting a request costs on a solid-state disk, in bytes that it could have moved.
const quick_request_cost = 32 << 10

// A disk takes whole pages, so syncing between smaller requests would write many of them twice.
const min_synced_request_bytes = 16 << 10

pub data Job {
  from: Layout,
  to: Layout,
  value_size: Extent,
  budget: Size,  // in bytes
  // how many bytes the disk could move in the time that starting a request takes
  request_cost: Extent,
  split: Split? = none,  // how the input's files share the array, if it's a series
} where budget >= 2 * value_size, from.array == to.array

pub fn Job.array_bytes(self) -> Size { volume(@from.array) * @value_size }

// Divides the budget between the window and the buffers.
fn Job.room(self) -> Room {
  claim (result.window + result.cores * result.buffer) * @value_size <= @budget

  values = @budget / @value_size
  spare = max(values / 8, 1)
  cores = @cores_for(spare)
  buffer = max(min(spare / cores, max_request_bytes / @value_size), 1)
  Room { window: values - cores * buffer, buffer, cores }
}

// How many cores should each get a buffer, out of this many values. A buffer limits the size of a
// request, so it has to be worth several times the cost of starting one.
fn Job.cores_for(self, values: Extent) -> Extent {
  least_bytes = max(min_core_buffer_bytes, 4 * @request_cost)
  min(values, (values * @value_size / least_bytes).clamp(1, max_cores))
}

fn Job.prices(self) -> Prices {
  // Reading on several cores, and the system's reading ahead, hide most of the cost of a quick
  // request. They do little for a slow one, or for writes.
  hidden = min(@request_cost, quick_request_cost) * 7 / 8

  // A byte of the window costs about as much as moving three. It has to be touched for the first
  // time, and nothing overlaps the reading of the first block or the syncing of the last.
  window_value = 3.0 * F64(@value_size)
  Prices {
    read: F64(@request_cost - hidden) / window_value,
    write: F64(@request_cost) / window_value,
  }
}

// The part of the room that a plan with this window needs.
fn Job.room_used(self, room: Room, window: Extent) -> Room {
  claim result.window == window, result.cores * result.buffer <= room.cores * room.buffer

  cores = min(room.cores, @cores_for(window))
  ample = max(ample_buffer_bytes, 16 * @request_cost) / @value_size

  // A large window needs larger pieces, if they're to use its cache lines in full.
  wanted = min(max(window / (16 * cores), ample), window.ceil_div(cores))
  Room { window, buffer: min(room.buffer, max(wanted, 1)), cores }
}

// No pass that reads each old chunk once and writes each new one whole can hold less than a box
// that's as long on each axis as the longer of the two chunks. At the array's origin, every old
// chunk in it overlaps every new one, so all of it is read before any of it can be written. In a
// series, the same is true at the origin or at the start of the longest file.
fn Job.least_for_one_pass(self) -> Extent {
  claim every box: Shape {
    if holds_chunks(self, box) { result <= product(box) }
  }

  var largest = @from.chunk
  if @split is some(split) {
    largest[split.axis] = min(largest[split.axis], split.longest)
  }

  least: Shape = List.filled_by(largest.size, axis => max(largest[axis], @to.chunk[axis]))
  prove every box: Shape {
    if holds_chunks(self, box) { product(least) <= product(box) }
  } by {
    if holds_chunks(self, box) { shapes.wider_is_larger(least, box) }
  }

  volume(least)
}

spec fn holds_chunks(job: Job, box: [Extent]) -> Bool {
  box.size == job.from.chunk.size and box.size == job.to.chunk.size and every axis in 0..box.size {
    holds_old_chunks(job, axis, box[axis]) and job.to.chunk[axis] <= box[axis]
  }
}

// A chunk is never longer than its file.
spec fn holds_old_chunks(job: Job, axis: Int, length: Int) -> Bool {
  (job.from.chunk.get(axis) is some(chunk) and chunk <= length)
    or (job.split is some(split)
      and split.axis == axis
      and every file in 0..split.file_count() { split.length(file) <= length })
}

// Where a pass reads or writes.
pub type Place = input | temporary | output

pub type Plan {
  pub readonly passes: List<Pass>,
  pub readonly room: Room,  // what the passes use of the budget
  pub readonly value_size: Extent,
  pub readonly array_bytes: Size,
}
  claim @passes.size >= 1
  claim every pass in @passes { product(pass.block) <= @room.window }

pub fn Plan.new(job: Job) -> Plan {
  // The passes lead from the old layout to the new, through layouts of the same array.
  claim leads(result.passes, job.from, job.to), splits_only_input(result.passes, job.split)
  claim every pass in result.passes { pass.source.given.array == job.from.array }

  claim result.array_bytes == product(job.from.array) * job.value_size

  // The window and the buffers fit the budget.
  claim result.value_size == job.value_size
  claim (result.room.window + result.room.cores * result.room.buffer) * job.value_size <= job.budget

  // If the budget holds any box that has room for an old chunk and for a new one, there's no
  // intermediate file.
  claim every box: Shape {
    if holds_chunks(job, box) and product(box) * job.value_size <= job.budget {
      result.passes.size == 1 and result.temporary_bytes() == 0
    }
  }

  room = job.room()
  request_values = F64(job.request_cost) / F64(job.value_size)
  var passes = if job.least_for_one_pass() * job.value_size <= job.budget {
    List.filled(1, Pass {
      source: Source(job.from, job.split),
      to: job.to,
      block: single(job.from.array.size),
    })
  } else {
    pass_cost = 2.0 * F64(volume(job.from.array)) / request_values
    routes.cheapest(job.from, job.to, room, pass_cost, job.split)
  }

  var window: Extent = 1
  for edit pass in passes {
    invariant window <= room.window
    invariant every each in passes { product(each.block) <= room.window }
    invariant leads(passes, job.from, job.to) and splits_only_input(passes, job.split)
    invariant every each in passes { each.source.given.array == job.from.array }

    job.choose_blocks(edit pass, room)
    window = max(window, volume(pass.block))
  }

  used = job.room_used(room, window)
  proof fewer_values_fit(
    used.window + used.cores * used.buffer,
    room.window + room.cores * room.buffer,
    job.value_size,
  )
  Plan { passes, room: used, value_size: job.value_size, array_bytes: job.array_bytes() }
}

// Estimates are rough, so blocks only follow the files if their requests are clearly cheaper.
const by_file_markup = 1.1

// Gives a pass the cheapest blocks that it finds, starting from the ones that it has.
fn Job.choose_blocks(self, edit pass: Pass, room: Room) {
  claim if product((old pass).block) <= room.window { product(pass.block) <= room.window }
  claim pass.source.given == (old pass).source.given and pass.to == (old pass).to
  claim pass.source.split() == (old pass).source.split()

  even = blocks.best(pass.source, pass.to, room, @prices(), pass.block)
  pass.block = even
  source = pass.source.by_file() else return
  for_even_requests = @requests_cost(pass, room)
  var lowest = for_even_requests + F64(volume(even))

  // The search can't see that a small block gets small buffers, so the even one is tried again.
  for block in [blocks.best(source, pass.to, room, @prices(), even), even] {
    by_file = Pass { source, to: pass.to, block }
    for_requests = @requests_cost(by_file, room)
    cost = for_requests + F64(volume(block))
    if for_requests * by_file_markup < for_even_requests and cost < lowest {
      (pass, lowest) = (by_file, cost)
    }
  }
}

// What a pass's requests cost, if it takes only the part of the room that it needs.
fn Job.requests_cost(self, pass: Pass, room: Room) -> F64 {
  @prices().total(pass.requests(@room_used(room, volume(pass.block)), @value_size))
}

proof fn fewer_values_fit(fewer: Int, more: Int, value_size: Extent) {
  require fewer <= more
  claim fewer * value_size <= more * value_size
}

// The file that holds the array after this many passes. They take turns between the unfinished
// output and one temporary file, so that more passes need no more space.
pub fn Plan.place_after(self, passes_done: Size) -> Place {
  // No pass writes to the input, and the last one writes to the output.
  claim if passes_done > 0 { result != :input }
  claim if 0 < passes_done == @passes.size { result == :output }

  // The preview counts the temporary file whenever a pass uses it.
  claim if result == :temporary and passes_done <= @passes.size {
    @temporary_bytes() == @array_bytes
  }

  if passes_done == 0 { return :input }
  if (@passes.size - passes_done) % 2 == 0 { :output } else { :temporary }
}

// No pass overwrites the file that it's reading.
pub proof fn passes_change_files(plan: Plan, done: Size) {
  require done < plan.passes.size
  claim plan.place_after(done) != plan.place_after(done + 1)
}

pub fn Plan.requests(self, pass: Pass) -> Requests { pass.requests(@room, @value_size) }

// Whether a pass's file should go to the disk as it's written. An intermediate one never has to.
pub fn Plan.syncs_early(self, passes_done: Size) -> Bool {
  passes_done == @passes.size - 1
    and @array_bytes / @requests(@passes[passes_done]).writes >= min_synced_request_bytes
}

pub fn Plan.input_files(self) -> Size {
  if @passes[0].source.files is :series(split, _) { split.file_count() } else { 1 }
}

// How many of the array's bytes are in one of the input's files.
pub fn Plan.input_bytes(self, file: Size) -> Size {
  input = @passes[0].source
  :series(split, _) = input.files else return @array_bytes
  @array_bytes / input.given.array[split.axis] * split.length(file)
}

pub fn Plan.memory_bytes(self) -> Size { @room.bytes(@value_size) }

pub fn Plan.temporary_bytes(self) -> Size {
  if @passes.size > 1 { @array_bytes } else { 0 }
}

// The bytes that the copy reads, which is also the number that it writes.
pub fn Plan.bytes_each_way(self) -> Int { @passes.size * @array_bytes }
