// Decides the passes of a copy, and how they share the memory budget.
import ./blocks { Room }
import ./layouts { Layout }
import ./passes { Pass }
import ./routes
import ./shapes { Extent, Shape, volume }

// Requests gain little from being larger, and a buffer of this size still stays in a cache.
const max_request_bytes = 4 << 20

pub data Job {
  from: Layout,
  to: Layout,
  value_size: Extent,
  budget: Size,  // in bytes
  // how many bytes the disk could move in the time that starting a request takes
  request_cost: Extent,
} where budget >= 2 * value_size

pub fn Job.array_bytes(self) -> Size { volume(@from.array) * @value_size }

// Divides the budget between the window and the buffer.
fn Job.room(self) -> Room {
  values = @budget / @value_size
  buffer = max(min(values / 8, max_request_bytes / @value_size), 1)
  Room { window: values - buffer, buffer }
}

// No pass that reads each old chunk once and writes each new one whole can hold fewer values than
// this. Take the box at the origin that's as long on each axis as the longer of the two chunks.
// Every old chunk in it overlaps every new one, so all of it is read before any can be written.
fn Job.least_for_one_pass(self) -> Extent {
  volume(List.filled_by(@from.chunk.size, axis => max(@from.chunk[axis], @to.chunk[axis])))
}

// Where a pass reads or writes.
pub type Place = input | temporary | output

pub type Plan {
  pub readonly passes: List<Pass>,
  pub readonly room: Room,  // what the passes use of the budget
  pub readonly value_size: Extent,
  pub readonly array_bytes: Size,
}

pub fn Plan.new(job: Job) -> Plan {
  room = job.room()
  request_values = F64(job.request_cost) / F64(job.value_size)
  var passes = if job.least_for_one_pass() * job.value_size <= job.budget {
    List.filled(1, Pass { from: job.from, to: job.to, block: List.filled(job.from.array.size, 1) })
  } else {
    routes.cheapest(job.from, job.to, room, 2.0 * F64(volume(job.from.array)) / request_values)
  }

  var window: Extent = 1
  for edit pass in passes {
    pass.block = blocks.best(pass.from, pass.to, room, request_values, pass.block)
    window = max(window, volume(pass.block))
  }

  used = Room { window, buffer: min(room.buffer, window) }
  Plan { passes, room: used, value_size: job.value_size, array_bytes: job.array_bytes() }
}

// The file that holds the array after this many passes. They take turns between the unfinished
// output and one temporary file, so that more passes need no more space.
pub fn Plan.place_after(self, passes_done: Size) -> Place {
  if passes_done == 0 { return :input }
  if (@passes.size - passes_done) % 2 == 0 { :output } else { :temporary }
}

pub fn Plan.memory_bytes(self) -> Size { (@room.window + @room.buffer) * @value_size }

pub fn Plan.temporary_bytes(self) -> Size {
  if @passes.size > 1 { @array_bytes } else { 0 }
}

// The bytes that the copy reads, which is also the number that it writes.
pub fn Plan.bytes_each_way(self) -> Int { @passes.size * @array_bytes }
