// Reserves, reads, writes and syncs an open file, and names it in any failure.
import io
import system { FileId, FsError }
import tasks
import ../backlog { Backlog }
import ../copies { Write }

// An open file, and its name for messages. An unfinished output can only be reached by the port
// Disk, so all three files go through it. Only an input has a header, which reads skip.
internal data Handle { id: FileId, name: Text, header: Size = 0 }

internal fn Handle.of(file: io.File) -> Handle { Handle { id: file.handle.id(), name: file.name } }

fn Handle.error(self, reason: FsError) -> io.Error { io.Error { path: @name, reason } }

// A memory file system clears the space that it reserves, and a stop has to wait for that.
const reserve_step_bytes = 32 << 20

// Takes the space now, so that a disk that's too small is found before the work and not after it.
internal fn Handle.reserve(self, bytes: Size) {
  // A disk that seems too small is asked for it all, so that it can refuse without filling up.
  seems_too_small = Disk.free_space(@id) is :ok(free) and 0 < free < bytes
  step = if seems_too_small { bytes } else { reserve_step_bytes }
  for at in 0..bytes by step {
    if not tasks.yield_now() { fail @error(:canceled) }
    match Disk.reserve(@id, at, min(step, bytes - at)) {
      :done => {}
      :failed(:unsupported) => return
      :failed(reason) => fail @error(reason)
    }
  }
}

internal fn Handle.load(self, at: Size, edit bytes: [u8]) {
  claim if succeeds { Disk.read_at(@id, @header + at) returned :ok(bytes.size) }

  if not tasks.yield_now() { fail @error(:canceled) }
  match Disk.read_at(@id, @header + at, edit bytes) {
    :ok(count) => if count < bytes.size { fail @error(:changed) }
    :failed(reason) => fail @error(reason)
  }
}

// Most file systems let one thread write to a file at a time. Cores take turns for a whole batch
// here, which costs far less than competing in the kernel for each request.
internal fn Handle.store(self, batch: [Write], syncs_early: Bool) {
  claim if succeeds {
    every Disk.write_at(_, _, _) returned outcome { outcome is :done }
  }

  claim if succeeds { Disk.write_at.calls.size == batch.size }
  claim before Disk.write_at(file, at, bytes) {
    file == @id
      and batch.get(Disk.write_at.calls.size) is some(write)
      and write.at == at
      and write.bytes == bytes
  }

  if not tasks.yield_now() { fail @error(:canceled) }
  atomic Backlog {
    for write in batch {
      if Disk.write_at(@id, write.at, write.bytes) is :failed(reason) { fail @error(reason) }
      if syncs_early { Backlog.add(write.bytes.size) }
    }
  }
}

internal fn Handle.sync(self) {
  claim succeeds == (Disk.sync_yielding returned :done)

  match Disk.sync_yielding(@id, false) {
    :done => {}
    :failed(reason) => fail @error(reason)
    else => fail @error(:canceled)
  }
}
