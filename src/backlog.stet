// Keeps the disk busy while a file is being written. Left alone, the system would hold gigabytes in
// its cache, and the disk would only start on them at the final sync.
import tasks

// Fewer bytes than this aren't worth the fixed cost of a sync.
pub const usual_bytes_per_sync = 32 << 20
const changed = tasks.Notify.new()

pub type Unsynced { bytes_per_sync: Size, bytes: Int = 0, is_closed: Bool = false }

pub locked port Backlog = Unsynced { add, close, next_step }

pub fn Unsynced.new(bytes_per_sync: Size) -> Unsynced { Unsynced { bytes_per_sync } }

pub fn Unsynced.add(edit self, bytes: Size) {
  if @bytes < @bytes_per_sync <= @bytes + bytes { changed.wake_all() }
  @bytes += bytes
}

fn Unsynced.close(edit self) {
  @is_closed = true
  changed.wake_all()
}

type Step = sync | stop

fn Unsynced.next_step(edit self) -> Step? {
  if @is_closed { return :stop }
  if @bytes < @bytes_per_sync { return none }
  @bytes = 0
  :sync
}

// Runs `write`, which adds the bytes that it writes to the Backlog, and calls `sync` beside it as
// they add up. If either fails, so does this. The caller still has to sync the file at the end.
pub fn sync_during<T: Owned, E>(write: fn() -> T fails E, sync: concurrent fn() fails E) -> T {
  (written, _) = tasks.all(
    () => {
      outcome = write()
      Backlog.close()
      outcome
    },
    () => while changed.wait_for_item(() => Backlog.next_step()) is :ok(:sync) { sync() },
  )

  written
}
