type SyncFailed {}

shared type Syncs { begun: Int = 0, ended: Int = 0 }

shared port Drive = Syncs { begin, end, counts }

fn Syncs.begin(edit self) { @begun += 1 }
fn Syncs.end(edit self) { @ended += 1 }
fn Syncs.counts(self) -> (Int, Int) { (@begun, @ended) }

with Drive = Syncs {}, Backlog = Unsynced(usual_bytes_per_sync)

// Writes enough for a sync every four seconds.
fn write_for(seconds: Int) {
  for _ in 0..seconds {
    Backlog.add(usual_bytes_per_sync / 4)
    _ = tasks.sleep(1s)
  }
}

fn sync_for(time: Duration) {
  Drive.begin()
  _ = tasks.sleep(time)
  Drive.end()
}

test "there's a sync each time that enough has been written, and none for a small file" {
  for (seconds, syncs) in [(3, 0), (4, 1), (14, 3)] {
    with Drive = Syncs {}, Backlog = Unsynced(usual_bytes_per_sync) {
      sync_during(() => write_for(seconds), () => sync_for(1ms))
      expect Drive.counts() == (syncs, syncs)
    }
  }
}

test "a slow sync doesn't hold up the writes, and ends before the call does" {
  sync_during(
    () => {
      write_for(20)
      expect Drive.counts() == (1, 0)
    },
    () => sync_for(1h),
  )

  expect Drive.counts() == (1, 1)
}

test "a failed sync isn't lost, even if it ends after the last write" {
  time = each(1ms, 1h)
  expect sync_during(
    () => write_for(8),
    () => {
      sync_for(time)
      fail SyncFailed {}
    },
  ) fails SyncFailed {}
}
