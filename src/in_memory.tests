// Runs a pass between files in memory, which several cores may use at once.
import ./checksums { Checksum, Shares }
import ./copies { Memory }
import ./model
import ./passes { Pass }

// The new file, and how many times each byte was read and written.
data Copied { output: List<u8>, reads: List<Int>, writes: List<Int> }

locked port Record = Copied { count_read, write, finish }

fn Copied.count_read(edit self, at: Size, bytes: Size) {
  for edit count in @reads[at..at + bytes] { count += 1 }
}

fn Copied.write(edit self, at: Size, bytes: [u8]) {
  @output[at..at + bytes.size].copy_from(bytes)
  for edit count in @writes[at..at + bytes.size] { count += 1 }
}

fn Copied.finish(self) -> Copied { self }

// Returns the new file, after checking that each byte was read once and written once, that the pass
// counted them all, and that its writes add up to that file's checksum.
pub fn run_pass(pass: Pass, edit memory: Memory, files: [List<u8>]) -> List<u8> {
  total = files.sum(file => file.size)
  zeros = List.filled(total, 0)
  with Record = Copied { output: List.filled(total, 0), reads: zeros, writes: zeros },
      Checksum = Shares() {
    traffic = copies.run(
      pass,
      edit memory,
      index => index,
      (index, at, edit bytes) => {
        bytes.copy_from(files[index][at..at + bytes.size])
        Record.count_read(files[..index].sum(file => file.size) + at, bytes.size)
      },
      batch => {
        checksums.add_writes(batch, total)
        for write in batch { Record.write(write.at, write.bytes) }
      },
    )

    copied = Record.finish()
    expect copied.reads.all(count => count == 1) and copied.writes.all(count => count == 1)
    expect traffic.bytes_read == total and traffic.bytes_written == total
    expect Checksum.total() == model.crc32(copied.output)
    copied.output
  }
}

pub data Requests { reads: Int = 0, writes: Int = 0 }

locked port Counter = Requests { add_read, add_writes, totals }

fn Requests.add_read(edit self) { @reads += 1 }

fn Requests.add_writes(edit self, count: Size) { @writes += count }

fn Requests.totals(self) -> Requests { self }

// Runs a pass with no files at all, and counts the requests that it makes.
pub fn count_requests(pass: Pass, edit memory: Memory) -> Requests {
  with Counter = Requests {} {
    _ = copies.run(
      pass,
      edit memory,
      index => index,
      (_, _, edit _bytes) => Counter.add_read(),
      batch => Counter.add_writes(batch.size),
    )

    Counter.totals()
  }
}
