// Carries out a plan on real files.
import file_changes { PendingFile, SaveOptions }
import io
import system { FileId, FsError, Stat }
import tasks
import ./backlog { Backlog, Unsynced }
import ./checksums { Checksum, Shares }
import ./copies { Memory, Traffic, Write }
import ./passes { Pass }
import ./patterns { Pattern }
import ./plans { Plan }
import ./shapes { product, volume }

// The bytes before and after the values in an input file.
pub data Margins { header: Size = 0, trailer: Size = 0 }

pub data WrongSize { name: Text, found: Int, expected: Int, options: Literal }

pub WrongSize is Shown {
  fn text(self) -> LogLine {
    "{@name} has {@found} bytes, but {@options} describe {@expected}"
  }
}

pub data WrongOutput { name: Text }

pub WrongOutput is Shown {
  fn text(self) -> LogLine {
    "{@name} isn't the file that this run wrote, and may be another run's unfinished one"
  }
}

pub type Input { files: Files, header: Size, stamps: List<Stamp> }

// A single input stays open. A series may have more files than can be open at once, so each is
// opened whenever a core needs it.
type Files = one(io.File, Path) | series(Pattern)

// What a file was like when it was checked. A new file may get the inode of one that was just
// removed, and then only its time of creation tells them apart.
data Stamp { stat: Stat, created: Int? }

fn Stamp.of(file: io.File) -> Stamp {
  stat = file.stat()
  match FileInfo.id_of(file.handle) {
    :ok(identity) => Stamp { stat, created: identity.created }
    :unsupported => Stamp { stat, created: none }
    :failed(reason) => fail file.error(reason)
  }
}

// Checks each of the input's files in turn. With a pattern, `path` isn't the name of one.
pub fn open_input(path: Path, pattern: Pattern?, margins: Margins, plan: Plan) -> Input {
  claim never uses files except [files.read]
  claim if succeeds and pattern is not none { result.stamps.size == plan.input_files() }
  claim if succeeds {
    open_checked.calls.size == result.stamps.size and open_checked never failed
  }

  claim before open_checked(_, _, _, index) { index == open_checked.calls.size }

  names = pattern else {
    (file, stamp) = open_checked(path, margins, plan, 0)
    return Input { files: :one(file, path), header: margins.header, stamps: [stamp] }
  }

  var stamps = List<Stamp>()
  stamps.reserve(plan.input_files())
  for index in 0..plan.input_files() {
    if not tasks.yield_now() { fail io.error(path, :canceled) }
    (_, stamp) = open_checked(names.path(index), margins, plan, index)
    stamps.push(stamp)
  }

  Input { files: :series(names), header: margins.header, stamps }
}

// Opens a file, and checks that it's the size of its values and its margins.
fn open_checked(path: Path, margins: Margins, plan: Plan, index: Size) -> (io.File, Stamp) {
  claim if succeeds {
    result.1.stat.kind is :file
      and result.1.stat.size == margins.header + plan.input_bytes(index) + margins.trailer
  }

  file = io.open(path)
  stamp = Stamp.of(file)
  stat = stamp.stat
  if stat.kind is :folder { fail file.error(:is_folder) }
  if stat.kind is not :file { fail file.error(:not_file) }

  expected = margins.header + plan.input_bytes(index) + margins.trailer
  if stat.size != expected {
    options: Literal = if expected == plan.array_bytes {
      "--shape and --value-size"
    } else {
      "the options"
    }

    fail WrongSize { name: file.name, found: stat.size, expected, options }
  }

  (file, stamp)
}

// Opens a file again, and fails unless it's as it was.
fn reopen(path: Path, stamp: Stamp) -> io.File {
  claim if succeeds { last Stamp.of returned found and found == stamp }

  file = io.open(path)
  if Stamp.of(file) != stamp { fail file.error(:changed) }
  file
}

// A file that a core is reading. If it was opened just for that, dropping this closes it.
data Opened { handle: Handle, owner: io.File? = none }

fn Input.open(self, index: Size) -> Opened {
  match @files {
    :one(file, _) => Opened { handle: Handle { ..Handle.of(file), header: @header } }
    :series(pattern) => {
      file = reopen(pattern.path(index), @stamps[index])
      Opened { handle: Handle { ..Handle.of(file), header: @header }, owner: file }
    }
  }
}

// Fails if any file has been replaced or changed since it was checked.
fn Input.check_unchanged(self) {
  claim if succeeds and @files is :series(_) {
    reopen.calls.size == @stamps.size and reopen never failed
  }

  match @files {
    :one(file, path) => {
      stamp = @stamps[0]
      is_replaced = io.stat(path) is some(named) and not named.is_same_file(stamp.stat)
      if is_replaced or file.stat() != stamp.stat { fail file.error(:changed) }
    }
    :series(pattern) => for index, stamp in @stamps {
      file = reopen(pattern.path(index), stamp)
      if not tasks.yield_now() { fail file.error(:canceled) }
    }
  }
}

// What one or more passes moved, and the CRC-32 of the last one's file if that was asked for.
pub data Outcome { traffic: Traffic, checksum: u32? = none }

// What a pass reads.
type Source = input | written(Handle)

// Makes the file `name` in `folder`. It's written under a hidden name until it's whole, and the
// temporary file has no name at all, so a failure leaves nothing behind. If the plan syncs early,
// a sync is due each time that `bytes_per_sync` more have been written.
pub fn rewrite(
  plan: Plan,
  input: Input,
  folder: Path,
  name: Str,
  temp_folder: Path,
  wants_checksum: Bool = false,
  bytes_per_sync: Size = backlog.usual_bytes_per_sync,
) -> Outcome {
  // The output only gets its name once every pass has succeeded, and success means that it has.
  claim before PendingFile.commit(_) { run_passes returned _ }
  claim if succeeds { PendingFile.commit returned _ and give_name returned _ }

  // The bytes moved are those in the preview.
  claim if succeeds {
    result.traffic.bytes_read == plan.bytes_each_way()
      and result.traffic.bytes_written == plan.bytes_each_way()
  }

  claim if succeeds { (result.checksum is not none) == wants_checksum }

  // It never asks to replace a file, and a plan of one pass makes no temporary one.
  claim before file_changes.with_uncommitted_file_in(_, _, options, _) {
    options.overwrite is :nothing
  }

  claim if plan.passes.size == 1 { file_changes.create_unnamed never called }

  // The memory that it takes is the plan's.
  claim Memory.new.calls.size <= 1
  claim before Memory.new(value_size, room) { value_size == plan.value_size and room == plan.room }

  parent = io.Folder.open_to_edit(folder)

  // The commit refuses a name that's taken too, but that may be hours from now.
  if parent.exists(name) { fail parent.error(name, :exists) }

  // Running out of memory ends the program at once, so this comes before there's a file to remove.
  var memory = Memory(plan.value_size, plan.room)

  options = SaveOptions { mode: 0o666, overwrite: :nothing }
  file_changes.with_uncommitted_file_in(parent, name, options, draft => {
    output = Handle { id: draft.file, name: parent.name_of(name) }
    outcome = match input.files {
      :one(file, _) => file.fail_if_changed(
        () => run_passes(
          plan,
          input,
          output,
          temp_folder,
          wants_checksum,
          bytes_per_sync,
          edit memory,
        )
      )
      :series(_) =>
        run_passes(plan, input, output, temp_folder, wants_checksum, bytes_per_sync, edit memory)
    }

    give_name(draft, parent, name)
    outcome
  })
}

fn give_name(draft: PendingFile, parent: io.Folder, name: Str) {
  // Success means that, after the naming, the name was seen to lead to this very file.
  claim before io.Folder.stat(_, _) { PendingFile.commit returned _ }
  claim if succeeds {
    last Disk.stat_file(draft.file) returned :ok(written)
      and last io.Folder.stat(_, name) returned some(named)
      and named.is_same_file(written)
  }

  draft.commit()

  // Runs for one output share a hidden name. Unless they share locks too, another may have put its
  // own file there just before the commit. That one is left alone, since its run may yet finish it.
  written = match Disk.stat_file(draft.file) {
    :ok(stat) => stat
    :failed(reason) => fail parent.error(name, reason)
  }

  is_ours = parent.stat(name) is some(named) and named.is_same_file(written)
  if not is_ours { fail WrongOutput { name: parent.name_of(name) } }
}

fn run_passes(
  plan: Plan,
  input: Input,
  output: Handle,
  temp_folder: Path,
  wants_checksum: Bool,
  bytes_per_sync: Size,
  edit memory: Memory,
) -> Outcome {
  proved require memory.room == plan.room

  claim if succeeds {
    result.traffic.bytes_read == plan.passes.size * plan.array_bytes
      and result.traffic.bytes_written == result.traffic.bytes_read
  }

  // The input's files were still as they'd been checked, after the pass that read them.
  claim if succeeds { Input.check_unchanged returned _ }
  claim before Input.check_unchanged(_) { run_pass returned _ }

  // A failed sync is never lost, though another task makes it, and it may outlast the writes.
  claim if succeeds { Handle.sync never failed }

  // The plan's passes run in order. Each reads the file that the one before wrote, from the input
  // to the output.
  claim if succeeds { run_pass.calls.size == plan.passes.size }
  claim before run_pass(pass, source, target, _, _, _, _, _) {
    done = run_pass.calls.size
    plan.passes.get(done) == pass
      and (done < plan.passes.size - 1 or target == output)
      and if done == 0 {
        source is :input
      } else {
        last run_pass(_, _, written, _, _, _, _, _) returned _ and source == :written(written)
      }
  }

  // The checksum, if one is wanted, is that of the last pass.
  claim if succeeds { (result.checksum is not none) == wants_checksum }
  claim if succeeds {
    last run_pass returned moved and result.checksum == moved.checksum
  }

  output.reserve(plan.array_bytes)
  var temporary: io.File? = none
  if plan.temporary_bytes() > 0 {
    file = file_changes.create_unnamed(temp_folder)
    Handle.of(file).reserve(plan.temporary_bytes())
    temporary = file
  }

  var traffic = Traffic {}, checksum: u32? = none, source = Source.input
  for done, pass in plan.passes {
    invariant run_pass.calls.size == done and memory.room == plan.room
    invariant done == 0 or Input.check_unchanged returned _
    invariant traffic.bytes_read == done * plan.array_bytes
      and traffic.bytes_written == traffic.bytes_read
    invariant (checksum is not none) == (wants_checksum and done == plan.passes.size)
    invariant done == 0 or (last run_pass returned moved and checksum == moved.checksum)
    invariant if done == 0 {
      source is :input
    } else {
      last run_pass(_, _, written, _, _, _, _, _) returned _ and source == :written(written)
    }

    target = if plan.place_after(done + 1) is :temporary {
      Handle.of(temporary else panic("a plan with several passes has temporary space"))
    } else {
      output
    }

    // An earlier pass may write to the output too, but only the last one's bytes stay there.
    is_summed = wants_checksum and done == plan.passes.size - 1
    syncs_early = plan.syncs_early(done)
    moved =
      run_pass(pass, source, target, input, edit memory, is_summed, syncs_early, bytes_per_sync)
    if moved.traffic.bytes_read != plan.array_bytes
        or moved.traffic.bytes_written != plan.array_bytes {
      panic("a pass has to read and write each of the array's bytes once")
    }

    // A file may have changed while it was open for its last read.
    if source is :input { input.check_unchanged() }

    traffic.bytes_read += moved.traffic.bytes_read
    traffic.bytes_written += moved.traffic.bytes_written
    checksum = moved.checksum
    source = :written(target)
  }

  Outcome { traffic, checksum }
}

fn run_pass(
  pass: Pass,
  source: Source,
  target: Handle,
  input: Input,
  edit memory: Memory,
  wants_checksum: Bool,
  syncs_early: Bool,
  bytes_per_sync: Size,
) -> Outcome {
  proved require product(pass.block) <= memory.room.window
  claim memory.room == (old memory).room
  claim if succeeds { (result.checksum is not none) == wants_checksum }
  claim if succeeds { Handle.sync never failed }

  file_bytes = volume(pass.to.array) * memory.value_size
  with Backlog = Unsynced(bytes_per_sync), Checksum = Shares() {
    traffic = backlog.sync_during(
      () => copies.run(
        pass,
        edit memory,
        index => match source {
          :input => input.open(index)
          :written(handle) => Opened { handle }
        },
        (file, at, edit bytes) => file.handle.load(at, edit bytes),
        batch => {
          if wants_checksum { checksums.add_writes(batch, file_bytes) }
          target.store(batch, syncs_early)
        },
      ),
      () => target.sync(),
    )

    Outcome { traffic, checksum: if wants_checksum { Checksum.total() } else { none } }
  }
}

// An open file, and its name for messages. An unfinished output can only be reached by the port
// Disk, so all three files go through it. Only an input has a header, which reads skip.
data Handle { id: FileId, name: Text, header: Size = 0 }

fn Handle.of(file: io.File) -> Handle { Handle { id: file.handle.id(), name: file.name } }

fn Handle.error(self, reason: FsError) -> io.Error { io.Error { path: @name, reason } }

// A memory file system clears the space that it reserves, and a stop has to wait for that.
const reserve_step_bytes = 32 << 20

// Takes the space now, so that a disk that's too small is found before the work and not after it.
fn Handle.reserve(self, bytes: Size) {
  // A disk that seems too small is asked for it all, so that it can refuse without filling up.
  seems_too_small = Disk.free_space(@id) is :ok(free) and 0 < free < bytes
  step = if seems_too_small { bytes } else { reserve_step_bytes }
  for at in 0..bytes by step {
    if not tasks.yield_now() { fail @error(:canceled) }
    match Disk.reserve(@id, at, min(step, bytes - at)) {
      :done => {}
      :failed(:unsupported) => return
      :failed(reason) => fail @error(reason)
    }
  }
}

fn Handle.load(self, at: Size, edit bytes: [u8]) {
  claim if succeeds { Disk.read_at(@id, @header + at) returned :ok(bytes.size) }

  if not tasks.yield_now() { fail @error(:canceled) }
  match Disk.read_at(@id, @header + at, edit bytes) {
    :ok(count) => if count < bytes.size { fail @error(:changed) }
    :failed(reason) => fail @error(reason)
  }
}

// Most file systems let one thread write to a file at a time. Cores take turns for a whole batch
// here, which costs far less than competing in the kernel for each request.
fn Handle.store(self, batch: [Write], syncs_early: Bool) {
  claim if succeeds {
    every Disk.write_at(_, _, _) returned outcome { outcome is :done }
  }

  claim if succeeds { Disk.write_at.calls.size == batch.size }
  claim before Disk.write_at(file, at, bytes) {
    file == @id
      and batch.get(Disk.write_at.calls.size) is some(write)
      and write.at == at
      and write.bytes == bytes
  }

  if not tasks.yield_now() { fail @error(:canceled) }
  atomic Backlog {
    for write in batch {
      if Disk.write_at(@id, write.at, write.bytes) is :failed(reason) { fail @error(reason) }
      if syncs_early { Backlog.add(write.bytes.size) }
    }
  }
}

fn Handle.sync(self) {
  claim succeeds == (Disk.sync_yielding returned :done)

  match Disk.sync_yielding(@id, false) {
    :done => {}
    :failed(reason) => fail @error(reason)
    else => fail @error(:canceled)
  }
}
