// Carries out a plan on real files.
import file_changes { PendingFile, SaveOptions }
import io
import ../backlog { Backlog, Unsynced }
import ../checksums { Checksum, Shares }
import ../copies { Memory, Traffic }
import ../passes { Pass }
import ../plans { Plan }
import ../shapes { product, volume }
import ./handles { Handle }
import ./inputs { Input, Opened }
import ./naming { give_name }

// What one or more passes moved, and the CRC-32 of the last one's file if that was asked for.
pub data Outcome { traffic: Traffic, checksum: u32? = none }

// What a pass reads.
type Source = input | written(Handle)

// Makes the file `name` in `folder`. It's written under a hidden name until it's whole, and the
// temporary file has no name at all, so a failure leaves nothing behind. If the plan syncs early,
// a sync is due each time that `bytes_per_sync` more have been written.
pub fn rewrite(
  plan: Plan,
  input: Input,
  folder: Path,
  name: Str,
  temp_folder: Path,
  wants_checksum: Bool = false,
  bytes_per_sync: Size = backlog.usual_bytes_per_sync,
) -> Outcome {
  // The output only gets its name once every pass has succeeded, and success means that it has.
  claim before PendingFile.commit(_) { run_passes returned _ }
  claim if succeeds { PendingFile.commit returned _ and give_name returned _ }

  // The bytes moved are those in the preview.
  claim if succeeds {
    result.traffic.bytes_read == plan.bytes_each_way()
      and result.traffic.bytes_written == plan.bytes_each_way()
  }

  claim if succeeds { (result.checksum is not none) == wants_checksum }

  // It never asks to replace a file, and a plan of one pass makes no temporary one.
  claim before file_changes.with_uncommitted_file_in(_, _, options, _) {
    options.overwrite is :nothing
  }

  claim if plan.passes.size == 1 { file_changes.create_unnamed never called }

  // The memory that it takes is the plan's.
  claim Memory.new.calls.size <= 1
  claim before Memory.new(value_size, room) { value_size == plan.value_size and room == plan.room }

  parent = io.Folder.open_to_edit(folder)

  // The commit refuses a name that's taken too, but that may be hours from now.
  if parent.exists(name) { fail parent.error(name, :exists) }

  // Running out of memory ends the program at once, so this comes before there's a file to remove.
  var memory = Memory(plan.value_size, plan.room)

  options = SaveOptions { mode: 0o666, overwrite: :nothing }
  file_changes.with_uncommitted_file_in(parent, name, options, draft => {
    output = Handle { id: draft.file, name: parent.name_of(name) }
    outcome = input.watch_during(() => {
      run_passes(plan, input, output, temp_folder, wants_checksum, bytes_per_sync, edit memory)
    })

    give_name(draft, parent, name)
    outcome
  })
}

fn run_passes(
  plan: Plan,
  input: Input,
  output: Handle,
  temp_folder: Path,
  wants_checksum: Bool,
  bytes_per_sync: Size,
  edit memory: Memory,
) -> Outcome {
  proved require memory.room == plan.room

  claim if succeeds {
    result.traffic.bytes_read == plan.passes.size * plan.array_bytes
      and result.traffic.bytes_written == result.traffic.bytes_read
  }

  // The input's files were still as they'd been checked, after the pass that read them.
  claim if succeeds { Input.check_unchanged returned _ }
  claim before Input.check_unchanged(_) { run_pass returned _ }

  // A failed sync is never lost, though another task makes it, and it may outlast the writes.
  claim if succeeds { Handle.sync never failed }

  // The plan's passes run in order. Each reads the file that the one before wrote, from the input
  // to the output.
  claim if succeeds { run_pass.calls.size == plan.passes.size }
  claim before run_pass(pass, source, target, _, _, _, _, _) {
    done = run_pass.calls.size
    plan.passes.get(done) == pass
      and (done < plan.passes.size - 1 or target == output)
      and if done == 0 {
        source is :input
      } else {
        last run_pass(_, _, written, _, _, _, _, _) returned _ and source == :written(written)
      }
  }

  // The checksum, if one is wanted, is that of the last pass.
  claim if succeeds { (result.checksum is not none) == wants_checksum }
  claim if succeeds {
    last run_pass returned moved and result.checksum == moved.checksum
  }

  output.reserve(plan.array_bytes)
  var temporary: io.File? = none
  if plan.temporary_bytes() > 0 {
    file = file_changes.create_unnamed(temp_folder)
    Handle.of(file).reserve(plan.temporary_bytes())
    temporary = file
  }

  var traffic = Traffic {}, checksum: u32? = none, source = Source.input
  for done, pass in plan.passes {
    invariant run_pass.calls.size == done and memory.room == plan.room
    invariant done == 0 or Input.check_unchanged returned _
    invariant traffic.bytes_read == done * plan.array_bytes
      and traffic.bytes_written == traffic.bytes_read
    invariant (checksum is not none) == (wants_checksum and done == plan.passes.size)
    invariant done == 0 or (last run_pass returned moved and checksum == moved.checksum)
    invariant if done == 0 {
      source is :input
    } else {
      last run_pass(_, _, written, _, _, _, _, _) returned _ and source == :written(written)
    }

    target = if plan.place_after(done + 1) is :temporary {
      Handle.of(temporary else panic("a plan with several passes has temporary space"))
    } else {
      output
    }

    // An earlier pass may write to the output too, but only the last one's bytes stay there.
    is_summed = wants_checksum and done == plan.passes.size - 1
    syncs_early = plan.syncs_early(done)
    moved =
      run_pass(pass, source, target, input, edit memory, is_summed, syncs_early, bytes_per_sync)
    if moved.traffic.bytes_read != plan.array_bytes
        or moved.traffic.bytes_written != plan.array_bytes {
      panic("a pass has to read and write each of the array's bytes once")
    }

    // A file may have changed while it was open for its last read.
    if source is :input { input.check_unchanged() }

    traffic.bytes_read += moved.traffic.bytes_read
    traffic.bytes_written += moved.traffic.bytes_written
    checksum = moved.checksum
    source = :written(target)
  }

  Outcome { traffic, checksum }
}

fn run_pass(
  pass: Pass,
  source: Source,
  target: Handle,
  input: Input,
  edit memory: Memory,
  wants_checksum: Bool,
  syncs_early: Bool,
  bytes_per_sync: Size,
) -> Outcome {
  proved require product(pass.block) <= memory.room.window
  claim memory.room == (old memory).room
  claim if succeeds { (result.checksum is not none) == wants_checksum }
  claim if succeeds { Handle.sync never failed }

  file_bytes = volume(pass.to.array) * memory.value_size
  with Backlog = Unsynced(bytes_per_sync), Checksum = Shares() {
    traffic = backlog.sync_during(
      () => copies.run(
        pass,
        edit memory,
        index => match source {
          :input => input.open(index)
          :written(handle) => Opened { handle }
        },
        (file, at, edit bytes) => file.handle.load(at, edit bytes),
        batch => {
          if wants_checksum { checksums.add_writes(batch, file_bytes) }
          target.store(batch, syncs_early)
        },
      ),
      () => target.sync(),
    )

    Outcome { traffic, checksum: if wants_checksum { Checksum.total() } else { none } }
  }
}
