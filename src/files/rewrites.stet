// Carries out a plan on real files.
import file_changes { PendingFile, SaveOptions }
import io
import ../backlog { Backlog, Unsynced }
import ../checksums { Checksum, Shares }
import ../copies { Memory, Traffic }
import ../passes { Pass }
import ../plans { Plan }
import ../shapes { product, volume }
import ./handles { Handle }
import ./inputs { Input, Opened }
import ./naming { give_name }

// The file to make, and how.
pub data Output {
  folder: Path,
  name: Text,
  temp_folder: Path,
  wants_checksum: Bool = false,
  bytes_per_sync: Size = backlog.usual_bytes_per_sync,  // if the plan syncs early
}

// What one or more passes moved, and the CRC-32 of the last one's file if that was asked for.
pub data Outcome { traffic: Traffic, checksum: u32? = none }

// Makes the output. It's written under a hidden name until it's whole, and the temporary file has
// no name at all, so a failure leaves nothing behind.
pub fn rewrite(plan: Plan, input: Input, output: Output) -> Outcome {
  // The output only gets its name once every pass has succeeded, and success means that it has.
  claim before PendingFile.commit(_) { run_passes returned _ }
  claim if succeeds { PendingFile.commit returned _ and give_name returned _ }

  // The bytes moved are those in the preview.
  claim if succeeds {
    result.traffic.bytes_read == plan.bytes_each_way()
      and result.traffic.bytes_written == plan.bytes_each_way()
  }

  claim if succeeds { (result.checksum is not none) == output.wants_checksum }

  // It never asks to replace a file, and a plan of one pass makes no temporary one.
  claim before file_changes.with_uncommitted_file_in(_, _, options, _) {
    options.overwrite is :nothing
  }

  claim if plan.passes.size == 1 { file_changes.create_unnamed never called }

  // The memory that it takes is the plan's.
  claim Memory.new.calls.size <= 1
  claim before Memory.new(value_size, room) { value_size == plan.value_size and room == plan.room }

  parent = io.Folder.open_to_edit(output.folder)
  name = output.name

  // The commit refuses a name that's taken too, but that may be hours from now.
  if parent.exists(name) { fail parent.error(name, :exists) }

  // Running out of memory ends the program at once, so this comes before there's a file to remove.
  var memory = Memory(plan.value_size, plan.room)

  options = SaveOptions { mode: 0o666, overwrite: :nothing }
  file_changes.with_uncommitted_file_in(parent, name, options, draft => {
    unfinished = Handle { id: draft.file, name: parent.name_of(name) }
    outcome = input.watch_during(() => run_passes(plan, input, output, unfinished, edit memory))
    give_name(draft, parent, name)
    outcome
  })
}

// A pass, and the files that it's run on.
data Step { pass: Pass, origin: Origin, target: Handle, is_summed: Bool, syncs_early: Bool }

type Origin = input | written(Handle)

// Whether this is what the next pass has to read: the input, or else what the last pass wrote.
spec fn is_next_origin(origin: Origin) -> Bool {
  if run_pass.calls.size == 0 {
    origin is :input
  } else {
    last run_pass(step: previous) returned _ and origin == :written(previous.target)
  }
}

fn run_passes(
  plan: Plan,
  input: Input,
  output: Output,
  unfinished: Handle,
  edit memory: Memory,
) -> Outcome {
  proved require memory.room == plan.room

  claim if succeeds {
    result.traffic.bytes_read == plan.passes.size * plan.array_bytes
      and result.traffic.bytes_written == result.traffic.bytes_read
  }

  // The input's files were still as they'd been checked, after the pass that read them.
  claim if succeeds { Input.check_unchanged returned _ }
  claim before Input.check_unchanged(_) { run_pass returned _ }

  // A failed sync is never lost, though another task makes it, and it may outlast the writes.
  claim if succeeds { Handle.sync never failed }

  // The plan's passes run in order. Each reads the file that the one before wrote, from the input
  // to the output.
  claim if succeeds { run_pass.calls.size == plan.passes.size }
  claim before run_pass(step: step) {
    done = run_pass.calls.size
    plan.passes.get(done) == step.pass
      and is_next_origin(step.origin)
      and (done < plan.passes.size - 1 or step.target == unfinished)
  }

  // The checksum, if one is wanted, is that of the last pass.
  claim if succeeds { (result.checksum is not none) == output.wants_checksum }
  claim if succeeds {
    last run_pass returned moved and result.checksum == moved.checksum
  }

  unfinished.reserve(plan.array_bytes)
  var temporary: io.File? = none
  if plan.temporary_bytes() > 0 {
    file = file_changes.create_unnamed(output.temp_folder)
    Handle.of(file).reserve(plan.temporary_bytes())
    temporary = file
  }

  var traffic = Traffic {}, checksum: u32? = none, origin = Origin.input
  for done, pass in plan.passes {
    invariant run_pass.calls.size == done and memory.room == plan.room
    invariant done == 0 or Input.check_unchanged returned _
    invariant Handle.sync never failed
    invariant traffic.bytes_read == done * plan.array_bytes
      and traffic.bytes_written == traffic.bytes_read
    invariant (checksum is not none) == (output.wants_checksum and done == plan.passes.size)
    invariant done == 0 or (last run_pass returned moved and checksum == moved.checksum)
    invariant is_next_origin(origin)

    target = if plan.place_after(done + 1) is :temporary {
      Handle.of(temporary else panic("a plan with several passes has temporary space"))
    } else {
      unfinished
    }

    // An earlier pass may write to the output too, but only the last one's bytes stay there.
    is_summed = output.wants_checksum and done == plan.passes.size - 1
    step = Step { pass, origin, target, is_summed, syncs_early: plan.syncs_early(done) }
    moved = with Backlog = Unsynced(output.bytes_per_sync) { run_pass(step, input, edit memory) }
    if moved.traffic.bytes_read != plan.array_bytes
        or moved.traffic.bytes_written != plan.array_bytes {
      panic("a pass has to read and write each of the array's bytes once")
    }

    // A file may have changed while it was open for its last read.
    if step.origin is :input { input.check_unchanged() }

    traffic.bytes_read += moved.traffic.bytes_read
    traffic.bytes_written += moved.traffic.bytes_written
    checksum = moved.checksum
    origin = :written(step.target)
  }

  Outcome { traffic, checksum }
}

fn run_pass(step: Step, input: Input, edit memory: Memory) -> Outcome {
  proved require product(step.pass.block) <= memory.room.window
  claim memory.room == (old memory).room
  claim if succeeds { (result.checksum is not none) == step.is_summed }
  claim if succeeds { Handle.sync never failed }

  file_bytes = volume(step.pass.to.array) * memory.value_size
  with Checksum = Shares() {
    traffic = backlog.sync_during(
      () => copies.run(
        step.pass,
        edit memory,
        index => match step.origin {
          :input => input.open(index)
          :written(handle) => Opened { handle }
        },
        (file, at, edit bytes) => file.handle.load(at, edit bytes),
        batch => {
          if step.is_summed { checksums.add_writes(batch, file_bytes) }
          step.target.store(batch, step.syncs_early)
        },
      ),
      () => step.target.sync(),
    )

    Outcome { traffic, checksum: if step.is_summed { Checksum.total() } else { none } }
  }
}
