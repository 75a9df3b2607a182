// Checks the input's files before a run, opens them for it, and watches them for changes.
import io
import system { Stat }
import tasks
import ../patterns { Pattern }
import ../plans { Plan }
import ./handles { Handle }

pub type Names = one(Path) | series(Pattern)

// The bytes before and after the values in an input file.
pub data Margins { header: Size = 0, trailer: Size = 0 }

pub data WrongSize { name: Text, found: Int, expected: Int, options: Literal }

pub WrongSize is Shown {
  fn text(self) -> LogLine {
    "{@name} has {@found} bytes, but {@options} describe {@expected}"
  }
}

pub type Input { access: Access, header: Size, stamps: List<Stamp> }

// A single input stays open. A series may have more files than can be open at once, so each is
// opened whenever a core needs it.
type Access = held(io.File, Path) | reopened(Pattern)

// What a file was like when it was checked. A new file may get the inode of one that was just
// removed, and then only its time of creation tells them apart.
data Stamp { stat: Stat, created: Int? }

fn Stamp.of(file: io.File) -> Stamp {
  stat = file.stat()
  match FileInfo.id_of(file.handle) {
    :ok(identity) => Stamp { stat, created: identity.created }
    :unsupported => Stamp { stat, created: none }
    :failed(reason) => fail file.error(reason)
  }
}

// Checks each of the input's files in turn.
pub fn open(names: Names, margins: Margins, plan: Plan) -> Input {
  claim never uses files except [files.read]
  claim if succeeds and names is :one(_) { result.stamps.size == 1 }
  claim if succeeds and names is :series(_) { result.stamps.size == plan.input_files() }
  claim if succeeds {
    open_checked.calls.size == result.stamps.size and open_checked never failed
  }

  claim before open_checked(_, _, _, index) { index == open_checked.calls.size }

  match names {
    :one(path) => {
      (file, stamp) = open_checked(path, margins, plan, 0)
      Input { access: :held(file, path), header: margins.header, stamps: [stamp] }
    }
    :series(pattern) => {
      var stamps = List<Stamp>()
      stamps.reserve(plan.input_files())
      for index in 0..plan.input_files() {
        if not tasks.yield_now() { fail io.error("{pattern.whole}", :canceled) }
        (_, stamp) = open_checked(pattern.path(index), margins, plan, index)
        stamps.push(stamp)
      }

      Input { access: :reopened(pattern), header: margins.header, stamps }
    }
  }
}

// Opens a file, and checks that it's the size of its values and its margins.
fn open_checked(path: Path, margins: Margins, plan: Plan, index: Size) -> (io.File, Stamp) {
  claim if succeeds {
    result.1.stat.kind is :file
      and result.1.stat.size == margins.header + plan.input_bytes(index) + margins.trailer
  }

  file = io.open(path)
  stamp = Stamp.of(file)
  stat = stamp.stat
  if stat.kind is :folder { fail file.error(:is_folder) }
  if stat.kind is not :file { fail file.error(:not_file) }

  expected = margins.header + plan.input_bytes(index) + margins.trailer
  if stat.size != expected {
    options: Literal = if expected == plan.array_bytes {
      "--shape and --value-size"
    } else {
      "the options"
    }

    fail WrongSize { name: file.name, found: stat.size, expected, options }
  }

  (file, stamp)
}

// Opens a file again, and fails unless it's as it was.
fn reopen(path: Path, stamp: Stamp) -> io.File {
  claim if succeeds { last Stamp.of returned found and found == stamp }

  file = io.open(path)
  if Stamp.of(file) != stamp { fail file.error(:changed) }
  file
}

// A file that a core is reading. If it was opened just for that, dropping this closes it.
internal data Opened { handle: Handle, owner: io.File? = none }

internal fn Input.open(self, index: Size) -> Opened {
  match @access {
    :held(file, _) => Opened { handle: Handle { ..Handle.of(file), header: @header } }
    :reopened(pattern) => {
      file = reopen(pattern.path(index), @stamps[index])
      Opened { handle: Handle { ..Handle.of(file), header: @header }, owner: file }
    }
  }
}

// Fails if any file has been replaced or changed since it was checked. It's for the end of the
// pass that reads them.
internal fn Input.check_unchanged(self) {
  claim if succeeds and @access is :reopened(_) {
    reopen.calls.size == @stamps.size and reopen never failed
  }

  match @access {
    :held(file, path) => {
      stamp = @stamps[0]
      is_replaced = io.stat(path) is some(named) and not named.is_same_file(stamp.stat)
      if is_replaced or file.stat() != stamp.stat { fail file.error(:changed) }
    }
    :reopened(pattern) => for index, stamp in @stamps {
      file = reopen(pattern.path(index), stamp)
      if not tasks.yield_now() { fail file.error(:canceled) }
    }
  }
}

// Runs all of the passes, and fails if a single input's size or time changes before the last one
// ends, which is longer than `check_unchanged` covers. It can't take that check's place, since it
// doesn't see a replacement, or a change from before the passes. A series has no open file to
// watch.
internal fn Input.watch_during<T: Owned, E>(self, passes: fn() -> T fails E | io.Error) -> T {
  match @access {
    :held(file, _) => file.fail_if_changed(passes)
    :reopened(_) => passes()
  }
}
