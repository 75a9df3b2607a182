// Gives a finished output its name.
import file_changes { PendingFile }
import io

pub data WrongOutput { name: Text }

pub WrongOutput is Shown {
  fn text(self) -> LogLine {
    "{@name} isn't the file that this run wrote, and may be another run's unfinished one"
  }
}

internal fn give_name(draft: PendingFile, parent: io.Folder, name: Str) {
  // Success means that, after the naming, the name was seen to lead to this very file.
  claim before io.Folder.stat(_, _) { PendingFile.commit returned _ }
  claim if succeeds {
    last Disk.stat_file(draft.file) returned :ok(written)
      and last io.Folder.stat(_, name) returned some(named)
      and named.is_same_file(written)
  }

  draft.commit()

  // Runs for one output share a hidden name. Unless they share locks too, another may have put its
  // own file there just before the commit. That one is left alone, since its run may yet finish it.
  written = match Disk.stat_file(draft.file) {
    :ok(stat) => stat
    :failed(reason) => fail parent.error(name, reason)
  }

  is_ours = parent.stat(name) is some(named) and named.is_same_file(written)
  if not is_ours { fail WrongOutput { name: parent.name_of(name) } }
}
