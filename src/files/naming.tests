import file_changes { SaveOptions }
import file_details
import system { FakeDisk }

with Fs, Disk, FileInfo, FileControl = FakeDisk.new()

// The fake disk can't be interrupted in a commit, so other names stand in for what it would find.
test "the naming fails if the name leads to an equal file, to a link or to nothing" {
  Fs.write_file("twin", [])
  file_details.make_symlink("out", "link")
  name = each("twin", "link", "nothing")
  parent = io.Folder.open_to_edit(".")
  expect file_changes.with_uncommitted_file_in(parent, "out", SaveOptions {}, draft => {
    give_name(draft, parent, name)
  }) fails WrongOutput { .. }
}
