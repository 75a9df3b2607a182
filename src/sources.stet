// What a pass reads: one file or a series of them, in a layout.
import ./layouts { Layout }
import ./series { Split }
import ./shapes { Region }

// Where blocks start on a series' split axis. Even ones may drift against the files and cut their
// chunks. Those that follow the files, as `Split.step` does, may cut the new chunks instead.
pub type Spacing = even | by_file

pub type Files = one | series(Split, Spacing)

pub type Source {
  pub readonly given: Layout,   // each file's layout, as the user or the plan wrote it
  pub readonly layout: Layout,  // its simplest form, which the copy and the estimates go by
  pub readonly files: Files,
}

// With a `split`, it's a series that's read in even blocks.
pub fn Source.new(take given: Layout, split: Split? = none) -> Source {
  claim result.given == given and result.split() == split
  claim result.layout.array == given.array

  files = split else return Source { layout: given.simplest(), given, files: :one }

  // Chunks that don't change the longest file's bytes don't change a shorter one's either.
  layout = Layout { ..given, chunk: files.file_layout(given, files.longest).simplest().chunk }
  Source { given, layout, files: :series(files, :even) }
}

pub spec fn Source.split(self) -> Split? {
  if @files is :series(split, _) { split } else { none }
}

// The same series, read in blocks that follow its files. Returns none for one file.
pub fn Source.by_file(self) -> Source? {
  claim if result is some(source) { source.given == @given and source.split() == @split() }

  :series(split, _) = @files else return none
  Source { ..self, files: :series(split, :by_file) }
}

// The values of a region that are in one file.
pub data FilePart {
  file: Size,           // its place in the series, or 0 if there's no series
  layout: read Layout,  // that file's own, in its simplest form
  in_array: read Region,
  in_file: read Region,
}

pub fn Source.each_file_part<E>(self, region: Region, visit: fn(FilePart) fails E) {
  :series(split, _) = @files
    else return visit(FilePart { file: 0, layout: @layout, in_array: region, in_file: region })

  _ = split.each_part(region, in_array => {
    (file, in_file) = split.locate(in_array)
    layout = split.file_layout(@layout, split.length(file)).simplest()
    visit(FilePart { file, layout, in_array, in_file })
  })
}
