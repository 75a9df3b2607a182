// Gives the model's series to the program. The model itself has to stay clear of this.
import ./model { Series }
import ./series { Split }
import ./sources { Source, Spacing }

pub fn split_of(input: Series) -> Split {
  Split.of(input.axis, input.layout.array[input.axis], input.lengths)
    else panic("a test's series isn't too long")
}

pub fn source_of(input: Series, spacing: Spacing = :even) -> Source {
  source = Source(input.layout, split_of(input))
  match spacing {
    :even => source
    :by_file => source.by_file() else panic("it's a series")
  }
}
