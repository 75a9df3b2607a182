import ./model
import ./model_sources { split_of }

fn file_lengths(axis_length: Extent, lengths: [Extent]) -> List<Int>? {
  split = try Split.of(0, axis_length, lengths)
  List<Int>.filled_by(split.file_count(), file => split.length(file))
}

test "the lengths repeat, and the series ends where the axis does" {
  expect file_lengths(50, [24]) == [24, 24, 2]
  expect file_lengths(149, [31, 28, 31]) == [31, 28, 31, 31, 28]
  expect file_lengths(5, [2, 100, 7]) == [2, 3]
  expect file_lengths(1 << 56, [1, 1 << 56, 1 << 56]) == [1, (1 << 56) - 1]
}

test "a series may have a million files, and no more" {
  expect Split.of(0, 1_500_000, [1, 2])?.file_count() == 1_000_000
  expect Split.of(0, 1_500_001, [1, 2]) is none
}

test "a region's parts hold its values once, where the model's files have them" (_seed: u32) {
  layout = model.any_layout(model.any_array())
  region = model.any_region(layout.array)
  series = model.any_series(layout)
  split = split_of(series)
  files = series.file_orders()

  var seen = List<List<Int>>()
  _ = split.each_part(region, part => {
    (file, local) = split.locate(part)
    stored = model.file_order(split.file_layout(layout, split.length(file)))
    found = model.points(local).map(point => {
      files[file][stored.find(point) else panic("the part is inside its file")]
    })

    expect found == model.points(part)
    seen.extend(found)
  })

  expect seen.sorted() == model.points(region)
}
