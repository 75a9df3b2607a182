import sim
import ./model
import ./model_sources { source_of, split_of }
import ./shapes { Region, Shape }

// The requests that it really takes to read the source in even blocks.
fn counted_requests(source: Source, block: [Extent], limit: Extent) -> Int {
  var count = 0
  for region in Region.whole(source.given.array).parts(block) {
    match source.files {
      :one => _ = source.given.each_run(region, limit, _ => { count += 1 })
      :series(split, _) => _ = split.each_part(region, part => {
        (file, local) = split.locate(part)
        own = split.file_layout(source.given, split.length(file))
        _ = own.each_run(local, limit, _ => { count += 1 })
      })
    }
  }

  count
}

test "the estimate is within a small factor of the real number of requests" (_seed: u32) {
  layout = model.any_layout(model.any_array())
  block = model.any_shape_in(layout.array)
  limit = 1 + Sim.below(volume(block))
  estimate = in_file(layout.simplest(), block, limit)
  counted = counted_requests(Source(layout), block, limit)
  expect estimate <= 4 * counted and counted <= 4 * estimate
}

test "the estimate is exact for blocks of whole chunks" (_seed: u32) {
  layout = model.any_layout(model.any_array())
  block: Shape = List.filled_by(layout.array.size, axis => {
    min(layout.chunk[axis] * (1 + Sim.below(3)), layout.array[axis])
  })

  expect in_file(layout.simplest(), block, volume(block))
    == counted_requests(Source(layout), block, volume(block))
}

test "the estimate for a series is within a small factor, and counts every file" (_seed: u32) {
  input = model.any_series(model.any_layout(model.any_array()))
  block = model.any_shape_in(input.layout.array)
  limit = 1 + Sim.below(volume(block))
  estimate = reads(source_of(input), block, block, limit)
  counted = counted_requests(source_of(input), block, limit)
  expect split_of(input).file_count() <= estimate <= 4 * counted and counted <= 4 * estimate
}

test "a block that ends inside a month cuts every history in that file, and no other" {
  histories = Layout { array: [3650, 50], order: [1, 0], chunk: [3650, 50] }
  months = source_of(model.Series { layout: histories, axis: 0, lengths: [31, 28, 31, 30] })
  block: Shape = [each(1, 7, 30, 31, 100, 120, 3000), 50]
  estimate = reads(months, block, block, volume(block))
  counted = counted_requests(months, block, volume(block))
  is_sampled = block[0] * max_samples < 3650
  expect (estimate - counted).abs() <= if is_sampled { counted / 8 } else { 0 }
}
