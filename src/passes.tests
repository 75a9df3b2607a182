import ./model
import ./model_sources { source_of, split_of }

test "blocks that follow the files fit their slabs, and cut a file only from its own start" {
  line = Layout { array: [40], order: [0], chunk: [40] }
  for lengths in model.points(Region { start: [1, 1, 1], shape: [9, 4, 2] }) {
    input = model.Series { layout: line, axis: 0, lengths: [lengths[0], lengths[1], lengths[2]] }
    (source, split) = (source_of(input, :by_file), split_of(input))
    for length in 1..=20 {
      pass = Pass { source, to: line, block: [length] }
      for core_count in 1..=4 {
        expect_slabs_follow(pass, split, length.ceil_div(core_count))
      }
    }
  }
}

fn expect_slabs_follow(pass: Pass, split: Split, thickness: Extent) {
  full = Region.whole(pass.block).parts([thickness])
  var longest = 0
  _ = pass.each_block([thickness], block => {
    longest = max(longest, block.shape[0])
    expect split.locate(block).1.start[0] % pass.block[0] == 0
    for core, slab in pass.slabs(block, [thickness]) {
      expect slab.shape[0] <= full[core].shape[0]
      expect split.locate(slab).1.start[0] % pass.block[0] % thickness == 0
    }
  })

  expect split.longest_block(pass.block[0], thickness) == longest
}
