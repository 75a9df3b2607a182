import sim
import ./model

expect model.crc32("123456789") == 0xcbf4_3926
expect share("123456789", 0) == 0xcbf4_3926
expect (share("789", 0) ^ share("1234", 5) ^ share("56", 3)) == 0xcbf4_3926

// This is the xor of zlib's CRC-32s of that many zeros, with and without the digits before them.
expect share("123456789", 4_000_000_123) == 0x5911_b7bf

test "the shares of a file's parts give its CRC-32, wherever it's cut" (_seed: u32) {
  file = List.filled_by(Sim.below(2000), _ => u8(sim.one_of([0, 255, Sim.below(256)])))
  var sum = u32(0), at = 0
  while at < file.size {
    end = min(at + Sim.below(sim.one_of([3, 40, 900])), file.size)
    sum ^= share(file[at..end], file.size - end)
    at = end
  }

  expect sum == model.crc32(file)
}

// x has an order of 2^32 - 1, so that many more bytes leave a share as it was.
test "a part may be followed by as many bytes as the largest array has" (bytes_after: Size) {
  for count in [bytes_after, 1 << 32, (1 << 56) - 1, 1 << 56] {
    expect share("123456789", count) == share("123456789", count % 0xffff_ffff)
  }
}
