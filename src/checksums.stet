// Finds a file's CRC-32 from its parts, which may come in any order. A CRC is linear, so each part
// has a share that depends only on its own bytes and on how many follow it. The file's CRC-32 is
// the xor of all the shares.
//
// The arithmetic is on polynomials over bits, modulo CRC-32's. As in a CRC, the highest bit of a
// u32 is the constant term, so shifting right multiplies by x.
part proofs/shares

import crc
import ./copies { Write }

const polynomial: u32 = 0xedb8_8320
const one: u32 = 0x8000_0000

// The shares so far of a file that several cores are writing.
pub type Shares { sum: u32 = 0 }

pub locked port Checksum = Shares { add, total }

pub fn Shares.new() -> Shares { Shares {} }

fn Shares.add(edit self, part: u32) { @sum ^= part }

// Once each of the file's bytes has been added, this is its CRC-32.
pub fn Shares.total(self) -> u32 { @sum }

// Adds some writes to the Checksum of a file that's `file_bytes` long. Their shares are worked out
// first, so that other cores needn't wait for that.
pub fn add_writes(batch: [Write], file_bytes: Size) {
  var sum = u32(0)
  for write in batch {
    sum ^= share(write.bytes, file_bytes - write.at - write.bytes.size)
  }

  Checksum.add(sum)
}

pub fn share(bytes: [u8], bytes_after: Size) -> u32 {
  claim result == shifted(crc.crc32_of(0, bytes), 8 * bytes_after)

  // Each byte that follows multiplies the CRC by x^8.
  var product = crc.crc32(0, bytes), rest = bytes_after
  spec var done = 0
  for place, row in powers.rows {
    invariant product == shifted(crc.crc32_of(0, bytes), 8 * done) and done >= 0
    invariant bytes_after == done + rest * place_value(place)

    if rest == 0 { break }
    spec step = rest % 256 * place_value(place)
    proof times_power(product, 8 * step)
    proof crc.shift_bits_add(crc.crc32_of(0, bytes), polynomial, 8 * done, 8 * step)
    spec done += step
    product = times(product, row[rest % 256])
    rest /= 256
  }

  product
}

// `rows[place][digit]` is x^8 to the power of digit * 256^place. A Size has up to eight places.
type Powers { rows: List<List<u32>> }
  claim @rows.size == 8 and every place, row in @rows { is_row(row, place, 256) }

const powers = Powers.new()

fn Powers.new() -> Powers {
  var rows = List<List<u32>>(), base = one >> 8
  for place in 0..8 {
    invariant base == shifted(one, 8 * place_value(place))

    var row = List<u32>(), power = one
    for digit in 0..256 {
      invariant is_row(row, place, digit)
        and power == shifted(one, 8 * (digit * place_value(place)))

      proof times_power(power, 8 * place_value(place))
      proof crc.shift_bits_add(
        one,
        polynomial,
        8 * (digit * place_value(place)),
        8 * place_value(place),
      )
      row.push(power)
      power = times(power, base)
    }

    rows.push(row)
    base = power
  }

  Powers { rows }
}

fn times(a: u32, b: u32) -> u32 {
  claim result == partial_product(a, b, 32)

  var product = u32(0)
  for bit in 0..32 {
    invariant product == partial_product(a, b, bit)

    product = times_x(product) ^ (b * ((a >> bit) & 1))
  }

  product
}

fn times_x(a: u32) -> u32 { (a >> 1) ^ (polynomial * (a & 1)) }

// A part's share turns the CRC-32 of the bytes after it into the CRC-32 from its own start. So the
// shares of a file's parts, from the last to the first, give the CRC-32 of the whole file.
pub proof fn share_joins(bytes: [u8], after: [u8], size: Size) {
  require after.size == size, bytes.size <= 1 << 48
  claim crc.crc32_of(0, bytes + after) == share(bytes, size) ^ crc.crc32_of(0, after)

  crc.crc32_of_concatenation(0, bytes, after)
  register_is_linear(~u32(0), crc.crc32_of(0, bytes), after, size)
}
