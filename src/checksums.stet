// Finds a file's CRC-32 from its parts, which may come in any order. A CRC is linear, so each part
// has a share that depends only on its own bytes and on how many follow it. The file's CRC-32 is
// the xor of all the shares.
//
// The arithmetic is on polynomials over bits, modulo CRC-32's. As in a CRC, the highest bit of a
// u32 is the constant term, so shifting right multiplies by x.
import crc

const polynomial: u32 = 0xedb8_8320
const one: u32 = 0x8000_0000

pub fn share(bytes: [u8], bytes_after: Size) -> u32 {
  // Each byte that follows multiplies the CRC by x^8.
  var product = crc.crc32(0, bytes), rest = bytes_after
  for row in powers {
    if rest == 0 { break }
    product = times(product, row[rest % 256])
    rest /= 256
  }

  product
}

// `powers[place][digit]` is x^8 to the power of digit * 256^place. A Size has up to eight places.
const powers: List<List<u32>> = power_table()

fn power_table() -> List<List<u32>> {
  var rows = List<List<u32>>(), base = one >> 8
  for _ in 0..8 {
    var row = List<u32>(), power = one
    for _ in 0..256 {
      row.push(power)
      power = times(power, base)
    }

    rows.push(row)
    base = power
  }

  rows
}

fn times(a: u32, b: u32) -> u32 {
  var product = u32(0)
  for bit in 0..32 { product = times_x(product) ^ (b * ((a >> bit) & 1)) }
  product
}

fn times_x(a: u32) -> u32 { (a >> 1) ^ (polynomial * (a & 1)) }
