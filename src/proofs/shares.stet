// Why multiplying by a power of x does to a CRC what the bytes after it would.
part of checksums

// A CRC's register after this many zero bits, which is its value times x^bits.
spec fn shifted(register: u32, bits: Int) -> u32 { crc.Crc.shift_bits(register, 0xedb8_8320, bits) }

spec fn place_value(place: Int) -> Int {
  claim result >= 1

  if place <= 0 { 1 } else { 256 * place_value(place - 1) }
}

// Whether these are the powers for a place's first digits.
spec fn is_row(row: [u32], place: Int, digits: Int) -> Bool {
  row.size == digits
    and every digit, power in row { power == shifted(one, 8 * (digit * place_value(place))) }
}

// The product of `b` and the polynomial that has just the lowest bits of `a`, moved to the top.
spec fn partial_product(a: u32, b: u32, bits: Int) -> u32 {
  if not (1 <= bits <= 32) { return 0 }
  shifted(partial_product(a, b, bits - 1), 1) ^ if (a >> (bits - 1)) & 1 == 1 { b } else { 0 }
}

proof fn times_power(a: u32, exponent: Int) {
  require exponent >= 0
  claim partial_product(a, shifted(one, exponent), 32) == shifted(a, exponent)

  times_one(a, 32)
  times_shifted(a, one, exponent, 32)
}

proof fn times_one(a: u32, bits: Int) {
  require 0 <= bits <= 32
  claim partial_product(a, one, bits) == u32.wrap(u64(a) << (32 - bits))

  if bits > 0 { times_one(a, bits - 1) }
}

proof fn times_shifted(a: u32, b: u32, exponent: Int, bits: Int) {
  require exponent >= 0, 0 <= bits <= 32
  claim partial_product(a, shifted(b, exponent), bits)
    == shifted(partial_product(a, b, bits), exponent)

  crc.shift_bits_zero(polynomial, exponent)
  if bits > 0 {
    spec before = partial_product(a, b, bits - 1)
    times_shifted(a, b, exponent, bits - 1)
    crc.shift_bits_add(before, polynomial, exponent, 1)
    crc.shift_bits_add(before, polynomial, 1, exponent)
    crc.shift_bits_xor(shifted(before, 1), b, polynomial, exponent)
  }
}

// A difference between two registers is only shifted by the bytes that both are then given.
proof fn register_is_linear(register: u32, difference: u32, bytes: [u8], count: Int) {
  require 0 <= count <= bytes.size
  claim crc.Crc.register_after(register ^ difference, polynomial, bytes, count)
    == crc.Crc.register_after(register, polynomial, bytes, count) ^ shifted(difference, 8 * count)

  if count > 0 {
    register_is_linear(register, difference, bytes, count - 1)
    spec before = crc.Crc.register_after(register, polynomial, bytes, count - 1)
    byte_is_linear(before, shifted(difference, 8 * (count - 1)), bytes[count - 1])
    crc.shift_bits_add(difference, polynomial, 8 * (count - 1), 8)
  }
}

proof fn byte_is_linear(register: u32, difference: u32, byte: u8) {
  claim shifted((register ^ difference) ^ u32(byte), 8)
    == shifted(register ^ u32(byte), 8) ^ shifted(difference, 8)

  // The prover can do without this step, but it's the reason: shifting is linear.
  crc.shift_bits_xor(register ^ u32(byte), difference, polynomial, 8)
}
