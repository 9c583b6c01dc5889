// Joins CRC-64s that were taken separately. std's `Crc64.combine` does too, but claims nothing, so
// no proof could say what a file's segments add up to.
//
// A CRC is a polynomial with a bit for each power of x, and each later bit multiplies it by x.
import crc { crc64_of, crc64_shift, crc64_shifts }

part proofs/checksum

const xz_polynomial: u64 = 0xc96c_5795_d787_0f42

// The highest bit stands for the lowest power.
const one: u64 = 1 << 63

// The CRC-64 of two runs of bytes, given each one's and the second's size.
pub spec fn joined(first: u64, second: u64, second_size: Int) -> u64 {
  opaque
  crc64_shifts(first, 8 * second_size) ^ second
}

pub proof fn joins_rightly(first: [u8], second: [u8]) {
  claim joined(crc64_of(0, first), crc64_of(0, second), second.size) == crc64_of(0, first + second)

  register_carries_on(~u64(0), first, second)
  register_is_linear(~u64(0), crc64_of(0, first), second)
}

pub fn join(first: u64, second: u64, second_size: Size) -> u64 {
  claim result == joined(first, second, second_size)

  var shifted = first, power = one >> 8, left = second_size
  spec var exponent = 8
  while left > 0 {
    invariant exponent > 0 and left >= 0 and power == crc64_shifts(one, exponent)
    invariant crc64_shifts(shifted, exponent * left) == crc64_shifts(first, 8 * second_size)

    proof {
      product_shifts(exponent, power)
      shifts_add(shifted, exponent, 2 * exponent * (left / 2))
      shifts_add(one, exponent, exponent)
    }

    if left % 2 == 1 { shifted = multiply(power, shifted) }
    power = multiply(power, power)
    left /= 2
    spec exponent *= 2
  }

  shifted ^ second
}

fn multiply(factor: u64, other: u64) -> u64 {
  claim result == product(factor, other, 64)

  var total = u64(0)
  for bit in 0..64 {
    invariant total == product(factor, other, bit)

    total = (total >> 1) ^ (xz_polynomial *% (total & 1)) ^ (factor *% ((other >> bit) & 1))
  }

  total
}
