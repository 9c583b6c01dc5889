// The algebra behind checksum.stet.
part of checksum

// Horner's rule, over the lowest bits of `other`.
spec fn product(factor: u64, other: u64, bits: Int) -> u64 {
  decreases bits

  if not (1 <= bits <= 64) { return 0 }
  crc64_shift(product(factor, other, bits - 1)) ^ (factor *% ((other >> (bits - 1)) & 1))
}

proof fn shift_is_linear(a: u64, b: u64) {
  claim crc64_shift(a ^ b) == crc64_shift(a) ^ crc64_shift(b) by bits
}

proof fn shifts_are_linear(a: u64, b: u64, n: Int) {
  decreases n
  claim crc64_shifts(a ^ b, n) == crc64_shifts(a, n) ^ crc64_shifts(b, n)

  if n > 0 {
    shifts_are_linear(a, b, n - 1)
    shift_is_linear(crc64_shifts(a, n - 1), crc64_shifts(b, n - 1))
  }
}

proof fn shifts_add(a: u64, m: Int, n: Int) {
  require 0 <= m, 0 <= n
  decreases n
  claim crc64_shifts(crc64_shifts(a, m), n) == crc64_shifts(a, m + n)

  if n > 0 { shifts_add(a, m, n - 1) }
}

proof fn one_changes_nothing(other: u64, bits: Int) {
  require 1 <= bits <= 64
  decreases bits
  claim product(one, other, bits) == other <<% (64 - bits)

  if bits > 1 { one_changes_nothing(other, bits - 1) }
}

proof fn factor_shifts(factor: u64, other: u64, bits: Int) {
  require 0 <= bits <= 64
  decreases bits
  claim product(crc64_shift(factor), other, bits) == crc64_shift(product(factor, other, bits))

  if bits > 0 {
    bit = (other >> (bits - 1)) & 1
    factor_shifts(factor, other, bits - 1)
    shift_is_linear(crc64_shift(product(factor, other, bits - 1)), factor *% bit)
  }
}

// Multiplying by a power of x is the same as shifting that many times.
proof fn product_shifts(exponent: Int, other: u64) {
  require 0 <= exponent
  decreases exponent
  claim product(crc64_shifts(one, exponent), other, 64) == crc64_shifts(other, exponent)

  if exponent == 0 {
    one_changes_nothing(other, 64)
  } else {
    product_shifts(exponent - 1, other)
    factor_shifts(crc64_shifts(one, exponent - 1), other, 64)
  }
}

pub proof fn register_carries_on(register: u64, first: [u8], second: [u8]) {
  decreases second.size
  claim crc.crc64_register(register, first + second)
    == crc.crc64_register(crc.crc64_register(register, first), second)

  if second.size > 0 {
    register_carries_on(register, first, second[..second.size - 1])
  }
}

proof fn register_is_linear(register: u64, change: u64, bytes: [u8]) {
  decreases bytes.size
  claim crc.crc64_register(register ^ change, bytes)
    == crc.crc64_register(register, bytes) ^ crc64_shifts(change, 8 * bytes.size)

  if bytes.size > 0 {
    (earlier, last) = (bytes[..bytes.size - 1], u64(bytes[bytes.size - 1]))
    (plain, moved) = (crc.crc64_register(register, earlier), crc64_shifts(change, 8 * earlier.size))
    register_is_linear(register, change, earlier)
    prove plain ^ moved ^ last == plain ^ last ^ moved by bits
    shifts_are_linear(plain ^ last, moved, 8)
    shifts_add(change, 8 * earlier.size, 8)
  }
}
