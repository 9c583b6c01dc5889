test "two checksums join into that of all the bytes" (first: List<u8>, second: List<u8>) {
  expect join(crc.crc64(0, first), crc.crc64(0, second), second.size)
    == crc.crc64(0, first + second)
}

const xz_crc = crc.Crc64.of(xz_polynomial)

test "they join as std joins them, at any size" (first: u64, second: u64, size: Size) {
  expect join(first, second, size) == xz_crc.combine(first, second, size)
}
