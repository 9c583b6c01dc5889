import system { FakeDisk }

with Fs, Disk, FileInfo, FileControl = FakeDisk.new()

// Returns the start of a file, to which the caller adds the contents.
pub fn begin(version: u8) -> List<u8> { concat([family, [version]]) }

pub fn finish(edit bytes: List<u8>) { bytes.put_le64(crc.crc64(0, bytes)) }

pub fn open(path: Path) -> File { open_while(path, _ => true, 1 << 20).0 }

pub fn sealing(contents: [u8]) -> List<u8> {
  var bytes = begin(versions.current)
  bytes.extend(contents)
  finish(edit bytes)
  bytes
}

test "the contents read back, and nothing past them does" {
  Fs.files["a"] = sealing("call me")
  file = open("a")
  expect file.read(Extent { at: 13, size: 2 }) == "me".bytes
  expect file.read(Extent { at: 13, size: 3 }) fails Damaged {}
  expect file.read(Extent { at: 0, size: 1 << 56 }) fails Damaged {}
}

test "a file with any one bit flipped is refused" {
  good = sealing("call me")
  for bit in 0..good.size * 8 {
    var bad = good
    bad[bit / 8] ^= u8(1) << (bit % 8)
    Fs.files["a"] = bad
    if bit / 8 < family.size {
      expect open("a") fails Foreign.not_an_index
    } else {
      expect open("a") fails Damaged {}
    }
  }
}

test "a file that's cut short or added to is refused" {
  good = sealing("call me")
  for size in 0..good.size {
    Fs.files["a"] = copy good[..size]
    if size < family.size {
      expect open("a") fails Foreign.not_an_index
    } else {
      expect open("a") fails Damaged {}
    }
  }

  Fs.files["a"] = good + [0]
  expect open("a") fails Damaged {}
}

test "a sound file of another version isn't called damaged" {
  var bytes = begin(versions.current + 1)
  finish(edit bytes)
  Fs.files["a"] = bytes
  expect open("a") fails Foreign.other_version
}

test "a checksum that's taken in segments covers every byte" {
  good = sealing(List.filled_by(2 * buffer_size + 5, at => u8(at % 251)))
  stride = each(50_000, buffer_size, buffer_size + 1, 1 << 20)
  Fs.files["a"] = good
  expect open_while("a", file => file.read(Extent { at: 9, size: 2 }), stride).1 == [1, 2]

  for at in [8, 49_999, 50_000, buffer_size - 1, buffer_size, 2 * buffer_size, good.size - 9] {
    var bad = good
    bad[at] ^= 1
    Fs.files["a"] = bad
    expect open_while("a", file => file.end, stride) fails Damaged {}
  }
}
