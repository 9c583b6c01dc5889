// A file that's checked from end to end before anything that's read from it is let out.
//
//   8 bytes  the signature, whose last byte is one of the versions in versions.stet
//   ...      the contents
//   ...      a catalog of the contents
//   8 bytes  where the catalog is
//   8 bytes  the CRC-64 of all that's before it, as xz computes it
import cores
import crc
import file_changes
import io
import ./checksum
import ./chunk { Damaged }
import ./versions

part proofs/sealed

// The first byte can't begin UTF-8 text, so an index is never taken for a book, or a book for one.
const family: [u8; 7] = [0x89, 'C', 'O', 'N', 'C', 'R', 'D']
const signature_size = 8
const trailer_size = 8
const checksum_size = 8

// Each core checks a segment at a time, through a buffer that stays in its cache.
const buffer_size = 64 << 10

pub table Foreign | message: Str {
  not_an_index    | "it isn't an index, or its start is damaged"
  other_version   | "another version of concord made this index"
}

// The file was written to while it was open, so what was read may not be what was checked.
pub data Changed {}

// Some bytes of the file.
pub data Extent { at: Size, size: Size }

pub type Destination = file(file_changes.Writer) | memory(List<u8>)

// Writes a sealed file a part at a time.
pub type Writer { destination: Destination, pub readonly size: Size = 0, checksum: u64 = 0 }

pub fn Writer.new(take destination: Destination) -> Writer {
  var writer = Writer { destination }
  writer.add(concat([family, [versions.current]]))
  writer
}

// Returns where the part begins.
pub fn Writer.add(edit self, part: [u8]) -> ignorable Size {
  match edit @destination {
    :file(file) => file.add(part)
    :memory(bytes) => bytes.extend(part)
  }

  @checksum = crc.crc64(@checksum, part)
  @size += part.size
  @size - part.size
}

// Less than this isn't worth a sync of its own.
const least_early_sync = 4 << 20

// Waits until what's been written so far is on the disk, if that's much.
pub fn Writer.sync_early(edit self) {
  if @size >= least_early_sync and edit @destination is :file(file) { file.sync() }
}

pub fn Writer.finish(edit self, catalog: [u8]) {
  at = @add(catalog)
  @add(u64(at).le_bytes())
  @add(@checksum.le_bytes())
}

pub fn Writer.into_destination(take self) -> Destination { take @destination }

// Whether the bytes begin as an index of any version does.
pub spec fn is_signed(contents: [u8]) -> Bool { appears_at(contents, family, 0) }

// A book has to be UTF-8, so none is taken for an index.
pub proof fn no_text_is_signed(contents: [u8]) {
  require is_utf8(contents)
  claim not is_signed(contents)
}

pub fn has_signature(file: io.File) -> Bool {
  claim every contents: List<u8> {
    if succeeds and io.holds(file.name, contents) { result == is_signed(contents) }
  }

  file.read_exact(0, family.size) is some(start) and start == family
}

// An open file, whose contents end at `end`.
pub type File {
  file: io.File,
  as_opened: io.Stat,
  pub readonly end: Size,
  pub readonly version: u8,
}

// Whether each read of the disk so far has agreed with these contents.
spec fn disk_holds(contents: [u8]) -> Bool {
  every Disk.read_at(_, at, into) returned answer {
    if answer is :ok(size) {
      size <= into.size and appears_at(contents, into[..max(size, 0)], at)
    }
  }
}

// Whether all that has been read agrees with a file that has this name and these contents. It does
// unless the file is changed in place meanwhile.
pub spec fn reads_agree(name: Str, contents: [u8]) -> Bool {
  io.holds(name, contents) and disk_holds(contents)
}

// Whether a file begins as an index does, and ends with the CRC-64 of all its other bytes.
pub spec fn is_intact(contents: [u8]) -> Bool {
  end = contents.size - checksum_size
  end >= signature_size
    and is_signed(contents)
    and contents[end..].load_le64(0) == crc.crc64_of(0, contents[..end])
}

// So a file that's intact no longer is if any one of its bytes is changed.
pub proof fn shows_any_changed_byte(contents: [u8], at: Int, byte: u8) {
  require is_intact(contents), 0 <= at < contents.size, byte != contents[at]
  claim not is_intact(contents.with_item_at(at, byte))

  (changed, end) = (contents.with_item_at(at, byte), contents.size - checksum_size)

  // A change to the checksum itself leaves the bytes that it covers as they were.
  if at < end { crc.crc64_shows_change(0, contents[..end], at, byte) }
}

// Returns the file and what `begin` made of it, but only if the checksum is right. One core runs
// `begin` while the others check, so it can meet any bytes at all, and must do nothing but read.
pub fn open_while<R: Copy + Owned>(
  path: Path,
  begin: concurrent fn(File) -> R fails Damaged | io.Error,
  segment_size: Size,
) -> (File, R) {
  claim never uses files except [files.read]
  claim every contents: List<u8> {
    if succeeds and reads_agree(path.display(), contents) { is_intact(contents) }
  } except [begin]

  opened = io.open(path)
  as_opened = opened.stat()
  if not has_signature(opened) { fail Foreign.not_an_index }
  end = opened.size() - checksum_size
  if end < signature_size { fail Damaged {} }
  stored = opened.read_exact(end, checksum_size) else fail Damaged {}
  signature = opened.read_exact(0, signature_size) else fail Damaged {}
  file = File { file: opened, as_opened, end, version: signature[family.size] }

  // A small file takes less time than starting the other cores.
  is_known = versions.is_known(file.version)
  var jobs: List<Job> = if is_known and end > segment_size { [:begin] } else { [] }
  for at in 0..end by segment_size {
    invariant covers(jobs, at)

    jobs.push(:check(Extent { at, size: min(segment_size, end - at) }))
  }

  results = cores.map(jobs, job => match job {
    :begin => Done<R>.begun(begin(file))
    :check(segment) => Done<R>.checked(segment_checksum(file, segment), segment.size)
  })

  prove results.size == jobs.size
  prove every contents: List<u8> {
    if disk_holds(contents) {
      every i, job in jobs { is_done(job, results[i], contents) }
    }
  }

  spec all = results
  var total = u64(0), begun: R? = none
  for i, result in take results {
    invariant every contents: List<u8> {
      if disk_holds(contents) { is_total_of(total, contents, size_of(jobs[..i])) }
    }

    prove every contents: List<u8> {
      if disk_holds(contents) {
        is_total_of(total_after(total, all[i]), contents, size_of(jobs[..i + 1]))
      }
    } by {
      job_joins(jobs, end, i, all[i], total, contents)
    }

    match take result {
      :begun(value) => begun = some(value)
      :checked(sum, size) => total = checksum.join(total, sum, size)
    }
  }

  if total != stored.load_le64(0) { fail Damaged {} }
  if not is_known { fail Foreign.other_version }
  value = begun.take() else begin(file)
  file.check_unchanged()
  (file, value)
}

// Whatever is read after `open_while` has returned has to be followed by this before it's let out.
pub fn File.check_unchanged(self) {
  now = @file.stat()
  if now.size != @as_opened.size or now.modified != @as_opened.modified { fail Changed {} }
}

type Job = begin | check(Extent)
type Done<R> = begun(R) | checked(u64, Size)

pub fn File.read(self, extent: Extent) -> List<u8> {
  if extent.at + extent.size > @end { fail Damaged {} }
  @file.read_exact(extent.at, extent.size) else fail Damaged {}
}

pub fn File.read_catalog(self) -> List<u8> {
  trailer_at = @end - trailer_size
  trailer = @read(Extent { at: trailer_at, size: trailer_size })
  at = Size.of(trailer.load_le64(0)) else fail Damaged {}
  @read(Extent { at, size: Size.of(trailer_at - at) else fail Damaged {} })
}

// Fills the buffer with the bytes from `at` on. It blocks the core, which has nothing else to do,
// since the timer that lets `io.File.read_at` wait costs as much as a small read.
pub fn File.read_into(self, at: Int, edit buffer: [u8]) {
  claim every contents: List<u8> {
    if succeeds and disk_holds(contents) and buffer.size > 0 { appears_at(contents, buffer, at) }
  }

  if not (0 <= at <= @end - buffer.size) { fail Damaged {} }
  var filled: Size = 0
  while filled < buffer.size {
    match Disk.read_at(@file.handle, at + filled, edit buffer[filled..]) {
      :ok(0) => fail Damaged {}
      :ok(size) => filled += size
      :failed(reason) => fail @file.error(reason)
    }
  }
}

// A buffer with part of a file in it. At least `window_padding` bytes of no meaning follow that.
pub type Window { pub readonly bytes: List<u8>, held: Extent }

const window_padding = 16

pub fn Window.new() -> Window { Window { bytes: [], held: Extent { at: 0, size: 0 } } }

// Returns where the extent is among the window's bytes. If it has to be read, so are up to `ahead`
// more bytes.
pub fn Window.load(edit self, file: File, extent: Extent, ahead: Size) -> Size {
  if extent.at + extent.size > file.end { fail Damaged {} }
  if extent.at < @held.at or extent.at + extent.size > @held.at + @held.size {
    size = min(extent.size + ahead, file.end - extent.at)
    @held = Extent { at: 0, size: 0 }
    @bytes.grow_to(size + window_padding, 0)
    file.read_into(extent.at, edit @bytes[..size])
    @held = Extent { at: extent.at, size }
  }

  extent.at - @held.at
}

spec fn is_checksum_of(sum: u64, contents: [u8], part: Extent) -> Bool {
  part.at + part.size > contents.size
    or sum == crc.crc64_of(0, contents[part.at..part.at + part.size])
}

fn segment_checksum(file: File, segment: Extent) -> u64 {
  claim every contents: List<u8> {
    if succeeds and disk_holds(contents) { is_checksum_of(result, contents, segment) }
  }

  var buffer = List.filled(min(buffer_size, segment.size), u8(0)), sum = u64(0)
  for done in 0..segment.size by buffer_size {
    invariant every contents: List<u8> {
      if disk_holds(contents) {
        is_checksum_of(sum, contents, Extent { ..segment, size: done })
      }
    }

    size = min(buffer_size, segment.size - done)
    file.read_into(segment.at + done, edit buffer[..size])
    sum = crc.crc64(sum, buffer[..size])
  }

  sum
}
