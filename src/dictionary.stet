// Leads from a word's key to its list. It holds no keys, since the lexicon can spell each word.
//
// The words are divided into groups by a hash of their keys, and their lists lie in that order.
//
//   each group  varints: where its first list is, and then for each word the rank of one of its
//               forms above a few more bits of the hash, and the size of its list
//   table       where each group begins and where the last ends, as 64-bit offsets from the first
import leb128
import xxh
import ./chunk { Damaged }
import ./sealed { Extent }

const usual_group_size = 32
const tag_bits = 4
const offset_size = 8

// What the catalog says of a dictionary. Its table comes straight after its groups.
pub data Layout { groups: Extent, group_count: u32 }

// Where a key belongs. The tag saves spelling out most of the other words in its group.
pub data Home { group: u32, tag: u8 }

pub fn group_count(word_count: Size) -> u32 { u32(word_count / usual_group_size + 1) }

pub fn home(key: [u8], groups: u32) -> Home {
  hash = xxh.xxh64(key)
  Home { group: u32(hash.mul_high(groups)), tag: u8(hash & ((1 << tag_bits) - 1)) }
}

pub data Entry { home: Home, form: u32 }

// Returns the dictionary's bytes, and its layout if they're put straight after the lists. The
// entries are in the order of their groups.
pub fn encode(entries: [Entry], list_sizes: [Size], lists_at: Size) -> (List<u8>, Layout) {
  require list_sizes.size == entries.size

  groups = group_count(entries.size)
  var bytes = List<u8>(), table = List<u8>(), list_at = lists_at, next = 0
  for group in 0..groups {
    table.put_le64(u64(bytes.size))
    leb128.put(edit bytes, u64(list_at))
    while entries.get(next) is some(entry) and entry.home.group == group {
      leb128.put(edit bytes, (u64(entry.form) << tag_bits) | entry.home.tag)
      leb128.put(edit bytes, u64(list_sizes[next]))
      list_at += list_sizes[next]
      next += 1
    }
  }

  if next < entries.size { panic("the words aren't in the order of their groups") }
  table.put_le64(u64(bytes.size))
  layout = Layout { groups: Extent { at: list_at, size: bytes.size }, group_count: groups }
  bytes.extend(table)
  (bytes, layout)
}

// Returns where a key's list is, or none if no book has it. `has_key` tests a form by its rank.
pub fn find<E>(
  file: sealed.File,
  layout: Layout,
  key: Str,
  has_key: fn(u32) -> Bool fails E,
) -> Extent? {
  wanted = home(key, layout.group_count)
  table_at = layout.groups.at + layout.groups.size + Int(wanted.group) * offset_size
  offsets = file.read(extent(table_at, 2 * offset_size))
  (start, end) = bounds(offsets)
  group = file.read(extent(layout.groups.at + start, end - start))

  var reader = GroupReader.new(group)
  while reader.next() is some(word) {
    if word.tag == wanted.tag and has_key(word.form) { return word.list }
  }

  none
}

// Passes the rank of a form of each word, and where its list is, in the order of the lists.
pub fn each_word<E>(file: sealed.File, layout: Layout, f: fn(u32, Extent) fails E) {
  groups = file.read(layout.groups)
  table_size = (Int(layout.group_count) + 1) * offset_size
  offsets = file.read(extent(layout.groups.at + layout.groups.size, table_size))
  for number in 0..Int(layout.group_count) {
    (start, end) = bounds(offsets[number * offset_size..])
    var reader = GroupReader.new(groups.slice(start, end) else fail Damaged {})
    while reader.next() is some(word) { f(word.form, word.list) }
  }
}

// Returns where a group begins and ends, from its part of the table.
fn bounds(offsets: [u8]) -> (Size, Size) fails Damaged {
  start = Size.of(offsets.load_le64(0)) else fail Damaged {}
  end = Size.of(offsets.load_le64(offset_size)) else fail Damaged {}
  (start, end)
}

data Word { form: u32, tag: u8, list: Extent }

type GroupReader { group: [u8], at: Int, list_at: Int }

fn GroupReader.new(group: [u8]) -> GroupReader fails Damaged {
  var at = 0
  list_at = read_size(group, edit at)
  GroupReader { group, at, list_at }
}

fn GroupReader.next(edit self) -> Word? fails Damaged {
  if @at >= @group.size { return none }
  tagged = read_size(@group, edit @at)
  list = extent(@list_at, read_size(@group, edit @at))
  @list_at = list.at + list.size
  form = u32.of(tagged >> tag_bits) else fail Damaged {}
  Word { form, tag: u8(tagged % (1 << tag_bits)), list }
}

fn extent(at: Int, size: Int) -> Extent fails Damaged {
  Extent { at: Size.of(at) else fail Damaged {}, size: Size.of(size) else fail Damaged {} }
}

fn read_size(bytes: [u8], edit at: Int) -> Size fails Damaged {
  number = leb128.read(bytes, edit at) else fail Damaged {}
  Size.of(number) else fail Damaged {}
}
