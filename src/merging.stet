// Makes one list out of several words' lists, so that a search can treat a term as it does a word.
import bitset { BitSet }
import ./chunk { Damaged, Position }
import ./postings { Count, Cursor, finished }

// Returns a list of each position that any of these has.
pub fn union(lists: [List<u8>], universe: Count) -> List<u8> fails Damaged {
  require not lists.is_empty()

  for list in lists {
    if lists.size == 1 or postings.open(list, universe).count() == universe { return list }
  }

  var marked = BitSet.new()
  for list in lists { mark(edit marked, postings.open(list, universe)) }

  var merged = List<u8>()
  postings.append(edit merged, marked.list().map(position => Position(position)), universe)
  merged
}

fn mark(edit marked: BitSet, take cursor: Cursor) fails Damaged {
  while cursor.position() != finished {
    marked.add(cursor.position())
    cursor.next()
  }
}

// Whether some position is in both lists. Each leaps to where the other is.
pub fn overlap(one_list: [u8], other_list: [u8], universe: Count) -> Bool fails Damaged {
  var one = postings.open(one_list, universe), other = postings.open(other_list, universe)
  while one.position() != other.position() {
    one.seek(other.position())
    other.seek(one.position())
  }

  one.position() != finished
}
