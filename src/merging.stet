// Makes one list out of several words' lists, so that a search can treat a term as it does a word.
import bitset { BitSet }
import ./chunk { Damaged, Position }
import ./postings { Count, Cursor, finished, has_none_in, is_sound, positions_in }
import ./search

pub spec fn any_has(lists: [List<u8>], universe: Count, position: Int) -> Bool {
  any list in lists { positions_in(list, universe).has(position) }
}

// Returns a list of each position that any of these has.
pub fn union(lists: [List<u8>], universe: Count) -> List<u8> fails Damaged {
  spec are_sound = every list in lists { is_sound(list, universe) }
  require not lists.is_empty()
  claim if are_sound {
    succeeds and is_sound(result, universe) and every position in 0..finished {
      positions_in(result, universe).has(position) == any_has(lists, universe, position)
    }
  }

  if lists is [only] { return only }
  for list in lists {
    if postings.open(list, universe).count() < universe { continue }
    proof if are_sound {
      postings.has_all_if_full(list, universe)
      prove every other in lists {
        has_none_in(positions_in(other, universe), universe, finished)
      } by {
        postings.stays_on_shelf(other, universe)
      }
    }

    return list
  }

  var marked = BitSet.new()
  for done, list in lists {
    invariant if are_sound {
      every position in 0..finished {
        marked.has(position) == any_has(lists[..done], universe, position)
      }
    }

    mark(edit marked, postings.open(list, universe))
  }

  positions = marked.list().map(position => Position(position))
  prove postings.is_rising(positions)
  var merged = List<u8>()
  postings.append(edit merged, positions, universe)
  merged
}

fn mark(edit marked: BitSet, take cursor: Cursor) fails Damaged {
  spec all = old cursor.positions
  claim if search.is_at_start(old cursor) {
    succeeds and every position in 0..finished {
      marked.has(position) == ((old marked).has(position) or all.has(position))
    }
  }

  while cursor.position() != finished {
    invariant if search.is_at_start(old cursor) {
      cursor.is_sound and cursor.positions == all and every position in 0..finished {
        marked.has(position)
          == ((old marked).has(position) or position < cursor.position() and all.has(position))
      }
    }

    marked.add(cursor.position())
    cursor.next()
  }
}

// Whether some position is in both lists. Each leaps to where the other is.
pub fn overlap(one_list: [u8], other_list: [u8], universe: Count) -> Bool fails Damaged {
  spec ones = positions_in(one_list, universe)
  spec others = positions_in(other_list, universe)
  spec are_sound = is_sound(one_list, universe) and is_sound(other_list, universe)
  claim if are_sound { succeeds and result == not search.are_disjoint(ones, others) }

  var one = postings.open(one_list, universe), other = postings.open(other_list, universe)
  while one.position() != other.position() {
    invariant if are_sound {
      one.is_sound
        and other.is_sound
        and one.positions == ones
        and other.positions == others
        and every position in 0..max(one.position(), other.position()) {
          not (ones.has(position) and others.has(position))
        }
    }

    one.seek(other.position())
    other.seek(one.position())
  }

  one.position() != finished
}
