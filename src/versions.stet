// The versions of the index. Each can still be searched, and only the current one is written.
//
//   version  the books' text  an underscore    read by
//   1        as it was        separates words  index_v1.stet and passage_v1.stet
//   2        compressed       separates words  index.stet and passage.stet
//   3        compressed       is ignored       index.stet and passage.stet
//
// All three are sealed files, and code their lists alike. Versions 2 and 3 even have the same
// parts. The new number only makes an older concord refuse an index in which it would miss words.

pub const v1: u8 = 1
pub const v2: u8 = 2
pub const v3: u8 = 3
pub const current = v3

pub fn is_known(version: u8) -> Bool { version == v1 or version == v2 or version == v3 }

// Returns a text in which words.stet finds the words that version 1 did, at the same offsets. Later
// versions don't need this, since their text is saved already cut into words.
pub fn spaced_as_v1(text: Str) -> Text { text.replace("_", " ") }
