# Notes

## Open questions about the spec
- **What is one match of two nearby words?** The spec doesn't say. Every pair of occurrences that's
  close enough counts, in either order, so "sea sea ship" has two matches for `sea` and `ship`.
- **Does a phrase stop at punctuation?** The spec speaks only of words, so it doesn't: `sea the`
  matches "…the sea. The ship…". Only the end of a book stops a match.
- **Are these worth a third format?** Each would change which words an index holds.
  - A soft hyphen or a zero-width joiner ends its word unless a letter or a digit comes straight
    after it. So one before an apostrophe or an accent splits the word, as in the Bengali spelling
    U+09B0 U+200D U+09CD U+09AF. They could be ignored wherever they are.
  - Case follows Unicode's default rules, so `istanbul` doesn't find the Turkish "İstanbul".
  - U+02BC counts as a letter, so `don't` doesn't find "donʼt".
- **Should a book with NUL bytes be refused?** English in UTF-16 with no byte-order mark is valid
  UTF-8, so it's indexed, with each letter as a word.

## Rules that must always hold
1. Every list gives back exactly the positions that went in, whether I step through it or jump.
2. A search finds just the matches that I'd find by reading word by word, even if my phrase repeats
   a word or two matches overlap.
3. No match runs from one book into the next.
4. A damaged index is refused, wherever the damage is. It never gives me an answer.
5. The passage that I'm shown is the one that matched, with the right book and line.
6. Indexing never destroys a book, and never leaves me half an index.

## Other rules
- "Ahab's" is a different word from "Ahab", and "café" from "cafe". Straight and curly apostrophes
  are the same, and a soft hyphen between two letters is ignored.
- A script that's written without spaces isn't split into words, so each run of its letters is one.
- A word that's searched for near itself pairs with its other occurrences, once for each pair.
- Each of `near`'s two operands has to be one word, so `well-known` is refused.
- A query that isn't UTF-8 is refused.
- `--count` prints 0 when nothing matches, and can't be used with `--limit`.
- Books are in the order that they were given, and a folder's are sorted by name. One that's given
  twice is indexed twice.
- Indexing saves nothing if a book can't be read or isn't UTF-8, if a folder has no .txt files, or
  if one of a folder's books is a link that leads out of it.
- Inside a folder, a link that isn't named .txt isn't followed, and gets a warning. To index the
  books that it leads to, name the link on the command line too.
- An index is only saved as an ordinary file, and never to a pipe or a device. `-o /dev/null` prints
  the summary and saves nothing.
- An index whose first seven bytes are damaged looks like any other file, so it has to be removed
  by hand before a new one can take its name.
- An index of the first format can still be searched. A new one has the second, which an older
  concord refuses as another version's.
- The summary's figure for the books' text is the room that it takes in the index, compressed.
- Lines are counted by line feeds. A passage shows each run of white space as one space, and each
  control character as U+FFFD. A book's name keeps its spaces, and has U+FFFD for each control
  character and each byte that isn't UTF-8.
