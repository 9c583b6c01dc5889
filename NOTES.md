# Notes

## Rules that must always hold
1. Every word's list gives back exactly the positions that went in, whether I step through it or
   jump.
2. A search finds just the matches that I'd find by reading word by word, each of them once, and
   none runs from one book into the next. That's so even if my phrase repeats a word, or if matches,
   terms or alternatives overlap.
3. A damaged index is refused, wherever the damage is. It never gives me an answer.
4. An index of any older version can still be searched. In every index, the passage that I'm shown
   is the one that matched, with the right book and line.
5. The only files that indexing ever replaces are empty ones, an index by an index, and a list of
   books by a list of books, and never a book that's being indexed. It never leaves me half an index
   or half a list.
6. The whole tally adds up to `--count`, and each line counts just the matches with that wording.
7. Each line of the list of books gives just the number of words that the index has for that book,
   so the lines add up to the summary's total.
8. The saved index and the summary are the same, byte for byte, with `--contents` or without it.
9. A shelf gives the same counts and tallies with its underscores or without them, and with hidden
   files in its folders or without them.

## Other rules
These are the ones that neither SPEC.md nor README.md gives.

**Words and queries**
- "Ahab's" is a different word from "Ahab".
- A script that's written without spaces isn't split into words, so each run of its letters is one.
- In cutting a query into terms, a star counts as a letter. An apostrophe at a word's end is no part
  of it, so the bar in `dogs'|cats` has no word beside it, and is refused.
- A query is checked for `.*` and backslashes as it's typed, so `_Mr._*` is "Mr" and any word. The
  message quotes the whole of a phrase, or the first such operand of `near`.
- A query that isn't UTF-8 is refused.
- A phrase runs across punctuation, so `sea the` matches "…the sea. The ship…".
- Each of `near`'s two operands has to be one term, so `well-known` and `well-kn*` are refused.
- `near` counts every close pair of two different occurrences, so "sea sea ship" has two matches for
  `sea` and `ship`.

**Answers**
- If no word fits a whole term, the message names the first such term, spelled as it's compared.
- When nothing matches, `--count` prints 0 and `--forms` prints nothing.
- `--count` can't be used with `--limit` or `--forms`.
- In a tally, ties are in the order of their code points, and `--width` has no effect.
- Lines are counted by line feeds. A passage shows each run of white space as one space, and each
  control character as U+FFFD. Context that's cut just after an accented letter keeps the accent.
- A book's name keeps its spaces, and has U+FFFD for each control character and each byte that isn't
  UTF-8.

**Finding the books**
- Books are in the order that they were given, and a folder's are sorted by name. One that's given
  twice is indexed twice.
- Indexing saves nothing if a book can't be read or isn't UTF-8, if a folder has no .txt files but
  hidden ones, or if one of a folder's books is a link that leads out of it.
- Inside a folder, a link that isn't named .txt isn't followed, and gets a warning unless it's
  hidden. To index the books that it leads to, name the link on the command line too.
- Only a link's own name can hide it, so a.txt is a book even if it leads to a hidden file.

**Saving**
- The index and the list of books are only saved as ordinary files, and never to a pipe or a device.
  One that's sent to /dev/null isn't saved, and the summary is still printed.
- If `--contents` names a file that it may not replace, by any path or link, the command saves
  nothing. If that only comes to be so during the indexing, as with a link to an index that isn't
  there yet, the index is saved and the list isn't.
- An earlier list's last row may lack its line feed. A blank line, a row with no name, a byte-order
  mark or a heading that ends in CR LF means that the file isn't a list, so it's kept.
- A hidden .txt file in an indexed folder isn't a book, so an earlier list there can be replaced.
- An index that's already named .txt can be searched, though it can't be replaced.
- An index whose first seven bytes are damaged looks like any other file, so it has to be removed
  by hand before a new one can take its name.
- The summary's figure for the books' text is the room that it takes in the index, compressed.

**Older versions**
- An older concord refuses a new index as another version's.
- A query's underscores are ignored whatever the index, so in one of version 1 or 2, `_un_happy` is
  found by `un happy`, and not by `un_happy`.
