# Notes

## Open questions about the spec
- **Should `-o` be refused if only a link far down a chain is named .txt?** With a → b → c.txt → d,
  `-o a` saves the index as d, if d is free, empty or an index, and isn't being indexed. Seeing the
  name c.txt would take leave to read any file, which the limits in package.stet don't give.

## Rules that must always hold
1. Every list gives back exactly the positions that went in, whether I step through it or jump.
2. A search finds just the matches that I'd find by reading word by word, even if my phrase repeats
   a word or two matches overlap.
3. No match runs from one book into the next.
4. A damaged index is refused, wherever the damage is. It never gives me an answer.
5. The passage that I'm shown is the one that matched, with the right book and line, even in an
   index that I saved before.
6. The only files that indexing ever replaces are empty ones, an index by an index, and a list by a
   list, and never a book that's being indexed. It never leaves me half an index.
7. A pattern finds just what I'd find by reading word by word, each match once however its
   alternatives or terms overlap, and none runs from one book into the next.
8. The whole tally adds up to `--count`, and each line counts just the matches with that wording.
9. Each line of the list of books gives just the number of words that the index has for that book,
   so the lines add up to the summary's total.
10. The saved index and the summary are the same, byte for byte, with `--contents` or without it.
11. A shelf gives the same counts and tallies with its underscores or without them, and with hidden
    files in its folders or without them.

## Other rules
- "Ahab's" is a different word from "Ahab", and "café" from "cafe". Straight and curly apostrophes
  are the same, and a soft hyphen between two letters is ignored.
- A script that's written without spaces isn't split into words, so each run of its letters is one.
- Each word of a query is a term. `*` stands for any characters within one word, or none, and `|`
  joins alternatives. A lone `*` is any one word of the same book.
- Terms and words are compared case-folded, with straight apostrophes, no underscores or invisible
  joiners, and accents composed. So `stras*` finds "Straße", and `cafe*` doesn't find "café".
- In cutting a query into words, a star counts as a letter. A `|` without a word directly on each
  side is refused, as in `dogs'|cats`, where the apostrophe is no part of the word.
- A query is checked for `.*` and backslashes as it's typed, so `_Mr._*` is "Mr" and any word. The
  message quotes the whole of a phrase, or the first such operand of `near`.
- If no word fits a whole term, the message names the first such term, spelled as it's compared.
- A phrase runs across punctuation, so `sea the` matches "…the sea. The ship…".
- `near` counts every close pair of two different occurrences, so "sea sea ship" has two matches for
  `sea` and `ship`. A pair is one match even if both of its words fit both terms.
- Each of `near`'s two operands has to be one term, so `well-known` and `well-kn*` are refused.
- `--forms` prints a count, a tab and a wording on each line, with the highest count first and ties
  in the order of their code points. `--limit` keeps the first lines of the whole tally, `--width`
  has no effect, and `--count` is refused. With no matches it prints nothing, and exits with 1.
- A query that isn't UTF-8 is refused.
- `--count` prints 0 when nothing matches, and can't be used with `--limit`.
- Books are in the order that they were given, and a folder's are sorted by name. One that's given
  twice is indexed twice.
- Indexing saves nothing if a book can't be read or isn't UTF-8, if a folder has no .txt files but
  hidden ones, or if one of a folder's books is a link that leads out of it.
- Inside a folder, a link that isn't named .txt isn't followed, and gets a warning unless it's
  hidden. To index the books that it leads to, name the link on the command line too.
- Only a link's own name can hide it, so a.txt is a book even if it leads to a hidden file.
- An index is only saved as an ordinary file, and never to a pipe or a device. `-o /dev/null` prints
  the summary and saves nothing.
- An index that's already named .txt can be searched, but not replaced.
- The list of books is also only saved as an ordinary file, whole or not at all, and after the
  index. `--contents /dev/null` saves none.
- If `--contents` names a file that it may not replace, by any path or link, the command exits with
  2 and saves nothing. If that only comes to be so during the indexing, as with a link to an index
  that isn't there yet, the index is saved and the list isn't.
- An earlier list's last row may lack its line feed. A blank line, a row with no name, a byte-order
  mark or a heading that ends in CR LF means that the file isn't a list, so it's kept.
- A hidden .txt file in an indexed folder isn't a book, so an earlier list there can be replaced.
- An index whose first seven bytes are damaged looks like any other file, so it has to be removed
  by hand before a new one can take its name.
- Every older index can still be searched, and an older concord refuses a new one as another
  version's. A query's underscores are ignored whatever the index, so in an older one `_un_happy` is
  found by `un happy`, and not by `un_happy`.
- The summary's figure for the books' text is the room that it takes in the index, compressed.
- Context that's cut just after an accented letter keeps the accent.
- Lines are counted by line feeds. A passage shows each run of white space as one space, and each
  control character as U+FFFD. A book's name keeps its spaces, and has U+FFFD for each control
  character and each byte that isn't UTF-8.
