# Reviews

## 2027-01-07, at c878275
**No bug found.**

### What I tried
- 9,600 drawn queries against a separate word-by-word model, with mixed scripts, accents, odd gaps,
  and empty and repeated books. Counts, tallies, passages, lines and the list of books all agreed,
  and the index and summary were the same with `--contents` or without it.
- Every assigned Unicode character inside a word, and odd file names.
- About 2,000 changed or cut indexes, which were all refused. An index that was replaced during a
  listing, and one of the first format.
- `-o` and `--contents` through links, `..`, pipes and devices, and inside an indexed folder. Runs
  that were killed or ran out of room, and two runs at once.
- Ten million words, 100,000 books, one word ten million times, a phrase of 100 KB, 10,000
  alternatives, and the largest `--within`, `--limit` and `--width`.

### For the owner to decide
I saw each of these, and any of them could be what you want. The worst is first.
1. **A slip destroys a novel that isn't named .txt.** With md/a.md and md/b.md,
   `index --contents md/*.md -o i` replaces a.md with the list, and exits with 0. So does
   `cat n.md | concord index /dev/stdin -o i --contents n.md`. The ticket allows it, but rule 6 says
   that indexing never destroys a book. This is the open question in NOTES.md.
2. **`--contents` replaces another shelf's index.** After `index shelf -o i --contents old.idx`,
   old.idx is a list. If its books are gone, it held the last copy of their text.
3. **An index and its list can disagree with no warning.** I ran two shelves to the same `-o` and
   `--contents` at once. In 13 of 200 tries neither complained, and the index was one shelf's while
   the list was the other's. README.md says only that a crash or a failing disk can do that.
4. **Notes that are added to a saved .txt list are lost** on the next run, since any file that
   begins with the list's heading counts as an earlier list.
5. **The limits in README.md lose matches silently.** `don't` doesn't count "donʼt" (U+02BC),
   `istanbul` misses "İstanbul", and `darcy's` misses one with a soft hyphen before its apostrophe.
   A UTF-16 book with no byte-order mark is accepted, and then none of its words is found. `东京`
   isn't found in "我爱东京", though `'*东京*'` is.
6. **A wide tally is slow.** On ten million words, `near i the and -w 100000 --forms` takes 63 s to
   print two lines, where `--count` takes 0.02 s. `phrase i '* * * *' --forms -n 1` takes 2 GB.

### Small things
- Where short words are separated by U+200B, as in some Thai, the context can stop short of
  `--width` with no "…", as if the book ended there.
- If `--contents` names a link to a folder or a device, the message names the target, not the link.
- In shelf/, a link to `../shelf/a.txt` is refused as leading out, though it comes back in. The
  message tells the user to edit package.stet.
