# Reviews

## 2027-01-07, at c878275
**No bug found.**

### What I tried
- 9,600 drawn queries against a separate word-by-word model, with mixed scripts, accents, odd gaps,
  and empty and repeated books. Counts, tallies, passages, lines and the list of books all agreed,
  and the index and summary were the same with `--contents` or without it.
- Every assigned Unicode character inside a word, and odd file names.
- About 2,000 changed or cut indexes, which were all refused. An index that was replaced during a
  listing, and one of the first format.
- `-o` and `--contents` through links, `..`, pipes and devices, and inside an indexed folder. Runs
  that were killed or ran out of room, and two runs at once.
- Ten million words, 100,000 books, one word ten million times, a phrase of 100 KB, 10,000
  alternatives, and the largest `--within`, `--limit` and `--width`.

### For the owner to decide
I saw each of these, and any of them could be what you want. The worst is first.
1. **A slip destroys a novel that isn't named .txt.** With md/a.md and md/b.md,
   `index --contents md/*.md -o i` replaces a.md with the list, and exits with 0. So does
   `cat n.md | concord index /dev/stdin -o i --contents n.md`. The ticket allows it, but rule 6 says
   that indexing never destroys a book. This is the open question in NOTES.md.
2. **`--contents` replaces another shelf's index.** After `index shelf -o i --contents old.idx`,
   old.idx is a list. If its books are gone, it held the last copy of their text.
3. **An index and its list can disagree with no warning.** I ran two shelves to the same `-o` and
   `--contents` at once. In 13 of 200 tries neither complained, and the index was one shelf's while
   the list was the other's. README.md says only that a crash or a failing disk can do that.
4. **Notes that are added to a saved .txt list are lost** on the next run, since any file that
   begins with the list's heading counts as an earlier list.
5. **The limits in README.md lose matches silently.** `don't` doesn't count "donʼt" (U+02BC),
   `istanbul` misses "İstanbul", and `darcy's` misses one with a soft hyphen before its apostrophe.
   A UTF-16 book with no byte-order mark is accepted, and then none of its words is found. `东京`
   isn't found in "我爱东京", though `'*东京*'` is.
6. **A wide tally is slow.** On ten million words, `near i the and -w 100000 --forms` takes 63 s to
   print two lines, where `--count` takes 0.02 s. `phrase i '* * * *' --forms -n 1` takes 2 GB.

### Small things
- Where short words are separated by U+200B, as in some Thai, the context can stop short of
  `--width` with no "…", as if the book ended there.
- If `--contents` names a link to a folder or a device, the message names the target, not the link.
- In shelf/, a link to `../shelf/a.txt` is refused as leading out, though it comes back in. The
  message tells the user to edit package.stet.

## 2027-01-07, a second look, at f8a0b68
**No bug found.** The six points above still stand, and aren't repeated here.

### What I tried
- Real text in place of drawn text: 8.7 million words in 188 books, from programs' translations into
  many languages and Newton's *Opticks*, with 27,000 different gaps. The word list, the list of
  books, and about 1,200 queries' counts, tallies and passages agreed with a separate model.
- That shelf as indexed by the programs of 09096f1 (the first format) and 975aed5. The first gave
  the same answers, and the second the same bytes, as did indexing on one to four cores.
- 76,000 forged indexes of both formats, each with a right checksum, and three queries on each. None
  caused a panic or a hang.
- One book of 4.6 GB and 787 million words, whose counts and last line were right. A word and a gap
  of 50 MB, 50 million blank lines, 600,000 accents on one letter, five million drawn gaps, 2.5
  million different words, folders 300 deep, and 3,000 books with only 32 open files allowed.
- A reader and a piped book that each stalled for over five minutes. Output to a terminal and to a
  pipe that doesn't block, closed streams, and /dev/stdout redirected to a file. Ctrl-C and other
  signals during indexing, and 1,500 queries while the index was being made again and again.

### For the owner to decide
I saw each of these, and any of them could be what you want. The worst is first.
1. **Hidden files are indexed, so counts can be too high with no warning.** With a deleted copy of
   harbor.txt in sample/.Trash-1000/, `phrase i grey sea --count` gives 3, not 2. A Mac's
   `._harbor.txt` becomes a book, or stops the indexing if it isn't UTF-8, and an editor's lock link
   `.#harbor.txt` stops it too. README.md does say "every .txt file at any depth".
2. **Common ways of typing a novel split its words, and matches are lost.** `pequod's` doesn't find
   `_Pequod_’s`, in Project Gutenberg's italics, nor `unhappy` `_un_happy`. `extraordinary` misses
   one that's hyphenated at a line's end, and `don't` misses those typed with ‘ or ´. The invisible
   word joiner, U+2060, splits a word too, though the zero-width joiner doesn't.
3. **A query in grep's style gets another question's answer.** On sample/, `'ship.*' --count` gives
   2, where `'ship*'` gives 3, since it's read as "ship" and then any word. `'the grey|the ship'`
   gives 0 though each phrase is there twice, since `|` only joins the words beside it.
4. **A tally prints spellings that no book has, and joins different words.** "λόγος" is listed as
   "λόγοσ", and "Maße Masse" as `2 masse`. That follows from case folding, but a printed Greek or
   German word list would be misspelled.
5. **An index that's written over by one of the same size and time gives wrong passages.** README.md
   names this gap. I made the two as test/run.sh does, matched their times with `touch -r`, and ran
   `cp -p` while a listing of `sea` waited. It showed `[ship]` 262,828 times, and exited with 0.
6. **`-o` replaces an empty book, even one that's being indexed.** With an empty shelf/blank.txt,
   `index shelf -o shelf/blank.txt` exits with 0, as does the slip `index -o shelf/*.txt`. No text is
   lost, but `index shelf` then fails, since that book "isn't UTF-8 text". Rule 6 says that indexing
   never destroys a book, and README.md that an empty file may be replaced.
7. **A new index of private books can be read by anyone.** From books of mode 600 it got mode 644,
   as any new file would, and it holds their whole text. One that's replaced keeps its mode.

### Small things
- Ctrl-C during indexing can leave a hidden `.NAME.….saving~` beside the index, of 33 MB in my try.
  The old index is safe, a query refuses the part, and the next run to that name removes it.
- A tally with a lone star unpacks every list, however rare its other word is. With 47 matches in
  ten million words, `'WORD *' --forms` takes 0.3 s, where `--count` takes under 0.01 s. On 787
  million words, a `near` tally of three matches took 28 s and 4 GB.
- A right-to-left mark, which is ordinary in Hebrew text, is shown as U+FFFD.
- A folder's books are sorted by code point, so B.txt is before a.txt, and ch10.txt before ch2.txt.
