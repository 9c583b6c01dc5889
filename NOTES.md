# Notes

## Open questions about the spec
- **What is one match of two nearby words?** The spec doesn't say. Every pair of occurrences that's
  close enough counts, in either order, so "sea sea ship" has two matches for `sea` and `ship`.
- **Does a phrase stop at punctuation?** The spec speaks only of words, so it doesn't: `sea the`
  matches "…the sea. The ship…". Only the end of a book stops a match.

## Rules that must always hold
1. Every list gives back exactly the positions that went in, whether I step through it or jump.
2. A search finds just the matches that I'd find by reading word by word, even if my phrase repeats
   a word or two matches overlap.
3. No match runs from one book into the next.
4. A damaged index is refused, wherever the damage is. It never gives me an answer.
5. The passage that I'm shown is the one that matched, with the right book and line.
6. Indexing never destroys a book, and never leaves me half an index.
