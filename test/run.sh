#!/bin/sh
# Tests the output and exit codes of the built program, $PROGRAM. It runs in an empty folder.
set -eu

# Runs the program, saves what it prints in the files out and err, and checks its exit code.
expect_exit() {
  expected_code=$1
  shift
  code=0
  "$PROGRAM" "$@" > out 2> err || code=$?
  if [ "$code" != "$expected_code" ]; then
    echo "$*: expected exit code $expected_code, but got $code: $(cat err)"
    exit 1
  fi
}

expect_text() {
  grep -qF -- "$2" "$1" || { echo "expected '$2' in $1, but got: $(cat "$1")"; exit 1; }
}

mkdir shelf
printf 'The grey sea\nand the last\n' > shelf/a.txt
printf 'ship on the sea\n' > shelf/b.txt

expect_exit 0 index shelf -o shelf.idx
expect_text out 'words  10 (7 different)'
expect_exit 0 index shelf/*.txt -o shelf.idx

expect_exit 0 index shelf -o /dev/null
expect_text out 'words  10 (7 different)'

mkdir linking
echo 'The grey sky' > linking/c.txt
ln -s ../shelf linking/more
expect_exit 0 index linking -o linking.idx
expect_text err "linking/more: it's a link"
expect_exit 0 index linking linking/more -o linking.idx
expect_text out 'books  3'
[ ! -s err ] || { echo "a link that was named was warned of: $(cat err)"; exit 1; }

# Wherever a link is and however it leads to a book, the link is named if the book is left out.
for link in tree/link tree/deep/link tree/link.txt; do
  for target in "$PWD/shelf" "$PWD/shelf/a.txt" ../shelf ../../shelf .. ../.. . hop "${link##*/}"; do
    rm -rf tree
    mkdir -p tree/deep
    echo 'a book' > tree/c.txt
    ln -s "$target" "$link"
    [ "$target" != hop ] || ln -s "$PWD/shelf" "${link%/*}/hop"
    code=0
    "$PROGRAM" index tree -o tree.idx > out 2> err || code=$?
    if [ -e "$link/a.txt" ] || [ -e "$link/shelf/a.txt" ] || [ -f "$link" ]; then
      expect_text err "$link: "
    fi

    # Only a link that has a book's name stops the indexing.
    case $link in *.txt) expected=2 ;; *) expected=0 ;; esac
    [ "$code" = "$expected" ] || { echo "$link to $target gave exit code $code"; exit 1; }
  done
done

# A hidden link gets no warning, and is only followed if it's named.
rm linking/more
ln -s ../shelf linking/.more
ln -s mara@desk.1851 'linking/.#c.txt'
expect_exit 0 index linking -o linking.idx
expect_text out 'books  1'
[ ! -s err ] || { echo "a hidden link was warned of: $(cat err)"; exit 1; }
expect_exit 0 index linking linking/.more -o linking.idx
expect_text out 'books  3'

# In a pipe, the summary would follow the index and spoil it.
{ "$PROGRAM" index shelf -o /dev/stdout 2> err || echo "$?" > code; } | cat > out
[ ! -s out ] || { echo "an index was written to a pipe"; exit 1; }
expect_text code 2

expect_exit 2 index -o shelf/*.txt
expect_text shelf/a.txt 'The grey sea'

# No link leads an index to an empty book, or to a book's name.
: > blank
ln blank same_as_blank
ln -s blank to_blank
ln -s shelf/new.txt to_new
ln -s to_new far_from_new
for file in same_as_blank to_blank to_new far_from_new; do
  expect_exit 2 index shelf blank -o "$file"
  expect_text err "concord: $file: "
done
expect_exit 2 index /dev/stdin -o blank < blank
if [ -s blank ] || [ -e shelf/new.txt ]; then echo "an index took a book's place"; exit 1; fi
expect_exit 0 index shelf -o to_blank

# The pipe only opens once indexing has begun to read it, so the novel is written after that.
mkfifo slow
{ echo 'my only copy' > novel.md; echo 'a slow book'; } > slow &
expect_exit 2 index slow -o novel.md
wait
expect_text novel.md 'my only copy'

# So is this link, to a name that was free.
{ ln -s late.txt late; echo 'a slow book'; } > slow &
expect_exit 2 index slow -o late
wait
[ ! -e late.txt ] || { echo "an index was saved as late.txt"; exit 1; }

expect_exit 0 index shelf -o /dev/null --contents list.tsv
printf 'words\tbook\n6\tshelf/a.txt\n4\tshelf/b.txt\n' > expected.tsv
cmp list.tsv expected.tsv

# The list is saved through a link, but no link leads it to a book or to its own index.
printf 'words\tbook\n9\tgone.txt\n' > list.tsv
ln -s list.tsv to_list
expect_exit 0 index shelf -o /dev/null --contents to_list
cmp list.tsv expected.tsv

echo 'a draft' > draft
cp novel.md novel.txt
ln draft hard_link
ln -s draft to_draft
ln -s novel.txt to_novel
ln -s to_novel to_link
ln -s new.idx to_index
mkfifo pipe.txt
for file in hard_link to_draft to_link to_index pipe.txt shelf /dev/stdout; do
  expect_exit 2 index shelf draft -o new.idx --contents "$file"
  expect_text err "concord: $file"
  [ ! -s out ] || { echo "the list couldn't be $file, but this was printed: $(cat out)"; exit 1; }

  # These two pass the check, as a free name and an empty file, and fail once the index is saved.
  case $file in to_index | /dev/stdout) expect_exit 0 phrase new.idx draft; rm new.idx ;; esac
  [ ! -e new.idx ] || { echo "the list couldn't be $file, but the index was saved"; exit 1; }
done
expect_exit 2 index --contents shelf/*.txt -o new.idx
expect_text shelf/a.txt 'The grey sea'
expect_text draft 'a draft'
expect_text novel.txt 'my only copy'

expect_exit 0 phrase shelf.idx 'sea, and' --width 9
expect_text out 'shelf/a.txt:1  The grey [sea and] the last'
expect_exit 0 near shelf.idx sea ship --width 0
expect_text out 'shelf/b.txt:1  [ship on the sea]'
expect_exit 1 phrase shelf.idx last ship

if [ -w /dev/full ]; then
  code=0
  "$PROGRAM" phrase shelf.idx sea --count > /dev/full 2> err || code=$?
  [ "$code" = 2 ] || { echo "lost output gave exit code $code"; exit 1; }
fi

# Only the first two million spellings fit in a packed token.
seq 2200000 > numbers.txt
expect_exit 0 index numbers.txt -o numbers.idx
expect_exit 0 phrase numbers.idx 2097152 2097153 --width 9
expect_text out 'numbers.txt:2097152  …2097151 [2097152 2097153] 2097154…'

# The listing waits for its reader, as it does for a pager, while the index is written over.
yes 'the sea ship' | head -n 300000 > long.txt
expect_exit 0 index long.txt -o long.idx
{ echo 'the sea ship'; yes 'the ship sea' | head -n 299999; } > long.txt
expect_exit 0 index long.txt -o other.idx
echo 0 > code
{ "$PROGRAM" phrase long.idx sea --width 0 2> err || echo "$?" > code; } |
  { read -r _; dd if=other.idx of=long.idx conv=notrunc 2> /dev/null; cat > out; }
if grep -F -m 1 '[ship]' out; then echo "a search for sea showed that"; exit 1; fi
expect_text code 3

printf x >> shelf.idx
expect_exit 3 phrase shelf.idx sea
expect_text err damaged

expect_exit 0 --help
expect_text out usage
