// Whole sessions with the real main. The tests of each subject are in commands/.
import server/scenarios { CommandResult, read_file, run_command }
import ./commands/helpers {
  all_files, expect_refusal, not_a_regex, printed, trouble, whale, with_files,
}

test "a cluttered shelf is indexed and searched, and no slip loses a file" with scenarios {
  files: List<(Str, [u8])> = [
    ("shelf/whale.txt", whale),
    ("shelf/blank.txt", ""),
    ("shelf/._whale.txt", "Mac OS X ATTR\n"),
    ("shelf/.Trash/whale.txt", "A happy ship went out.\n"),
    ("novels/a.md", "The grey sea.\n"),
    ("novels/b.md", "A ship came home.\n"),
    ("noted.txt", "words\tbook\n3\tnovels/a.md\nCheck the second edition.\n"),
    ("earlier.tsv", "words\tbook\n3\tnovels/a.md\n"),
  ]
  with_files(files, () => {
    expect run_command("index shelf -o i.idx") == printed([
      "books  2",
      "words  12 (11 different)",
      "lists  33 bytes (22.0 bits a position; plain integers would take 48 bytes)",
      "file   502 bytes (75 of them the books' text)",
    ])
    expect_refusal("index --contents novels/a.md novels/b.md -o j.idx", "novels/a.md")
    expect_refusal("index novels/b.md -o j.idx --contents i.idx", "i.idx")
    expect_refusal("index novels/b.md -o j.idx --contents noted.txt", "noted.txt")
    expect_refusal("index shelf -o shelf/blank.txt", "shelf/blank.txt")
    expect run_command("phrase i.idx \"pequod's|un_happy|happy\" --width 10") == printed([
      "shelf/whale.txt:1       The _[Pequod_’s] crew was…",
      "shelf/whale.txt:1  …rew was _[un_happy]. A happy…",
      "shelf/whale.txt:2  …happy. A [happy] ship, th…",
    ])
    expect run_command("phrase i.idx 'ship.*' --count") == not_a_regex("ship.*")

    books = "novels/a.md noted.txt shelf/blank.txt shelf/.Trash"
    expect run_command("index {books} -o j.idx --contents earlier.tsv") == printed([
      "books  4",
      "words  18 (16 different)",
      "lists  50 bytes (22.2 bits a position; plain integers would take 72 bytes)",
      "file   656 bytes (91 of them the books' text)",
    ])
    expect read_file("earlier.tsv")
      == "words\tbook\n3\tnovels/a.md\n10\tnoted.txt\n0\tshelf/blank.txt\n5\tshelf/.Trash/whale.txt\n"
  })
}

test "a small shelf is indexed, and its searches and refusals change no file" with scenarios {
  files: List<(Str, [u8])> = [
    ("shelf/a.txt", "“No, no, NO!” she said.\r\nThe Straße ran to the sea. No"),
    ("shelf/more/b.TXT", "No sea is well-known,\nand no STRASSE ran there.\n"),
    ("shelf/cover.md", "No, no: this isn't a book.\n"),
    ("notes.md", "Ask about the sea.\n"),
  ]
  with_files(files, () => {
    summary = printed([
      "books  2",
      "words  22 (13 different)",
      "lists  45 bytes (16.4 bits a position; plain integers would take 88 bytes)",
      "file   594 bytes (101 of them the books' text)",
    ])
    expect run_command("index shelf -o i.idx") == summary
    saved = all_files()

    expect run_command("phrase i.idx no no --width 8") == printed([
      "shelf/a.txt:1              “[No, no], NO!” …",
      "shelf/a.txt:1          “No, [no, NO]!” she …",
    ])
    expect run_command("near i.idx no NO --within 6 --count") == printed(["4"])
    expect run_command("phrase i.idx 'stras*|sea' '*' --forms")
      == printed(["2\tstrasse ran", "1\tsea is", "1\tsea no"])
    expect run_command("near i.idx well-known sea") == trouble("\"well-known\" isn't a single word")
    expect run_command("phrase notes.md sea") == CommandResult {
      exit_code: 3,
      stderr: "concord: notes.md: it isn't an index, or its start is damaged\n",
    }

    expect_refusal("index shelf -o new.txt --contents notes.md", "notes.md")
    expect run_command("index shelf -o /dev/null --contents /dev/null") == summary
    expect all_files() == saved
  })
}
