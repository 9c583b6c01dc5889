// What the list of books says, and when it's saved.
import server/scenarios { read_file, read_file_bytes, run_command, write_file }
import ./helpers { printed, shelf_list, trouble, with_books, with_files, with_no_files }
import ./novels { Novels, text_of }

test "the list of books is saved, replaced, and kept when indexing fails" with scenarios {
  files: List<(Str, [u8])> = [
    ("shelf/voyage.txt", "No wind. The grey sea lies flat,\nand the ship’s log is well-kept.\n"),
    ("shelf/harbor lights.txt", "Mara had never trusted the grey sea.\n"),
    ("shelf/blank.txt", "* * *\n"),
    ("extra.txt", "In 1851 the lamp went out.\n"),
  ]
  shelf_rows = "0\tshelf/blank.txt\n7\tshelf/harbor lights.txt\n14\tshelf/voyage.txt\n"
  with_files(files, () => {
    expect run_command("index shelf -o i.idx --contents list.tsv") == printed([
      "books  3",
      "words  21 (17 different)",
      "lists  54 bytes (20.6 bits a position; plain integers would take 84 bytes)",
      "file   658 bytes (102 of them the books' text)",
    ])
    expect read_file("list.tsv") == "words\tbook\n{shelf_rows}"
    expect run_command("phrase i.idx '*' --count") == printed(["21"])

    expect run_command("index extra.txt shelf extra.txt -o i.idx --contents list.tsv") == printed([
      "books  5",
      "words  33 (22 different)",
      "lists  76 bytes (18.4 bits a position; plain integers would take 132 bytes)",
      "file   816 bytes (129 of them the books' text)",
    ])
    expect run_command("index shelf gone.txt -o i.idx --contents list.tsv")
      == trouble("gone.txt: no such file or folder")
    expect run_command("index shelf -o extra.txt --contents list.tsv")
      == trouble("extra.txt: it isn't an index, so it won't be overwritten")
    expect run_command("index shelf -o nowhere/i.idx --contents list.tsv")
      == trouble("nowhere/i.idx: no such file or folder")
    expect run_command("index shelf -o j.idx --contents nowhere/list.tsv")
      == trouble("nowhere/list.tsv: no such file or folder")
    expect read_file("list.tsv") == "words\tbook\n6\textra.txt\n{shelf_rows}6\textra.txt\n"

    expect run_command("index list.tsv -o list.idx") == printed([
      "books  1",
      "words  21 (13 different)",
      "lists  44 bytes (16.8 bits a position; plain integers would take 84 bytes)",
      "file   473 bytes (74 of them the books' text)",
    ])
    middle = "0 shelf/blank.txt 7 shelf/harbor lights.txt 14 shelf/voyage.txt 6"
    expect run_command("phrase list.idx 'words|extra' --width 110") == printed([
      "list.tsv:1  {"".pad_start(110)}[words] book 6 extra.txt {middle} extra.txt",
      "list.tsv:2  {"words book 6 ".pad_start(110)}[extra].txt {middle} extra.txt",
      "list.tsv:6  {"words book 6 extra.txt {middle} ".pad_start(110)}[extra].txt",
    ])
  })
}

test "the index or the list can go to /dev/null, and the other is still saved" with scenarios {
  with_books(() => {
    summary = run_command("index shelf -o plain")
    expect run_command("index shelf -o /dev/null --contents list") == summary
    expect read_file("list") == shelf_list
    expect run_command("index shelf -o i --contents /dev/null") == summary
    expect read_file_bytes("i") == read_file_bytes("plain")
    expect run_command("index shelf -o /dev/null --contents /dev/null") == summary
  })
}

test "the list has each book's words, and changes neither the index nor the summary" (
  novels: Novels,
) with scenarios {
  with_no_files(() => {
    var list = "words\tbook\n"
    for number, novel in novels {
      write_file("s/{number}.txt", text_of(novel))
      list.add("{novel.size}\ts/{number}.txt\n")
    }

    summary = run_command("index s -o plain")
    expect summary.stdout.contains("\nwords  {novels.sum(novel => novel.size).with_commas()} (")
    expect run_command("index s -o i --contents list") == summary
    expect read_file_bytes("i") == read_file_bytes("plain")
    expect read_file("list") == list
  })
}
