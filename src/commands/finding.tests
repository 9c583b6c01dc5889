// Which files `index` takes as books.
import server/scenarios { CommandResult, read_file, read_file_bytes, run_command, write_file }
import ./helpers { all_files, harbor, make_link, printed, trouble, voyage, with_books }

test "a folder's .txt files are indexed, and the sizes are reported" with scenarios {
  with_books(() => {
    result = run_command("index shelf -o i")
    size = (read_file_bytes("i") else []).size
    expect result == CommandResult {
      stdout: """
        books  2
        words  22 (14 different)
        lists  47 bytes (17.1 bits a position; plain integers would take 88 bytes)
        file   {size} bytes (106 of them the books' text)

        """,
    }
  })
}

test "a book that can't be read stops the indexing, and nothing is saved" with scenarios {
  with_books(() => {
    write_file("latin.txt", [0x63, 0xe9])
    write_file("art/a.png", "x")
    expect run_command("index shelf gone.txt -o i") == trouble("gone.txt: no such file or folder")
    expect run_command("index latin.txt -o i") == trouble("latin.txt: it isn't UTF-8 text")
    expect run_command("index art -o i") == trouble("art: it has no .txt files")
    expect run_command("index latin.txt art -o i") == trouble("latin.txt: it isn't UTF-8 text")
    expect read_file_bytes("i") is none
  })
}

test "a folder's hidden files aren't books" with scenarios {
  with_books(() => {
    write_file("shelf/.Trash-1000/a.txt", voyage)
    if each(false, true) { write_file("shelf/more/._b.txt", [0, 5, 0x16, 7, 0xff]) }
    result = run_command("index shelf -o i")
    expect result.stderr == "" and result.stdout.starts_with("books  2\n")
    expect run_command("phrase i grey sea --count") == printed(["1"])
  })
}

test "a folder that has only hidden books is refused" with scenarios {
  with_books(() => {
    for name in [".a.txt", ".txt", ".old/a.txt", "new/.a.txt"] { write_file("art/{name}", harbor) }
    expect run_command("index shelf art -o i") == trouble("art: it has no .txt files")
  })
}

test "whatever is named is indexed, even if it's hidden" with scenarios {
  with_books(() => {
    write_file("shelf/.old/a.txt", harbor)
    write_file("shelf/.old/.b.txt", voyage)
    (source, rows) = each(
      ("shelf/.old", "7\tshelf/.old/a.txt\n"),
      ("shelf/.old/.b.txt", "15\tshelf/.old/.b.txt\n"),
      (".", "15\t./shelf/a.txt\n7\t./shelf/more/b.TXT\n"),
      ("../here/shelf", "15\t../here/shelf/a.txt\n7\t../here/shelf/more/b.TXT\n"),
    )

    expect run_command("index {source} -o i --contents list").exit_code == 0
    expect read_file("list") == "words\tbook\n{rows}"
  })
}

// Each would change what indexing does, if it weren't hidden.
type Clutter = book | not_utf8 | folder | locked_folder | dangling_link | folder_link

test "hidden things change nothing, wherever they are" (clutter: List<(Clutter, u8)>)
    with scenarios {
  with_books(() => {
    write_file("shelf/more/vol. 2/c..txt", harbor)
    (summary, saved) = (run_command("index shelf -o i --contents list"), all_files())
    expect summary.stdout.starts_with("books  3\n")
    for number, (kind, place) in clutter {
      folder = ["shelf", "shelf/more", "shelf/more/vol. 2"][place % 3]
      name = "{folder}/{[".", "._", ".#", ".."][place / 3 % 4]}{number}"
      match kind {
        :book => write_file("{name}.txt", voyage)
        :not_utf8 => write_file("{name}.txt", [0xff])
        :folder => {
          write_file("{name}/files/a.txt", voyage)
          make_link("{name}/files/link", "..")
        }
        :locked_folder => {
          write_file("{name}/a.txt", voyage)
          scenarios.main_host().edit_disk(disk => disk.denied.push(name))
        }
        :dangling_link => make_link("{name}.txt", "mara@desk.1851")
        :folder_link => make_link(name, "..")
      }
    }

    expect run_command("index shelf -o i --contents list") == summary
    expect read_file_bytes("i") == saved["i"] and read_file_bytes("list") == saved["list"]
  })
}
