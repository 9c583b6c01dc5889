// Which files the index and the list of books may replace.
import server/scenarios { read_file, read_file_bytes, run_command, write_file }
import ./helpers {
  all_files, expect_refusal, harbor, make_link, shelf_list, trouble, voyage, with_books,
}

test "an index or an empty file is replaced, and a book never is" with scenarios {
  with_books(() => {
    refusal = trouble("shelf/a.txt: it isn't an index, so it won't be overwritten")
    expect run_command("index -o shelf/a.txt shelf/more/b.TXT") == refusal
    expect run_command("index -o shelf/a.txt shelf") == refusal
    expect read_file("shelf/a.txt") == voyage

    write_file("i", "")
    expect run_command("index shelf -o i").exit_code == 0
    expect run_command("index shelf/a.txt -o i").stdout.starts_with("books  1\n")
  })
}

test "the index doesn't replace an empty book, or take a book's name" with scenarios {
  with_books(() => {
    write_file("shelf/blank.txt", "")
    expect_refusal("index shelf -o shelf/blank.txt", "shelf/blank.txt")
    expect_refusal("index -o shelf/blank.txt shelf/a.txt", "shelf/blank.txt")
    expect_refusal("index shelf -o shelf/new.TXT --contents list", "shelf/new.TXT")
    expect run_command("index shelf -o i").stdout.starts_with("books  3\n")
  })
}

test "a device isn't taken for an empty file, though it has no size" with scenarios {
  with_books(() => {
    write_file("/dev/disk", harbor)
    expect run_command("index shelf -o /dev/disk")
      == trouble("/dev/disk: it isn't an index, so it won't be overwritten")
    expect read_file("/dev/disk") == harbor
  })
}

type Route = direct | roundabout | link | two_links | folder_link

// Returns a path that leads to a file in shelf/.
fn Route.to(self, name: Str) -> Text {
  make_link("link", "shelf/{name}")
  make_link("two_links", "link")
  make_link("folder_link", "shelf")
  match self {
    :direct => "shelf/{name}"
    :roundabout => "./shelf/more/../{name}"
    :link | :two_links => "{@name}"
    :folder_link => "folder_link/{name}"
  }
}

test "by any route, the index takes just the names that aren't a book's" with scenarios {
  with_books(() => {
    (name, is_free) =
      each(("x.txt", false), ("x.TxT", false), (".txt", false), ("xtxt", true), ("x.txt.i", true))
    expect run_command("index shelf/more -o whole").exit_code == 0
    match each("missing", "empty", "index") {
      "empty" => write_file("shelf/{name}", "")
      "index" => write_file("shelf/{name}", all_files()["whole"])
      else => {}
    }

    out = each(Route.all).to(name)
    if is_free {
      expect run_command("index shelf/more -o {out}").exit_code == 0
      expect read_file_bytes("shelf/{name}") == read_file_bytes("whole")
    } else {
      expect_refusal("index shelf/more -o {out} --contents list", out)
    }
  })
}

test "by any route, neither output replaces an empty book that's being indexed" with scenarios {
  with_books(() => {
    write_file("shelf/draft", "")
    out = each(Route.all).to("draft")
    source = each("shelf/draft", "two_links", "shelf")
    if source == "shelf" { make_link("shelf/draft.txt", "draft") }
    expect_refusal("index shelf/more {source} -o {out} --contents list", out)
    expect_refusal("index shelf/more {source} -o i --contents {out}", out)
  })
}

test "the index isn't saved through a link that has a book's name" with scenarios {
  with_books(() => {
    write_file("shelf/draft", "")
    make_link("shelf/draft.txt", "draft")
    make_link("link", "shelf/draft.txt")
    out = each("shelf/draft.txt", "link")
    expect_refusal("index shelf/more -o {out}", out)
  })
}

test "the list replaces an empty file or an earlier list" with scenarios {
  with_books(() => {
    (name, before) = (each("list.tsv", "list.txt"), each("", "words\tbook\n9\tgone.txt\n"))
    write_file(name, before)
    expect run_command("index shelf -o i --contents {name}").exit_code == 0
    expect read_file(name) == shelf_list
  })
}

test "the list never replaces a book, whether or not it's being indexed" with scenarios {
  with_books(() => {
    write_file("novel", harbor)
    write_file("shelf/list.txt", shelf_list)
    write_file("blank", "")
    (name, sources, reason) = each(
      ("shelf/a.txt", "shelf", "it's a book"),
      ("shelf/more/../../novel", "shelf novel", "it's a book"),
      ("shelf/list.txt", "shelf", "it's a book"),
      ("blank", "shelf blank", "it's a book"),
      ("shelf/more/b.TXT", "shelf/a.txt", "it isn't a list of books"),
    )

    files = all_files()
    expect run_command("index --contents {name} {sources} -o {each("i", "/dev/null")}")
      == trouble("{name}: {reason}, so it won't be overwritten")
    expect all_files() == files
  })
}

test "the list never replaces its own index" with scenarios {
  with_books(() => {
    if each(false, true) { expect run_command("index shelf/a.txt -o i").exit_code == 0 }
    (name, before) = (each("i", "shelf/../i"), read_file_bytes("i"))
    expect run_command("index shelf -o i --contents {name}")
      == trouble("{name}: the index and the list can't be the same file")
    expect read_file_bytes("i") == before
  })
}

test "the list doesn't replace a novel of any name, an index, notes or a folder" with scenarios {
  with_books(() => {
    write_file("novels/a.md", "The grey sea.\n")
    write_file("novels/b.md", "A ship came home.\n")
    write_file("novel", harbor)
    write_file("noted.txt", "words\tbook\n3\tnovels/a.md\nCheck the second edition.\n")
    write_file("/dev/disk", "")
    expect run_command("index shelf -o i.idx").exit_code == 0
    name = each("novels/a.md", "novel", "i.idx", "noted.txt", "shelf", "/dev/disk")
    expect_refusal("index --contents {name} novels/b.md -o {each("j.idx", "/dev/null")}", name)
  })
}

// A line that someone might have in a file, and whether a list of books could have it.
table Line    | text: Str                    | is_row: Bool {
  row         | "67\tshelf/a.txt"            | true
  spaced_row  | "0\t war and  peace 2"       | true
  long_row    | "99999999999999999999999\té" | true
  heading     | "words\tbook"                | false
  note        | "Check the second edition."  | false
  blank       | ""                           | false
  noted_row   | "67\ta.txt\tcheck this"      | false
  no_count    | "\ta.txt"                    | false
  no_name     | "67\t"                       | false
  no_tab      | "67 a.txt"                   | false
  with_commas | "1,067\ta.txt"               | false
  signed      | "+67\ta.txt"                 | false
}

test "the list replaces just an empty file or an earlier list, under any name" (
  rows: List<Line>,
  other: Line?,
  at: u8,
  has_last_line_feed: Bool,
) with scenarios {
  with_books(() => {
    var lines = [Line.heading].list() + rows.filter(line => line.is_row)
    if other is some(line) { lines.insert(Int(at) % (lines.size + 1), line) }
    is_ended = has_last_line_feed or lines.size == 1 or lines.last() == :blank
    name = ["list.tsv", "list.txt", "list", "shelf/list.md"][at / 64]
    write_file(name, lines.map(line => line.text).join("\n") + if is_ended { "\n" } else { "" })

    command = "index shelf -o i --contents {name}"
    if lines[0] is :heading and lines[1..].all(line => line.is_row) {
      expect run_command(command).exit_code == 0
      expect read_file(name) == shelf_list
    } else {
      expect_refusal(command, name)
    }
  })
}

// Each command mends the fault that was reported for the one before it.
test "of several faults in an indexing, the same one is always reported" with scenarios {
  with_books(() => {
    write_file("notes", "Ask about the sea.\n")
    write_file("blank", "")
    write_file("latin", [0x63, 0xe9])
    write_file("art/a.png", "x")
    make_link("blank.txt", "blank")
    files = all_files()
    kept = "so it won't be overwritten"
    for (operands, message) in [
      ("art blank latin -o notes --contents notes", "notes: it isn't an index, {kept}"),
      ("art blank latin -o blank.txt --contents blank", "art: it has no .txt files"),
      (
        "blank latin -o blank.txt --contents blank",
        "blank: the index and the list can't be the same file",
      ),
      ("blank latin -o blank.txt --contents latin", "latin: it's a book, {kept}"),
      ("blank latin -o blank.txt --contents notes", "notes: it isn't a list of books, {kept}"),
      (
        "blank latin -o blank.txt --contents list",
        "blank.txt: an index can't be saved as a .txt file",
      ),
      ("blank latin -o blank --contents list", "blank: it's a book, {kept}"),
      ("blank latin -o i --contents list", "latin: it isn't UTF-8 text"),
    ] {
      expect run_command("index {operands}") == trouble(message)
    }

    expect all_files() == files
  })
}
