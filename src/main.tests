// Whole sessions with the real main. The tests of each subject are in commands/.
import server/scenarios { CommandResult, read_file, read_file_bytes, run_command, write_file }
import ./commands/helpers {
  all_files, expect_refusal, not_a_regex, printed, shelf_list, trouble, unpadded, whale, with_books,
  with_darcy, with_files, with_index, with_no_files,
}
import ./old_index

test "the list of books is saved, replaced, and kept when indexing fails" with scenarios {
  files: List<(Str, [u8])> = [
    ("shelf/voyage.txt", "No wind. The grey sea lies flat,\nand the ship’s log is well-kept.\n"),
    ("shelf/harbor lights.txt", "Mara had never trusted the grey sea.\n"),
    ("shelf/blank.txt", "* * *\n"),
    ("extra.txt", "In 1851 the lamp went out.\n"),
  ]
  shelf_rows = "0\tshelf/blank.txt\n7\tshelf/harbor lights.txt\n14\tshelf/voyage.txt\n"
  with_files(files, () => {
    expect run_command("index shelf -o i.idx --contents list.tsv") == printed([
      "books  3",
      "words  21 (17 different)",
      "lists  54 bytes (20.6 bits a position; plain integers would take 84 bytes)",
      "file   658 bytes (102 of them the books' text)",
    ])
    expect read_file("list.tsv") == "words\tbook\n{shelf_rows}"
    expect run_command("phrase i.idx '*' --count") == printed(["21"])

    expect run_command("index extra.txt shelf extra.txt -o i.idx --contents list.tsv") == printed([
      "books  5",
      "words  33 (22 different)",
      "lists  76 bytes (18.4 bits a position; plain integers would take 132 bytes)",
      "file   816 bytes (129 of them the books' text)",
    ])
    expect run_command("index shelf gone.txt -o i.idx --contents list.tsv")
      == trouble("gone.txt: no such file or folder")
    expect run_command("index shelf -o extra.txt --contents list.tsv")
      == trouble("extra.txt: it isn't an index, so it won't be overwritten")
    expect run_command("index shelf -o nowhere/i.idx --contents list.tsv")
      == trouble("nowhere/i.idx: no such file or folder")
    expect run_command("index shelf -o j.idx --contents nowhere/list.tsv")
      == trouble("nowhere/list.tsv: no such file or folder")
    expect read_file("list.tsv") == "words\tbook\n6\textra.txt\n{shelf_rows}6\textra.txt\n"

    expect run_command("index list.tsv -o list.idx") == printed([
      "books  1",
      "words  21 (13 different)",
      "lists  44 bytes (16.8 bits a position; plain integers would take 84 bytes)",
      "file   473 bytes (74 of them the books' text)",
    ])
    middle = "0 shelf/blank.txt 7 shelf/harbor lights.txt 14 shelf/voyage.txt 6"
    expect run_command("phrase list.idx 'words|extra' --width 110") == printed([
      "list.tsv:1  {"".pad_start(110)}[words] book 6 extra.txt {middle} extra.txt",
      "list.tsv:2  {"words book 6 ".pad_start(110)}[extra].txt {middle} extra.txt",
      "list.tsv:6  {"words book 6 extra.txt {middle} ".pad_start(110)}[extra].txt",
    ])
  })
}

test "the index or the list can go to /dev/null, and the other is still saved" with scenarios {
  with_books(() => {
    summary = run_command("index shelf -o plain")
    expect run_command("index shelf -o /dev/null --contents list") == summary
    expect read_file("list") == shelf_list
    expect run_command("index shelf -o i --contents /dev/null") == summary
    expect read_file_bytes("i") == read_file_bytes("plain")
    expect run_command("index shelf -o /dev/null --contents /dev/null") == summary
  })
}

test "a phrase is shown in context, whatever its case and punctuation" with scenarios {
  with_index(() => {
    expect run_command("phrase i THE Grey --width 12") == printed([
      "shelf/a.txt:1       …ied Mara. “[The grey], grey sea.…",
      "shelf/more/b.TXT:1  … ship left [the grey] harbor.",
    ])
    expect run_command("phrase i ship-answered --width 4")
      == printed(["shelf/a.txt:2       …No [ship answered] he…"])
    expect run_command("phrase i grey grey sea --width 0")
      == printed(["shelf/a.txt:1       [grey, grey sea]"])
  })
}

test "nearby words are shown in reading order" with scenarios {
  with_index(() => {
    expect run_command("near i grey ship --width 0") == printed([
      "shelf/a.txt:1       [grey, grey sea.” No ship]",
      "shelf/a.txt:2       [grey sea.” No ship]",
      "shelf/more/b.TXT:1  [Ship after ship left the grey]",
      "shelf/more/b.TXT:1  [ship left the grey]",
    ])
    expect run_command("near i ship ship -w 2 --width 0")
      == printed(["shelf/more/b.TXT:1  [Ship after ship]"])
  })
}

test "matches can be counted or limited" with scenarios {
  with_index(() => {
    expect run_command("phrase i the --count") == printed(["4"])
    expect run_command("near i grey ship -c -w 3") == printed(["2"])
    expect run_command("near i grey ship -c -w {Int.max_value()}") == printed(["4"])
    expect run_command("phrase i sea -n 1 --width 0") == printed(["shelf/a.txt:1       [sea]"])
  })
}

test "a search that finds nothing exits with 1, as one across two books does" with scenarios {
  with_index(() => {
    nothing = CommandResult { exit_code: 1, stderr: "concord: no matches\n" }
    expect run_command("phrase i last ship") == nothing
    expect run_command("near i last after -w 100") == nothing
    expect run_command("phrase i last ship -c") == CommandResult { ..nothing, stdout: "0\n" }
    expect run_command("phrase i the Kraken -c") == CommandResult {
      exit_code: 1,
      stdout: "0\n",
      stderr: "concord: no matches: no book has the word \"kraken\"\n",
    }
  })
}

test "a pattern finds a word in all its forms" with scenarios {
  with_darcy(() => {
    expect run_command("phrase i 'darcy*' --width 10") == printed([
      "a.txt:1            [Darcy] loved he…",
      "a.txt:1  …ved her. [Darcy’s] love was…",
      "b.txt:1  …said the [Darcys]. A belov…",
      "b.txt:2  …ovely as [Darcy's] café.",
    ])
    expect run_command("phrase i 'love|whale|LOVE|glove' --count") == printed(["2"])
  })
}

test "a lone star needs a real word in the same book" with scenarios {
  with_darcy(() => {
    expect run_command("phrase i as '*' as --width 10") == printed([
      "a.txt:1  …love was [as deep as] the sea,…",
      "b.txt:2  …feteria, [as lovely as] Darcy's …",
    ])
    expect run_command("phrase i '* good'").exit_code == 1
    expect run_command("phrase i 'might as *'").exit_code == 1
    expect run_command("phrase i '* *' --count") == printed(["38"])
  })
}

test "a pair is one match, even if both of its words fit both terms" with scenarios {
  with_darcy(() => {
    expect run_command("near i 'lov*' '*ed' -w 3 --width 10") == printed([
      "a.txt:1      Darcy [loved her. Darcy’s love] was as d…",
      "a.txt:2  … and she [loved, LOVED] the cafe\u{301}…",
    ])

    // The context is cut just as it is without a pattern, so the accent stays with its letter.
    expect run_command("near i loved loved --width 10")
      == printed(["a.txt:2  … and she [loved, LOVED] the cafe\u{301}…"])
  })
}

test "a tally has the commonest wording first, and ties in the order of their code points"
    with scenarios {
  with_darcy(() => {
    expect run_command("phrase i 'lov*|loved|cafe*|*’S|whale' --forms")
      == printed(["3\tloved", "2\tdarcy's", "1\tcafeteria", "1\tlove", "1\tlovely"])
    expect run_command("near i 'caf*|sea' '*' -w 1 --forms --limit 4")
      == printed(["1\tcafeteria as", "1\tcafé as", "1\tdarcy's café", "1\tsea and"])
    expect run_command("phrase i '*' --forms -n 3 --width 1")
      == printed(["7\tas", "4\tthe", "3\tloved"])
    expect run_command("near i the sea --forms -n {Int.max_value()}")
      == printed(["1\tsea the", "1\tthe sea"])
  })
}

test "a tally of no matches prints nothing, and one with a count is refused" with scenarios {
  with_darcy(() => {
    for (operands, exit_code) in [("'whal*'", 1), ("'* good'", 1), ("'lov*' --count", 2)] {
      result = run_command("phrase i {operands} --forms")
      expect result.exit_code == exit_code and result.stdout == ""
    }
  })
}

test "the first term that no word fits is named" with scenarios {
  with_darcy(() => {
    expect run_command("phrase i 'the Whal* kraken|squid' --count") == CommandResult {
      exit_code: 1,
      stdout: "0\n",
      stderr: "concord: no matches: no book has the word \"whal*\"\n",
    }

    write_file("empty.txt", "...")
    expect run_command("index empty.txt -o i").exit_code == 0
    expect run_command("phrase i '*'").stderr == "concord: no matches: no book has the word \"*\"\n"
  })
}

test "italics don't split a word, and a passage shows every underscore" with scenarios {
  with_no_files(() => {
    write_file("whale.txt", whale)
    expect run_command("index whale.txt -o i --contents list").exit_code == 0
    expect read_file("list") == "words\tbook\n12\twhale.txt\n"
    expect run_command("phrase i \"pequod's|unhappy|happy\" --width 10") == printed([
      "whale.txt:1       The _[Pequod_’s] crew was…",
      "whale.txt:1  …rew was _[un_happy]. A happy…",
      "whale.txt:2  …happy. A [happy] ship, th…",
    ])
    expect run_command("near i _un_happy _Pequod_ -w 5 --width 3")
      == printed(["whale.txt:1  … _[un_happy. A happy ship, the _Pequod]_,…"])
    expect run_command("phrase i '_peq*_|_u_*' --forms")
      == printed(["1\tpequod", "1\tpequod's", "1\tunhappy"])
    expect run_command("phrase i __") == trouble("the phrase has no words in it")
  })
}

test "a cluttered shelf is indexed and searched, and no slip loses a file" with scenarios {
  files: List<(Str, [u8])> = [
    ("shelf/whale.txt", whale),
    ("shelf/blank.txt", ""),
    ("shelf/._whale.txt", "Mac OS X ATTR\n"),
    ("shelf/.Trash/whale.txt", "A happy ship went out.\n"),
    ("novels/a.md", "The grey sea.\n"),
    ("novels/b.md", "A ship came home.\n"),
    ("noted.txt", "words\tbook\n3\tnovels/a.md\nCheck the second edition.\n"),
    ("earlier.tsv", "words\tbook\n3\tnovels/a.md\n"),
  ]
  with_files(files, () => {
    expect run_command("index shelf -o i.idx") == printed([
      "books  2",
      "words  12 (11 different)",
      "lists  33 bytes (22.0 bits a position; plain integers would take 48 bytes)",
      "file   502 bytes (75 of them the books' text)",
    ])
    expect_refusal("index --contents novels/a.md novels/b.md -o j.idx", "novels/a.md")
    expect_refusal("index novels/b.md -o j.idx --contents i.idx", "i.idx")
    expect_refusal("index novels/b.md -o j.idx --contents noted.txt", "noted.txt")
    expect_refusal("index shelf -o shelf/blank.txt", "shelf/blank.txt")
    expect run_command("phrase i.idx \"pequod's|un_happy|happy\" --width 10") == printed([
      "shelf/whale.txt:1       The _[Pequod_’s] crew was…",
      "shelf/whale.txt:1  …rew was _[un_happy]. A happy…",
      "shelf/whale.txt:2  …happy. A [happy] ship, th…",
    ])
    expect run_command("phrase i.idx 'ship.*' --count") == not_a_regex("ship.*")

    books = "novels/a.md noted.txt shelf/blank.txt shelf/.Trash"
    expect run_command("index {books} -o j.idx --contents earlier.tsv") == printed([
      "books  4",
      "words  18 (16 different)",
      "lists  50 bytes (22.2 bits a position; plain integers would take 72 bytes)",
      "file   656 bytes (91 of them the books' text)",
    ])
    expect read_file("earlier.tsv")
      == "words\tbook\n3\tnovels/a.md\n10\tnoted.txt\n0\tshelf/blank.txt\n5\tshelf/.Trash/whale.txt\n"
  })
}

// Different spellings share a word, and `key` is what a reader would call it.
table Spelling | text: Str     | key: Str {
  sea          | "sea"         | "sea"
  loud_sea     | "SEA"         | "sea"
  cafe         | "Café"        | "café"
  split_cafe   | "cafe\u{301}" | "café"
  cant         | "can’t"       | "can’t"
}

table Gap    | text: Str | flat: Str {
  space      | " "       | " "
  dash       | "—"       | "—"
  line_break | ".\r\n"   | ". "
}

type Novel = List<(Spelling, Gap)>
type Novels = List<Novel> where 1 <= it.size <= 3
type Sought = List<Spelling> where 1 <= it.size <= 3

fn text_of(novel: Novel) -> Text { novel.map(((word, gap)) => "{word.text}{gap.text}").join("") }

// Reads each novel word by word, and prints the spans that `is_match` accepts.
fn read_through(novels: Novels, is_match: fn([(Spelling, Gap)]) -> Bool) -> List<Text> {
  var lines = List<Text>()
  for number, novel in novels {
    for first in 0..novel.size {
      for last in first..novel.size {
        if not is_match(novel[first..last + 1]) { continue }
        line = 1 + novel[..first].count(((_, gap)) => gap is :line_break)
        inner = novel[first..last].map(((word, gap)) => "{word.text}{gap.flat}").join("")
        lines.push("s/{number}.txt:{line} [{inner}{novel[last].0.text}]")
      }
    }
  }

  lines
}

test "the commands print what reading the books finds" (novels: Novels, sought: Sought)
    with scenarios {
  with_no_files(() => {
    for number, novel in novels { write_file("s/{number}.txt", text_of(novel)) }

    expect run_command("index s -o i").exit_code == 0
    typed = sought.map(word => word.text).join(" ")
    expect unpadded("phrase i {typed}") == read_through(novels, span => {
      span.map(((word, _)) => word.key) == sought.map(word => word.key)
    })

    (one, other) = (sought[0], sought[sought.size - 1])
    expect unpadded("near i {one.text} {other.text} -w 3") == read_through(novels, span => {
      ends = (span[0].0.key, span[span.size - 1].0.key)
      2 <= span.size <= 4 and (ends == (one.key, other.key) or ends == (other.key, one.key))
    })
  })
}

test "the list has each book's words, and changes neither the index nor the summary" (
  novels: Novels,
) with scenarios {
  with_no_files(() => {
    var list = "words\tbook\n"
    for number, novel in novels {
      write_file("s/{number}.txt", text_of(novel))
      list.add("{novel.size}\ts/{number}.txt\n")
    }

    summary = run_command("index s -o plain")
    expect summary.stdout.contains("\nwords  {novels.sum(novel => novel.size).with_commas()} (")
    expect run_command("index s -o i --contents list") == summary
    expect read_file_bytes("i") == read_file_bytes("plain")
    expect read_file("list") == list
  })
}

// A term as it's typed, and the keys of the spellings that a reader would say fit it.
table Term    | typed: Str         | keys: Str {
  sea         | "Sea"              | "sea"
  any_word    | "*"                | "sea café can’t"
  prefix      | "CA*"              | "café can’t"
  unaccented  | "*e*"              | "sea"
  accented    | "*e\u{301}"        | "café"
  overlapping | "sea|s*|*’t|whale" | "sea can’t"
  listed      | "café|sea"         | "sea café"
  absent      | "cafe*|whale"      | ""
}

fn Term.fits(self, word: Spelling) -> Bool { @keys.words().has(word.key) }

type Terms = List<Term> where 1 <= it.size <= 3

test "patterns find what reading the books finds" (novels: Novels, terms: Terms, is_old: Bool)
    with scenarios {
  with_no_files(() => {
    names = List.filled_by(novels.size, number => "s/{number}.txt")
    texts = novels.map(novel => text_of(novel))
    for number, text in texts { write_file(names[number], text) }
    expect run_command("index s -o i").exit_code == 0
    if is_old { write_file("i", old_index.encode(names, texts)) }

    check_search(novels, "phrase i '{terms.map(term => term.typed).join(" ")}'", span => {
      span.size == terms.size
        and List.filled_by(span.size, at => terms[at].fits(span[at].0)).all(fits => fits)
    })

    (one, other) = (terms[0], terms[terms.size - 1])
    check_search(novels, "near i '{one.typed}' '{other.typed}' -w 3", span => {
      (first, last) = (span[0].0, span[span.size - 1].0)
      2 <= span.size <= 4
        and (one.fits(first) and other.fits(last) or other.fits(first) and one.fits(last))
    })
  })
}

fn check_search(novels: Novels, command: Str, is_match: fn([(Spelling, Gap)]) -> Bool) {
  lines = read_through(novels, is_match)
  expect unpadded(command) == lines
  expect run_command("{command} --count").stdout == "{lines.size}\n"

  var counts = Map<Text, Int>()
  for novel in novels {
    keys = novel.map(((word, _)) => word.key.replace("’", "'"))
    for first in 0..novel.size {
      for last in first..novel.size {
        if not is_match(novel[first..last + 1]) { continue }
        (pair, phrase) = ("{keys[first]} {keys[last]}", keys[first..last + 1].join(" "))
        counts.increment(if command.starts_with("near") { pair } else { phrase })
      }
    }
  }

  rows = counts.entry_list().sorted_by(row => (-row.value, row.key.char_list()))
  expect run_command("{command} --forms").stdout
    == rows.map(row => "{row.value}\t{row.key}\n").join("")
}

// Puts an underscore at each of the places, which may be inside a word or beside another.
fn underscored(text: Str, places: [u8]) -> Text {
  var chars = text.char_list()
  for place in places { chars.insert(Int(place) % (chars.size + 1), '_') }
  chars.map(c => "{c}").join("")
}

test "underscores change no count, tally or list, and a passage shows them all" (
  novel: Novel,
  terms: Terms,
  places: List<u8>,
) with scenarios {
  with_no_files(() => {
    plain = text_of(novel)
    write_file("a.txt", plain)
    expect run_command("index a.txt -o plain --contents plain.tsv").exit_code == 0
    text = underscored(plain, places)
    write_file("a.txt", text)
    expect run_command("index a.txt -o i --contents i.tsv").exit_code == 0
    expect read_file("i.tsv") == read_file("plain.tsv")

    (one, other) = (terms[0].typed, terms[terms.size - 1].typed)
    for (command, operands) in [
      ("phrase", [terms.map(term => term.typed).join(" ")].list()),
      ("near", ["{one}", "{other}"].list()),
    ] {
      typed = operands.map(operand => "'{operand}'").join(" ")
      marked = operands.map(operand => "'{underscored(operand, places)}'").join(" ")
      for option in ["--count", "--forms"] {
        expect run_command("{command} i {marked} {option}")
          == run_command("{command} plain {typed} {option}")
      }
    }

    for line in run_command("phrase i '*' --width {text.size}").stdout.lines() {
      expect line.replace("[", "").replace("]", "").words().list()[1..] == text.words().list()
      expect not line.contains("[_") and not line.contains("_]")
    }
  })
}

test "a small shelf is indexed, and its searches and refusals change no file" with scenarios {
  files: List<(Str, [u8])> = [
    ("shelf/a.txt", "“No, no, NO!” she said.\r\nThe Straße ran to the sea. No"),
    ("shelf/more/b.TXT", "No sea is well-known,\nand no STRASSE ran there.\n"),
    ("shelf/cover.md", "No, no: this isn't a book.\n"),
    ("notes.md", "Ask about the sea.\n"),
  ]
  with_files(files, () => {
    summary = printed([
      "books  2",
      "words  22 (13 different)",
      "lists  45 bytes (16.4 bits a position; plain integers would take 88 bytes)",
      "file   594 bytes (101 of them the books' text)",
    ])
    expect run_command("index shelf -o i.idx") == summary
    saved = all_files()

    expect run_command("phrase i.idx no no --width 8") == printed([
      "shelf/a.txt:1              “[No, no], NO!” …",
      "shelf/a.txt:1          “No, [no, NO]!” she …",
    ])
    expect run_command("near i.idx no NO --within 6 --count") == printed(["4"])
    expect run_command("phrase i.idx 'stras*|sea' '*' --forms")
      == printed(["2\tstrasse ran", "1\tsea is", "1\tsea no"])
    expect run_command("near i.idx well-known sea") == trouble("\"well-known\" isn't a single word")
    expect run_command("phrase notes.md sea") == CommandResult {
      exit_code: 3,
      stderr: "concord: notes.md: it isn't an index, or its start is damaged\n",
    }

    expect_refusal("index shelf -o new.txt --contents notes.md", "notes.md")
    expect run_command("index shelf -o /dev/null --contents /dev/null") == summary
    expect all_files() == saved
  })
}
