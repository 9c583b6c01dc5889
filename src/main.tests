// These tests run the real main on a simulated machine.
import server/scenarios {
  CommandResult, check_all_or_nothing, read_file, read_file_bytes, run_command, write_file,
}

const voyage =
  "“The sea!” cried Mara. “The grey,\ngrey sea.” No ship\n\nanswered her but the last\n"

const harbor = "Ship after ship left the grey harbor.\n"

fn with_books(scene: fn()) {
  files: List<(Str, [u8])> = [
    ("shelf/a.txt", voyage),
    ("shelf/more/b.TXT", harbor),
    ("shelf/cover.png", "x"),
  ]
  scenarios.run(main, autostart: false, files: files, scene)
}

fn trouble(message: Str) -> CommandResult {
  CommandResult { exit_code: 2, stderr: "concord: {message}\n" }
}

test "a folder's .txt files are indexed, and the sizes are reported" with scenarios {
  with_books(() => {
    result = run_command("index shelf -o i")
    size = (read_file_bytes("i") else []).size
    expect result == CommandResult {
      stdout: """
        books  2
        words  22 (14 different)
        lists  47 bytes (17.1 bits a position; plain integers would take 88 bytes)
        file   {size} bytes ({voyage.size + harbor.size} of them the books' text)

        """,
    }
  })
}

test "a book that can't be read stops the indexing, and nothing is saved" with scenarios {
  with_books(() => {
    write_file("latin.txt", [0x63, 0xe9])
    write_file("art/a.png", "x")
    expect run_command("index shelf gone.txt -o i") == trouble("gone.txt: no such file or folder")
    expect run_command("index latin.txt -o i") == trouble("latin.txt: it isn't UTF-8 text")
    expect run_command("index art -o i") == trouble("art: it has no .txt files")
    expect read_file_bytes("i") is none
  })
}

test "an index or an empty file is replaced, and a book never is" with scenarios {
  with_books(() => {
    refusal = trouble("shelf/a.txt: it isn't an index, so it won't be overwritten")
    expect run_command("index -o shelf/a.txt shelf/more/b.TXT") == refusal
    expect run_command("index -o shelf/a.txt shelf") == refusal
    expect read_file("shelf/a.txt") == voyage

    write_file("i", "")
    expect run_command("index shelf -o i").exit_code == 0
    expect run_command("index shelf/a.txt -o i").stdout.starts_with("books  1\n")
  })
}

test "whatever fails, the index is the old one or the new one" with scenarios {
  with_books(() => {
    expect run_command("index shelf/a.txt -o i").exit_code == 0
    check_all_or_nothing("index shelf -o i")
  })
}
