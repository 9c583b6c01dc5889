// Searching the indexes that older builds of concord saved. versions.stet says how they differ.
import server/scenarios { read_file_bytes, run_command, write_file }
import ./helpers { printed, unpadded, whale, with_no_files }

// Its books are those in sample/.
const sample_v1: [u8] = embed "../../test/sample_v1.idx"
const samples = embed "../../sample/"

test "an index of version 1 gives the same answers as a new one" with scenarios {
  with_no_files(() => {
    for (name, text) in samples { write_file("sample/{name}", text) }
    write_file("old", sample_v1)
    expect run_command("index sample -o new").exit_code == 0
    expect run_command("phrase old no no -c") == printed(["2"])
    for (command, operands) in [
      ("phrase", "the"),
      ("phrase", "ship’s log"),
      ("near", "the a -w 9"),
      ("phrase", "'the|a * s*'"),
      ("near", "'*e' 't*' -w 3"),
    ] {
      for options in ["", "--count", "--forms", "--width 9", "--width 300"] {
        expect run_command("{command} new {operands} {options}")
          == run_command("{command} old {operands} {options}")
      }
    }

    expect run_command("index sample -o old").exit_code == 0
    expect read_file_bytes("old") == read_file_bytes("new")
  })
}

// Their books are `whale`, and rows.txt, which has the lines "_a0_b0" to "_a69_b69".
const italics_v1: [u8] = embed "../../test/italics_v1.idx"
const italics_v2: [u8] = embed "../../test/italics_v2.idx"

test "an older index's books stay cut as they were, until they're indexed again" with scenarios {
  with_no_files(() => {
    write_file("i", each(italics_v1, italics_v2))
    expect run_command("phrase i 'happy|s|b63|a64|b69' --width 10") == printed([
      "whale.txt:1  …_Pequod_’[s] crew was…",
      "whale.txt:1  … was _un_[happy]. A happy…",
      "whale.txt:2  …happy. A [happy] ship, th…",
      "rows.txt:64  …b62 _a63_[b63] _a64_b64…",
      "rows.txt:65  …a63_b63 _[a64]_b64 _a65…",
      "rows.txt:70  …b68 _a69_[b69]",
    ])
    expect unpadded("phrase i 'a* b*'")
      == List.filled_by(70, row => "rows.txt:{row + 1} [a{row}_b{row}]")
    expect run_command("phrase i '*' --count") == printed(["154"])
    expect run_command("phrase i 'un*|peq*' --forms") == printed(["2\tpequod", "1\tun"])

    write_file("whale.txt", whale)
    expect run_command("index whale.txt -o i").exit_code == 0
    expect unpadded("phrase i unhappy") == ["whale.txt:1 [un_happy]"]
  })
}
