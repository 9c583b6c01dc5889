// Searching for exact words with `phrase` and `near`.
import server/scenarios { CommandResult, run_command, write_file }
import ./helpers { printed, unpadded, with_index, with_no_files }
import ./novels { Novels, Spelling, read_through, text_of }

test "a phrase is shown in context, whatever its case and punctuation" with scenarios {
  with_index(() => {
    expect run_command("phrase i THE Grey --width 12") == printed([
      "shelf/a.txt:1       …ied Mara. “[The grey], grey sea.…",
      "shelf/more/b.TXT:1  … ship left [the grey] harbor.",
    ])
    expect run_command("phrase i ship-answered --width 4")
      == printed(["shelf/a.txt:2       …No [ship answered] he…"])
    expect run_command("phrase i grey grey sea --width 0")
      == printed(["shelf/a.txt:1       [grey, grey sea]"])
  })
}

test "nearby words are shown in reading order" with scenarios {
  with_index(() => {
    expect run_command("near i grey ship --width 0") == printed([
      "shelf/a.txt:1       [grey, grey sea.” No ship]",
      "shelf/a.txt:2       [grey sea.” No ship]",
      "shelf/more/b.TXT:1  [Ship after ship left the grey]",
      "shelf/more/b.TXT:1  [ship left the grey]",
    ])
    expect run_command("near i ship ship -w 2 --width 0")
      == printed(["shelf/more/b.TXT:1  [Ship after ship]"])
  })
}

test "matches can be counted or limited" with scenarios {
  with_index(() => {
    expect run_command("phrase i the --count") == printed(["4"])
    expect run_command("near i grey ship -c -w 3") == printed(["2"])
    expect run_command("near i grey ship -c -w {Int.max_value()}") == printed(["4"])
    expect run_command("phrase i sea -n 1 --width 0") == printed(["shelf/a.txt:1       [sea]"])
  })
}

test "a search that finds nothing exits with 1, as one across two books does" with scenarios {
  with_index(() => {
    nothing = CommandResult { exit_code: 1, stderr: "concord: no matches\n" }
    expect run_command("phrase i last ship") == nothing
    expect run_command("near i last after -w 100") == nothing
    expect run_command("phrase i last ship -c") == CommandResult { ..nothing, stdout: "0\n" }
    expect run_command("phrase i the Kraken -c") == CommandResult {
      exit_code: 1,
      stdout: "0\n",
      stderr: "concord: no matches: no book has the word \"kraken\"\n",
    }
  })
}

type Sought = List<Spelling> where 1 <= it.size <= 3

test "the commands print what reading the books finds" (novels: Novels, sought: Sought)
    with scenarios {
  with_no_files(() => {
    for number, novel in novels { write_file("s/{number}.txt", text_of(novel)) }

    expect run_command("index s -o i").exit_code == 0
    typed = sought.map(word => word.text).join(" ")
    expect unpadded("phrase i {typed}") == read_through(novels, span => {
      span.map(((word, _)) => word.key) == sought.map(word => word.key)
    })

    (one, other) = (sought[0], sought[sought.size - 1])
    expect unpadded("near i {one.text} {other.text} -w 3") == read_through(novels, span => {
      ends = (span[0].0.key, span[span.size - 1].0.key)
      2 <= span.size <= 4 and (ends == (one.key, other.key) or ends == (other.key, one.key))
    })
  })
}
