// Books and queries that mark italics with underscores.
import server/scenarios { read_file, run_command, write_file }
import ./helpers { printed, trouble, whale, with_no_files }
import ./novels { Novel, Terms, text_of }

test "italics don't split a word, and a passage shows every underscore" with scenarios {
  with_no_files(() => {
    write_file("whale.txt", whale)
    expect run_command("index whale.txt -o i --contents list").exit_code == 0
    expect read_file("list") == "words\tbook\n12\twhale.txt\n"
    expect run_command("phrase i \"pequod's|unhappy|happy\" --width 10") == printed([
      "whale.txt:1       The _[Pequod_’s] crew was…",
      "whale.txt:1  …rew was _[un_happy]. A happy…",
      "whale.txt:2  …happy. A [happy] ship, th…",
    ])
    expect run_command("near i _un_happy _Pequod_ -w 5 --width 3")
      == printed(["whale.txt:1  … _[un_happy. A happy ship, the _Pequod]_,…"])
    expect run_command("phrase i '_peq*_|_u_*' --forms")
      == printed(["1\tpequod", "1\tpequod's", "1\tunhappy"])
    expect run_command("phrase i __") == trouble("the phrase has no words in it")
  })
}

// Puts an underscore at each of the places, which may be inside a word or beside another.
fn underscored(text: Str, places: [u8]) -> Text {
  var chars = text.char_list()
  for place in places { chars.insert(Int(place) % (chars.size + 1), '_') }
  chars.map(c => "{c}").join("")
}

test "underscores change no count, tally or list, and a passage shows them all" (
  novel: Novel,
  terms: Terms,
  places: List<u8>,
) with scenarios {
  with_no_files(() => {
    plain = text_of(novel)
    write_file("a.txt", plain)
    expect run_command("index a.txt -o plain --contents plain.tsv").exit_code == 0
    text = underscored(plain, places)
    write_file("a.txt", text)
    expect run_command("index a.txt -o i --contents i.tsv").exit_code == 0
    expect read_file("i.tsv") == read_file("plain.tsv")

    (one, other) = (terms[0].typed, terms[terms.size - 1].typed)
    for (command, operands) in [
      ("phrase", [terms.map(term => term.typed).join(" ")].list()),
      ("near", ["{one}", "{other}"].list()),
    ] {
      typed = operands.map(operand => "'{operand}'").join(" ")
      marked = operands.map(operand => "'{underscored(operand, places)}'").join(" ")
      for option in ["--count", "--forms"] {
        expect run_command("{command} i {marked} {option}")
          == run_command("{command} plain {typed} {option}")
      }
    }

    for line in run_command("phrase i '*' --width {text.size}").stdout.lines() {
      expect line.replace("[", "").replace("]", "").words().list()[1..] == text.words().list()
      expect not line.contains("[_") and not line.contains("_]")
    }
  })
}
