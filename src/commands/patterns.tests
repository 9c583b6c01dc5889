// Searching with `*` and `|`, and tallying the matches with `--forms`.
import server/scenarios { CommandResult, run_command, write_file }
import ./helpers { printed, unpadded, with_darcy, with_no_files }
import ./novels { Gap, Novels, Spelling, Terms, read_through, text_of }
import ../index_v1

test "a pattern finds a word in all its forms" with scenarios {
  with_darcy(() => {
    expect run_command("phrase i 'darcy*' --width 10") == printed([
      "a.txt:1            [Darcy] loved he…",
      "a.txt:1  …ved her. [Darcy’s] love was…",
      "b.txt:1  …said the [Darcys]. A belov…",
      "b.txt:2  …ovely as [Darcy's] café.",
    ])
    expect run_command("phrase i 'love|whale|LOVE|glove' --count") == printed(["2"])
  })
}

test "a lone star needs a real word in the same book" with scenarios {
  with_darcy(() => {
    expect run_command("phrase i as '*' as --width 10") == printed([
      "a.txt:1  …love was [as deep as] the sea,…",
      "b.txt:2  …feteria, [as lovely as] Darcy's …",
    ])
    expect run_command("phrase i '* good'").exit_code == 1
    expect run_command("phrase i 'might as *'").exit_code == 1
    expect run_command("phrase i '* *' --count") == printed(["38"])
  })
}

test "a pair is one match, even if both of its words fit both terms" with scenarios {
  with_darcy(() => {
    expect run_command("near i 'lov*' '*ed' -w 3 --width 10") == printed([
      "a.txt:1      Darcy [loved her. Darcy’s love] was as d…",
      "a.txt:2  … and she [loved, LOVED] the cafe\u{301}…",
    ])

    // The context is cut just as it is without a pattern, so the accent stays with its letter.
    expect run_command("near i loved loved --width 10")
      == printed(["a.txt:2  … and she [loved, LOVED] the cafe\u{301}…"])
  })
}

test "the first term that no word fits is named" with scenarios {
  with_darcy(() => {
    expect run_command("phrase i 'the Whal* kraken|squid' --count") == CommandResult {
      exit_code: 1,
      stdout: "0\n",
      stderr: "concord: no matches: no book has the word \"whal*\"\n",
    }

    write_file("empty.txt", "...")
    expect run_command("index empty.txt -o i").exit_code == 0
    expect run_command("phrase i '*'").stderr == "concord: no matches: no book has the word \"*\"\n"
  })
}

test "a tally has the commonest wording first, and ties in the order of their code points"
    with scenarios {
  with_darcy(() => {
    expect run_command("phrase i 'lov*|loved|cafe*|*’S|whale' --forms")
      == printed(["3\tloved", "2\tdarcy's", "1\tcafeteria", "1\tlove", "1\tlovely"])
    expect run_command("near i 'caf*|sea' '*' -w 1 --forms --limit 4")
      == printed(["1\tcafeteria as", "1\tcafé as", "1\tdarcy's café", "1\tsea and"])
    expect run_command("phrase i '*' --forms -n 3 --width 1")
      == printed(["7\tas", "4\tthe", "3\tloved"])
    expect run_command("near i the sea --forms -n {Int.max_value()}")
      == printed(["1\tsea the", "1\tthe sea"])
  })
}

test "a tally of no matches prints nothing, and one with a count is refused" with scenarios {
  with_darcy(() => {
    for (operands, exit_code) in [("'whal*'", 1), ("'* good'", 1), ("'lov*' --count", 2)] {
      result = run_command("phrase i {operands} --forms")
      expect result.exit_code == exit_code and result.stdout == ""
    }
  })
}

fn check_search(novels: Novels, command: Str, is_match: fn([(Spelling, Gap)]) -> Bool) {
  lines = read_through(novels, is_match)
  expect unpadded(command) == lines
  expect run_command("{command} --count").stdout == "{lines.size}\n"

  var counts = Map<Text, Int>()
  for novel in novels {
    keys = novel.map(((word, _)) => word.key.replace("’", "'"))
    for first in 0..novel.size {
      for last in first..novel.size {
        if not is_match(novel[first..last + 1]) { continue }
        (pair, phrase) = ("{keys[first]} {keys[last]}", keys[first..last + 1].join(" "))
        counts.increment(if command.starts_with("near") { pair } else { phrase })
      }
    }
  }

  rows = counts.entry_list().sorted_by(row => (-row.value, row.key.char_list()))
  expect run_command("{command} --forms").stdout
    == rows.map(row => "{row.value}\t{row.key}\n").join("")
}

test "patterns find what reading the books finds" (novels: Novels, terms: Terms, is_v1: Bool)
    with scenarios {
  with_no_files(() => {
    names = List.filled_by(novels.size, number => "s/{number}.txt")
    texts = novels.map(novel => text_of(novel))
    for number, text in texts { write_file(names[number], text) }
    expect run_command("index s -o i").exit_code == 0
    if is_v1 { write_file("i", index_v1.encode(names, texts)) }

    check_search(novels, "phrase i '{terms.map(term => term.typed).join(" ")}'", span => {
      span.size == terms.size
        and List.filled_by(span.size, at => terms[at].fits(span[at].0)).all(fits => fits)
    })

    (one, other) = (terms[0], terms[terms.size - 1])
    check_search(novels, "near i '{one.typed}' '{other.typed}' -w 3", span => {
      (first, last) = (span[0].0, span[span.size - 1].0)
      2 <= span.size <= 4
        and (one.fits(first) and other.fits(last) or other.fits(first) and one.fits(last))
    })
  })
}
