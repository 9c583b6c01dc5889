// Which queries are refused.
import system
import server/scenarios { run_command, write_file }
import ./helpers { not_a_regex, printed, trouble, with_index, with_no_files }

test "a query that makes no sense exits with 2" with scenarios {
  with_index(() => {
    expect run_command("phrase i ...") == trouble("the phrase has no words in it")
    expect run_command("near i grey-sea ship") == trouble("\"grey-sea\" isn't a single word")
    expect run_command("near i 'well-kn*' ship") == trouble("\"well-kn*\" isn't a single word")
    for stray in ["phrase i 'love | loved'", "phrase i 'sea|' ship", "near i sea '|'"] {
      expect run_command(stray) == trouble("\"|\" needs a word directly on each side")
    }

    expect run_command("phrase gone sea") == trouble("gone: no such file or folder")
    for wrong in ["phrase i", "near i sea", "near i sea ship -w 0", "phrase i sea -c -n 1"] {
      result = run_command(wrong)
      expect result.exit_code == 2 and result.stdout == ""
    }
  })
}

test "a query in grep's style is refused" with scenarios {
  with_index(() => {
    (query, option) = (each("ship.*", `ship\w*`, `ship\|sea`), each("", "--count", "--forms"))
    expect run_command("phrase i '{query}' {option}") == not_a_regex(query)
    expect run_command("phrase i the '{query}' {option}") == not_a_regex("the {query}")
    expect run_command("near i '{query}' sea {option}") == not_a_regex(query)
    expect run_command("near i well-known '{query}' {option}") == not_a_regex(query)
  })
}

test "a star after other punctuation is any word" with scenarios {
  with_no_files(() => {
    write_file("a.txt", "Mr. Darcy is well-known.\n")
    expect run_command("index a.txt -o i").exit_code == 0
    expect run_command("phrase i {each("'Mr. *'", "Mr. '*'")} --forms") == printed(["1\tmr darcy"])
    expect run_command("phrase i 'well-*' --forms") == printed(["1\twell known"])
  })
}

test "a word that's typed in Latin-1 isn't dropped from a phrase" with scenarios {
  with_index(() => {
    accented_a = system.decode_file_name([0xe0])
    expect run_command("phrase i '{accented_a}' the --count") == trouble("the query isn't UTF-8")
  })
}
