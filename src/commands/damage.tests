// Searching an index that's damaged, forged or written over.
import sim
import server/scenarios { CommandResult, read_file_bytes, run_command, write_file }
import ./helpers { harbor, voyage, with_darcy, with_index, with_no_files }
import ../index_v1
import ../sealed

test "a damaged index is refused, even if the query wouldn't read the damage" with scenarios {
  with_index(() => {
    var file = read_file_bytes("i") else panic("it was just saved")
    file[file.find_bytes("harbor") else panic("an index has the text")] = 'H'
    write_file("i", file)
    refusal = CommandResult { exit_code: 3, stderr: "concord: i: the index is damaged\n" }
    expect run_command("phrase i mara") == refusal
    expect run_command("near i kraken sea -c") == refusal
    expect run_command("phrase shelf/a.txt mara") == CommandResult {
      exit_code: 3,
      stderr: "concord: shelf/a.txt: it isn't an index, or its start is damaged\n",
    }
  })
}

// The two indexes have the same layout, so a mixture of them needn't look damaged.
test "an index that's written over in place gives no mixed answer" with scenarios {
  set_time_limit(120s)
  with_no_files(() => {
    command =
      each("phrase i sea --width 2000", "near i sea ship -w 1 --count", "phrase i 's* *' --forms")
    write_file("a.txt", "ship sea ship ship\n".repeat(15))
    expect run_command("index a.txt -o i").exit_code == 0
    (replacement, new_answer) = (read_file_bytes("i") else [], run_command(command))
    write_file("a.txt", "sea ship ship ship\n".repeat(15))
    expect run_command("index a.txt -o i").exit_code == 0
    old_answer = run_command(command)

    operation = each(1..=60)
    (result, change) = sim.pause_at_file_operation(
      operation,
      1m,
      () => run_command(command),
      _ => write_file("i", replacement),
    )

    if operation == 60 { expect change is none }  // So no operation was left out.
    if result.exit_code == 3 {
      expect old_answer.stdout.starts_with(result.stdout)
    } else {
      expect result == old_answer or result == new_answer
    }
  })
}

// Such a file may give wrong answers, since nothing can tell it from a real one.
test "an index that's forged to pass its checksum never causes a panic" with scenarios {
  set_time_limit(120s)
  with_index(() => {
    good = if each(true, false) {
      read_file_bytes("i") else panic("it was just saved")
    } else {
      index_v1.encode(["a", "b"], [voyage, harbor])
    }

    flipped_bits = each(u8(1), 0x80)
    for at in 0..good.size - 8 {
      var forged = copy good[..good.size - 8]
      forged[at] ^= flipped_bits
      sealed.finish(edit forged)
      write_file("i", forged)
      expect run_command(
        if at % 2 == 0 { "phrase i the grey" } else { "near i the grey" }
      ).exit_code is 0 | 1 | 3
      pattern = ["phrase i '* *e*'", "near i 's*' '*a*'", "phrase i '*'"][at % 3]
      for options in ["", "--forms"] {
        expect run_command("{pattern} {options}").exit_code is 0 | 1 | 3
      }
    }
  })
}

test "a forged word with a control character isn't printed in a tally" with scenarios {
  with_darcy(() => {
    good = read_file_bytes("i") else panic("it was just saved")
    var forged = good[..good.size - 8].replace("glove", "g\u{1b}[2J")
    sealed.finish(edit forged)
    write_file("i", forged)
    expect run_command("phrase i '*' --forms")
      == CommandResult { exit_code: 3, stderr: "concord: i: the index is damaged\n" }
  })
}
