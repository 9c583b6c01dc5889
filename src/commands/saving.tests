// Indexing while the disk fails, the power is cut, or another program uses the same files.
import sim
import server/scenarios {
  check_all_or_nothing, check_concurrent, read_file, read_file_bytes, run_command, write_file,
}
import ./helpers { all_files, harbor, shelf_list, trouble, with_books, with_index }

test "whatever fails, the index is the old one or the new one" with scenarios {
  with_books(() => {
    expect run_command("index shelf/a.txt -o i").exit_code == 0
    check_all_or_nothing("index shelf -o i")
  })
}

test "whatever fails, the list is the old one or the new one" with scenarios {
  with_books(() => {
    expect run_command("index shelf/a.txt -o /dev/null --contents list").exit_code == 0
    check_all_or_nothing("index shelf -o /dev/null --contents list")
  })
}

test "a failing disk is reported, and the list is never newer than the index" with scenarios {
  set_time_limit(120s)
  with_books(() => {
    summary = run_command("index shelf -o whole")
    earlier = "words\tbook\n9\tgone.txt\n"
    write_file("list", earlier)
    change = each(0..=30)
    scenarios.main_host().edit_disk(disk => { disk.failing_changes = [change] })
    result = run_command("index shelf -o i --contents list")
    is_indexed = read_file_bytes("i") == read_file_bytes("whole")
    if change == 30 { expect result == summary }  // So no change was left out.
    if result == summary {
      expect is_indexed and read_file("list") == shelf_list
    } else {
      expect result.exit_code == 2 and result.stdout == ""
      if result.stderr.starts_with("concord: list: ") {
        expect is_indexed and (read_file("list") == earlier or read_file("list") == shelf_list)
      } else {
        expect result.stderr.starts_with("concord: i: ") and read_file("list") == earlier
      }
    }
  })
}

// Puts a book at an output's name during each of the command's file operations in turn. No program
// can see a file that comes between its last look and its rename. So that look has to wait until
// the `whole` output has been written.
fn check_late_book(command: Str, name: Str, whole: List<u8>, operations: Int, reason: Str) {
  operation = each(1..=operations)
  (result, was_written) = sim.pause_at_file_operation(
    operation,
    1m,
    () => run_command(command),
    _ => {
      is_written = all_files().values().has(whole)
      write_file(name, harbor)
      is_written
    },
  )

  if operation == operations { expect was_written is none }  // So no operation was left out.
  if was_written == false {
    expect result == trouble("{name}: {reason}, so it won't be overwritten")
    expect read_file(name) == harbor
  }
}

test "a book that takes the index's name is kept, unless the index was all written" with scenarios {
  set_time_limit(120s)
  with_books(() => {
    expect run_command("index shelf -o i").exit_code == 0
    whole = read_file_bytes("i") else panic("it was just saved")
    scenarios.main_host().edit_disk(disk => { _ = disk.files.swap_remove("i") })
    if each(false, true) { expect run_command("index shelf/a.txt -o i").exit_code == 0 }
    check_late_book("index shelf -o i", "i", whole, operations: 60, reason: "it isn't an index")
  })
}

test "a book that takes the list's name is kept, unless the list was all written" with scenarios {
  set_time_limit(120s)
  with_books(() => {
    check_late_book(
      "index shelf -o i --contents list.txt",
      "list.txt",
      copy shelf_list.bytes,
      operations: 100,
      reason: "it isn't a list of books",
    )
  })
}

test "two runs that save the same list leave one of them whole" with scenarios {
  with_books(() => {
    check_concurrent(
      "index shelf -o /dev/null --contents list.txt",
      "index shelf/more -o /dev/null --contents list.txt",
    )
  })
}

test "a query during indexing sees the old index or the new one" with scenarios {
  with_index(() => {
    check_concurrent(
      "index shelf/a.txt -o i",
      each("phrase i ship", "index shelf/more -o i"),
      reads: ["phrase i ship"],
    )
  })
}
