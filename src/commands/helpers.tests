// What the tests in this folder share. They run the real main on a simulated machine.
import file_details
import system
import server/scenarios { CommandResult, run_command, write_file }
import ../main
import ../index_v1

pub const voyage =
  "“The sea!” cried Mara. “The grey,\ngrey sea.” No ship\n\nanswered her but the last\n"

pub const harbor = "Ship after ship left the grey harbor.\n"

pub const whale = "The _Pequod_’s crew was _un_happy.\nA happy ship, the _Pequod_, went out.\n"

pub fn with_files(files: [(Str, [u8])], scene: fn()) {
  scenarios.run(main.main, autostart: false, files: files, scene)
}

pub fn with_no_files(scene: fn()) { with_files([], scene) }

pub fn with_books(scene: fn()) {
  with_files(
    [("shelf/a.txt", voyage), ("shelf/more/b.TXT", harbor), ("shelf/cover.png", "x")],
    scene,
  )
}

// The list of the books that `with_books` has.
pub const shelf_list = "words\tbook\n15\tshelf/a.txt\n7\tshelf/more/b.TXT\n"

pub fn with_index(scene: fn()) {
  with_books(() => {
    expect run_command("index shelf -o i").exit_code == 0
    scene()
  })
}

pub fn printed(lines: [Str]) -> CommandResult { CommandResult { stdout: lines.join("\n") + "\n" } }

pub fn trouble(message: Str) -> CommandResult {
  CommandResult { exit_code: 2, stderr: "concord: {message}\n" }
}

pub fn not_a_regex(query: Str) -> CommandResult {
  trouble("\"{query}\": queries aren't regular expressions, so use * alone for any letters")
}

// Runs a scene on an index named i, of the current version and of version 1.
pub fn with_darcy(scene: fn()) {
  with_no_files(() => {
    texts: List<Text> = [
      "Darcy loved her. Darcy’s love was as deep as\n"
        + "the sea, and she loved, LOVED the cafe\u{301}, as well she might, as\n",
      "Good as gold, said the Darcys. A beloved glove\n"
        + "lay in the cafeteria, as lovely as Darcy's café.\n",
    ]
    write_file("a.txt", texts[0])
    write_file("b.txt", texts[1])
    expect run_command("index a.txt b.txt -o i") == printed([
      "books  2",
      "words  40 (26 different)",
      "lists  88 bytes (17.6 bits a position; plain integers would take 160 bytes)",
      "file   821 bytes (177 of them the books' text)",
    ])
    if each(false, true) { write_file("i", index_v1.encode(["a.txt", "b.txt"], texts)) }
    scene()
  })
}

pub fn make_link(at: Str, target: Str) {
  scenarios.main_host().edit_disk(disk => {
    with Fs, Disk, FileInfo, FileControl = edit disk {
      file_details.make_symlink(system.any_path(target), system.any_path(at))
    }
  })
}

pub fn all_files() -> Map<Text, List<u8>> { scenarios.main_host().edit_disk(disk => disk.files) }

// The command has to name the file, print no summary, and leave every file as it was.
pub fn expect_refusal(command: Str, name: Str) {
  files = all_files()
  result = run_command(command)
  expect result.exit_code == 2 and result.stdout == ""
  expect result.stderr.starts_with("concord: {name}: ")
  expect all_files() == files
}

// Returns the lines that a command prints, without their padding.
pub fn unpadded(command: Str) -> List<Text> {
  result = run_command("{command} --width 0")
  expect result.exit_code == if result.stdout.is_empty() { 1 } else { 0 }
  result.stdout.lines().map(line => line.words().list().join(" "))
}
