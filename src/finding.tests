import system { FakeDisk }

with Fs, Disk, FileInfo, FileControl = FakeDisk.new()

// Some of these sort before a slash, and some after it.
const folder_names = ["", "a/", "a b/", "a.b/", "a0/", "É/"]

test "a folder with nothing hidden is listed as `io.walk` lists it" (files: List<(u8, u8, u8)>) {
  io.make_folders("shelf")
  for (outer, inner, name) in files {
    Fs.files["shelf/{folder_names[outer % 6]}{folder_names[inner % 6]}a{name % 3}.txt"] = [name]
  }

  expect visible_entries("shelf").map(entry => (entry.name, entry.path.display(), entry.stat))
    == io.walk("shelf", _ => true).map(entry => (entry.name, entry.path.display(), entry.stat))
}

test "a folder that can't be read isn't passed over, unless it's hidden" {
  for name in ["shelf/a.txt", "shelf/.gvfs/a.txt", "shelf/more/b.txt"] { Fs.files[name] = [] }
  Fs.denied = ["shelf/.gvfs"]
  expect visible_entries("shelf").map(entry => entry.name) == ["a.txt", "more", "more/b.txt"]
  Fs.denied = ["shelf/more"]
  expect visible_entries("shelf") fails io.Error { reason: :denied, .. }
}
