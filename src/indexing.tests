import system { FakeDisk }

with Fs, Disk, FileInfo, FileControl = FakeDisk.new()

type Runs = Int where 1 <= it <= most_scans

test "the runs have every book, in order" (sizes: List<u16>, count: Runs) {
  books = sizes.map(size => Book { path: "a", size })
  runs = divide(books, count)
  expect 1 <= runs.size <= count
  expect runs.flat_map(run => run.map(book => book.size)) == books.map(book => book.size)
}

test "the runs are about the same size" {
  books = [10, 10, 10, 28, 1, 1, 30].list().map(size => Book { path: "a", size })
  expect divide(books, 3).map(run => size_of(run)) == [30, 30, 30]
}

// Some of these sort before a slash, and some after it.
const folder_names = ["", "a/", "a b/", "a.b/", "a0/", "É/"]

test "a folder with nothing hidden is listed as `io.walk` lists it" (files: List<(u8, u8, u8)>) {
  io.make_folders("shelf")
  for (outer, inner, name) in files {
    Fs.files["shelf/{folder_names[outer % 6]}{folder_names[inner % 6]}a{name % 3}.txt"] = [name]
  }

  expect visible_entries("shelf").map(entry => (entry.name, entry.path.display(), entry.stat))
    == io.walk("shelf", _ => true).map(entry => (entry.name, entry.path.display(), entry.stat))
}

test "a folder that can't be read isn't passed over, unless it's hidden" {
  for name in ["shelf/a.txt", "shelf/.gvfs/a.txt", "shelf/more/b.txt"] { Fs.files[name] = [] }
  Fs.denied = ["shelf/.gvfs"]
  expect visible_entries("shelf").map(entry => entry.name) == ["a.txt", "more", "more/b.txt"]
  Fs.denied = ["shelf/more"]
  expect visible_entries("shelf") fails io.Error { reason: :denied, .. }
}
