type Runs = Int where 1 <= it <= most_scans

test "the runs have every book, in order" (sizes: List<u16>, count: Runs) {
  books = sizes.map(size => Book { path: "a", size })
  runs = divide(books, count)
  expect 1 <= runs.size <= count
  expect runs.flat_map(run => run.map(book => book.size)) == books.map(book => book.size)
}

test "the runs are about the same size" {
  books = [10, 10, 10, 28, 1, 1, 30].list().map(size => Book { path: "a", size })
  expect divide(books, 3).map(run => size_of(run)) == [30, 30, 30]
}
