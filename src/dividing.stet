// Divides the books among the cores, each of which reads and scans its own run of them.
import cores
import io
import ./finding { Book }
import ./scanning { Scan, Scanner }

// Each scan has its own vocabulary to be joined, so more or smaller ones than these don't pay.
const most_scans = 16
const least_scan_size = 256 << 10

// A failure is passed on as a value, so that it doesn't cancel the reading of an earlier book.
type Scanned = done(Scan) | failed(io.Error)

pub fn scan_books(books: [Book], seed: u64) -> List<Scan> {
  // Pipes are read in their order, since they might be the same one, or be fed by one program.
  total = if books.all(book => book.size is not none) { size_of(books) } else { 0 }
  wanted = min(total / least_scan_size, most_scans)
  runs = divide(books, if wanted > 1 { min(wanted, cores.count()) } else { 1 })
  results = cores.map(runs, run => {
    var scanner = Scanner.new(seed, size_of(run))
    for book in run {
      scanner.add(io.read_text(book.path) catch e { return Scanned.failed(e) })
    }

    Scanned.done(scanner.finish())
  })

  var scans = List<Scan>()
  for result in take results {
    match take result {
      :done(scan) => scans.push(scan)
      :failed(error) => fail error
    }
  }

  scans
}

fn size_of(books: [Book]) -> Size { books.sum(book => book.size else 0) }

// Cuts the books into at most this many runs, of about the same size.
fn divide(books: [Book], count: Int) -> List<[Book]> {
  share = size_of(books) / count + 1
  var runs = List<[Book]>(), start: Size = 0, before = 0
  for at, book in books {
    size = book.size else 0
    if at > start and before + size / 2 >= (runs.size + 1) * share {
      runs.push(books[start..at])
      start = at
    }

    before += size
  }

  runs.push(books[start..])
  runs
}
