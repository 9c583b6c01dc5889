// The command line: its options, messages and exit codes.
import cli
import io
import system
import ./indexing

// Indexes a shelf of novels, and finds phrases and nearby words in it.
type Command =
  | index(books: Books, Indexing)  // index text files, and the .txt files in folders

type Books = List<cli.File> where it.size > 0

data Indexing {
  out: cli.File,  // where to save the index
}

Command is cli.Cli
Indexing is cli.Cli { out as "-o --out INDEX" }

const exit_trouble: u8 = 2

fn main() -> u8 {
  command = cli.read<Command>("concord") catch e { return cli.report(e) }
  run(command) catch e {
    match e {
      io.Error(error) => complain(exit_trouble, error.unquoted())
      indexing.Refusal(:would_overwrite(name)) =>
        complain(exit_trouble, "{name}: it isn't an index, so it won't be overwritten")
      indexing.Refusal(:no_books(name)) => complain(exit_trouble, "{name}: it has no .txt files")
    }
  }
}

fn run(command: Command) -> u8 {
  match command {
    :index(books, options) => {
      summary = indexing.build(books.map(book => book.path()), options.out.path())
      Console.print(summary.report())
      0
    }
  }
}

fn complain(exit_code: u8, message: Str) -> u8 {
  io.report(exit_code, "concord: {system.unquoted_line(message)}")
}
