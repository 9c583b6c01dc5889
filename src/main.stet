// The command line: its options, messages and exit codes.
import cli
import io
import system
import ./answering
import ./chunk
import ./compiling { Summary }
import ./finding
import ./indexing
import ./query { Query }
import ./replacing
import ./sealed
import ./terms

// Indexes a shelf of novels, and finds phrases and nearby words in it. In a search, * stands for
// any characters within a word, and | joins alternatives, as in 'lov*' or 'go|went'.
type Command =
  | index(books: Books, Indexing)  // index text files, and the .txt files in folders
  | phrase(index: cli.File, words: Words, Showing)  // find words that follow one another
  | near(index: cli.File, word: Text, other: Text, Nearness)  // find two words close together

type Books = List<cli.File> where it.size > 0
type Words = List<Text> where it.size > 0
type Positive = Int where it >= 1

data Indexing {
  out: cli.File,        // where to save the index
  contents: cli.File?,  // also save a list of the books, with the number of words in each
}

data Showing {
  count: Bool,       // print only the number of matches
  forms: Bool,       // print how many matches have each wording
  limit: Positive?,  // show only the first N matches or wordings
  width: u16 = 32,   // columns of context on each side
}
  where not count or limit is none, "--count and --limit can't be used together",
    not (count and forms), "--count and --forms can't be used together"

data Nearness {
  within: Positive = 5,  // how far apart the words may be, where neighbors are 1 apart
  showing: Showing,
}

Command is cli.Cli
Indexing is cli.Cli { out as "-o --out INDEX", contents as "--contents FILE" }
Showing is cli.Cli { count as "-c --count", limit as "-n --limit N" }
Nearness is cli.Cli { within as "-w --within N" }

const exit_no_match: u8 = 1
const exit_trouble: u8 = 2
const exit_bad_index: u8 = 3

// Nothing is written but by indexing, and no answer is printed but by a query that has checked its
// index.
claim never uses files except [files.read, indexing.build]
claim never uses Stdout except [answering.answer, print_summary, cli.read, cli.report]

fn main() -> u8 {
  command = cli.read<Command>("concord") catch e { return cli.report(e) }
  run(command) catch e {
    match e {
      io.Error(error) => complain(exit_trouble, error.unquoted())
      finding.NoBooks { folder } => complain(exit_trouble, "{folder}: it has no .txt files")
      replacing.Refusal { name, reason } => complain(exit_trouble, "{name}: {reason.message}")
      terms.Invalid(:not_utf8) => complain(exit_trouble, "the query isn't UTF-8")
      terms.Invalid(:like_grep(text)) => complain(
        exit_trouble,
        "\"{text}\": queries aren't regular expressions, so use * alone for any letters",
      )
      terms.Invalid(:stray_bar) =>
        complain(exit_trouble, "\"|\" needs a word directly on each side")
      terms.Invalid(:no_terms) => complain(exit_trouble, "the phrase has no words in it")
      terms.Invalid(:not_one_term(text)) => complain(exit_trouble, "\"{text}\" isn't a single word")
    }
  }
}

fn run(command: Command) -> u8 {
  match command {
    :index(books, options) => {
      sources = books.map(book => book.path())
      print_summary(indexing.build(sources, options.out.path(), options.contents?.path()))
      0
    }
    :phrase(file, words, showing) => ask(file, query.phrase(words.join(" ")), showing)
    :near(file, word, other, options) =>
      ask(file, query.near(word, other, options.within), options.showing)
  }
}

fn print_summary(summary: Summary) { io.write_stdout("{summary.report()}\n") }

fn ask(file: cli.File, question: Query, showing: Showing) -> u8 {
  output: answering.Output = if showing.count {
    :count
  } else if showing.forms {
    :forms(showing.limit)
  } else {
    :passages(showing.limit, showing.width)
  }

  outcome = answering.answer(question, file.path(), output) catch e {
    return match e {
      chunk.Damaged(_) => complain(exit_bad_index, "{file.text()}: the index is damaged")
      sealed.Changed(_) => complain(exit_bad_index, "{file.text()}: it changed while it was read")
      sealed.Foreign(reason) => complain(exit_bad_index, "{file.text()}: {reason.message}")
      io.Error(error) => complain(exit_trouble, error.unquoted())
    }
  }

  match outcome {
    :found => 0
    :not_found => complain(exit_no_match, "no matches")
    :absent_term(term) => complain(exit_no_match, "no matches: no book has the word \"{term}\"")
  }
}

fn complain(exit_code: u8, message: Str) -> u8 {
  io.report(exit_code, "concord: {system.unquoted_line(message)}")
}
