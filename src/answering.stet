// Runs a query on an index, and prints its count, its tally or its passages.
import io
import ./counting { Counting }
import ./listing { Limit, Listing }
import ./pace { Pace }
import ./query { AbsentTerm, Plan, Query }
import ./sealed
import ./tally

pub type Output = count | forms(limit: Limit?) | passages(limit: Limit?, context_columns: u16)

pub type Outcome = found | not_found | absent_term(Text)

// Nothing is printed until the whole index has been checked.
pub fn answer(question: Query, index: Path, output: Output, pace: Pace = Pace {}) -> Outcome {
  claim before io.write_stdout(_) { sealed.open_while(path: index) returned _ }
  claim before io.with_stdout(_) { sealed.open_while(path: index) returned _ }
  claim never uses Stdout except [io.write_stdout, io.with_stdout]

  (file, start) =
    sealed.open_while(index, file => begin(question, file, output, pace), pace.bytes_in_job)
  is_found = match take start {
    :absent_term(term) => {
      if output is :count { io.write_stdout("0\n") }
      return :absent_term(term)
    }
    :counting(count) => print_count(count.finish())
    :tallying(plan, lists, limit) => {
      counts = tally.count_wordings(plan, lists)
      print(tally.report(counts, limit))
      not counts.is_empty()
    }
    :listing(plan, rest, first_lines) => {
      print(first_lines)
      rest.finish(plan, file, pace, lines => print(lines))
      not first_lines.is_empty()
    }
  }

  if is_found { :found } else { :not_found }
}

// What one core gets done while the others check the index. For most queries it's all the work.
type Start =
  | absent_term(Text)
  | counting(Counting)
  | tallying(Plan, word_lists: Map<Text, List<u8>>, limit: Limit?)
  | listing(Plan, Listing, first_lines: List<u8>)

fn begin(question: Query, file: sealed.File, output: Output, pace: Pace) -> Start {
  var plan = Plan.new(question, file) catch AbsentTerm { term } { return :absent_term(term) }
  match output {
    :count => :counting(counting.begin(plan, pace))
    :forms(limit) => {
      lists = plan.word_lists(file)
      :tallying(plan, lists, limit)
    }
    :passages(limit, columns) => {
      (rest, first_lines) = listing.begin(edit plan, file, limit, columns, pace)
      :listing(plan, rest, first_lines)
    }
  }
}

// Returns whether there were any matches.
fn print_count(total: Int) -> Bool {
  io.write_stdout("{total}\n")
  total > 0
}

fn print(lines: [u8]) { io.with_stdout(add => add(lines)) }
