// Runs a search on an index, and prints what it finds.
import cores
import io
import ./merging
import ./postings { Cursor, finished }
import ./reading { Question, Span }
import ./sealed
import ./search { Match, Range, Search }
import ./shelf { Shelf }
import ./tally
import ./terms

part proofs/query

// Its terms are spelled as terms.stet says.
pub type Query = phrase(terms: List<Text>) | near(one: Text, other: Text, within: Int)

pub type Limit = Int where it >= 1
pub type Output = count | forms(limit: Limit?) | passages(limit: Limit?, context_columns: u16)

pub type Outcome = found | not_found | absent_term(Text)

pub fn phrase(typed: Str) -> Query { :phrase(terms.of_phrase(typed)) }

pub fn near(typed_one: Str, typed_other: Str, within: Int) -> Query {
  (one, other) = terms.of_pair(typed_one, typed_other)
  :near(one, other, within)
}

// A query with its terms' lists. A term that's repeated is read once, and its cursors share the
// bytes.
type Plan {
  query: Query,
  shelf: Shelf,
  lists: Map<Text, List<u8>>,
  either: List<u8>? = none,  // the union of `near`'s two lists, if they overlap
}

spec fn Query.terms(self) -> [Text] {
  match self {
    :phrase(all) => all
    :near(one, other, _) => [one, other]
  }
}

spec fn Plan.positions(self, term: Text) -> [Int] {
  if @lists.get(term) is some(list) { postings.positions_in(list, @shelf.word_count) } else { [] }
}

// Whether each term has a sound list, and `near`'s two share no position unless they're the same or
// the plan has their union.
spec fn Plan.is_sound(self) -> Bool {
  @has_sound_lists()
    and if @query is :near(one, other, _) {
      if @either is some(list) {
        postings.is_sound(list, @shelf.word_count)
          and search.is_union(
            postings.positions_in(list, @shelf.word_count),
            @positions(one),
            @positions(other),
          )
      } else {
        one == other or search.are_disjoint(@positions(one), @positions(other))
      }
    }
}

spec fn Plan.has_sound_lists(self) -> Bool {
  every term in @query.terms() {
    @lists.get(term) is some(list) and postings.is_sound(list, @shelf.word_count)
  }
}

spec fn Plan.question(self) -> Question {
  Question {
    sought: match @query {
      :phrase(all) => :phrase(all.map(term => @positions(term)))
      :near(one, other, within) => :near(@positions(one), @positions(other), within)
    },
    book_ends: @shelf.book_ends,
  }
}

// All that reading word by word would find.
spec fn Plan.matches(self) -> SpecSet<Span> { @question().matches(0, finished) }

fn Query.list_terms(self) -> List<Text> {
  claim result == @terms()

  match self {
    :phrase(all) => all
    :near(one, other, _) => [one, other]
  }
}

// Nothing is printed until the whole index has been checked.
pub fn Query.answer(self, index: Path, output: Output, pace: Pace = Pace {}) -> Outcome {
  claim before io.write_stdout(_) { sealed.open_while(path: index) returned _ }
  claim before io.with_stdout(_) { sealed.open_while(path: index) returned _ }
  claim never uses Stdout except [io.write_stdout, io.with_stdout]

  (file, start) = sealed.open_while(index, file => @begin(file, output, pace), pace.bytes_in_job)
  is_found = match take start {
    :absent_term(term) => {
      if output is :count { io.write_stdout("0\n") }
      return :absent_term(term)
    }
    :counting(counting) => print_count(counting.finish())
    :tallying(plan, lists, limit) => {
      counts = plan.count_wordings(lists)
      print(tally.report(counts, limit))
      not counts.is_empty()
    }
    :listing(plan, listing, first_lines) => {
      print(first_lines)
      plan.finish_listing(file, listing, pace)
      not first_lines.is_empty()
    }
  }

  if is_found { :found } else { :not_found }
}

// What one core gets done while the others check the index. For most queries it's all the work.
type Start =
  | absent_term(Text)
  | counting(Counting)
  | tallying(Plan, word_lists: Map<Text, List<u8>>, limit: Limit?)
  | listing(Plan, Listing, first_lines: List<u8>)

fn Query.begin(self, file: sealed.File, output: Output, pace: Pace) -> Start {
  var plan = Plan { query: self, shelf: shelf.open(file), lists: Map() }
  for term in @list_terms() {
    if plan.lists.has(term) { continue }
    plan.lists[term] = plan.shelf.term_list(file, term) else return :absent_term(term)
  }

  if @list_terms().any(term => terms.is_pattern(term)) { plan.merge_overlap() }
  if output is :forms(limit) {
    lists = plan.shelf.lists_fitting(file, terms.alternatives_of_all(@list_terms()))
    return :tallying(plan, lists, limit)
  }

  :passages(limit, columns) = output else return :counting(plan.begin_count(pace))
  var listing = Listing { columns, left: limit, batch_words: pace.first_batch_words }
  first_lines = plan.begin_listing(file, edit listing, pace)
  :listing(plan, listing, first_lines)
}

fn Plan.merge_overlap(edit self) {
  claim if (old self).has_sound_lists() and old @either is none {
    succeeds and @is_sound() and @question() == (old self).question()
  }

  :near(one, other, _) = @query else return
  if one != other and merging.overlap(@lists[one], @lists[other], @shelf.word_count) {
    @either = merging.union([@lists[one], @lists[other]], @shelf.word_count)
  }
}

// How the work is divided among the cores. It changes no answer, and tests pass smaller numbers.
pub data Pace {
  bytes_in_job: Positive = 1 << 20,    // in the check
  positions_in_job: Positive = 8192,   // of the rarest word, in a count
  first_batch_words: Positive = 9000,  // as many as one core shows during the check
  least_batch_words: Positive = 1000,
  most_batch_words: Positive = 12_000,
}

type Positive = Size where it >= 1

fn Plan.cursors(self) -> List<Cursor> {
  claim if @is_sound() {
    succeeds and result.size == @query.terms().size and every i, cursor in result {
      search.is_at_start(cursor) and cursor.positions == @positions(@query.terms()[i])
    }
  }

  var cursors = List<Cursor>()
  for done, term in @query.list_terms() {
    invariant cursors.size == done

    cursors.push(postings.open(@lists[term], @shelf.word_count))
  }

  cursors
}

// No two words are further apart than the shelf is long.
fn Plan.near(self, within: Int, range: Range) -> search.Near {
  proved require @query is :near(_, _, asked) and asked == within
  claim if @is_sound() {
    succeeds and result.is_sound() and result.left() == @question().matches(range.from, range.until)
  }

  cursors = @cursors()
  either: Cursor? = if @either is some(list) {
    postings.open(list, @shelf.word_count)
  } else {
    none
  }

  proof if @is_sound() { ends_on_shelf(self) }
  distance = min(within, @shelf.word_count)
  search.near(cursors[0], cursors[1], distance, @shelf.book_ends, range, either)
}

fn Plan.phrase(self, range: Range) -> search.Phrase {
  proved require @query is :phrase(_)
  claim if @is_sound() {
    succeeds and result.is_sound() and result.left() == @question().matches(range.from, range.until)
  }

  cursors = @cursors()
  search.phrase(cursors, @shelf.book_ends, range)
}

// A count that's done, or the ranges that the cores are to count in.
type Counting { plan: Plan, progress: Progress }
  claim match @progress {
    :counted(total) => if @plan.is_sound() { total == @plan.matches().size() }
    :divided(ranges) => are_seamless(ranges, @plan.shelf.word_count)
  }

type Progress = counted(Int) | divided(List<Range>)

// Whether the ranges cover `0..size`, with no gap or overlap.
spec fn are_seamless(ranges: [Range], size: Int) -> Bool {
  ranges.last()?.until == size and every i, range in ranges {
    range.from <= range.until and range.from == if i == 0 { 0 } else { ranges[i - 1].until }
  }
}

const most_count_jobs = 64

fn Plan.begin_count(take self, pace: Pace) -> Counting {
  claim if succeeds { identical(result.plan, self) }
  claim if @is_sound() { succeeds }

  cursors = @cursors()
  if cursors is [only] {
    proof if @is_sound() {
      reading.word_is_counted(@question(), only.positions, finished)
    }

    progress = Progress.counted(only.count())
    return Counting { plan: self, progress }
  }

  rarest = cursors.map(cursor => cursor.count()).min() else 0
  jobs = min(rarest / pace.positions_in_job + 1, most_count_jobs)
  progress: Progress = if jobs == 1 {
    :counted(@count_in(search.everywhere))
  } else {
    :divided(divide(@shelf.word_count, jobs))
  }

  Counting { plan: self, progress }
}

fn divide(size: postings.Count, jobs: Positive) -> List<Range> {
  claim are_seamless(result, size)

  List.filled_by(jobs, job => Range { from: size * job / jobs, until: size * (job + 1) / jobs })
}

fn Counting.finish(self) -> Int {
  claim if succeeds and @plan.is_sound() { result == @plan.matches().size() }

  match @progress {
    :counted(total) => total
    :divided(ranges) => {
      counts = cores.map(ranges, range => @plan.count_in(range))
      proof if @plan.is_sound() {
        counts_add_up(@plan.question(), ranges, counts, ranges.size)
        ends_on_shelf(@plan)
        reading.same_size(@plan.question().matches(0, @plan.shelf.word_count), @plan.matches())
      }

      counts.sum()
    }
  }
}

// Returns whether there were any matches.
fn print_count(total: Int) -> Bool {
  io.write_stdout("{total}\n")
  total > 0
}

fn Plan.count_in(self, range: Range) -> Int {
  claim if @is_sound() {
    succeeds and result == @question().matches(range.from, range.until).size()
  }

  match @query {
    :phrase(_) => @phrase(range).count()
    :near(_, _, within) => @near(within, range).count()
  }
}

fn Plan.count_wordings(self, word_lists: Map<Text, List<u8>>) -> Map<Text, Int> {
  if @query is :phrase([_]) { return tally.count_words(word_lists, @shelf.word_count) }

  @tally_matches(tally.Words.new(word_lists, @shelf.word_count))
}

fn Plan.tally_matches(self, words: tally.Words) -> Map<Text, Int> {
  claim if @is_sound() and succeeds {
    tally.is_tally_of(result, @matches(), words, if @query is :phrase(_) { :phrase } else { :pair })
  }

  match @query {
    :phrase(_) => tally.count(@phrase(search.everywhere), words, :phrase, proof_only(@matches()))
    :near(_, _, within) =>
      tally.count(@near(within, search.everywhere), words, :pair, proof_only(@matches()))
  }
}

// How far a listing has got. It holds no cursors, so it can pass from core to core.
type Listing {
  columns: u16,
  left: Int?,  // how many more matches may be shown
  batch_words: Positive,
  words: Int = 0,  // about how many it has shown
  latest: Match? = none,
  is_finished: Bool = false,
}

// Whether a span is yet to come in a listing whose latest match is this one.
spec fn is_after(latest: Match?, span: Span) -> Bool {
  if latest is some(found) { found.span().precedes(span) }
}

// Whether `found` is the very next of all the matches after `latest`.
spec fn comes_next(all: SpecSet<Span>, latest: Match?, found: Match) -> Bool {
  all.has(found.span()) and is_after(latest, found.span()) and every span: Span {
    if all.has(span) and is_after(latest, span) { not span.precedes(found.span()) }
  }
}

// Whether a batch took the listing on from `before`, with no match lost or repeated.
spec fn Listing.has_advanced(self, before: Listing, batch: [Match], all: SpecSet<Span>) -> Bool {
  (every i, found in batch {
    comes_next(all, if i == 0 { before.latest } else { batch[i - 1] }, found)
  })
    and @latest == (if batch.is_empty() { before.latest } else { batch[batch.size - 1] })
    and if before.left is some(allowed) {
      @left is some(left) and left == allowed - batch.size
    } else {
      @left is none
    }
}

// Whether it has finished if it's at its limit, and otherwise only if no match is left.
spec fn Listing.ends_rightly(self, all: SpecSet<Span>) -> Bool {
  (@left else 0) >= 0
    and if @left == 0 {
      @is_finished
    } else if @is_finished {
      every span: Span { not (all.has(span) and is_after(@latest, span)) }
    } else {
      true
    }
}

// Returns the first lines, and loads as much of the index as the rest seem likely to need.
fn Plan.begin_listing(edit self, file: sealed.File, edit listing: Listing, pace: Pace) -> List<u8> {
  proved require listing.latest is none and listing.ends_rightly(@matches())

  matches = @next_batch(edit listing, pace) else return []
  var batches = 1
  if not listing.is_finished and listing.latest is some(latest) {
    batches = @shelf.word_count / (latest.first + 1)
    if listing.left is some(left) { batches = min(batches - 1, left / matches.size) + 1 }
  }

  @shelf.expect_words(file, min(batches, 1 << 20) * min(listing.words, 1 << 20))
  @shelf.show(file, matches, listing.columns)
}

// Each core in turn finds a batch of matches. They all lay out theirs at once, and print in order.
fn Plan.finish_listing(self, file: sealed.File, take listing: Listing, pace: Pace) {
  if listing.is_finished { return }
  columns = listing.columns
  _ = cores.fold_stream(
    listing,
    (edit progress) => @next_batch(edit progress, pace),
    :in_order,
    0,
    (take matches) => {
      lines = @shelf.show(file, matches, columns)
      file.check_unchanged()
      lines
    },
    (edit _, take lines) => print(lines),
  )
}

fn print(lines: [u8]) { io.with_stdout(add => add(lines)) }

fn Plan.next_batch(self, edit listing: Listing, pace: Pace) -> List<Match>? {
  claim if @is_sound() and (old listing).ends_rightly(@matches()) {
    succeeds
      and listing.has_advanced(old listing, result else [], @matches())
      and listing.ends_rightly(@matches())
      and (result is not none or listing.is_finished)
  }

  if listing.is_finished { return none }
  range = Range { ..search.everywhere, from: listing.latest?.first else 0 }
  matches = match @query {
    :phrase(_) => listing.gather(@phrase(range), proof_only(@matches()))
    :near(_, _, within) => listing.gather(@near(within, range), proof_only(@matches()))
  }

  // Small batches share a short listing evenly, and large ones make a long one cheaper.
  listing.batch_words = min(pace.least_batch_words + listing.words / 32, pace.most_batch_words)
  if matches.is_empty() { none } else { matches }
}

// Whether a search has all the matches after the latest, and no others but those that begin with
// it.
spec fn resumes(left: SpecSet<Span>, all: SpecSet<Span>, latest: Match?) -> Bool {
  every span: Span {
    if left.has(span) {
      all.has(span) and span.first >= (latest?.first else 0)
    } else {
      not (all.has(span) and is_after(latest, span))
    }
  }
}

// The search begins at the first word of the latest match, so it finds that one again.
fn Listing.gather<S: Search>(
  edit self,
  take finder: S,
  all: ProofOnly<SpecSet<Span>>,
) -> List<Match> {
  spec is_ready = (old finder).is_sound()
    and (old self).ends_rightly(all)
    and resumes((old finder).left(), all, old @latest)
  claim if is_ready {
    succeeds
      and @has_advanced(old self, result, all)
      and @ends_rightly(all)
      and (result.size > 0 or @is_finished)
  }

  var matches = List<Match>(), size = 0
  while size < @batch_words and not @is_finished {
    invariant size == 0 or matches.size > 0
    invariant if is_ready { finder.is_sound() and resumes(finder.left(), all, @latest) }
    invariant if is_ready { @has_advanced(old self, matches, all) and @ends_rightly(all) }

    found = finder.next() else {
      @is_finished = true
      break
    }

    if @latest is some(latest) and found.first == latest.first and found.last <= latest.last {
      continue
    }

    matches.push(found)
    size += @words_shown(found)
    @latest = found
    @left = @left.map(left => left - 1)
    @is_finished = @left == 0
  }

  @words += size
  matches
}

// A word and its gap take about five columns.
inline fn Listing.words_shown(self, found: Match) -> Int {
  found.last - found.first + 1 + Int(@columns) * 2 / 5
}
