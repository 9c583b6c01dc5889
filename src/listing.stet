// Lists a plan's matches as passages, a batch at a time.
import cores
import io
import ./pace { Pace, Positive }
import ./query { Plan }
import ./reading { Span }
import ./sealed
import ./search { Match, Range, Search }

pub type Limit = Int where it >= 1

// How far a listing has got. It holds no cursors, so it can pass from core to core.
pub type Listing {
  columns: u16,
  left: Int?,  // how many more matches may be shown
  batch_words: Positive,
  words: Int = 0,  // about how many it has shown
  latest: Match? = none,
  is_finished: Bool = false,
}

// Whether a span is yet to come in a listing whose latest match is this one.
spec fn is_after(latest: Match?, span: Span) -> Bool {
  if latest is some(found) { found.span().precedes(span) }
}

// Whether `found` is the very next of all the matches after `latest`.
spec fn comes_next(all: SpecSet<Span>, latest: Match?, found: Match) -> Bool {
  all.has(found.span()) and is_after(latest, found.span()) and every span: Span {
    if all.has(span) and is_after(latest, span) { not span.precedes(found.span()) }
  }
}

// Whether a batch took the listing on from `before`, with no match lost or repeated.
spec fn Listing.has_advanced(self, before: Listing, batch: [Match], all: SpecSet<Span>) -> Bool {
  (every i, found in batch {
    comes_next(all, if i == 0 { before.latest } else { batch[i - 1] }, found)
  })
    and @latest == (if batch.is_empty() { before.latest } else { batch[batch.size - 1] })
    and if before.left is some(allowed) {
      @left is some(left) and left == allowed - batch.size
    } else {
      @left is none
    }
}

// Whether it has finished if it's at its limit, and otherwise only if no match is left.
spec fn Listing.ends_rightly(self, all: SpecSet<Span>) -> Bool {
  (@left else 0) >= 0
    and if @left == 0 {
      @is_finished
    } else if @is_finished {
      every span: Span { not (all.has(span) and is_after(@latest, span)) }
    } else {
      true
    }
}

// Returns the first lines, and the listing that's to go on after them.
pub fn begin(
  edit plan: Plan,
  file: sealed.File,
  limit: Limit?,
  columns: u16,
  pace: Pace,
) -> (Listing, List<u8>) {
  var listing = Listing { columns, left: limit, batch_words: pace.first_batch_words }
  lines = listing.show_first_batch(edit plan, file, pace)
  (listing, lines)
}

// It also loads as much of the index as the later lines seem likely to need.
fn Listing.show_first_batch(edit self, edit plan: Plan, file: sealed.File, pace: Pace) -> List<u8> {
  proved require @latest is none and @ends_rightly(plan.matches())

  matches = @next_batch(plan, pace) else return []
  var batches = 1
  if not @is_finished and @latest is some(latest) {
    batches = plan.shelf.word_count / (latest.first + 1)
    if @left is some(left) { batches = min(batches - 1, left / matches.size) + 1 }
  }

  plan.shelf.expect_words(file, min(batches, 1 << 20) * min(@words, 1 << 20))
  plan.shelf.show(file, matches, @columns)
}

// Each core in turn finds a batch of matches. They all lay out theirs at once, and print in order.
pub fn Listing.finish(
  take self,
  plan: Plan,
  file: sealed.File,
  pace: Pace,
  print: fn([u8]) fails io.Error,
) {
  if @is_finished { return }
  columns = @columns
  _ = cores.fold_stream(
    self,
    (edit progress) => progress.next_batch(plan, pace),
    :in_order,
    0,
    (take matches) => {
      lines = plan.shelf.show(file, matches, columns)
      file.check_unchanged()
      lines
    },
    (edit _, take lines) => print(lines),
  )
}

fn Listing.next_batch(edit self, plan: Plan, pace: Pace) -> List<Match>? {
  claim if plan.is_sound() and (old self).ends_rightly(plan.matches()) {
    succeeds
      and @has_advanced(old self, result else [], plan.matches())
      and @ends_rightly(plan.matches())
      and (result is not none or @is_finished)
  }

  if @is_finished { return none }
  range = Range { ..search.everywhere, from: @latest?.first else 0 }
  matches = match plan.query {
    :phrase(_) => @gather(plan.phrase(range), proof_only(plan.matches()))
    :near(_, _, within) => @gather(plan.near(within, range), proof_only(plan.matches()))
  }

  // Small batches share a short listing evenly, and large ones make a long one cheaper.
  @batch_words = min(pace.least_batch_words + @words / 32, pace.most_batch_words)
  if matches.is_empty() { none } else { matches }
}

// Whether a search has all the matches after the latest, and no others but those that begin with
// it.
spec fn resumes(left: SpecSet<Span>, all: SpecSet<Span>, latest: Match?) -> Bool {
  every span: Span {
    if left.has(span) {
      all.has(span) and span.first >= (latest?.first else 0)
    } else {
      not (all.has(span) and is_after(latest, span))
    }
  }
}

// The search begins at the first word of the latest match, so it finds that one again.
fn Listing.gather<S: Search>(
  edit self,
  take finder: S,
  all: ProofOnly<SpecSet<Span>>,
) -> List<Match> {
  spec is_ready = (old finder).is_sound()
    and (old self).ends_rightly(all)
    and resumes((old finder).left(), all, old @latest)
  claim if is_ready {
    succeeds
      and @has_advanced(old self, result, all)
      and @ends_rightly(all)
      and (result.size > 0 or @is_finished)
  }

  var matches = List<Match>(), size = 0
  while size < @batch_words and not @is_finished {
    invariant size == 0 or matches.size > 0
    invariant if is_ready { finder.is_sound() and resumes(finder.left(), all, @latest) }
    invariant if is_ready { @has_advanced(old self, matches, all) and @ends_rightly(all) }

    found = finder.next() else {
      @is_finished = true
      break
    }

    if @latest is some(latest) and found.first == latest.first and found.last <= latest.last {
      continue
    }

    matches.push(found)
    size += @words_shown(found)
    @latest = found
    @left = @left.map(left => left - 1)
    @is_finished = @left == 0
  }

  @words += size
  matches
}

// A word and its gap take about five columns.
inline fn Listing.words_shown(self, found: Match) -> Int {
  found.last - found.first + 1 + Int(@columns) * 2 / 5
}
