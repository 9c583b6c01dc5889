// Writes the index that index.stet describes, from the scans of a shelf.
//
// The cores make transcripts and lists, and each is written as soon as its turn comes.
import bytes
import cores
import parallel
import tasks
import ./dictionary
import ./flat
import ./index { Book, Catalog }
import ./lexicon { Lexicon, Ranking }
import ./numbering { Pieces }
import ./scanning { Scan, Census, Tokens }
import ./sealed { Destination, Writer }
import ./sharding { Sharding }
import ./transcript { Encoder, Gap, Meanings, Scribe, Spelling }
import ./vocabulary { Vocabulary }

pub data Summary {
  books: List<Book>,  // as the catalog has them
  words: Size,
  distinct_words: Size,
  text_bytes: Int,
  list_bytes: Int,
  file_bytes: Size,
}

pub fn Summary.report(self) -> Text {
  // A plain list would take 32 bits for each position, or 64 on a shelf too large for those.
  plain_bytes = @words * if @words <= 1 << 32 { 4 } else { 8 }
  bits_each = if @words == 0 { 0.0 } else { F64(@list_bytes) * 8.0 / F64(@words) }
  """
    books  {@books.size.with_commas()}
    words  {@words.with_commas()} ({@distinct_words.with_commas()} different)
    lists  {@list_bytes.with_commas()} bytes ({bits_each.to_fixed(1)} bits a position; plain integers would take {plain_bytes.with_commas()} bytes)
    file   {@file_bytes.with_commas()} bytes ({@text_bytes.with_commas()} of them the books' text)
    """
}

// The names are those of the scans' books, in order.
pub fn write(
  take destination: Destination,
  names: [Text],
  take scanned: List<Scan>,
) -> (Destination, Summary) {
  // The summary has the books that were put in the file, and its total is theirs.
  claim if succeeds {
    Writer.finish.calls.size == 1
      and any Writer.finish(_, written) returned _ {
        bytes.try_decode<Catalog>(written)?.books == result.1.books
      }
  }

  claim if succeeds {
    result.1.words == result.1.books.sum(book => book.text.word_count)
  }

  var out = Writer.new(destination)
  var scans = List<Run>(), spellings = List<Census>(), gap_censuses = List<Census>()
  for scan in take scanned {
    scans.push(Run { books: take scan.books, tokens: take scan.tokens })
    spellings.push(take scan.spellings)
    gap_censuses.push(take scan.gaps)
  }

  joined = vocabulary.join(spellings, gap_censuses)
  (text_plan, word_plan) = parallel.both_complete(() => plan_text(joined), () => plan_words(joined))

  text_at = out.size
  gaps = lexicon.Layout { at: out.add(text_plan.gaps.bytes), runs: text_plan.gaps.runs }
  forms = lexicon.Layout { at: out.add(text_plan.forms.bytes), runs: text_plan.forms.runs }
  (after_text, books, symbols) = write_transcripts(out, names, scans, joined, text_plan)

  lists_at = after_text.size

  // The disk takes the text while the cores sort, which leaves less for the last sync to wait for.
  var chores: List<Chore> = [:syncing(after_text), :sorting(scans)]
  tasks.each(edit chores, (_, edit chore) => match edit chore {
    :syncing(writer) => writer.sync_early()
    :sorting(runs) => chore = :sorted(shard(runs.take(), joined, word_plan))
    :sorted(_) => {}
  })

  :sorted(sharding) = chores.remove(1) else panic("the tokens weren't sorted")
  :syncing(synced) = chores.remove(0) else panic("the writer was lost")
  var (finishing, list_sizes) = write_lists(synced, sharding)
  entries = word_plan.words.map(word => {
    dictionary.Entry { home: word.home, form: text_plan.forms.ranks[word.form] }
  })

  (headings, layout) = dictionary.encode(entries, list_sizes, lists_at)
  lists_end = finishing.add(headings)
  finishing.finish(bytes.encode(Catalog { books, gaps, forms, symbols, dictionary: layout }))
  summary = Summary {
    books,
    words: books.sum(book => book.text.word_count),
    distinct_words: entries.size,
    text_bytes: lists_at - text_at,
    list_bytes: lists_end - lists_at,
    file_bytes: finishing.size,
  }

  (finishing.into_destination(), summary)
}

// What's left of a scan once its censuses have been joined.
data Run { books: List<scanning.Book>, tokens: Tokens }

type Chore = syncing(Writer) | sorting(List<Run>) | sorted(Sharding)

data TextPlan { gaps: Ranking, forms: Ranking }

fn plan_text(joined: Vocabulary) -> TextPlan {
  var flattened = Pieces.new(), line_feeds = List<Size>()
  for number in 0..joined.gaps.pieces.count() {
    gap = joined.gaps.pieces.get(number).utf8() else panic("a gap was cut inside a character")
    flattened.push(flat.one_line(gap))
    line_feeds.push(gap.count("\n"))
  }

  TextPlan {
    gaps: lexicon.rank(flattened, joined.gaps.counts, line_feeds),
    forms: lexicon.rank(joined.forms.pieces, joined.forms.counts, []),
  }
}

// The words are in the order of their lists.
data WordPlan { words: List<Word>, word_of_key: List<u32> }
data Word { home: dictionary.Home, key: u32, form: u32, count: Size }

// Whether the list that a key's positions are sent to is filed under that key.
spec fn WordPlan.files(self, key: u32, joined: Vocabulary) -> Bool {
  @word_of_key.get(key) is some(number)
    and @words.get(number) is some(word)
    and word.key == key
    and word.home
      == dictionary.home(joined.forms.pieces.text(key), dictionary.group_count(@words.size))
}

fn plan_words(joined: Vocabulary) -> WordPlan {
  claim result.words.size == joined.words.size
  claim every word in joined.words { result.files(word.key, joined) }

  groups = dictionary.group_count(joined.words.size)
  var words = joined.words.map(word => {
    home = dictionary.home(joined.forms.pieces.get(word.key), groups)
    Word { home, key: word.key, form: word.form, count: word.count }
  })

  words.sort_by_int(word => word.home.group)
  var word_of_key = List.filled(joined.forms.pieces.count(), u32(0))
  for number, word in words {
    invariant every i in 0..number {
      word_of_key.get(words[i].key) is some(at) and words.get(at)?.key == words[i].key
    }

    word_of_key[word.key] = u32(number)
  }

  WordPlan { words, word_of_key }
}

fn meanings_of(
  renumbering: vocabulary.Renumbering,
  joined: Vocabulary,
  plan: TextPlan,
  gaps: Lexicon,
) -> Meanings {
  // Each of the scan's spellings and gaps is written as its own rank.
  claim every own, number in renumbering.spellings {
    joined.spellings.get(number) is some(spelling)
      and result.spellings.get(own) is some(written)
      and written.rank() == plan.forms.ranks.get(spelling.form)
      and written.is_capital() == spelling.is_capital
  }

  claim every own, number in renumbering.gaps {
    result.gaps.get(own) is some(gap) and gap.rank == plan.gaps.ranks.get(number)
  }

  Meanings {
    spellings: renumbering.spellings.map(number => {
      spelling = joined.spellings[number]
      Spelling.new(plan.forms.ranks[spelling.form], spelling.is_capital)
    }),
    gaps: renumbering.gaps.map(number => {
      rank = plan.gaps.ranks[number]
      Gap.new(rank, gaps.line_feeds(rank))
    }),
  }
}

fn write_transcripts(
  take out: Writer,
  names: [Text],
  scans: [Run],
  joined: Vocabulary,
  plan: TextPlan,
) -> (Writer, List<Book>, List<transcript.Symbol>) {
  gaps = plan.gaps.open()
  meanings = parallel.map(joined.renumberings, each => meanings_of(each, joined, plan, gaps))
  samples = parallel.filled_by(scans.size, run => {
    transcript.sample(scans[run].books, scans[run].tokens, meanings[run])
  })

  encoder = Encoder.new(samples, plan.forms.count, plan.gaps.count)
  scribe = Scribe.new(encoder, meanings, plan.forms.open(), gaps)
  var jobs = List<(Size, scanning.Book)>()
  for run, scan in scans {
    for book in scan.books { jobs.push((run, book)) }
  }

  (written, books) = cores.fold(
    jobs,
    :in_order,
    (out, List<Book>()),
    ((run, book)) => scribe.write(run, book, scans[run].tokens),
    (edit so_far, take done) => {
      at = so_far.0.add(done.1)
      so_far.1.push(Book { name: names[so_far.1.size], at, text: done.0 })
    },
  )

  (written, books, scribe.encoder.symbols)
}

// The list for each token of the first few scans, in reading order.
spec fn lists_of(scans: [Run], count: Int, joined: Vocabulary, plan: WordPlan) -> [u32] {
  decreases count

  if not (0 < count <= min(scans.size, joined.renumberings.size)) { return [] }
  lists = joined.renumberings[count - 1].spellings.map(number => {
    plan.word_of_key.get(joined.spellings.get(number)?.key else 0) else 0
  })

  lists_of(scans, count - 1, joined, plan) + sharding.words_of(scans[count - 1].tokens, lists)
}

fn shard(take scans: List<Run>, joined: Vocabulary, plan: WordPlan) -> Sharding {
  claim result.words == lists_of(scans, scans.size, joined, plan)

  var sharding = Sharding.new(plan.words.map(word => word.count))
  var words = parallel.map(joined.renumberings, renumbering => {
    renumbering.spellings.map(number => plan.word_of_key[joined.spellings[number].key])
  })

  spec (all_scans, all_words) = (scans, words)
  for run, edit scan in scans {
    invariant words.size == all_words.size
      and every i in run..words.size { words[i] == all_words[i] }
    invariant sharding.words == lists_of(all_scans, run, joined, plan)

    sharding.add(scan.tokens.take(), words[run].take())
  }

  sharding
}

// Returns the size of each list too.
fn write_lists(take out: Writer, sharding: Sharding) -> (Writer, List<Size>) {
  cores.fold(
    List.filled_by(sharding.shards.size, number => number),
    :in_order,
    (out, List<Size>()),
    number => sharding.encode(number),
    (edit so_far, take lists) => {
      so_far.0.add(lists.bytes)
      so_far.1.extend(lists.sizes)
    },
  )
}
