// Lemmas for the claims in query.stet.
part of query

proof fn ends_on_shelf(plan: Plan) {
  require plan.is_sound()
  claim every term in plan.query.terms() {
    every position in plan.positions(term) { position < plan.shelf.word_count }
  }

  prove every term in plan.query.terms() {
    every position in plan.positions(term) { position < plan.shelf.word_count }
  } by {
    postings.stays_on_shelf(plan.lists[term], plan.shelf.word_count)
  }
}

proof fn counts_add_up(question: Question, ranges: [Range], counts: [Int], done: Int) {
  require 1 <= done <= ranges.size == counts.size,
    are_seamless(ranges, ranges[ranges.size - 1].until)
  require every i, range in ranges {
    counts[i] == question.matches(range.from, range.until).size()
  }

  decreases done
  claim counts[..done].sum() == question.matches(0, ranges[done - 1].until).size()

  if done > 1 {
    counts_add_up(question, ranges, counts, done - 1)
    reading.ranges_add_up(question, ranges[done - 1].from, ranges[done - 1].until)
  }
}
