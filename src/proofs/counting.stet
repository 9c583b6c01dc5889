// Lemmas for the claims in counting.stet.
part of counting

proof fn counts_add_up(question: Question, ranges: [Range], counts: [Int], done: Int) {
  require 1 <= done <= ranges.size == counts.size,
    are_seamless(ranges, ranges[ranges.size - 1].until)
  require every i, range in ranges {
    counts[i] == question.matches(range.from, range.until).size()
  }

  decreases done
  claim counts[..done].sum() == question.matches(0, ranges[done - 1].until).size()

  if done > 1 {
    counts_add_up(question, ranges, counts, done - 1)
    reading.ranges_add_up(question, ranges[done - 1].from, ranges[done - 1].until)
  }
}
