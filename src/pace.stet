// How a query's work is divided among the cores. It changes no answer, and tests pass smaller
// numbers.
pub data Pace {
  bytes_in_job: Positive = 1 << 20,    // in the check
  positions_in_job: Positive = 8192,   // of the rarest word, in a count
  first_batch_words: Positive = 9000,  // as many as one core shows during the check
  least_batch_words: Positive = 1000,
  most_batch_words: Positive = 12_000,
}

pub type Positive = Size where it >= 1
