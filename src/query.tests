import random
import system { FakeDisk, FakeStdout }

with Fs, Disk, FileInfo, FileControl = FakeDisk.new()

fn printed(question: Query, output: Output, pace: Pace) -> (Outcome, List<u8>) {
  var stdout = FakeStdout.new()
  outcome = with Stdout, Console = edit stdout {
    question.answer(sealed.open("2.idx"), output, pace)
  }

  (outcome, stdout.out)
}

type Small = Int where 1 <= it <= 30

test "dividing the work changes no answer" (seed: u32, small: Small, limit: Small?) {
  var rng = random.new(seed)
  texts = List.filled_by(3, _ => List.filled_by(rng.below(60), _ => "w{rng.below(3)} ").join(""))
  _ = shelf.saved(2, ["a", "b", "c"], texts)

  whole = Pace { positions_in_job: 1 << 30, first_batch_words: 1 << 30, most_batch_words: 1 << 30 }
  divided = Pace { positions_in_job: small, first_batch_words: small, most_batch_words: small + 2 }
  for question in [phrase("w0"), phrase("w1 w1"), near("w0", "w1", 6), near("w2", "w2", 9)] {
    for output in [Output.count, :passages(limit, 4)] {
      expect printed(question, output, divided) == printed(question, output, whole)
    }
  }
}
