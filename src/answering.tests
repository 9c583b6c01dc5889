import random
import system { FakeDisk, FakeStdout }
import ./chunk
import ./query { near, phrase }
import ./shelf
import ./versions

with Fs, Disk, FileInfo, FileControl = FakeDisk.new()

// Where `shelf.saved` puts it.
const index_file = "3.idx"

fn printed(question: Query, output: Output, pace: Pace) -> (Outcome, List<u8>) {
  var stdout = FakeStdout.new()
  outcome = with Stdout, Console = edit stdout { answer(question, index_file, output, pace) }

  (outcome, stdout.out)
}

type Small = Int where 1 <= it <= 30

test "dividing the work changes no answer" (seed: u32, small: Small, limit: Small?) {
  var rng = random.new(seed)
  texts = List.filled_by(3, _ => List.filled_by(rng.below(60), _ => "w{rng.below(3)} ").join(""))
  _ = shelf.saved(versions.current, ["a", "b", "c"], texts)

  whole = Pace { positions_in_job: 1 << 30, first_batch_words: 1 << 30, most_batch_words: 1 << 30 }
  divided = Pace {
    bytes_in_job: 8 * small,
    positions_in_job: small,
    first_batch_words: small,
    least_batch_words: small,
    most_batch_words: small + 2,
  }

  for question in [
    phrase("w0"),
    phrase("w1 w1"),
    phrase("* w0|w1"),
    near("w0", "w1", 6),
    near("w2", "w2", 9),
    near("w0|w1", "*1|w2", 3),
  ] {
    for output in [Output.count, :forms(limit), :passages(limit, 4)] {
      expect printed(question, output, divided) == printed(question, output, whole)
    }
  }
}

// The check is divided here, so the query begins on bytes that haven't been checked yet.
test "damage anywhere is refused, and nothing is printed" {
  set_time_limit(120s)
  text = "“The sea!” cried Mara. “The grey,\ngrey sea.” No ship\n\nanswered the last. ".repeat(9)
  _ = shelf.saved(versions.current, ["a", "b"], [text, "the grey sea"])
  good = io.read(index_file)
  flipped_bits = each(u8(1), 0x10, 0x80, 0xff)
  for at in 8..good.size {
    var bad = good
    bad[at] ^= flipped_bits
    Fs.files[index_file] = bad
    for question in [phrase("the grey"), near("sea", "the", 9), near("*e*", "*", 2)] {
      var stdout = FakeStdout.new()
      with Stdout, Console = edit stdout {
        expect answer(question, index_file, :passages(none, 8), Pace {
          bytes_in_job: 200,
        }) fails chunk.Damaged {}
      }

      expect stdout.out.is_empty()
    }
  }
}
