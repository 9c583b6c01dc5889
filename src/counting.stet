// Counts a plan's matches. A large count is divided among the cores, by ranges of the shelf.
import cores
import ./pace { Pace, Positive }
import ./postings { finished }
import ./query { Plan }
import ./reading { Question }
import ./search { Range }

part proofs/counting

// A count that's done, or the ranges that the cores are to count in.
pub type Counting { plan: Plan, progress: Progress }
  claim match @progress {
    :counted(total) => if @plan.is_sound() { total == @plan.matches().size() }
    :divided(ranges) => are_seamless(ranges, @plan.shelf.word_count)
  }

type Progress = counted(Int) | divided(List<Range>)

// Whether the ranges cover `0..size`, with no gap or overlap.
spec fn are_seamless(ranges: [Range], size: Int) -> Bool {
  ranges.last()?.until == size and every i, range in ranges {
    range.from <= range.until and range.from == if i == 0 { 0 } else { ranges[i - 1].until }
  }
}

const most_count_jobs = 64

pub fn begin(take plan: Plan, pace: Pace) -> Counting {
  claim if succeeds { identical(result.plan, plan) }
  claim if plan.is_sound() { succeeds }

  cursors = plan.cursors()
  if cursors is [only] {
    proof if plan.is_sound() {
      reading.word_is_counted(plan.question(), only.positions, finished)
    }

    progress = Progress.counted(only.count())
    return Counting { plan, progress }
  }

  rarest = cursors.map(cursor => cursor.count()).min() else 0
  jobs = min(rarest / pace.positions_in_job + 1, most_count_jobs)
  progress: Progress = if jobs == 1 {
    :counted(count_in(plan, search.everywhere))
  } else {
    :divided(divide(plan.shelf.word_count, jobs))
  }

  Counting { plan, progress }
}

fn divide(size: postings.Count, jobs: Positive) -> List<Range> {
  claim are_seamless(result, size)

  List.filled_by(jobs, job => Range { from: size * job / jobs, until: size * (job + 1) / jobs })
}

pub fn Counting.finish(self) -> Int {
  claim if succeeds and @plan.is_sound() { result == @plan.matches().size() }

  match @progress {
    :counted(total) => total
    :divided(ranges) => {
      counts = cores.map(ranges, range => count_in(@plan, range))
      proof if @plan.is_sound() {
        counts_add_up(@plan.question(), ranges, counts, ranges.size)
        query.ends_on_shelf(@plan)
        reading.same_size(@plan.question().matches(0, @plan.shelf.word_count), @plan.matches())
      }

      counts.sum()
    }
  }
}

fn count_in(plan: Plan, range: Range) -> Int {
  claim if plan.is_sound() {
    succeeds and result == plan.question().matches(range.from, range.until).size()
  }

  match plan.query {
    :phrase(_) => plan.phrase(range).count()
    :near(_, _, within) => plan.near(within, range).count()
  }
}
