// Lemmas for the claims in sealed.stet.
part of sealed

// How many bytes the jobs check.
spec fn size_of(jobs: [Job]) -> Int {
  jobs.sum(job => if job is :check(segment) { segment.size } else { 0 })
}

// Whether the jobs check all the bytes before `end`, in order.
spec fn covers(jobs: [Job], end: Int) -> Bool {
  size_of(jobs) == end and every i, job in jobs {
    if job is :check(segment) { segment.at == size_of(jobs[..i]) }
  }
}

spec fn is_done<R: Copy + Owned>(job: Job, done: Done<R>, contents: [u8]) -> Bool {
  match job {
    :begin => done is :begun(_)
    :check(segment) => done is :checked(sum, size)
      and size == segment.size
      and is_checksum_of(sum, contents, segment)
  }
}

spec fn total_after<R: Copy + Owned>(total: u64, done: Done<R>) -> u64 {
  if done is :checked(sum, size) { checksum.joined(total, sum, size) } else { total }
}

proof fn job_joins<R: Copy + Owned>(
  jobs: [Job],
  end: Int,
  i: Int,
  done: Done<R>,
  total: u64,
  contents: [u8],
) {
  spec (from, to) = (size_of(jobs[..i]), size_of(jobs[..i + 1]))

  require covers(jobs, end), 0 <= i < jobs.size

  claim if is_done(jobs[i], done, contents) and is_total_of(total, contents, from) {
    is_total_of(total_after(total, done), contents, to)
  }

  if to <= contents.size { checksum.joins_rightly(contents[..from], contents[from..to]) }
}

spec fn is_total_of(total: u64, contents: [u8], size: Int) -> Bool {
  opaque
  not (0 <= size <= contents.size) or total == crc.crc64_of(0, contents[..size])
}
