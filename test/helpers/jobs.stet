// Runs a job under a limit on its time or its memory. A job returns whether its answers were right.
import simplextree { Refusal }
import tasks

// A limit on time counts CPU time, so that a busy machine doesn't use it up. One on bytes counts
// the heap, and not address space.
pub type Limit = time(Duration) | bytes(Int)

// The memory that a set of Int keys is allowed. It's about four times what README.md gives.
pub const bytes_per_set = 500

// Prints how long the job took, and panics if it's wrong or goes past its limit.
pub fn check_job(name: Str, limit: Limit, job: concurrent fn() -> Bool fails Refusal) {
  var nothing = ()
  check_change(name, limit, edit nothing, (edit _) => job())
}

// The same, for a job that changes a tree. A job that may be stopped can't edit what it captures,
// so this gives it a copy, which counts toward the limit.
pub fn check_change<T: Copy + Owned>(
  name: Str,
  limit: Limit,
  edit tree: T,
  job: concurrent fn(edit T) -> Bool fails Refusal,
) {
  limits = match limit {
    :time(duration) => tasks.Limits { cpu: :total(duration) }
    :bytes(memory) => tasks.Limits { memory }
  }

  elapsed = time_of(() => {
    tree = tasks.isolated(limits, f: () => {
      var changed = copy tree
      if not job(edit changed) { panic("the job gave a wrong answer") }
      changed
    }) catch tasks.StopReport(report) {
      Console.print("{name}: {report}")
      panic("the job was stopped")
    }
  })

  Console.print("{name}: {elapsed}, within {limit}")
}

pub fn time_of(work: fn() fails Refusal) -> Duration {
  start = Clock.monotonic()
  work()
  Clock.monotonic() - start
}
