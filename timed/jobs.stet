// What the scripts that time crowded trees have in common.
import simplextree { Refusal }
import tasks

// The numbers 48271, 182605794, 1291394886 and so on.
pub data Draws { last: Int = 1 }

pub fn Draws.next(edit self) -> Int {
  @last = @last * 48271 % 2147483647
  @last
}

// Runs a job, which returns whether its answers were right. The limit is on CPU time, so a busy
// machine doesn't use it up.
pub fn check_job(name: Str, limit: Duration, job: concurrent fn() -> Bool fails Refusal) {
  start = Clock.monotonic()
  limits = tasks.Limits { cpu: :total(limit) }
  is_right = tasks.isolated(limits, f: job) catch tasks.StopReport(report) {
    Console.print("{name}: {report}")
    panic("the job was stopped")
  }

  Console.print("{name}: {Clock.monotonic() - start}, of {limit}")
  if not is_right { panic("the job gave a wrong answer") }
}
