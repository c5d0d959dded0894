// The jobs that slow/compare.sh times. This runs the one that it's given, or else lists them. Each
// takes a few seconds at most, so that there's time for many runs.
import ../test/helpers/repeated_searches {
  lists_events, raises_events, raises_full_table, raises_hub, removes_events,
}

type Job = removing_events | raising_events | listing_events | raising_hub | raising_full_table

fn is_right(job: Job) -> Bool {
  match job {
    :removing_events => removes_events()
    :raising_events => raises_events(last_level: 9)
    :listing_events => lists_events(rounds: 8)
    :raising_hub => raises_hub(last_level: 100)
    :raising_full_table => raises_full_table()
  }
}

fn main() {
  [name] = Env.args() else {
    for job in Job.all { Console.print("{job}") }
    return
  }

  job = Job.all.first_where(each => "{each}" == name) else panic("there's no such job")
  if not is_right(job) { panic("the job gave a wrong answer") }
  Console.print("right")
}
