// Searches from the same keys again and again. The limits are loose, so that they don't fail by
// chance. It takes slow/compare.sh to see a job get a tenth slower.
import ../test/helpers/jobs { check_job }
import ../test/helpers/repeated_searches {
  lists_events, raises_events, raises_full_table, raises_hub, removes_events,
}

fn main() {
  check_job("removing events", :time(10s), removes_events)
  check_job("raising events", :time(45s), () => raises_events(last_level: 21))
  check_job("listing events", :time(45s), () => lists_events(rounds: 20))
  check_job("raising a hub", :time(120s), () => raises_hub(last_level: 1000))
  check_job("raising a full table", :time(15s), raises_full_table)
}
