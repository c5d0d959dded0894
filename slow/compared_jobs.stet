// The jobs that slow/compare.sh times. This runs the one that it's given, or else lists them. Each
// takes a few seconds at most, so that there's time for many runs.
import random
import ../test/helpers/drawn_trees { draw, layer }
import ../test/helpers/repeated_searches {
  lists_events, raises_events, raises_full_table, raises_hub, removes_events,
}
import ../test/helpers/trees { Tree }

type Job = owners(OwnersJob) | drawn(search: Search, start: Start)

type OwnersJob = removing_events | raising_events | listing_events | raising_hub | raising_table

fn is_right(job: OwnersJob) -> Bool {
  match job {
    :removing_events => removes_events()
    :raising_events => raises_events(last_level: 9)
    :listing_events => lists_events(rounds: 8)
    :raising_hub => raises_hub(last_level: 100)
    :raising_table => raises_full_table()
  }
}

// A drawn job makes one kind of search from many sets, in a tree that's too large for a core's
// cache. There's a job for each search and each start, so that a gain in one can't hide a loss.
type Search = removing | raising | listing
type Start = keys_among_pairs | keys_among_triples | pairs_among_triples

// Returns the tree, and the sets to search from.
fn draw_start(start: Start) -> (Tree, List<List<Int>>) {
  var rng = random.new(1)
  all = (0, 2000)
  few = (0, 150)
  groups = match start {
    :keys_among_pairs => layer(500_000, [all, all])
    :keys_among_triples => layer(100_000, [all, all, all])
    :pairs_among_triples => layer(100_000, [few, few, few])
  }

  tree = draw(edit rng, [groups], :shuffled)
  keys = List.filled_by(2000, key => Int(key)).filter(key => tree.has([key]))
  var sets = List<List<Int>>()
  for at, key in keys {
    if start == :pairs_among_triples {
      for other in keys[..at] {
        if tree.has([other, key]) { sets.push([other, key]) }
      }
    } else {
      sets.push([key])
    }
  }

  rng.shuffle(edit sets)
  (tree, sets)
}

// Returns how many sets the searches found. They're repeated to outweigh building the tree.
fn count_found(search: Search, start: Start) -> Int {
  var (tree, sets) = draw_start(start)
  var found = 0
  for round in 1..=4 {
    match search {
      :removing => {
        var pruned = copy tree
        for keys in sets { found += pruned.remove(keys) }
      }
      :raising => for keys in sets { tree.correct_level(keys, F64(round)) }
      :listing => for keys in sets { found += tree.supersets(keys).size }
    }
  }

  found + tree.cut_above(1.0)
}

// Each job prints its answer, since the comparison checks that both builds print the same.
fn main() {
  var jobs = Map<Text, Job>()
  for job in OwnersJob.all { jobs["{job}"] = :owners(job) }
  for search in Search.all {
    for start in Start.all { jobs["{search}_{start}"] = :drawn(search, start) }
  }

  [name] = Env.args() else return Console.print(jobs.keys().join("\n"))
  match jobs.get(name) else panic("there's no such job") {
    :owners(job) => if is_right(job) { Console.print("right") } else { panic("a wrong answer") }
    :drawn(search, start) => Console.print("{count_found(search, start)}")
  }
}
