# Reviews

## 2027-01-08, at ec55b9e
One bug, which is in speed. No wrong answer, lost value or panic.

### Bug: reading the shape of many overlapping groups takes minutes
**Input.** Every triple of 150 keys, each at its own level, as when a study scores every group of three. That's 562,625 sets, about as many as the torus.

```stet
import shapes/simplextree { SimplexTree }

fn main() {
  var tree = SimplexTree<Int, ()>.new(1_000_000), x = 1
  for a in 0..150 {
    for b in a + 1..150 {
      for c in b + 1..150 {
        x = x * 48271 % 2147483647
        tree.insert([a, b, c], F64(x))
      }
    }
  }

  Console.print("{tree.features(1, 0.0).size}")
}
```

**The right answer** is 4,212 features, in seconds. SPEC.md names group-overlap studies as a use, and the ticket for this call asked for "seconds, not minutes" on a study of this size. The textbook method in plain Python, with each column as a bit set, lists the same features in 6 seconds. README.md promises no bound, but its slowest example takes 5 seconds, so a user has no warning.

**What it did.** An optimized build listed the right features after 11 minutes, and peaked at 1.8 GB. Inserting took half a second.

These are Int keys, read with threshold 0, on a machine that was running up to four jobs. Each `x` is the next number from the generator above.

| Input | Dimension | Sets | The package | Python |
|-|-|-|-|-|
| As above, with 75 keys | 1 | 70,375 | 4 s | 0.4 s |
| With 100 keys | 1 | 166,750 | 35 s | 1.2 s |
| With 150 keys | 1 | 562,625 | 661 s | 6 s |
| 45,000 groups of three keys, each key `x % 300`, all at level 0 | 1 | 87,225 | 106 s | 4 s |
| 80,000 such groups, with `x % 400` | 1 | 155,252 | stopped at 150 s | 16 s |
| Every quadruple of 60 keys, at level `x` | 2 | 523,685 | stopped at 500 s | stopped at about 70 s |
| The quadruples of a torus like README.md's, at level `x` | 2 | 549,456 | 82 s | 244 s |

- The last two rows look like the same trouble, but I haven't shown that seconds would do for them.
- `count_features` is as slow, even at a level below every set. With 100 keys, `count_features(1, 0.0)` took 32 seconds to return `[]`.
- The 150 keys' triples took under a second when they all had one level, or each had that of its highest key or highest pair. Asking only for pieces was always fast.

### For the owner to decide
README.md or NOTES.md names each of these, so they aren't counted as bugs.
- **A mistyped correction loses other sets' levels.** On the ticket's square, correct [2, 3] to 30, and back to 1.5. [1, 2, 3] stays at 30 where it was 5, and the counts at 5 are [1, 1, 0] where they were [1, 0, 0]. So the study has gained a ring, and neither call says that another set moved. This is NOTES.md's open question.
- **Raising a key shares the slow case of `supersets`,** which you accepted for searches before there were corrections. With 1,000 people each paired with 1,000 events, and the people's keys first, raising every event took 18 seconds, and every person 0.01. Listing every event's supersets took 19 seconds in that run, and renaming every event by `merge` took 37. Raising the hub of a star of 200,000 pairs a thousand times took 8.5 seconds if its key sorted last, though no pair moved.
- **A length is rounded.** A piece that opens at 0.1 and closes at 0.4 is listed at threshold 0.3.

### What I tried
- A million random calls from an importing program, against a model written apart in Python, with every answer the same. They covered each kind of change, listing and reading, and had up to 25 keys, sets of up to 7, extreme Ints, full and zero budgets, many ties, and NaN, infinite, huge, tiny and negative zero levels.
- Forty shapes of 0.4 to 1.8 million sets: flat and solid grids, tori, complete and random groups, and groups with a few popular members, each with five kinds of level. Eleven showed the slowness above, and the others were each read in under 3 seconds.
- Batches of corrections in the torus, at 0.2 seconds or less for a thousand. Calls with 200,000 keys, a chain of 200,000 merges, and keys that differ only in their high bits.
- Odd texts and `()` as keys, optional and `unique` values through a merge, a copied tree, README.md's examples, and importers with each `must` line.

## 2027-01-08, second review, at 9fb04a2
One new bug, again in speed. No wrong answer, lost value or panic. The code hasn't changed since the first review, so its bug is still open too.

### Bug: raising levels in a full table of distances takes minutes
**Input.** 2,000 points, as many as the torus has, with a level for every pair and no triples. That's 2,001,000 sets. The distances turn out to be in miles, so each is corrected to kilometers.

```stet
import shapes/simplextree { SimplexTree }

fn main() {
  var tree = SimplexTree<Int, ()>.new(3_000_000), x = 1
  for a in 0..2000 {
    tree.insert([a], 0.0)
    for b in 0..a {
      x = x * 48271 % 2147483647
      tree.insert([a, b], F64(x))
    }
  }

  for set in tree.sets() {
    if set.keys.size == 2 { tree.correct_level(set.keys, set.level * 1.6) }
  }

  Console.print("{tree.size}")
}
```

**The right answer** takes seconds, since each call moves one set. With 0.6 in place of 1.6, the whole program takes 5 seconds. Inserting every set into a new tree at its new level takes 3.

**What it did.** An optimized build took 6 minutes.

A single key is worse for each call. TICKET.md says that a correction "shouldn't cost a visit to the whole tree". Here, raising the last key moves 2,000 sets and takes 80 ms, which is half as long as a cut that visits all two million. These batches replace the last loop above. They ran on a machine with up to four jobs.

| Batch | Time | For comparison |
|-|-|-|
| `correct_level([key], 3e9 + F64(key))` for each key in `1000..2000` | 60 s | Building a new tree with the same levels takes 3 s |
| `correct_level([1999], 3e9 + F64(i))` for each i in `0..1000` | 83 s | With key 0, which moves as many sets, 0.05 s |

The first review left a slow batch of raises for the owner to decide, because README.md names its shape: keys whose neighbors "aren't paired with each other". I count this one as a bug because every neighbor is paired here, so README.md leads a user to expect it to be fast, and a table of distances is an ordinary input. A thousand raises of pairs alone are within the ticket's second.

### More input for the first review's bug
That review found shapes fast when each set had the level of its highest pair. With many ties, they can be slow too. Take 2,500 points, each `x % 65536` from the generator above. Store every set of up to four that differ from each other in at most 4 bits, at the most bits that two of them differ in. That's 3,649,610 sets.

`features(2, 0.0)` took 203 seconds. Plain elimination in C++ found as many features of each dimension (2,451, 3,620 and 472) in 20. With 2,000 points, the times were 14 and 7 seconds. So try a fix on this too.

### For the owner to decide
- **Searches are slow in a full table too.** You accepted their speed, but README.md doesn't warn of this shape. With 1,000 points, `supersets` of every key took 15 seconds, and of every set 92. Removing the sets one at a time took 9 to 17.
- **A large type of value costs memory on sets that have no value.** 480,007 sets with no values took 1,960 MB when the type was `[F32; 768]`, and 72 MB when it was `List<F32>`. README.md says that the budget doesn't count bytes, but names only long keys as a cost.

### What I tried
- Twenty more types of key, each with 60,000 random calls, against the same calls with Int keys. They included `i8`, `u64` above the largest Int, `i128`, Char, arrays, records, `Box`, `Frozen`, lists of empty lists, decimals, dates and times. Every answer was the same, in optimized and development builds.
- About thirty shapes made from distances, of up to 3.6 million sets: circles, spheres, flat tori, clusters, points in 50 dimensions and bit strings. Only the bit strings took over 3 seconds. Twenty even points on a circle gave their known features in dimensions 1, 3, 4 and 9, and the corners of a 6-cube their 209 in dimension 3.
- Batches of searches, corrections, removals and merges in seven large trees, from a grid to shopping baskets. A million steps of a sliding window, at thirteen widths. Tuples and long texts that differ in few bits.
- A 200 MB value through 100,000 reads, merges, corrections and cuts, with no copy made. A tree as another's value, a NaN value, keys taken from the tree's own values, and six tasks reading one tree.
- Sets of 56 to 114 keys against the largest budget.
- I didn't try a JavaScript or WebAssembly build.
