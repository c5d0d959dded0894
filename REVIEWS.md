# Reviews

## 2027-01-08, at ec55b9e
One bug, which is in speed. No wrong answer, lost value or panic.

### Bug: reading the shape of many overlapping groups takes minutes
**Input.** Every triple of 150 keys, each at its own level, as when a study scores every group of three. That's 562,625 sets, about as many as the torus.

```stet
import shapes/simplextree { SimplexTree }

fn main() {
  var tree = SimplexTree<Int, ()>.new(1_000_000), x = 1
  for a in 0..150 {
    for b in a + 1..150 {
      for c in b + 1..150 {
        x = x * 48271 % 2147483647
        tree.insert([a, b, c], F64(x))
      }
    }
  }

  Console.print("{tree.features(1, 0.0).size}")
}
```

**The right answer** is 4,212 features, in seconds. SPEC.md names group-overlap studies as a use, and the ticket for this call asked for "seconds, not minutes" on a study of this size. The textbook method in plain Python, with each column as a bit set, lists the same features in 6 seconds. README.md promises no bound, but its slowest example takes 5 seconds, so a user has no warning.

**What it did.** An optimized build listed the right features after 11 minutes, and peaked at 1.8 GB. Inserting took half a second.

These are Int keys, read with threshold 0, on a machine that was running up to four jobs. Each `x` is the next number from the generator above.

| Input | Dimension | Sets | The package | Python |
|-|-|-|-|-|
| As above, with 75 keys | 1 | 70,375 | 4 s | 0.4 s |
| With 100 keys | 1 | 166,750 | 35 s | 1.2 s |
| With 150 keys | 1 | 562,625 | 661 s | 6 s |
| 45,000 groups of three keys, each key `x % 300`, all at level 0 | 1 | 87,225 | 106 s | 4 s |
| 80,000 such groups, with `x % 400` | 1 | 155,252 | stopped at 150 s | 16 s |
| Every quadruple of 60 keys, at level `x` | 2 | 523,685 | stopped at 500 s | stopped at about 70 s |
| The quadruples of a torus like README.md's, at level `x` | 2 | 549,456 | 82 s | 244 s |

- The last two rows look like the same trouble, but I haven't shown that seconds would do for them.
- `count_features` is as slow, even at a level below every set. With 100 keys, `count_features(1, 0.0)` took 32 seconds to return `[]`.
- The 150 keys' triples took under a second when they all had one level, or each had that of its highest key or highest pair. Asking only for pieces was always fast.

### For the owner to decide
README.md or NOTES.md names each of these, so they aren't counted as bugs.
- **A mistyped correction loses other sets' levels.** On the ticket's square, correct [2, 3] to 30, and back to 1.5. [1, 2, 3] stays at 30 where it was 5, and the counts at 5 are [1, 1, 0] where they were [1, 0, 0]. So the study has gained a ring, and neither call says that another set moved. This is NOTES.md's open question.
- **Raising a key shares the slow case of `supersets`,** which you accepted for searches before there were corrections. With 1,000 people each paired with 1,000 events, and the people's keys first, raising every event took 18 seconds, and every person 0.01. Listing every event's supersets took 19 seconds in that run, and renaming every event by `merge` took 37. Raising the hub of a star of 200,000 pairs a thousand times took 8.5 seconds if its key sorted last, though no pair moved.
- **A length is rounded.** A piece that opens at 0.1 and closes at 0.4 is listed at threshold 0.3.

### What I tried
- A million random calls from an importing program, against a model written apart in Python, with every answer the same. They covered each kind of change, listing and reading, and had up to 25 keys, sets of up to 7, extreme Ints, full and zero budgets, many ties, and NaN, infinite, huge, tiny and negative zero levels.
- Forty shapes of 0.4 to 1.8 million sets: flat and solid grids, tori, complete and random groups, and groups with a few popular members, each with five kinds of level. Eleven showed the slowness above, and the others were each read in under 3 seconds.
- Batches of corrections in the torus, at 0.2 seconds or less for a thousand. Calls with 200,000 keys, a chain of 200,000 merges, and keys that differ only in their high bits.
- Odd texts and `()` as keys, optional and `unique` values through a merge, a copied tree, README.md's examples, and importers with each `must` line.
