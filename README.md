# simplextree
This Stet package is for shape analysis and for studies of overlapping groups. It stores points, pairs, triples and larger groups as sets of keys, in a structure called a simplex tree. You can ask which groups hold some members, which are the largest, and what pieces, rings and voids the groups make together.

Each set has a *level*, such as the distance at which it forms, and may carry a value. A group can't exist without its subgroups, so every nonempty subset of a stored set is stored too, at a level no higher.

## Getting started
Make a program and add the package to it, where DIR is this folder.

```sh
stet new study tool empty
cd study
stet add DIR shapes/simplextree
```

Put this in src/main.stet, and run it with `stet run`. It prints the two lines below it.

```stet
import shapes/simplextree { SimplexTree }

fn main() {
  // The keys are Ints, the values are Texts, and the budget is 1,000 sets.
  var tree = SimplexTree<Int, Text>.new(1000)
  tree.insert([1, 2], 0.5)
  tree.insert([1, 2, 3], 2.0)  // This also adds [3], [1, 3] and [2, 3].
  tree.insert([3, 4], 1.0)  // This adds [4], and lowers [3] to 1.
  tree.set_value([3, 4], "bridge")

  // Keep what has formed by level 1, treat 3 as 2, and list the groups that are inside no other.
  tree.cut_above(1.0)
  _ = tree.merge(3, into: 2)
  for set in tree.maximal() {
    Console.print("{set.keys} at {set.level}: {tree.value(set.keys) else "no value"}")
  }
}
```
```text
[1, 2] at 0.5: no value
[2, 4] at 1: bridge
```
demo/main.stet is a longer program, which finds the ring that some villages make around a lake, and the distances at which it opens and closes. Run it from this folder with `stet run demo/main.stet`.

## Calls
Pass a set as a list of keys, whose order and repeats don't matter. A key can be of any type that can be ordered and be a Map's key, such as Int or Text. If sets need no values, give `()` as their type.

| Call | What it does |
|-|-|
| `new(budget)` | Makes a tree that holds at most `budget` sets. The fields `size` and `budget` can be read. |
| `insert(keys, level)` | Stores a set and its missing subsets, and lowers any of them that's higher. Returns how many sets it added. |
| `correct_level(keys, level)` | Moves a stored set to the level, along with any subset that's higher or superset that's lower. Returns the level that it had. |
| `remove(keys)` | Removes a set and its supersets. Returns how many. |
| `cut_above(level)` | Removes every set above the level. Returns how many. |
| `merge(key, into)` | Replaces `key` with `into` everywhere. Sets that become the same get their lowest level. Returns the values that lost their places. |
| `has(keys)`, `level(keys)` | Look a set up. |
| `value(keys)`, `set_value(keys, value)`, `take_value(keys)` | Read, put or take off a stored set's value. |
| `sets()` | Lists every set. |
| `subsets(keys)`, `supersets(keys)` | List the stored subsets or supersets, including the set itself. |
| `maximal()` | Lists the sets that are inside no other. |
| `largest()` | Lists the sets that have the most keys. |
| `features(max_dimension, threshold)` | Lists the shape's pieces, rings and voids, with the sets that open and close each. |
| `count_features(max_dimension, level)` | Counts the features of each dimension that are open at the level. |

A list of sets is in order of level, then size, then keys, so each set comes after its subsets.

A call that's refused fails with a `Refusal`, and changes nothing. `insert` can fail with `:over_budget`, `insert`, `correct_level` and `remove` with `:empty_set`, and `correct_level` and `set_value` with `:not_stored`. Any call that takes a level or a threshold fails with `:nan_level` if that's NaN.

## Correcting a level
Inserting a set again can only lower it. `correct_level` moves it either way, and works on a full tree. It adds no set and removes none, and every value stays on its set.

```stet
import shapes/simplextree { SimplexTree }

fn main() {
  var tree = SimplexTree<Int, Text>.new(1000)
  tree.insert([1, 2], 1.5)
  tree.insert([1, 2, 3], 2.0)
  tree.set_value([1, 2], "ferry")

  before = tree.correct_level([1, 2], 3.0)  // This also raises [1, 2, 3] to 3.
  Console.print("{tree.value([1, 2]) else "no value"} was at {before}")
  for set in tree.supersets([1, 2]) { Console.print("{set.keys} at {set.level}") }
}
```
```text
ferry was at 1.5
[1, 2] at 3
[1, 2, 3] at 3
```

**A correction can move other sets,** since no subset may be above its set. Raising a set takes its lower supersets up to the new level, and lowering one takes its higher subsets down to it. No other level changes.

- Correcting the set back doesn't restore those that moved with it. If you may need their levels, list `supersets` or `subsets` first.
- In a batch, the later correction wins where two disagree, as when a pair is put above its triple.
- A correction with several faults is refused for the first of these: no keys, a NaN level, a set that isn't stored.

## Reading the shape
The tree gives its persistent homology, modulo 2. A *feature* of dimension 0 is a connected piece, 1 a ring, 2 a void, and so on. In the order that `sets` lists them, each set of n keys either opens a feature of dimension n - 1, or closes one of dimension n - 2. Where it joins features, the one that opened latest closes. Values play no part.

```stet
import shapes/simplextree { SimplexTree }

fn main() {
  var tree = SimplexTree<Int, ()>.new(1000)
  for key in 1..=3 { tree.insert([key], 0.0) }
  tree.insert([1, 2], 0.1)     // This closes a piece too soon for it to be listed.
  tree.insert([2, 3], 1.0)     // This closes another.
  tree.insert([1, 3], 2.0)     // This opens a ring.
  tree.insert([1, 2, 3], 5.0)  // This closes it.

  for feature in tree.features(max_dimension: 1, threshold: 0.5) {
    start = "{feature.opening.keys} at {feature.opening.level}"
    end = if feature.closing is some(set) { "{set.keys} at {set.level}" } else { "nothing" }
    Console.print("{feature.dimension}: {start}, closed by {end}")
  }

  Console.print("{tree.count_features(max_dimension: 1, level: 3.0)}")
}
```
```text
0: [1] at 0, closed by nothing
0: [3] at 0, closed by [2, 3] at 1
1: [1, 3] at 2, closed by [1, 2, 3] at 5
[1, 1]
```

**A tree with no triples closes no rings,** one with no quadruples closes no voids, and likewise higher up. Three keys that are all paired stay a ring until you insert their triple. To read dimension d, store the sets of up to d + 2 keys, or you'll see features that never close just because those are missing.

- **What's listed.** A feature's length is its closing level minus its opening level. One that closes is listed if that's strictly above the threshold, but never if the two levels are the same. One that never closes is always listed, and its `closing` is none, unlike that of one that closes at infinity.
- **The order** is by dimension, then those that never close, then the longest first, and then that of the opening sets.
- **What's counted.** A feature is open from its opening level up to, but not at, its closing level. The counts run from dimension 0 to `max_dimension`, or to one less than the most keys of any set at or below the level, if that's lower. With no such set there are none.
- **`max_dimension`** is any Int from 0 up. It only selects, so asking for rings still shows the triples that close them.

## Choosing a budget
The budget counts sets, including those that were added as subsets. A set of n keys has 2^n - 1 nonempty subsets, so a triple takes up to 7 places, and a group of twenty takes over a million. An insertion that won't fit is refused quickly, however large it is.

- With Int keys, allow 130 to 160 bytes for each set, so that ten million take about 1.5 GB.
- Allow about 250 bytes if most keys are *crowded*, which means that they've been paired with over 64 others. The tree keeps an index of the triples among such keys, which also makes inserting them slower.
- Each set holds its own copy of one key, so add a key's size if yours are long. A value only takes memory on the set that has it.
- Reading the shape takes two to four times the tree's memory at its peak, and can take more where groups overlap at random.
- The memory of removed sets is freed once they outnumber the stored ones.

## Speed
The times here are rough, and are for Int keys in an optimized build, which `stet build` makes. Inserting a million sets usually takes about a second. Reading their shape takes a second or two if it's thin, like a grid or a surface.

- `sets`, `maximal`, `largest`, `cut_above`, `features` and `count_features` visit the whole tree, and so does the occasional call that frees memory.
- `supersets`, `remove` and `merge` visit the sets that they find, and may try some neighboring keys for each. So does `correct_level` when it raises a set.
- The other calls only visit the sets around their keys.
- Each reading of the shape starts afresh. To count at many levels, list the features once with threshold 0, and count those.

### What's slow
- **Reading many groups that overlap at random** is slow, because thousands of features are open at once. Twice the sets can take ten times as long. Listing the rings takes 7 seconds for 80,000 random triples of 400 keys, and 78 for 180,000 of 600 keys. Random levels can triple that.
- **Counting in such a shape** takes as long as listing, unless the level is below every set. To count at a low level, cut a copy of the tree there first.
- **Searching from every set in a dense tree** adds up. Raising every triple of 150 keys, one at a time, takes 13 seconds. Raising a million pairs takes 8 if they're in clusters of 65 keys that are all paired, since those just miss being crowded. To change every level, it's quicker to build a new tree.
- **Raising a key with very many pairs** looks at each of them, even if none moves. If one key is paired with 200,000 smaller ones, raising it a thousand times takes about 15 seconds. Where you can, raise it once, to its last level.

## What's proved
Stet's prover has checked these rules for every input, within the limits that the next section gives.

- Every nonempty subset of a stored set is stored, at a level no higher.
- An insertion adds or lowers the set and its subsets, and changes no other level and no value.
- A correction leaves the set at the given level, and returns the one that it had. Its higher subsets and lower supersets move to that level, and no other level changes. No set comes or goes, and no value changes.
- A correction is refused exactly when it has no keys, a NaN level or a set that isn't stored. If several apply, the first is the reason given.
- A removal takes exactly the set and its supersets, and a cut takes exactly the sets above its level. The other sets keep their levels and values.
- `size` is the number of stored sets, and never exceeds the budget. An insertion is refused exactly when it wouldn't fit, has no keys or has a NaN level.
- A refused call changes nothing, and gives the `Refusal` that names its reason.
- A merge leaves exactly the renamed sets, each at the lowest level of those that became it. It never makes the tree larger, and stays within the budget as it works.
- A merge loses no value and repeats none. Where sets become one, the value that stays is the first of these: the one on the set with only `into`, with only `key`, or with both. The others are returned with the merged set's keys. A set with neither key keeps its value.
- `sets`, `subsets`, `supersets`, `maximal` and `largest` list each set that was asked for once, at its level, and no other. Each list is in order of level, size and keys, and no set comes before one of its subsets.
- `has`, `level` and `value` report what's stored. Setting or taking a value changes only that value.
- Each listed feature is made of stored sets at their levels, and has a dimension that was asked for. If it closes, its closing set has one more key and a higher level than its opening set, and its length is above the threshold. No set opens or closes two listed features.
- Features are listed by dimension, then those that never close, and then the longest first.
- The counts at a level match the features listed with threshold 0 that are open there, and cover the dimensions that "What's counted" gives.
- `features` and `count_features` are refused only for a NaN. They change nothing, since the compiler only lets them read the tree.
- Every call ends, and none panics, unless it runs out of memory or stack.

### Where the proofs stop
- **Features.** The proofs say that the listed features are well formed and agree with the counts. That they're the shape's real features, with none left out, is only tested. Among many overlapping groups, a second method finishes the reading, and there the rule that no set is in two features is checked on every call, by skipping a pair whose sets are taken.
- **Time.** A call is proved to end, but not to end soon. See "What's slow", above.
- **Types.** A proof is about particular types. All of the above is proved with Text values and keys of `Int`, `u32`, `Text`, `(Int, Int)`, `List<u8>`, `List<Text>` and a record, and with Int keys and no values (proved.stet). If a claim of yours relies on one of these, your release proves it again for the types that you use, even those above. That takes time and may not succeed. Otherwise your release has none of these to prove.
- **Memory.** The budget counts sets, and not bytes.
- **Stack.** The trie is recursive, and the prover can't rule out that any recursion runs out of stack. It does prove that no stored set has more than 56 keys, so the trie is at most that deep. Even so, a program that says `must not panic` can't use the tree, since even a lookup is recursive. One that says `must only panic explicitly` is fine.
- **Guards.** `stet add` reports about 70 unproved guards, one `panic` and five loops that may not end, since it doesn't run these proofs. Some of the guards are the checks on the stack. The rest stay in the built code, but for the types above, it's proved that they never fail and that the loops end.

### What's only tested
- **The features are the right ones.** tests/shape_model.tests compares them with the textbook method, on random trees and after random changes. It also checks that ties are in the order of their opening sets, and that the counts match what never closes after a cut. pairing.tests compares the second method with the first, and timed/drawn_shapes.stet compares it with the textbook's.
- **The calls are fast.** The programs in test/, timed/ and slow/ run trees of up to 3.6 million sets, and fail if a job is slow. slow/compare.sh times the searches for supersets against an earlier revision. Most of the jobs under "What's slow" were only timed by hand.
- **Memory stays in proportion.** test/memory.stet checks that removed sets give theirs back, and test/large_values.stet checks that a set with no value has no room for one.
- **The index of pairs forgets those that are removed.** A stale one would waste time and memory, but change no answer.
- **A program can import the package without proving it again.** test/importer.sh releases one that does.

Beside the proofs, tests/model.tests compares random calls with a plain model of every set of six keys. Its keys are small Ints, extreme Ints, texts and lists of text. tests/crowded.tests checks the searches as keys become crowded.

## Working on the package
A change has to pass `stet prove --thorough`, and then `stet test --thorough --scripts`.

| Folder | What it holds |
|-|-|
| tests/ | Tests of the answers, which `stet test` runs along with the .tests file beside each module. |
| test/ | Scripts that check time, memory and importing. Stet looks for scripts in a folder of this name, and only runs them with `--scripts`. What they share is in test/helpers/. |
| timed/ | Programs whose time limits are for an optimized build. Each has a script in test/ that builds and runs it. |
| slow/ | Checks that are too slow to run on every change: `timed/run.sh slow/bit_strings.stet`, and slow/compare.sh. |

The time limits are loose, so that they don't fail by chance. After changing a search, run `slow/compare.sh REVISION` on an idle machine. It times each of its jobs against that revision for about a minute, and fails if one is over 5% slower.
