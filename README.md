# simplextree
A simplex tree: a store of sets of keys, in which a group can't exist without its subgroups. Each set has a *level*, such as the distance at which it forms, and may carry a value. Every nonempty subset of a stored set is stored too, at a level no higher.

Add the package with `stet add DIR shapes/simplextree`, where DIR is this folder.

```stet
import shapes/simplextree { SimplexTree }

fn main() {
  // The keys are Ints, the values are Texts, and the budget is 1,000 sets.
  var tree = SimplexTree<Int, Text>.new(1000)
  tree.insert([1, 2], 0.5)
  tree.insert([1, 2, 3], 2.0)  // This also adds [3], [1, 3] and [2, 3].
  tree.insert([3, 4], 1.0)  // This adds [4], and lowers [3] to 1.
  tree.set_value([3, 4], "bridge")

  tree.cut_above(1.0)
  _ = tree.merge(3, into: 2)
  for set in tree.maximal() {
    Console.print("{set.keys} at {set.level}: {tree.value(set.keys) else "no value"}")
  }
}
```
```text
[1, 2] at 0.5: no value
[2, 4] at 1: bridge
```
demo/main.stet is a longer program, which finds the ring that some villages make around a lake.

## Calls
Pass a set as a list of keys, whose order and repeats don't matter. A key can be of any type that can be ordered and be a Map's key, such as Int or Text. If sets need no values, give `()` as their type.

| Call | What it does |
|-|-|
| `new(budget)` | Makes a tree that holds at most `budget` sets. The fields `size` and `budget` can be read. |
| `insert(keys, level)` | Stores a set and its missing subsets, and lowers any of them that's higher. Returns how many sets it added. |
| `remove(keys)` | Removes a set and its supersets. Returns how many. |
| `cut_above(level)` | Removes every set above the level. Returns how many. |
| `merge(key, into)` | Replaces `key` with `into` everywhere. Sets that become the same get their lowest level. Returns the values that lost their places. |
| `has(keys)`, `level(keys)` | Look a set up. |
| `value(keys)`, `set_value(keys, value)`, `take_value(keys)` | Read, put or take off a stored set's value. |
| `sets()` | Lists every set. |
| `subsets(keys)`, `supersets(keys)` | List the stored subsets or supersets, including the set itself. |
| `maximal()` | Lists the sets that are inside no other. |
| `largest()` | Lists the sets that have the most keys. |

A list is in order of level, then size, then keys, so each set comes after its subsets.

A call that's refused fails with a `Refusal`, and changes nothing. `insert` can fail with `:over_budget`, `insert` and `remove` with `:empty_set`, `insert` and `cut_above` with `:nan_level`, and `set_value` with `:not_stored`.

## Costs
A set of n keys has 2^n - 1 nonempty subsets, and each counts toward the budget, so choose one that your memory can hold. Ten million sets of up to four Int keys took 3 seconds to insert, and 1.3 GB. Each set holds its own copy of one key, so long keys cost more: with texts of 1,000 bytes, a set took 1.1 KB.

- `sets`, `maximal`, `largest` and `cut_above` visit the whole tree.
- `supersets`, `remove` and `merge` visit the sets that they find. For each, they may also try every neighbor of the given key that has the fewest. That's slow where keys have many neighbors that aren't paired with each other. With 1,000 people each paired with 1,000 events, listing every event's supersets took 6 to 8 seconds, and every person's 0.03, when the people's keys sorted first.
- The memory of removed sets is freed once they outnumber the stored ones. The call that frees it visits the whole tree.
- The other calls only visit the sets around their keys.
- An insertion is refused as soon as the missing subsets that it has counted won't fit. That takes microseconds in a full tree, and took 0.05 seconds for a set that just missed fitting in room for a million.

## What's proved
- Every nonempty subset of a stored set is stored, at a level no higher.
- An insertion adds or lowers the set and its subsets, and changes no other level and no value.
- A removal takes exactly the set and its supersets, and a cut takes exactly the sets above its level. The other sets keep their levels and values.
- `size` is the number of stored sets, and never exceeds the budget. An insertion is refused exactly when it wouldn't fit, has no keys or has a NaN level.
- A refused call changes nothing, and gives the `Refusal` that names its reason.
- A merge leaves exactly the renamed sets, each at the lowest level of those that became it. It never makes the tree larger, and stays within the budget as it works.
- A merge loses no value and repeats none. Each set keeps the first value that comes to it, in the order that NOTES.md gives, and the others are returned with its keys. A set with neither key keeps its value.
- `sets`, `subsets`, `supersets`, `maximal` and `largest` list each set that was asked for once, at its level, and no other. Each list is in order of level, size and keys, and no set comes before one of its subsets.
- `has`, `level` and `value` report what's stored. Setting or taking a value changes only that value.
- Every call ends, and none panics, unless it runs out of memory or stack.

### Where the proofs stop
- **Types.** A proof is about particular types. All of the above is proved with Text values and keys of `Int`, `u32`, `Text`, `(Int, Int)`, `List<u8>`, `List<Text>` and a record, and with Int keys and no values (proved.stet). If a claim of yours relies on one of these, your release proves it again for your own types, which takes time and may not succeed. Otherwise it has none of these to prove.
- **Memory.** The budget counts sets, and not bytes.
- **Stack.** The trie is recursive, and the prover can't rule out that any recursion runs out of stack. It does prove that no stored set has more than 56 keys, so the trie is at most that deep. Even so, a program that says `must not panic` is refused if it calls `insert`. One that says `must only panic explicitly` is fine.
- **Guards.** `stet add` reports about 30 unproved guards, since it doesn't run these proofs. Eleven are the checks on the stack. The others stay in the built code, but are proved never to fail for the types above.

### What's only tested
- Speed. test/large.stet runs trees of up to 400,000 sets, and fails if a job is slow.
- That removed sets give their memory back (test/memory.stet).
- That the tree's index of pairs forgets those that are removed. A stale one would waste time and memory, but change no answer.
- That a program can import the package without proving it again (test/importer.sh).

Beside the proofs, tests/model.tests compares random calls with a plain model of every set of six keys. Its keys are small Ints, extreme Ints, texts and lists of text.
