# Notes

## Open questions
- **Is a set's "value" its level, or something more?** Both readings are served. Every set has a level, and may also carry one value of the caller's type.
- **Are "the largest sets" those inside no other, or those with the most keys?** Both are offered, as `maximal` and `largest`.
- **What should inserting a stored set at a higher level do?** It keeps the lower level, since a group that has formed stays formed. To raise a level, remove the set and insert it again.
- **Are searches fast enough where two large groups of keys are all paired across?** README.md's Costs gives a case that takes 6 to 8 seconds from one side, and 0.03 from the other. An index from each key to all of its sets would even that out, but would take more memory for every set, so there's none.
- **Should the budget count bytes?** It counts sets, so long keys or large values can fill memory within it.
- **Does a program that says `must not panic` need to use the tree?** It can't today, since the trie is recursive. Allowing it means proving a limit on that depth in a form that importers can use.

## Rules that must always hold
1. If a set is stored, so is every nonempty subset of it, at a level no higher.
2. Inserting a set adds or lowers it and its subsets, and touches nothing else.
3. Removing a set removes exactly it and its supersets.
4. The tree never holds more sets than its budget. An insertion is refused only if it wouldn't fit, and a refusal changes nothing.
5. Cutting at a level removes exactly the sets above it.
6. Merging two keys loses no group and invents none: each set lives on under the kept key, at the lowest level of the sets that became it.
7. A listing has every set that was asked for, once, and no other. Each set comes after its subsets.
8. A merge loses no value and repeats none: each is on its renamed set afterward, or is returned. It never makes the tree larger.
9. No input makes a call panic or run forever.
10. The tree's memory stays in proportion to the sets that it holds, however many have been removed.

## Other rules
- The empty set is never stored. Inserting or removing it is refused, and its supersets are all the sets.
- An insertion with several faults is refused for the first of these: no keys, a NaN level, no room.
- A level may be negative or infinite. Zero and negative zero are the same level.
- A set that's exactly at a cut's level stays.
- Removing a set that isn't stored does nothing. So does merging a key that isn't stored, or a key into itself.
- Merging into a key that isn't stored renames the first key.
- Of the sets that a merge makes the same, the value that stays is the first of these: the one on the set with only the kept key, with only the merged key, or with both.
- A value belongs to one set. Subsets that an insertion adds have none, and a removal or a cut drops the values of the sets that it takes.
