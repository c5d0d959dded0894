# Notes

## Open questions
None.

## Rules that must always hold
1. If a set is stored, so is every nonempty subset of it, at a level no higher.
2. Inserting a set adds or lowers it and its subsets, and touches nothing else.
3. Removing a set removes exactly it and its supersets.
4. The tree never holds more sets than its budget. An insertion is refused only if it wouldn't fit, and a refusal changes nothing.
5. Cutting at a level removes exactly the sets above it.
6. Merging two keys loses no group and invents none: each set lives on under the kept key, at the lowest level of the sets that became it.
7. A listing has every set that was asked for, once, and no other. Each set comes after its subsets.
8. A merge loses no value and repeats none: each is on its renamed set afterward, or is returned. It never makes the tree larger.
9. No input makes a call panic or run forever.
10. The tree's memory stays in proportion to the sets and the values that it holds, however many have been removed. A set with no value has no room for one.
11. Asking about the shape changes nothing in the tree.
12. The counts at a level match the features listed with threshold 0 that are open there, and also those that never close once the tree is cut at that level.
13. No set opens or closes more than one feature, and a listed feature's closing set has one more key and a higher level than its opening set.
14. After a correction, the set is at the level that was given. So are its subsets that were higher and its supersets that were lower, and no other level changes.
15. A correction adds no set and removes none, and every value stays on its set. A refused one changes nothing.

## Other rules
- The empty set is never stored. Inserting, removing or correcting it is refused, and its supersets are all the sets.
- An insertion with several faults is refused for the first of these: no keys, a NaN level, no room.
- A level may be negative or infinite. Zero and negative zero are the same level.
- A set that's exactly at a cut's level stays.
- Removing a set that isn't stored does nothing. So does merging a key that isn't stored, or a key into itself.
- Merging into a key that isn't stored renames the first key.
- Of the sets that a merge makes the same, the value that stays is the first of these: the one on the set with only the kept key, with only the merged key, or with both.
- A value belongs to one set. Subsets that an insertion adds have none, and a removal or a cut drops the values of the sets that it takes.
- A feature's length is a float subtraction, so it's rounded, and one that's too large for a float is infinite. Infinite lengths tie with each other, and aren't above a threshold of infinity.
- A feature that never closes is open at a level of infinity.
- A negative dimension is ruled out by its type, as a negative budget is, and has no `Refusal`.
