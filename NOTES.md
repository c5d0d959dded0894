# Notes

## Open questions
None.

## Rules that must always hold
1. If a set is stored, so is every nonempty subset of it, at a level no higher.
2. The tree never holds more sets than its budget, and never refuses an insertion for lack of room if it would fit.
3. A call that's refused changes nothing, and nor does one that only asks about the sets or their shape.
4. Inserting a set adds or lowers it and its subsets, and touches nothing else.
5. A correction moves the set to the level that was given, along with its subsets that were higher and its supersets that were lower. No other level changes, no set comes or goes, and every value stays on its set.
6. Removing a set removes exactly it and its supersets.
7. Cutting at a level removes exactly the sets above it, so a set that's at the level stays.
8. Merging two keys loses no group and invents none, so it never makes the tree larger. Each set lives on under the kept key, at the lowest level of the sets that became it. Each value is either on its renamed set or returned, and none is repeated.
9. A listing has every set that was asked for, once, and no other. Each set comes after its subsets.
10. No set opens or closes more than one feature, and a listed feature's closing set has one more key and a higher level than its opening set.
11. The counts at a level match the features listed with threshold 0 that are open there, and also those that never close once the tree is cut at that level.
12. No input makes a call panic or run forever.
13. The tree's memory stays in proportion to the sets and the values that it holds, however many have been removed. A set with no value has no room for one.

## Other rules
- The empty set is never stored, and its supersets are all the sets.
- An insertion with several faults is refused for the first of these: no keys, a NaN level, no room.
- A level may be negative or infinite. Zero and negative zero are the same level.
- Removing a set that isn't stored does nothing. So does merging a key that isn't stored, or a key into itself.
- Merging into a key that isn't stored renames the first key.
- A value belongs to one set. Subsets that an insertion adds have none, and a removal or a cut drops the values of the sets that it takes.
- A feature's length is a float subtraction, so it's rounded, and one that's too large for a float is infinite. Infinite lengths tie with each other, and aren't above a threshold of infinity.
- A feature that never closes is open at a level of infinity.
- A negative budget or dimension is ruled out by its type, and has no `Refusal`.
