# Reviews

## 2027-01-07, of b8b8085
**No bug found.**

### What I tried
All of it ran on real threads, in a separate program that added the package with `stet add`.
- **5,000 generated lists** of up to 150,000 names, on one, three and four cores, with every request checked against plain byte comparisons. Their sizes and name lengths lay on both sides of the limits of the lanes, the cache, the blocks and the batches. They had empty names, zero and FF bytes, prefixes and many ties, and came shuffled, sorted, reversed and nearly sorted.
- **Damaged places** for those lists: swapped, reversed, shuffled, repeated, and with indexes or lengths of 2^56. Nothing crashed, no name was lost, a correction kept the others' order, and the check gave the right position.
- **Ten million names in 16 shapes,** such as falling, cyclic, two values, all empty, long stems, zero bytes and the suffixes of one buffer. I sorted all but the last sixteenth, and then added that. Each list took under 1.5 s in all on four cores, and got right places within the limit on memory. Lists of 30 million names and of 200 million short ones (25 s) were right and within it too.
- **A long-lived catalogue:** 500 batches and 500 corrections in turn, on two to three million names. It ended just as one sort does, and its memory didn't creep.
- **The README's calls,** on Texts, records, spans and accented text, with places saved as JSON and loaded again. Both demos, the catalogue's benchmark and a caller's `stet release` ran too.
- **The slow case that the README names.** 400 names of 5 MB, among others chosen to force turn after turn in the lanes, took 0.85 s, against 0.28 s for about as many long names alone.

### For the owner to decide
These aren't bugs, since the tickets allow them and the README warns of them. But each gives a wrong answer with no refusal. List A is "ethanol", "ethane", "", "ethanol", "methane", "eth", and it has been sorted.
1. **Two edits that are made before either is reported.** Change index 0 to "ethyne" and index 1 to "propane", and then correct 0 and 1 in turn. Both calls answer, and give (2,0) (5,0) (0,3) (3,0) (4,0) (1,0), where a sort gives (2,0) (5,0) (3,3) (0,3) (4,0) (1,0). Looking up "ethyne" then finds nothing. Many other pairs of edits come out right, so a caller who tries it may trust it. `first_wrong` does notice. Should a correction take several indexes?
2. **An edit that's never reported.** Change index 0 to "butanol". `duplicates` still gives 3..5, which is now "butanol" and "ethanol". A chemist who removes duplicates by that answer would lose a name. Is the advice to check doubtful places first enough?
