# Reviews

## 2027-01-07, of b8b8085
**No bug found.**

### What I tried
All of it ran on real threads, in a separate program that added the package with `stet add`.
- **5,000 generated lists** of up to 150,000 names, on one, three and four cores, with every request checked against plain byte comparisons. Their sizes and name lengths lay on both sides of the limits of the lanes, the cache, the blocks and the batches. They had empty names, zero and FF bytes, prefixes and many ties, and came shuffled, sorted, reversed and nearly sorted.
- **Damaged places** for those lists: swapped, reversed, shuffled, repeated, and with indexes or lengths of 2^56. Nothing crashed, no name was lost, a correction kept the others' order, and the check gave the right position.
- **Ten million names in 16 shapes,** such as falling, cyclic, two values, all empty, long stems, zero bytes and the suffixes of one buffer. I sorted all but the last sixteenth, and then added that. Each list took under 1.5 s in all on four cores, and got right places within the limit on memory. Lists of 30 million names and of 200 million short ones (25 s) were right and within it too.
- **A long-lived catalogue:** 500 batches and 500 corrections in turn, on two to three million names. It ended just as one sort does, and its memory didn't creep.
- **The README's calls,** on Texts, records, spans and accented text, with places saved as JSON and loaded again. Both demos, the catalogue's benchmark and a caller's `stet release` ran too.
- **The slow case that the README names.** 400 names of 5 MB, among others chosen to force turn after turn in the lanes, took 0.85 s, against 0.28 s for about as many long names alone.

### For the owner to decide
These aren't bugs, since the tickets allow them and the README warns of them. But each gives a wrong answer with no refusal. List A is "ethanol", "ethane", "", "ethanol", "methane", "eth", and it has been sorted.
1. **Two edits that are made before either is reported.** Change index 0 to "ethyne" and index 1 to "propane", and then correct 0 and 1 in turn. Both calls answer, and give (2,0) (5,0) (0,3) (3,0) (4,0) (1,0), where a sort gives (2,0) (5,0) (3,3) (0,3) (4,0) (1,0). Looking up "ethyne" then finds nothing. Many other pairs of edits come out right, so a caller who tries it may trust it. `first_wrong` does notice. Should a correction take several indexes?
2. **An edit that's never reported.** Change index 0 to "butanol". `duplicates` still gives 3..5, which is now "butanol" and "ethanol". A chemist who removes duplicates by that answer would lose a name. Is the advice to check doubtful places first enough?

## 2027-01-07, of 392d47d
**One small bug:** input that's built for it goes 5% over the limit on memory. Right places never gave a wrong answer.

### The bug: sorting and then adding can go over the limit on memory, on one core
**Input.** 343,200 names that defeat the sample, so that six buckets get about 57,000 each, and that look alike to the cache for turn after turn. Sort the first 321,749, and then add the rest. Save this as test/over.stet, and run `stet build test/over.stet -o tmp/over && STET_CORES=1 tmp/over`.
```
import random
import ../passes
import ../prefixsort
import ./support/checks

fn main() {
  count = 343_200
  sample = passes.first_sample(count, passes.block_size_for(count))
  var text = "", names = List<Str>(), rng = random.new(1), sampled = 0
  text.reserve(count * 60)
  for index in 0..count {
    if sample.get(sampled) == index {
      text.add((sampled % 6).zero_pad(3))
      sampled += 1
    } else {
      text.add((if rng.below(100) < 40 { index * 6 / count } else { rng.below(6) }).zero_pad(3))
      for _ in 0..40 {
        if rng.below(1000) >= 749 { break }
        text.add("C\u{0}")
      }

      text.add_int(rng.below(1_000_000))
      if rng.below(1000) == 0 { text.add("-CH2".repeat(70)) }
    }

    text.push('\n')
  }

  names.reserve(count)
  for name in text.words() { names.push(name) }
  before = checks.peak_memory()
  places = prefixsort.sort(names[..321_749])
  added = prefixsort.add(names, places)
  growth = checks.peak_memory() - before - 16 * places.size
  Console.print("{growth >> 10} KiB of {checks.memory_limit(count) >> 10}")
  Console.print(checks.find_fault(names, added) else "the places are right")
}
```
**Right answer.** The peak grows by at most 23,422 KiB, apart from the old places. That's 21 bytes a name and 16 MiB, which rule 5 in NOTES.md promises "whatever the names are". It's measured as test/catalogue.stet measures it.

**What it did.** The peak grew by about 24,680 KiB, in each of five runs. The places were right.
- On two and four cores, it stayed within the limit. So did the same addition in a fresh process that loaded its places, by 214 KiB.
- A sort alone, of 345,000 such names, came out on either side of the limit from run to run, and at worst 29 KiB over. That's about 16 MiB of scratch space, where the README says that the hungriest known input takes 14.
- A chemist is unlikely to meet this. Names that weren't built against the sample always left about 3 MiB or more to spare.

### What I tried
I used a separate program that added the package, and looked where the first review didn't.
- **Memory on one core,** where the limit is tightest: 6,700 runs of sorting and adding, on 21,504 to four million names, and four runs on ten million. Most had crowded buckets and lookalikes, and I searched around the worst. 94 went over the limit. Every run's places were right.
- **Twelve kinds of item,** with every `_by` call: arrays that hold their own bytes, variants, optionals, unique and Frozen values, empty records, and names from a constant or a Map.
- **Other builds:** without AVX-512, `--dev`, `--min`, JavaScript and Wasm, on 120 lists each. Builds for ARM, macOS and Windows weren't tried, since this toolchain lacks their runtimes.
- **Several callers at once:** 16 sorts, additions and checks inside a parallel loop, in tasks and on helper threads. A sort also worked after one had been stopped by a memory limit, and after a panic in `name_of`.
- **Names of over 4 GiB,** alone and among 500 and 30,000 short ones. Shared lengths above 2^32 were exact.
- **A caller's own claim** that relies on `sort_by`, for its own record. It was proved in two minutes, as the README says.

### For the owner to decide
These are more ways to get a wrong answer with no refusal. The tickets allow them, and `first_wrong` notices each one. List A is as above, and has been sorted.
1. **A batch that's added between an edit and its correction.** Sort the 32 names "C10" to "C41". Change index 16 to "C99", append "C40", add, and then correct 16. Looking up "C40" gives 16..31, which has 13 other names, and `duplicates` gives nothing. The README's bold warning only speaks of a second edit. A trial with a batch of over a sixteenth comes out right, since that's sorted afresh. Should the warning say to report a correction before any other request?
2. **A position that's given as the index.** A lookup gives positions, but `correct` takes an index, and both are plain numbers. "ethane" is at position 2 of A, and has index 1. Change it to "propane", and correct 2. The old places come back, and looking up "propane" finds nothing. Should the README show the step from a lookup to a correction?
3. **A duplicate that's removed.** Remove index 3 of A, append "propane", and add. The old places come back, "methane" isn't found, and "ethanol" and "methane" are listed as duplicates. Removing a name is the natural next step after `duplicates`, but no request does it, and the README doesn't say to sort again. Should there be one?
