# prefixsort
A stable bytewise sort for long, nearly identical strings, such as generated compound names. It's a merge sort that keeps, beside each name's index, how many bytes the name shares with the one before it and the first byte that differs. Those settle many comparisons without reading any text, and a tie resumes just past what's known to match. The text stays where it is, and the shared lengths come back with the order.

Add it to a program with `stet add PATH/TO/THIS/FOLDER lab/prefixsort`. It needs no permissions.

```
import lab/prefixsort

fn main() {
  names = ["2-methylpentane", "2-methylbutane", "ethanol", "2-methylbutanal"]
  for place in prefixsort.sort(names) {
    Console.print("{names[place.index]} {place.shared}")
  }
}
```
```
2-methylbutanal 0
2-methylbutane 13
2-methylpentane 8
ethanol 0
```

| Call | What it sorts |
|-|-|
| `sort(names)` | Strs, such as `text.lines()` |
| `sort_by(items, name_of)` | Anything else, by the bytes that `name_of` lends. For Texts, pass `name => name.bytes`. For records, `row => row.name.bytes`. For spans of one buffer, `((start, end)) => buffer[start..end]` |

Both return a `Place` for each name, in order. Its `index` is the name's position in the input. Its `shared` is the number of leading bytes that the name has in common with the one before it, or 0 for the first. That counts bytes, so it can end inside a UTF-8 character. Only memory limits the number of names and their length.

demo/main.stet is a program to start from. To run it: `stet build demo/main.stet -o tmp/demo && tmp/demo`.

## Keeping a catalogue
Sort once, and keep the places. Each request below takes your list and those places. N places cover the list's first N names, and any later names are the batch, which only adding looks at. This is demo/catalogue.stet:

```
import lab/prefixsort

fn main() {
  var names: List<Str> = ["ethanol", "ethane", "methane", "ethene"]
  var places = prefixsort.sort(names)

  // Places that were saved may have been damaged since, or the list may have been edited.
  if prefixsort.first_wrong(names, places) is some(at) {
    Console.print("position {at} is wrong")
    places = prefixsort.sort(names)
  }

  names.extend(["methanol", "ethanol", "ethanal"])
  places = prefixsort.add(names, places)
  in_order = places.map(place => names[place.index])

  family = prefixsort.find_prefix(names, places, "ethan").range
  Console.print("ethan: {in_order[family.start..family.end].join(", ")}")

  typo = prefixsort.find(names, places, "methenol")
  if typo.range.start == typo.range.end {
    Console.print("methenol goes astray after {typo.matched} bytes")
  }

  for range in prefixsort.duplicates(names, places) {
    Console.print("{in_order[range.start]} is there {range.end - range.start} times")
  }
}
```
```
ethan: ethanal, ethane, ethanol, ethanol
methenol goes astray after 4 bytes
ethanol is there 2 times
```

| Call | What it gives |
|-|-|
| `add(names, places)` | The places of the whole list, just as `sort` would give them |
| `correct(names, places, edited)` | The places of the same N names, now that the one at index `edited` has a new spelling, just as `sort` would give them. Any batch stays unadded |
| `find(names, places, query)` | The `range` of positions whose names equal the query, and in `matched` the most leading bytes that any covered name shares with it. If no name matches, the range is empty, and lies where the query would go |
| `find_prefix(names, places, prefix)` | The same, for the names that begin with the prefix |
| `duplicates(names, places)` | The whole range of each name that occurs more than once, in order |
| `first_wrong(names, places)` | None if the places are just what sorting the covered names gives, or else the first wrong position |

An index counts the names in your list, and a position counts places, both from 0. A range is of positions, and leaves out its `end`. A query can be text or bytes. For other items, add `_by` to a call's name and pass `name_of` last, as in `find_by(rows, places, "ethanol", row => row.name.bytes)`.

### When your list changes
A request can't tell that your list has changed, and stale places can give a wrong answer with no refusal. **Follow this rule,** and your places are always just what one sort of the covered names gives:
- Places stay right while names are only appended.
- After one covered name is edited, correct it before any other edit or request.
- After any other change to the covered names, such as removing, inserting or reordering, sort again.
- If in doubt, check the places first, above all before removing names that were listed as duplicates.

`first_wrong` is the check. If it gives a position or refuses, sort again. Places that you've saved and loaded are doubtful too. This is demo/changes.stet:

```
import lab/prefixsort

fn main() {
  var names: List<Str> = ["ethane", "ethanol", "butane", "ethanol", "methane", "benzene"]
  var places = prefixsort.sort(names)

  // A lookup gives positions, and a correction takes an index. The place at a position has it.
  found = prefixsort.find(names, places, "ethane").range
  if found.start < found.end {
    index = places[found.start].index
    names[index] = "propane"
    places = prefixsort.correct(names, places, index)
    Console.print("corrected index {index}, which was at position {found.start}")
  }

  // Stale places could list different names as duplicates, so check before you drop any.
  if prefixsort.first_wrong(names, places) is not none { places = prefixsort.sort(names) }

  // Keep the first name of each range. Removing one at a time would shift the other indexes.
  var is_dropped = List.filled(names.size, false), kept = List<Str>()
  for range in prefixsort.duplicates(names, places) {
    for place in places[range.start + 1..range.end] { is_dropped[place.index] = true }
  }

  for index, name in names {
    if not is_dropped[index] { kept.push(name) }
  }

  // Covered names were removed, so sort again before you go on.
  names = kept
  places = prefixsort.sort(names)

  names.push("methanol")
  places = prefixsort.add(names, places)
  Console.print(places.map(place => names[place.index]).join(", "))
}
```
```
corrected index 0, which was at position 2
benzene, butane, ethanol, methane, methanol, propane
```

A corrected name keeps its index, and if its new spelling equals other names, that index decides where it goes among them.

### Refusals
With wrong places, a request may refuse or answer wrongly, though none crashes or hangs, and neither adding nor correcting ever loses or repeats a name.

A request refuses by failing with a `Refusal`, which you can `catch` and print.

| Refusal | When |
|-|-|
| `:too_many_places` | Any request is given more places than names |
| `:index_too_large(position)` | An index isn't below N. Adding and correcting always notice, and a lookup or a list of duplicates does if it comes to read that name |
| `:index_repeated(position)` | Adding or correcting is given an index twice |
| `:out_of_order` | Adding, correcting or a lookup happens to notice that the places aren't in their names' order |
| `:edited_index_too_large` | Correcting is given an edited index that isn't below N |

### What each request costs
`stet build bench/catalogue.stet -o tmp/catalogue && tmp/catalogue` times these on the shuffled library of ten million names, on the machine that's described below.

| Request | Four cores | One core |
|-|-:|-:|
| Sort the ten million | 0.44 s | 1.6 s |
| Add 100 | 0.08 s | 0.08 s |
| Add 1% | 0.13 s | 0.28 s |
| Add 6% | 0.28 s | 0.96 s |
| Add 10%, which sorts afresh | 0.52 s | 2.1 s |
| Correct a name, moving it from last to first | 0.10 s | 0.10 s |
| Look up a name | 3 µs | 3 µs |
| Look up a prefix | 2 µs | 2 µs |
| List the duplicates | 0.14 s | 0.15 s |
| Check the places | 0.50 s | 2.1 s |

Among ten million names, a lookup reads at most 48, and adding reads at most 24 old names for each new one. Adding still goes through all the places to make the new ones, so add a batch at once and not a name at a time. A batch that's over a sixteenth of the whole list is sorted afresh with the rest. Either way, adding stays within the sort's limit on memory, apart from your old places.

A correction reads at most 25 of ten million names. Like adding, it goes through all the places, and stays within that limit on memory.

## Speed and memory
`stet build bench/main.stet -o tmp/bench && tmp/bench` sorts ten million names of about a hundred bytes, and `STET_CORES=1` holds it to one core. These are its times on a shared four-core Xeon with AVX-512, where they vary by a third or more. With AVX2 alone, most inputs take up to a quarter longer.

| Names | Four cores | One core |
|-|-:|-:|
| A library of three stems with four or five substituents, shuffled | 0.45 s | 1.9 s |
| That library, in the order that it was enumerated | 0.25 s | 0.85 s |
| That library, sorted apart from 1% of new names at its end | 0.10 s | 0.32 s |
| A long stem and four numbered substituents | 0.45 s | 1.5 s |
| Peptides, which differ all along their length | 0.52 s | 1.8 s |
| One stem and a serial number | 0.40 s | 1.3 s |
| All the same | 0.07 s | 0.26 s |

Names that have a zero byte before they differ, or that keep parting from each other over many hundreds of bytes, are mostly merged without vectors, and take about three times as long. Very long names that are built to be read again at each turn in the lanes can take far longer (NOTES.md).

For up to ten million names, whatever they are, sorting, adding and correcting take at most **21 bytes a name and 16 MiB a core,** apart from your old places. That holds when one process makes several requests in turn, too.

A long list takes about 20 bytes for each name, 16 of which are the result, and some scratch space for each core. For the ten million names that's about 6 MiB a core, and 215 MiB in all on four. The hungriest input that's known takes 15.1 of the 16 MiB on one core, after a dozen requests in turn, and the hungriest single sort takes 12. The scratch space grows with the square root of a list that has over 13 million names. A short list's memory is mostly scratch space: a hundred thousand names take 50 to 230 bytes each.

Those figures are the growth of the process's peak. From 65,536 names on, a request also reserves room that it never writes, which makes the runtime give the memory back afterwards. The system and `STET_MEMORY` don't count that room, but the `memory` cap of a server's request or of `tasks.isolated` does, so add 128 MiB to such a cap.

The buckets below are chosen from a sample with a fixed seed. If input defeats that sample, they're chosen again from the sorted blocks, in a way that no input can defeat. That takes about twice as long, and about the same memory. At worst a bucket is two and a half times the usual size.

## How it works
| File | Its job |
|-|-|
| passes.stet, blocks.stet | Sort a list of over 21,504 names on all cores: first in blocks of neighbours, and then in buckets that merge one piece of each block |
| groups.stet | Sorts one block or bucket, by one of the two merges below |
| runs.stet, keys.stet | The plain merge, for short lists and for long runs that seldom tie |
| lanes.stet, slots.stet | The same merge, 64 at a time in vector lanes, with each key and index in 32 bits |
| cache.stet | Up to 254 bytes of each name in one group, which is where the lanes break their ties |
| adding.stet | Sorts a batch by itself, and puts each of its names in its gap among the old places |
| correcting.stet | Takes an edited name out of the places, and puts it in its gap among the others |
| search.stet | The binary search that finds such a gap, or each end of a lookup's range |
| repeats.stet, checking.stet | List the duplicates, and test the places that a caller hands back |
| lists.stet | Makes each list that grows with the number of names, so that its memory goes back to the system when it's freed |
| order.stet, sorted.stet, level.stet, proofs/, proved.stet | The terms and lemmas for the proofs, none of which is compiled. `stet doc FILE --code` prints any other file without its proofs |

## What's proved, and what's tested
**Proved,** of the code that runs, for lists of any length and names of any bytes. That includes the vector lanes, the cache and both passes. The claims are in prefixsort.stet and proved.stet.
- The names come back in bytewise order, and equal names in the order that you gave them.
- Each name comes back exactly once.
- Each shared length is exact, and the first is 0.
- The sort ends, and doesn't crash.
- A cache never holds over 3.5 MiB of text. The sort's total memory is only tested.
- The plain merge's comparison (`goes_first` in runs.stet) searches two names for a difference only if their shared lengths and next bytes tie, and then begins just past the bytes that are known to match. That the rest of the sort skips matched bytes is only tested.

Of the catalogue's requests, where N is the number of places, and right places are those that sorting the first N names gives:
- Adding to the right places gives just what sorting the whole list gives. So batches that are added in turn do too, however they're split.
- If the places were right before one name was edited, correcting it gives just what sorting the covered names gives, whatever its old and new spellings are.
- So if you change your list only as the rule above says, the places are always right, however many changes you make.
- Whatever the places are, a correction leaves the other names in the same order among themselves.
- With right places, a lookup's range has every name that matches and no other, and begins after just the names that are less than the query. The bytes matched are exact.
- With right places, the duplicates are the whole range of each repeated name, in order, and nothing else.
- `first_wrong` passes right places, and no others. Otherwise it gives the first position whose index isn't below N, whose name doesn't follow the one before it, or whose shared length isn't exact. The places before that one agree with each other, but a sort may still move them.
- Every request refuses more places than names. Adding and correcting refuse places with an index that's repeated or isn't below N, and correcting refuses an edited index that isn't below N.
- With right places, nothing else is refused.
- Whatever the places are, no request crashes or hangs.
- Whatever the places are, an answer from adding has each name exactly once, and one from correcting has each of the first N exactly once.

Your text can't be changed, since every call only borrows it for reading.

**Where the proofs stop.**
- They cover `sort`, and the `_by` calls on text and on lists of bytes. With your own type and `name_of`, a `_by` call runs the same code. It's only proved again if a claim of yours relies on it, which adds a few minutes to your first `stet prove`. If your `name_of` panics, so does the call.
- `add`, `correct`, `find`, `find_prefix`, `duplicates` and `first_wrong` are each one line that hands the work to its `_by` call. They're proved not to crash or hang, but that they hand it over rightly is only tested.
- They don't cover running out of memory or of stack. The sort recurses in two places. The plain merge halves its runs at each level, and each turn in the lanes is proved to leave out at least a quarter of the names.
- They take a parallel loop's passes in order, and rely on Stet to give that result on threads and in vector instructions.
- `stet add` warns of 1 call of `panic`, 72 checks that could fail at run time and 2 loops that may not end. The proofs rule all of those out, but `stet add` doesn't use them, and the checks still run.

**Only tested.**
- The sort's memory, against a limit of 21 bytes a name and 16 MiB a core. test/ten_million.stet measures it on ten million names, test/memory.stet on long names, lookalikes and crowded buckets, and test/defeated_sample.stet on input that's built to defeat the sample. The tests also check that such input leaves no bucket over two and a half times the usual size.
- Which text is left unread: names whose keys settle a merge, the lines before a tie in the lanes, the stem that a group or a bucket shares, and the inside of a long piece. The tests change or hide that text, or look at what was cached. Nothing bounds the total that's read.
- The memory for adding and for correcting, against the same limit. test/catalogue.stet corrects one of ten million names, and adds to them on real threads, with the largest batch that's inserted and the smallest that's sorted afresh.
- The memory for requests in turn. test/in_turn.stet measures it on one core, on the hungriest known input, a growing catalogue, and drawn requests on drawn hostile names. It depends on which freed lists Stet's runtime keeps, and has only been measured in native programs on Linux.
- How many names a request reads. The tests count them among ten million, for a lookup, a correction and a batch of 100. Another changes the text, to show that listing the duplicates compares none, and one checks that a correction reads none of the batch.
- Which refusal a bad index in the places gets, and the position that it names.
- Real threads. test/core_counts.stet checks every place with `STET_CORES` at 1, 2, 3, 7 and 16. The sort gets no more threads than the machine has cores, and so far it has only been run on four.

The tests also compare the sort with a plain insertion sort on generated names, with blocks of many sizes and with arbitrary splits. They compare each request with a plain version too, and give it damaged places. The times above are measured by the benchmarks, and no test checks them.
