# prefixsort
This package sorts long, nearly identical strings, such as generated compound names. The order is bytewise, and equal names keep the order that you gave them. The sort remembers how much of each name matches the one before it, so it seldom reads the same beginnings again, and ten million names take a second or two. Your text is never moved or changed.

You can also keep the result as a catalogue, in which you add, correct and look up names without sorting again.

Add the package to a program with `stet add PATH/TO/THIS/FOLDER lab/prefixsort`. It needs no permissions.

## Sorting a list
This is demo/sorting.stet, and what `stet run demo/sorting.stet` prints:

```
import lab/prefixsort

fn main() {
  names = ["2-methylpentane", "2-methylbutane", "ethanol", "2-methylbutanal"]
  for place in prefixsort.sort(names) { Console.print("{names[place.index]} {place.shared}") }
}
```
```
2-methylbutanal 0
2-methylbutane 13
2-methylpentane 8
ethanol 0
```

`sort` returns a `Place` for each name, in order. Its `index` says which name of your list goes there. Its `shared` is the number of leading bytes that the name has in common with the one before it, or 0 for the first, so it can end inside a UTF-8 character. Only memory limits the number of names and their length.

For items other than Strs, add `_by` to any call's name, and pass a `name_of` function last, which lends an item's bytes. For example, `sort_by(rows, row => row.name.bytes)` sorts records.

## Keeping a catalogue
Sort once, keep the places, and pass them to each request with your list. N places *cover* the list's first N names. Any later names are the *batch*, which only `add` looks at. This is demo/catalogue.stet:

```
import lab/prefixsort

fn main() {
  var names: List<Str> = ["ethanol", "ethane", "methane", "ethene"]
  var places = prefixsort.sort(names)

  // Places that were saved may have been damaged since, or the list may have been edited.
  if prefixsort.first_wrong(names, places) is some(at) {
    Console.print("position {at} is wrong")
    places = prefixsort.sort(names)
  }

  names.extend(["methanol", "ethanol", "ethanal"])
  places = prefixsort.add(names, places)
  in_order = places.map(place => names[place.index])

  family = prefixsort.find_prefix(names, places, "ethan").range
  Console.print("ethan: {in_order[family.start..family.end].join(", ")}")

  typo = prefixsort.find(names, places, "methenol")
  if typo.range.start == typo.range.end {
    Console.print("methenol goes astray after {typo.matched} bytes")
  }

  for range in prefixsort.duplicates(names, places) {
    Console.print("{in_order[range.start]} is there {range.end - range.start} times")
  }
}
```
```
ethan: ethanal, ethane, ethanol, ethanol
methenol goes astray after 4 bytes
ethanol is there 2 times
```

An *index* counts the names in your list, and a *position* counts places, both from 0. A range is of positions, and leaves out its `end`.

- `add(names, places)` returns the places of the whole list. It copies all the places, so add a batch at once and not a name at a time.
- `correct(names, places, edited)` returns the places of the same N names, now that the one at index `edited` has a new spelling. That index decides where it goes among equal names.
- `find(names, places, query)` returns the `range` of the names that equal the query, which can be text or bytes. If there are none, the range is empty, and lies where the query would go. `matched` is the most leading bytes that any covered name shares with the query.
- `find_prefix(names, places, prefix)` does the same for the names that begin with the prefix.
- `duplicates(names, places)` returns the whole range of each name that occurs more than once, in order.
- `first_wrong(names, places)` returns none if the places are *right*, which means just what sorting the covered names gives. Otherwise it returns the first wrong position.

## The rule for changing a list
A request can't tell that your list has changed, and stale places can give a wrong answer with no refusal. **Follow this rule,** and your places are always right:
- Places stay right while names are only appended.
- After one covered name is edited, correct it before any other edit or request.
- After any other change to the covered names, such as removing, inserting or reordering, sort again.
- If in doubt, check the places first, above all before removing names that were listed as duplicates.

`first_wrong` is the check. If it gives a position or refuses, sort again. Places that you've saved and loaded are doubtful too. This is demo/changes.stet:

```
import lab/prefixsort

fn main() {
  var names: List<Str> = ["ethane", "ethanol", "butane", "ethanol", "methane", "benzene"]
  var places = prefixsort.sort(names)

  // A lookup gives positions, and a correction takes an index. The place at a position has it.
  found = prefixsort.find(names, places, "ethane").range
  if found.start < found.end {
    index = places[found.start].index
    names[index] = "propane"
    places = prefixsort.correct(names, places, index)
    Console.print("corrected index {index}, which was at position {found.start}")
  }

  // Stale places could list different names as duplicates, so check before you drop any.
  if prefixsort.first_wrong(names, places) is not none { places = prefixsort.sort(names) }

  // Keep the first name of each range. Removing one at a time would shift the other indexes.
  var is_dropped = List.filled(names.size, false), kept = List<Str>()
  for range in prefixsort.duplicates(names, places) {
    for place in places[range.start + 1..range.end] { is_dropped[place.index] = true }
  }

  for index, name in names {
    if not is_dropped[index] { kept.push(name) }
  }

  // Covered names were removed, so sort again before you go on.
  names = kept
  places = prefixsort.sort(names)

  names.push("methanol")
  places = prefixsort.add(names, places)
  Console.print(places.map(place => names[place.index]).join(", "))
}
```
```
corrected index 0, which was at position 2
benzene, butane, ethanol, methane, methanol, propane
```

## Refusals
With wrong places, a request may refuse or answer wrongly. It refuses by failing with a `Refusal`, which you can `catch` and print.

| Refusal | When it happens |
|-|-|
| `:too_many_places` | Any request is given more places than names. |
| `:edited_index_too_large` | Correcting is given an edited index that isn't below N. |
| `:index_too_large(position)` | A place's index isn't below N. Adding and correcting always notice, and a lookup or a list of duplicates does if it comes to read that name. |
| `:index_repeated(position)` | Adding or correcting is given an index twice. |
| `:out_of_order` | Adding, correcting or a lookup happens to notice that the places aren't in their names' order. |

## The limit on memory
For up to ten million names, whatever they are, sorting, adding and correcting raise the process's peak by at most **21 bytes a name and 16 MiB a core,** apart from your old places. That holds when one process makes several requests in turn, too. The hungriest known input takes 15.1 of a core's 16 MiB. Beyond 13 million names, a core's share grows with the square root of their number.

From 65,536 names on, a request also reserves room that it never writes. The system and `STET_MEMORY` don't count that room, but the `memory` cap of a server's request or of `tasks.isolated` does, so **add 128 MiB to such a cap.**

## Speed
bench/main.stet and bench/catalogue.stet time the package, and you run them after `stet build`. These times are for ten million shuffled names of about a hundred bytes, on a shared Xeon with AVX-512, where they vary by a third or more.

| Request | Four cores | One core |
|-|-:|-:|
| Sort | 0.44 s | 1.6 s |
| Add 100 names | 0.08 s | 0.08 s |
| Add 6% more names | 0.28 s | 0.96 s |
| Correct a name | 0.10 s | 0.10 s |
| Look up a name | 3 µs | 3 µs |
| List the duplicates | 0.14 s | 0.15 s |
| Check the places | 0.50 s | 2.1 s |

Among those names, a lookup reads at most 48, a correction at most 25, and adding at most 24 old ones for each new one. But a batch that's over a sixteenth of the whole list is sorted afresh with the rest.

Names that have a zero byte before they differ, or that keep parting from each other over many hundreds of bytes, take about three times as long to sort. Very long names that are built to be read again and again can take far longer (rule 6 in NOTES.md).

## What's proved
These are proved of the code that runs, for lists of any length and names of any bytes. The main claims are in prefixsort.stet and proved.stet, and sorted.stet defines right places.
- A sort returns each name exactly once, in bytewise order, with equal names in the order that you gave them. Each shared length is exact.
- Adding to right places gives just what sorting the whole list gives. Correcting one edited name, in places that were right before the edit, gives just what sorting the covered names gives. So if you follow the rule above, your places are always right.
- With right places, a lookup's range has every name that matches and no other, and begins after just the names that are less than the query. The bytes matched are exact. The duplicates are the whole range of each repeated name, and nothing else.
- `first_wrong` passes right places, and no others. Otherwise it gives the first position whose index isn't below N, whose name doesn't follow the one before it, or whose shared length isn't exact. A sort may still move the places before that one.
- Every request refuses more places than names. Adding and correcting refuse an index that's repeated or isn't below N, and correcting refuses an edited index that isn't below N. With right places, nothing else is refused.
- Whatever the places are, no call crashes or hangs, neither adding nor correcting loses or repeats a name, and a correction keeps the other names in their order.

The proofs stop in a few places:
- They cover `sort`, and the `_by` calls on text and on lists of bytes. With your own type, a `_by` call runs the same code, and panics if your `name_of` does. It's only proved again if a claim of yours relies on it, which takes a few minutes.
- They don't cover running out of memory or of stack.
- They take a parallel loop's steps in order, and rely on Stet to give that result on threads and in vector instructions.

`stet add` warns of a `panic`, of checks that could fail and of loops that may not end. The proofs rule those out, but it doesn't use them.

## What's only tested
- The limit on memory is measured by the scripts in test/, on ten million names, on hostile names and on requests in turn. It depends on which freed lists Stet's runtime keeps, and has only been measured in native programs on Linux.
- The tests change or hide text to show that the sort skips bytes that it knows to match. That's only proved of the comparison in runs.stet, and nothing bounds the total that's read.
- The tests count the names that a request reads. Among ten million, a lookup or a correction reads at most 100, and adding 100 reads at most 10,000 old ones. Listing the duplicates compares no text.
- Each request without `_by` is proved not to crash or hang, but only tests show that it hands its work rightly to the `_by` call.
- Only tests show which refusal a bad index in the places gets, and which position it names.
- A script checks the sort on real threads, with `STET_CORES` from 1 to 16, though so far only on a machine with four cores.

The tests also compare every request with a plain version (plain.tests), and check that the examples above run as shown. No test checks the times.

## How it works
You only need this section to change the package.

A *run* is a sorted list of names, in which each has a *key*: how many bytes it shares with the name before it, and its next byte (keys.stet). The *plain merge* joins two runs by their keys, and only reads text when those tie (runs.stet).

A short list, or one part of a long one, is sorted as a *group* on one core (groups.stet). The group skips any *stem* that all its names begin with, and copies up to 254 more bytes of each to a *cache*, which is proved never to hold over 3.5 MiB of text (cache.stet). It then runs 64 merges side by side, each in one *lane* of the processor's vectors (lanes.stet and slots.stet). Names that look alike in the cache are sorted again by the rest of their text, which may take another *turn* in the lanes.

A list of over 21,504 names is sorted on all cores, in two *passes* (passes.stet and sizes.stet). A sample gives the *splitters*, which are names that divide the order about evenly (sampling.stet). The first pass sorts each *block* of neighbours in the input, and cuts it into *pieces* at the splitters (blocks.stet). The second merges each *bucket*, which is all the pieces between two splitters (buckets.stet). If a bucket would be over two and a half times the usual size, the splitters are chosen again, in a way that no input can defeat.

The requests are in adding.stet, correcting.stet, search.stet, repeats.stet and checking.stet, and lists.stet makes their long lists. Only the proofs use order.stet, sorted.stet, level.stet, proved.stet and proofs/.
