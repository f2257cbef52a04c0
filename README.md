# prefixsort
A stable bytewise sort for long, nearly identical strings, such as generated compound names. It's a merge sort that keeps, beside each name's index, how many bytes the name shares with the one before it and the first byte that differs. Those settle many comparisons without reading any text, and a tie resumes just past what's known to match. The text stays where it is, and the shared lengths come back with the order.

Add it to a program with `stet add PATH/TO/THIS/FOLDER lab/prefixsort`. It needs no permissions.

```
import lab/prefixsort

fn main() {
  names = ["2-methylpentane", "2-methylbutane", "ethanol", "2-methylbutanal"]
  for place in prefixsort.sort(names) {
    Console.print("{names[place.index]} {place.shared}")
  }
}
```
```
2-methylbutanal 0
2-methylbutane 13
2-methylpentane 8
ethanol 0
```

| Call | What it sorts |
|-|-|
| `sort(names)` | Strs, such as `text.lines()` |
| `sort_by(items, name_of)` | Anything else, by the bytes that `name_of` lends. For Texts, pass `name => name.bytes`. For records, `row => row.name.bytes`. For spans of one buffer, `((start, end)) => buffer[start..end]` |

Both return a `Place` for each name, in order. Its `index` is the name's position in the input. Its `shared` is the number of leading bytes that the name has in common with the one before it, or 0 for the first. That counts bytes, so it can end inside a UTF-8 character. Only memory limits the number of names and their length.

demo/main.stet is a program to start from. To run it: `stet build demo/main.stet -o tmp/demo && tmp/demo`.

## Speed and memory
`stet build bench/main.stet -o tmp/bench && tmp/bench` sorts ten million names of about a hundred bytes, in four shapes. These are its times on a shared four-core Xeon, where they vary by about a quarter.

| Names | Four cores | One core | The standard `sort_by`, on one core |
|-|-:|-:|-:|
| A long stem and four substituents | 1.4 s | 6.3 s | 5.7 s |
| Peptides, which differ all along their length | 1.6 s | 6.8 s | 10 s |
| One stem and a serial number | 1.2 s | 5.7 s | 3.5 s |
| All the same | 0.3 s | 0.8 s | 0.3 s |

So on one core, the standard sort is often quicker, though it doesn't give the shared lengths.

A list of over 16,384 names is sorted on all cores, in groups small enough for the cache (passes.stet). It takes a little over four words for each name, two of which are the result, and a few megabytes for each core. The groups are chosen from a sample with a fixed seed. Input that was built to defeat that sample is still sorted correctly, but mostly on one core, and with up to about twelve words for each name.

## What's proved, and what's tested
The rules that a merge relies on are proved, for any names (proved.stet). Of two names that both follow a third:
- If their cached lengths or bytes differ, those give the right order, and the later name's shared length is still right.
- If they tie, the bytes that are skipped really do match, or else the names are equal.
- Comparing on from there gives the right order and the exact shared length.

The sort as a whole is only tested: that the merges apply those rules, that the order is bytewise and stable, that no name is lost or repeated, and that every shared length is exact. The tests compare it with a plain insertion sort on generated names, with blocks of many sizes and with arbitrary splits. test/ten_million.stet checks every place among ten million names on real threads, and the memory that they take. Indexes that the compiler couldn't prove in range are checked at run time.
