# prefixsort
A stable bytewise sort for long, nearly identical strings, such as generated compound names. It's a merge sort that keeps, beside each name's index, how many bytes the name shares with the one before it and the first byte that differs. Those settle many comparisons without reading any text, and a tie resumes just past what's known to match. The text stays where it is, and the shared lengths come back with the order.

Add it to a program with `stet add PATH/TO/THIS/FOLDER lab/prefixsort`. It needs no permissions.

```
import lab/prefixsort

fn main() {
  names = ["2-methylpentane", "2-methylbutane", "ethanol", "2-methylbutanal"]
  for place in prefixsort.sort(names) {
    Console.print("{names[place.index]} {place.shared}")
  }
}
```
```
2-methylbutanal 0
2-methylbutane 13
2-methylpentane 8
ethanol 0
```

| Call | What it sorts |
|-|-|
| `sort(names)` | Strs, such as `text.lines()` |
| `sort_by(items, name_of)` | Anything else, by the bytes that `name_of` lends. For Texts, pass `name => name.bytes`. For records, `row => row.name.bytes`. For spans of one buffer, `((start, end)) => buffer[start..end]` |

Both return a `Place` for each name, in order. Its `index` is the name's position in the input. Its `shared` is the number of leading bytes that the name has in common with the one before it, or 0 for the first. That counts bytes, so it can end inside a UTF-8 character. Only memory limits the number of names and their length.

demo/main.stet is a program to start from. To run it: `stet build demo/main.stet -o tmp/demo && tmp/demo`.

## Speed and memory
`stet build bench/main.stet -o tmp/bench && tmp/bench` sorts ten million names of about a hundred bytes, and `STET_CORES=1` holds it to one core. These are its times on a shared four-core Xeon with AVX-512, where they vary by a third or more. With AVX2 alone, most inputs take up to a quarter longer.

| Names | Four cores | One core |
|-|-:|-:|
| A library of three stems with four or five substituents, shuffled | 0.45 s | 1.9 s |
| That library, in the order that it was enumerated | 0.25 s | 0.85 s |
| That library, sorted apart from 1% of new names at its end | 0.10 s | 0.32 s |
| A long stem and four numbered substituents | 0.45 s | 1.5 s |
| Peptides, which differ all along their length | 0.52 s | 1.8 s |
| One stem and a serial number | 0.40 s | 1.3 s |
| All the same | 0.07 s | 0.26 s |

Names that have a zero byte before they differ, or that keep parting from each other over many hundreds of bytes, are mostly merged without vectors, and take about three times as long. Very long names that are built to be read again at each turn in the lanes can take far longer (NOTES.md).

A long list takes about 20 bytes for each name, 16 of which are the result, and some scratch space for each core. For the ten million names that's about 7 MiB a core, and 220 MiB in all on four. The hungriest input that's known takes 14 MiB a core, half of which is the cache of text. The other half grows with the square root of a list that has over 13 million names. A short list's memory is nearly all scratch space: a hundred thousand names take 130 to 360 bytes each.

The buckets below are chosen from a sample with a fixed seed. If input defeats that sample, they're chosen again from the sorted blocks, in a way that no input can defeat. That takes about twice as long, and about the same memory. At worst a bucket is three times the usual size.

## How it works
| File | Its job |
|-|-|
| passes.stet, blocks.stet | Sort a list of over 21,504 names on all cores: first in blocks of neighbours, and then in buckets that merge one piece of each block |
| groups.stet | Sorts one block or bucket, by one of the two merges below |
| runs.stet, keys.stet | The plain merge, for short lists and for long runs that seldom tie |
| lanes.stet, slots.stet | The same merge, 64 at a time in vector lanes, with each key and index in 32 bits |
| cache.stet | Up to 254 bytes of each name in one group, which is where the lanes break their ties |
| order.stet, level.stet, proofs/, proved.stet | The terms and lemmas for the proofs, none of which is compiled. `stet doc FILE --code` prints any other file without its proofs |

## What's proved, and what's tested
**Proved,** of the code that runs, for lists of any length and names of any bytes. That includes the vector lanes, the cache and both passes. The claims are in prefixsort.stet and proved.stet.
- The names come back in bytewise order, and equal names in the order that you gave them.
- Each name comes back exactly once.
- Each shared length is exact, and the first is 0.
- The sort ends, and no index, sum or other check in it can fail.
- A core's cache never holds over 7 MiB.
- The plain merge only searches two names for their first difference if their keys tie, and then begins just past the bytes that are known to match (`goes_first` in runs.stet).

Your text can't be changed, since the sort only borrows it for reading.

**Where the proofs stop.**
- They cover `sort`, and `sort_by` on lists of bytes. With your own type and `name_of`, `sort_by` runs the same code. It's only proved again if a claim of yours relies on it, which adds a few minutes to your first `stet prove`. If your `name_of` panics, so does the sort.
- They don't cover running out of memory or of stack. The sort recurses in two places. The plain merge halves its runs at each level, and each turn in the lanes is proved to leave out at least a quarter of the names.
- They take a parallel loop's passes in order, and rely on Stet to give that result on threads and in vector instructions.
- `stet add` warns of 67 guards and 2 loops, since it doesn't use the claims that rule those out. Those guards are still checked at run time.

**Only tested.**
- The rest of the memory, against a limit of 21 bytes a name and 16 MiB a core. test/ten_million.stet measures it on ten million names, test/memory.stet on long names, lookalikes and crowded buckets, and test/defeated_sample.stet on input that's built to defeat the sample. The tests also check that such input leaves no bucket over three times the usual size.
- Which text is left unread: names whose keys settle a merge, the lines before a tie in the lanes, the stem that a group or a bucket shares, and the inside of a long piece. The tests change or hide that text, or look at what was cached. Nothing bounds the total that's read.
- Real threads. test/core_counts.stet checks every place with `STET_CORES` at 1, 2, 3, 7 and 16. The sort gets no more threads than the machine has cores, and so far it has only been run on four.

The tests also compare the sort with a plain insertion sort on generated names, with blocks of many sizes and with arbitrary splits. The times above are measured by the benchmark, and no test checks them.
