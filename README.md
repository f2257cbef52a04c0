# prefixsort
A stable bytewise sort for long, nearly identical strings, such as generated compound names. It's a merge sort that keeps, beside each name's index, how many bytes the name shares with the one before it and the first byte that differs. Those settle many comparisons without reading any text, and a tie resumes just past what's known to match. The text stays where it is, and the shared lengths come back with the order.

Add it to a program with `stet add PATH/TO/THIS/FOLDER lab/prefixsort`. It needs no permissions.

```
import lab/prefixsort

fn main() {
  names = ["2-methylpentane", "2-methylbutane", "ethanol", "2-methylbutanal"]
  for place in prefixsort.sort(names) {
    Console.print("{names[place.index]} {place.shared}")
  }
}
```
```
2-methylbutanal 0
2-methylbutane 13
2-methylpentane 8
ethanol 0
```

| Call | What it sorts |
|-|-|
| `sort(names)` | Strs, such as `text.lines()` |
| `sort_by(items, name_of)` | Anything else, by the bytes that `name_of` lends. For Texts, pass `name => name.bytes`. For records, `row => row.name.bytes`. For spans of one buffer, `((start, end)) => buffer[start..end]` |

Both return a `Place` for each name, in order. Its `index` is the name's position in the input. Its `shared` is the number of leading bytes that the name has in common with the one before it, or 0 for the first. That counts bytes, so it can end inside a UTF-8 character. Only memory limits the number of names and their length.

demo/main.stet is a program to start from. To run it: `stet build demo/main.stet -o tmp/demo && tmp/demo`.

## Speed and memory
`stet build bench/main.stet -o tmp/bench && tmp/bench` sorts ten million names of about a hundred bytes, and `STET_CORES=1` holds it to one core. These are its times on a shared four-core Xeon with AVX-512, where they vary by a third or more. With AVX2 alone, most inputs take up to a quarter longer.

| Names | Four cores | One core |
|-|-:|-:|
| A library of three stems with four or five substituents, shuffled | 0.45 s | 1.9 s |
| That library, in the order that it was enumerated | 0.25 s | 0.85 s |
| That library, sorted apart from 1% of new names at its end | 0.10 s | 0.32 s |
| A long stem and four numbered substituents | 0.45 s | 1.5 s |
| Peptides, which differ all along their length | 0.52 s | 1.8 s |
| One stem and a serial number | 0.40 s | 1.3 s |
| All the same | 0.07 s | 0.26 s |

Names that have a zero byte before they differ, or that keep parting from each other over many hundreds of bytes, are mostly merged without vectors, and take about three times as long.

A long list takes about 20 bytes for each name, 16 of which are the result, and several megabytes for each core. For the ten million names that's 216 MiB on four cores. The buckets below are chosen from a sample with a fixed seed. If input defeats that sample, they're chosen again from the sorted blocks, in a way that no input can defeat. That takes about twice as long, and no more memory.

## How it works
| File | Its job |
|-|-|
| passes.stet, blocks.stet | Sort a list of over 21,504 names on all cores: first in blocks of neighbours, and then in buckets that merge one piece of each block |
| groups.stet | Sorts one block or bucket, by one of the two merges below |
| runs.stet, keys.stet | The plain merge, for short lists and for long runs that seldom tie |
| lanes.stet, slots.stet | The same merge, 64 at a time in vector lanes, with each key and index in 32 bits |
| cache.stet | Up to 254 bytes of each name in one group, which is where the lanes break their ties |

## What's proved, and what's tested
The rules that a merge relies on are proved, for any names (proved.stet). Of two names that both follow a third:
- If their cached lengths or bytes differ, those give the right order, and the later name's shared length is still right.
- If they tie, the bytes that are skipped really do match, or else the names are equal.
- Comparing on from there, as the plain merge does, gives the right order and the exact shared length.

It's also proved that the lanes' 32-bit slots put names in the same order as those keys do, where the length is at most 254 and the byte isn't zero. So is the shared length that's used to see whether a block is already sorted (groups.stet).

The sort as a whole is only tested: that the merges apply those rules, that the lanes fill their cache and break their ties correctly, that the order is bytewise and stable, that no name is lost or repeated, and that every shared length is exact. The tests compare it with a plain insertion sort on generated names, with blocks of many sizes and with arbitrary splits. test/ten_million.stet checks every place among ten million names on real threads, and the memory that they take. Indexes that the compiler couldn't prove in range are checked at run time.
