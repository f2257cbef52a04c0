# Notes

## Open questions
- SPEC.md says that merges skip the bytes already matched. Does that have to hold for every byte? The tuned sort compares some again, because that's faster than keeping track of them. Rule 6 lists where. I've kept the speed, since the spec's aim is to sort in seconds. A strict reading would mean going back to the plain merge, which took about two and a half times as long. The price is a worse worst case: 400 names of a megabyte, among others that were chosen to force a dozen turns in the lanes, took 2.4 s, where the plain merge sorts the long ones alone in 0.09 s.
- SPEC.md asks for a few words of memory for each name. Does that have to hold for short lists too? Ten million names take about three words each on four cores, but a hundred thousand take 16 to 45, since each core's scratch space is the same. I've kept that, since the spec speaks of ten million and leaves the cache to the builder. A strict reading would mean using the plain merge for lists of under about a million names, and fewer cores on a large machine.

## Rules that must always hold
1. My names come back in bytewise order, and a name comes before any longer one that begins with it.
2. Equal names stay in the order that I gave them.
3. No name is lost or repeated, even if it's empty, a duplicate or a prefix of another.
4. Each shared length is what I'd count by comparing that name with the one before it.
5. My text is never moved or changed, and sorting takes only a few words of memory for each name and some megabytes for each core, whatever the names are. For up to ten million names, that's at most 21 bytes and 16 MiB.
6. A merge doesn't compare bytes again that it knows to match, so ten million long names sort in seconds. These are the exceptions:
   - In vector lanes, a tie resumes at the start of the 64-byte line that has the first unknown byte. To find where each lane begins, a few names are compared from the start of what's cached.
   - Each pass, and each turn in the lanes, begins afresh, apart from a stem that all of its names are known to share. So a bucket compares the names of its short pieces again. It skips what its two splitters share, unless those pieces have fewer than 400 names in all.
   - A block, and each later turn in the lanes, is first checked for being in order and for having a stem. If either check fails, what it matched is forgotten.
   - A name that begins a run or a bucket, or whose shared length was too long to pack, is compared from its first byte.

## Other rules
- The result is the same on any number of cores.
- `name_of` may be called several times for an item, thousands of times for a few of them, and from any thread, so it should be cheap.
