# Notes

## Open questions
- Is rule 5 about the process's peak, as the ticket measures it, or also about a `tasks.Limits` cap on memory? I've taken it to be the peak. To keep that within the limit over requests in turn, long lists reserve 32 MiB that they mostly don't write (lists.stet), and such a cap counts all of it. So 300,000 names, which used to sort under a cap of 16 MiB, now need about 70. Without that room, a growing catalogue's peak goes up to 24 MiB over the limit.

## Rules that must always hold
1. My names come back in bytewise order, and a name comes before any longer one that begins with it.
2. Equal names stay in the order that I gave them.
3. No name is lost or repeated, even if it's empty, a duplicate or a prefix of another.
4. Each shared length is what I'd count by comparing that name with the one before it.
5. My text is never moved or changed, and sorting takes only a few words of memory for each name and some megabytes for each core, whatever the names are. For up to ten million names, that's at most 21 bytes and 16 MiB. A short list may keep each core's scratch space. Adding a batch has the same limit, counted over the whole list, apart from my old places. So has correcting a name. That holds when one process makes several requests in turn, too.
6. A merge doesn't compare bytes again that it knows to match, so ten million long names sort in seconds. These are the exceptions:
   - In vector lanes, a tie resumes at the start of the 64-byte line that has the first unknown byte. To find where each lane begins, a few names are compared from the start of what's cached.
   - Each pass, and each turn in the lanes, begins afresh, apart from a stem that all of its names are known to share. So a bucket compares the names of its short pieces again. It skips what its two splitters share, unless those pieces have fewer than 400 names in all.
   - A block, and each later turn in the lanes, is first checked for being in order and for having a stem. If either check fails, what it matched is forgotten.
   - A name that begins a run or a bucket, or whose shared length was too long to pack, is compared from its first byte.
7. However I split my names into batches, adding them in turn gives just what one sort gives.
8. With right places, a lookup or a list of duplicates misses no name that belongs, and has none that doesn't.
9. The check passes the right places, and no others.
10. Whatever places I give, no request crashes or hangs, and neither adding nor correcting ever loses or repeats a name. Every request refuses more places than names, and adding and correcting refuse an index that's repeated or isn't below the number of places. Correcting also refuses an edited index that isn't below that number. A refusal says why.
11. N places cover my first N names, and only adding looks at any later ones.
12. Among ten million names, a lookup or a correction reads at most 100, and adding 100 more reads at most 10,000 of the old ones, whatever the names are. Listing the duplicates compares no text.
13. If my places were right before I edited one name, correcting it gives just what sorting the covered names afresh gives. So it goes among its equals by its index.
14. Correcting a name never changes the order of the others among themselves.
15. If I change my list only as README.md's rule says, my places are always just what one sort of the covered names gives.

## Other rules
- The result is the same on any number of cores.
- `name_of` may be called several times for an item, thousands of times for a few of them, and from any thread, so it should be cheap.
