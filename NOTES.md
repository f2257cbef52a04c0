# Notes

## Rules that must always hold
1. My names come back in bytewise order, and a name comes before any longer one that begins with it.
2. Equal names stay in the order that I gave them.
3. Sorting, adding and correcting never lose or repeat a name, even if it's empty, a duplicate or a prefix of another, and whatever places I give.
4. Each shared length is what I'd count by comparing that name with the one before it.
5. My text is never moved or changed. Sorting, adding and correcting take only a few words of memory for each name and some megabytes for each core, whatever the names are. For up to ten million names, the process's peak grows by at most 21 bytes a name and 16 MiB a core, even over several requests in turn. That's counted over the whole list, apart from my old places. A short list may keep each core's scratch space.
6. A merge doesn't compare bytes again that it knows to match, so ten million long names sort in seconds. These are the exceptions:
   - In vector lanes, a tie resumes at the start of the 64-byte line that has the first unknown byte. To find where each lane begins, a few names are compared from the start of what's cached.
   - Each pass, and each turn in the lanes, begins afresh, apart from a stem that all of its names are known to share. So a bucket compares the names of its short pieces again. It skips what its two splitters share, unless those pieces have fewer than 400 names in all.
   - A block, and each later turn in the lanes, is first checked for being in order and for having a stem. If either check fails, what it matched is forgotten.
   - A name that begins a run or a bucket, or whose shared length was too long to pack, is compared from its first byte.
7. If I change my list only as README.md's rule says, my places are always just what one sort of the covered names gives. That holds however I split my names into batches, and whichever name I edit and correct, so a corrected name goes among its equals by its index.
8. Whatever places I give, correcting a name never changes the order of the others among themselves.
9. With right places, a lookup or a list of duplicates misses no name that belongs, and has none that doesn't.
10. The check passes the right places, and no others.
11. Whatever places I give, no request crashes or hangs. Every request refuses more places than names, and adding and correcting refuse an index that's repeated or isn't below the number of places. Correcting also refuses an edited index that isn't below that number. A refusal says why.
12. N places cover my first N names, and only adding looks at any later ones.
13. Among ten million names, a lookup or a correction reads at most 100, and adding 100 more reads at most 10,000 of the old ones, whatever the names are. Listing the duplicates compares no text.

## Other rules
- The result is the same on any number of cores.
- `name_of` may be called several times for an item, thousands of times for a few of them, and from any thread, so it should be cheap.
