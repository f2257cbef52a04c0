# Notes

## Open questions
None.

## Rules that must always hold
1. My names come back in bytewise order, and a name comes before any longer one that begins with it.
2. Equal names stay in the order that I gave them.
3. No name is lost or repeated, even if it's empty, a duplicate or a prefix of another.
4. Each shared length is what I'd count by comparing that name with the one before it.
5. My text is never moved or changed, and sorting takes only a few words of memory for each name.
6. It's a merge sort whose ties resume past the bytes that are known to match (in vector lanes, at the 64-byte line that has the first unknown one), so ten million long names sort in seconds.

## Other rules
- The result is the same on any number of cores.
- `name_of` may be called several times for an item, and from any thread, so it should be cheap.
