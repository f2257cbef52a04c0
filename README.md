# prefixsort
A stable merge sort for long, nearly identical strings, as SPEC.md describes.
