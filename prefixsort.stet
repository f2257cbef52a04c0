// A stable merge sort for long, nearly identical strings.

pub module
