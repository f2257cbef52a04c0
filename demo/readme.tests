// Lets each demo's tests check that README.md has it just as it runs.

const text: [u8] = embed "../README.md"

// Whether README.md has the program, from its import on, and then its output.
pub fn shows(source: [u8], output: Str) -> Bool {
  program = source.cut_bytes("import prefixsort\n").1 else panic("the demo imports the package")
  text.contains(concat(["import lab/prefixsort\n", program, "```\n```\n", output, "```"]))
}
