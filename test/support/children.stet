// Lets a script start itself again, to give each of its loads a process of its own. That's needed
// since a peak of memory never falls, and a process can't change its number of cores.

import exec
import tasks
import ./checks { Fault }

// Returns this child's number, or none in the script that the children are started from.
pub fn own_number() -> Int? {
  [arg] = Env.args() else return none
  arg.to_int() else panic("the parent gives each child its number")
}

// Starts a child for each of these values of STET_CORES, where none means the script's own cores.
// The children are numbered from 0, and it fails if any of them does.
pub fn run(core_counts: [Literal?], at_once: Size = 1) {
  numbers = List.filled_by(core_counts.size, number => number)
  passed = tasks.map(numbers, max_tasks: at_once, number => passes(number, core_counts[number]))
  failed = numbers.filter(number => not passed[number])
  if not failed.is_empty() {
    fail Fault { load: "children {failed}", what: "the run failed" }
  }
}

fn passes(number: Int, core_count: Literal?) -> Bool {
  var start = exec.Start { output: :inherit, error: :inherit }
  if core_count is some(count) {
    start.settings.push(exec.EnvVar { name: "STET_CORES", value: "{count}" })
  }

  exec.run("/proc/self/exe {number}", start).code() == 0
}
