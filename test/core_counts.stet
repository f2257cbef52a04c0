// Runs itself on several numbers of cores. Only one result passes the checks, so it's the same on
// all of them. A count above the machine's own gives no more threads than that one does.

import cores
import exec
import ../bench/library { Order }
import ./support/checks { Fault }

fn main() {
  if not Env.args().is_empty() {
    return sort_on(Env.get("STET_CORES")?.to_int() else panic("the parent sets it"))
  }

  counts: List<Literal> = ["1", "2", "3", "7", "16"]
  for count in counts {
    start = exec.Start {
      settings: [exec.EnvVar { name: "STET_CORES", value: "{count}" }],
      output: :inherit,
      error: :inherit,
    }

    if exec.run("/proc/self/exe child", start).code() != 0 {
      fail Fault { load: "{count} cores", what: "the run failed" }
    }
  }
}

fn sort_on(count: Int) {
  if cores.count() != count {
    fail Fault { load: "{count} cores", what: "it has {cores.count()}" }
  }

  // A million names have more blocks than there are batches, and 30,000 have just two buckets.
  for size in [1_000_000, 30_000] {
    for order in Order.all {
      text = library.lines(order, size)
      checks.check_sort("{order.name} on {count} cores", text.lines())
    }
  }
}
