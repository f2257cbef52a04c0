// Runs itself on several numbers of cores. Only one result passes the checks, so it's the same on
// all of them. A count above the machine's own gives no more threads than that one does.

import cores
import ../bench/library { Order }
import ./support/checks { Fault }
import ./support/children

fn main() {
  if children.own_number() is none { return children.run(core_counts: ["1", "2", "3", "7", "16"]) }
  sort_on(Env.get("STET_CORES")?.to_int() else panic("the parent sets it"))
}

fn sort_on(count: Int) {
  if cores.count() != count {
    fail Fault { load: "{count} cores", what: "it has {cores.count()}" }
  }

  // A million names have more blocks than there are batches, and 30,000 have just two buckets.
  for size in [1_000_000, 30_000] {
    for order in Order.all {
      text = library.lines(order, size)
      checks.check_sort("{order.name} on {count} cores", text.lines())
    }
  }
}
