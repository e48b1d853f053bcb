// Laws about several calls. This file is only here for its proofs, and users can't import it.

import ./core/meter { Report }
import ./core/stage { Tracker }

// Reports that differ only in time spent starved or blocked leave a stage with the same
// measurements and the same curve.
pub fn waiting_is_free(take one: Tracker, reports: [Report], others: [Report]) -> ProofOnly<Bool> {
  require reports.size == others.size
  require every at, report in reports {
    report.items_in == others[at].items_in
      and report.items_out == others[at].items_out
      and report.busy == others[at].busy
  }

  claim if succeeds { result }

  var twin = copy one
  one.observe(reports)
  twin.observe(others)
  proof_only(identical(one.meter, twin.meter) and identical(one.curve, twin.curve))
}
