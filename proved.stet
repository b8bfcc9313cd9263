// Laws that compare several calls. This file is only here for its proofs.
import ./internal/pool { Pool, does_no_harm }
import ./nat { Flow, Table }

pub proof fn mappings_never_share_a_port(table: Table, a: Flow, b: Flow) {
  require a != b and a.protocol == b.protocol
  claim table.outer_port(a) is none or table.outer_port(a) != table.outer_port(b)
}

pub proof fn lookups_agree(table: Table, flow: Flow, port: u16) {
  claim (table.outer_port(flow) == port) == (table.inner_flow(flow.protocol, port) == flow)
}

// `resume` starts this rest in every pool, and no call does harm. So after a restart, nothing is
// offered for a full quarantine.
pub proof fn a_restart_rest_lasts_a_full_quarantine(
  before: Pool,
  after: Pool,
  start: MonotonicTime,
) {
  require before.is_in_restart_rest(start) and does_no_harm(before, after)
  claim after.is_in_restart_rest(start) or after.now() - start >= before.rules.quarantine
}
