// The NAT table for one tunnel endpoint. It gives inner flows their outer ports, and takes the
// ports back when the flows go quiet or are closed.
//
// This file has the types that users write and read. The calls are `Table`'s methods, and
// `stet doc nat.stet` lists them with their signatures. They're in these parts:
//
//     table/starting.stet  new, resume
//     table/offers.stet    offer, confirm, abandon, has_offer
//     table/traffic.stet   refresh, refresh_inbound, outer_port, inner_flow
//     table/ending.stet    close, expire
//     table/limits.stet    set_limit, clear_limit, usage, hosts
//
// table/errors.stet says why they can fail, table/state.stet has `Table` and the claims that every
// call keeps, and table/removals.stet gets entries off the device. A part ends with the terms of
// its claims, and those about a single pool are at the end of internal/pool.stet.

pub module

must only panic explicitly

import addr { Addr, Endpoint }
import ./internal/backlog { Attempt, Backlog, Report }
import ./internal/charges { count_at, counts_are_exact, held_by, is_wait_below, resting_for }
import ./internal/pool {
  Pool, Rules, State, an_offer_adds_one, does_no_harm, keeps_active_mappings,
}

part table/errors
part table/starting
part table/offers
part table/traffic
part table/ending
part table/removals
part table/limits
part table/state

// Each protocol has the whole range of ports to itself. For ICMP, the port is the query's id.
pub type Protocol = tcp | udp | icmp

// The inner end of a connection.
pub data Flow { address: Addr, port: u16, protocol: Protocol }

// A forwarding entry on the device.
pub data Entry { flow: Flow, outer_port: u16 }

// The tunnel endpoint's device. The table waits for as long as a call takes, so any time limit is
// up to the provider or the table's caller.
pub port Device {
  now() readonly -> MonotonicTime

  // Only answer `failed` if the entry certainly isn't on the device.
  install(entry: Entry) within forever -> installed | failed

  // Remove the entry that matches in both flow and port. If there's none, answer `removed` too.
  // Once a removal is answered `removed`, no earlier install or removal of that entry may still
  // take effect.
  remove(entry: Entry) within forever -> removed | failed
}

// The default times are those of RFC 5382 (TCP), 4787 (UDP), 5508 (ICMP) and 6888 (quarantine).
pub data Config {
  first_port: u16 = 1024,
  last_port: u16 = 65_535,
  tcp_timeout: Duration = 124m,
  udp_timeout: Duration = 5m,
  icmp_timeout: Duration = 1m,
  quarantine: Duration = 2m,
  // How many ports each host may tie up. A limit of 0 allows no new flows.
  tcp_limit: u16? = none,
  udp_limit: u16? = none,
  icmp_limit: u16? = none,
}

pub fn Config.timeout(self, protocol: Protocol) -> Duration uses nothing {
  match protocol {
    :tcp => @tcp_timeout
    :udp => @udp_timeout
    :icmp => @icmp_timeout
  }
}

pub fn Config.limit(self, protocol: Protocol) -> u16? uses nothing {
  match protocol {
    :tcp => @tcp_limit
    :udp => @udp_limit
    :icmp => @icmp_limit
  }
}

// What a call of `expire` did.
pub data Sweep {
  expired: Int,    // How many mappings it ended.
  unremoved: Int,  // How many ports stay out of use, since the device may still have their entries.
}

// The ports that count against a host, for one protocol.
pub data Usage {
  host: Addr,
  offered: Size,
  mapped: Size,
  awaiting_removal: Size,
  resting: Size,  // Its old ports that are still in quarantine.
  limit: u16?,    // The limit that's in force.
}

pub fn Usage.count(self) -> Int uses nothing { @offered + @mapped + @awaiting_removal + @resting }

// An outer port that's held for a flow, until the table that made it confirms or abandons it.
pub unique type Offer { pub readonly flow: Flow, pub readonly outer_port: u16 } must finish
