// The NAT table for one tunnel endpoint. It gives inner flows their outer ports, and takes the
// ports back when the flows go quiet or are closed.

pub module

must only panic explicitly

import addr { Addr, Endpoint }
import ./internal/backlog { Attempt, Backlog, Report }
import ./internal/charges { count_at, counts_are_exact, held_by, is_wait_below, resting_for }
import ./internal/pool {
  Pool, Rules, State, an_offer_adds_one, does_no_harm, keeps_active_mappings,
}

part table/errors
part table/starting
part table/offers
part table/traffic
part table/ending
part table/removals
part table/limits

// Each protocol has the whole range of ports to itself. For ICMP, the port is the query's id.
pub type Protocol = tcp | udp | icmp

// The inner end of a connection.
pub data Flow { address: Addr, port: u16, protocol: Protocol }

// A forwarding entry on the device.
pub data Entry { flow: Flow, outer_port: u16 }

// The tunnel endpoint's device. The table waits for as long as a call takes, so any time limit is
// up to the provider or the table's caller.
pub port Device {
  now() readonly -> MonotonicTime

  // Only answer `failed` if the entry certainly isn't on the device.
  install(entry: Entry) within forever -> installed | failed

  // Remove the entry that matches in both flow and port. If there's none, answer `removed` too.
  // Once a removal is answered `removed`, no earlier install or removal of that entry may still
  // take effect.
  remove(entry: Entry) within forever -> removed | failed
}

// The default times are those of RFC 5382 (TCP), 4787 (UDP), 5508 (ICMP) and 6888 (quarantine).
pub data Config {
  first_port: u16 = 1024,
  last_port: u16 = 65_535,
  tcp_timeout: Duration = 124m,
  udp_timeout: Duration = 5m,
  icmp_timeout: Duration = 1m,
  quarantine: Duration = 2m,
  // How many ports each host may tie up. A limit of 0 allows no new flows.
  tcp_limit: u16? = none,
  udp_limit: u16? = none,
  icmp_limit: u16? = none,
}

pub fn Config.timeout(self, protocol: Protocol) -> Duration uses nothing {
  match protocol {
    :tcp => @tcp_timeout
    :udp => @udp_timeout
    :icmp => @icmp_timeout
  }
}

pub fn Config.limit(self, protocol: Protocol) -> u16? uses nothing {
  match protocol {
    :tcp => @tcp_limit
    :udp => @udp_limit
    :icmp => @icmp_limit
  }
}

// What a call of `expire` did.
pub data Sweep {
  expired: Int,    // How many mappings it ended.
  unremoved: Int,  // How many ports stay out of use, since the device may still have their entries.
}

// The ports that count against a host, for one protocol.
pub data Usage {
  host: Addr,
  offered: Size,
  mapped: Size,
  awaiting_removal: Size,
  resting: Size,  // Its old ports that are still in quarantine.
  limit: u16?,    // The limit that's in force.
}

pub fn Usage.count(self) -> Int uses nothing { @offered + @mapped + @awaiting_removal + @resting }

// An outer port that's held for a flow, until the table that made it confirms or abandons it.
pub unique type Offer { pub readonly flow: Flow, pub readonly outer_port: u16 } must finish

// It's unique because a copy would hand out the same ports again.
pub unique type Table {
  pub readonly config: Config,
  // The latest time that the device has given. A pool is brought up to it before it's used.
  now: MonotonicTime,
  pools: [Pool; 3],
  backlog: Backlog<Place> = Backlog(),
  own_limits: OwnLimits = Map(),
}
  claim @config.quarantine >= 0s
  claim @pool(:tcp).rules.timeout == @config.tcp_timeout
  claim @pool(:udp).rules.timeout == @config.udp_timeout
  claim @pool(:icmp).rules.timeout == @config.icmp_timeout
  claim every ports in @pools {
    ports.rules.first_port == @config.first_port
      and ports.rules.last_port == @config.last_port
      and ports.rules.quarantine == @config.quarantine
  }
  claim every ports in @pools { ports.now() <= @now }
  claim every pub method { keeps_device_time(old @now, @now) }
  claim every pub method {
    @config == old @config
      and every protocol: Protocol { does_no_harm((old self).pool(protocol), @pool(protocol)) }
  }
  // Nothing but a close ends a mapping before its timeout.
  claim every pub method except [close] {
    every protocol: Protocol {
      keeps_active_mappings((old self).pool(protocol), @pool(protocol))
    }
  }
  claim every pub method {
    every protocol: Protocol {
      waits_for_removals((old self).pool(protocol), @pool(protocol), protocol)
    }
  }
  // The table knows of every entry that the device may have, and installs none that clashes with
  // one.
  claim every pub method { @tracks_entries(old self) and Device.install.calls.size <= 1 }
  claim every pub method {
    before Device.install(entry) {
      every other: Entry {
        if (old self).may_have_entry(other) {
          entry.flow != other.flow and not share_a_port(entry, other)
        }
      }
    }
  }
  // No call goes on waiting once its caller is out of time, since Stet stops a task that does.
  claim every pub method {
    before Device.install(_) { is_in_time() }
  }
  claim every pub method {
    before Device.remove(_) { is_in_time() }
  }
  // The methods that are left out here can't remove an entry, as their `uses` lists show.
  claim every pub method except [
    confirm,
    abandon,
    refresh,
    refresh_inbound,
    set_limit,
    clear_limit,
    usage,
    hosts,
  ] {
    every protocol: Protocol { rests_from_removals(@pool(protocol), protocol, old @now) }
  }
  // An offer never times out, and the two calls that finish one leave the others alone.
  claim every pub method except [confirm, abandon] { @keeps_offers(old self) }
  // Only traffic starts a timeout.
  claim every pub method except [confirm, refresh, refresh_inbound] {
    @records_no_traffic(old self)
  }
  // A port's host is settled when it's offered, so it goes on counting against that host to the end
  // of its quarantine.
  claim every pub method except [offer, abandon] {
    every protocol: Protocol {
      identical(@pool(protocol).last_hosts, (old self).pool(protocol).last_hosts)
    }
  }
  claim every pub method except [set_limit, clear_limit] { identical(@own_limits, old @own_limits) }

// Brings the table's time up to the device's, and returns it. It never goes back.
fn read_clock(edit now: MonotonicTime) -> MonotonicTime {
  now = max(now, Device.now())
  now
}

// Brings a pool's time, and its hosts' counts, up to the device's time.
fn catch_up(edit ports: Pool, edit now: MonotonicTime) {
  proved require ports.now() <= now
  claim Device.now.calls.size == 1
    and Device.now.calls[0].result is some(time)
    and now == max(old now, time)
  claim ports.now() == now and ports.hosts.is_current(now) and only_aged(old ports, ports)

  ports.advance(read_clock(edit now))
  ports.end_rests()
}

fn Table.state(self, protocol: Protocol, outer_port: u16) -> State {
  @pools[Int(protocol)].state(outer_port)
}

fn flow_of(inner: Endpoint, protocol: Protocol) -> Flow {
  Flow { address: inner.address, port: inner.port, protocol }
}

fn Flow.inner(self) -> Endpoint { Endpoint { address: @address, port: @port } }

// The claims above are written in terms of these definitions.

spec fn Table.pool(self, protocol: Protocol) -> Pool { @pools[Int(protocol)] }

spec fn only_aged(before: Pool, after: Pool) -> Bool {
  after.rules == before.rules
    and identical(after.last_hosts, before.last_hosts)
    and after.charges() == before.charges()
    and every port: u16 { after.state(port) == before.state(port) }
}

// Whether the device may have this entry, as far as the table knows.
spec fn Table.may_have_entry(self, entry: Entry) -> Bool {
  @state(entry.flow.protocol, entry.outer_port) is :mapped(inner, _) | :awaiting_removal(inner)
    and inner == entry.flow.inner()
}

// An entry counts from any install that didn't certainly fail, until the device says it removed it.
spec fn Table.tracks_entries(self, before: Table) -> Bool {
  (every Device.install(entry) returned answer { answer is :failed or @may_have_entry(entry) })
    and every entry: Entry {
      if before.may_have_entry(entry) {
        @may_have_entry(entry) or Device.remove(entry) returned :removed
      }
    }
}

spec fn share_a_port(a: Entry, b: Entry) -> Bool {
  a.flow.protocol == b.flow.protocol and a.outer_port == b.outer_port
}

spec fn Table.keeps_offers(self, before: Table) -> Bool {
  every protocol: Protocol {
    every port: u16 {
      if before.state(protocol, port) is :offered(inner) {
        @state(protocol, port) == :offered(inner)
      }
    }
  }
}

spec fn Table.records_no_traffic(self, before: Table) -> Bool {
  every protocol: Protocol {
    every port: u16 {
      if @state(protocol, port) is :mapped(_, _) {
        @state(protocol, port) == before.state(protocol, port)
      }
    }
  }
}

// No wait has said that the caller is canceled or past its deadline.
spec fn is_in_time() -> Bool {
  not Device.install returned :canceled and not Device.remove returned :canceled
}

// A port that may have an entry stays out of use until the device says that it removed that entry.
spec fn waits_for_removals(before: Pool, after: Pool, protocol: Protocol) -> Bool {
  every port: u16 {
    if before.state(port) is :mapped(inner, _) | :awaiting_removal(inner) {
      after.state(port) is :mapped(_, _) | :awaiting_removal(_)
        or Device.remove(Entry {
          flow: flow_of(inner, protocol),
          outer_port: port,
        }) returned :removed
    }
  }
}

// The port's quarantine is dated no earlier than this, or it needed none and has been offered
// again.
spec fn rests_from(ports: Pool, port: u16, earliest: MonotonicTime) -> Bool {
  (ports.state(port) is :quarantined(freed) and freed >= earliest)
    or (ports.state(port) is :offered(_) and ports.rules.quarantine == 0s)
}

// A quarantine is dated by a reading of the clock that's made after the entry's removal.
spec fn rests_from_removals(ports: Pool, protocol: Protocol, start: MonotonicTime) -> Bool {
  after Device.remove(entry) returned :removed {
    entry.flow.protocol != protocol
      or any Device.now() returned time { rests_from(ports, entry.outer_port, max(start, time)) }
  }
}

// The time is the latest that the device has given, in this call or an earlier one.
spec fn keeps_device_time(before: MonotonicTime, after: MonotonicTime) -> Bool {
  after >= before
    and (after == before or any Device.now() returned time { after == time })
    and every Device.now() returned time { time <= after }
}

spec fn Table.only_changed_for(self, before: Table, protocol: Protocol) -> Bool {
  every other: Protocol {
    other == protocol or identical(@pool(other), before.pool(other))
  }
}

spec fn Table.only_changed_at(self, before: Table, protocol: Protocol, port: u16) -> Bool {
  @only_changed_for(before, protocol) and every other: u16 {
    other == port or @state(protocol, other) == before.state(protocol, other)
  }
}
