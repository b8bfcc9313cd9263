// What a table holds, the claims that all of its calls keep, and the helpers that they share.

part of nat

// It's unique because a copy would hand out the same ports again.
pub unique type Table {
  pub readonly config: Config,
  // The latest time that the device has given. A pool is brought up to it before it's used.
  now: MonotonicTime,
  pools: [Pool; 3],
  backlog: Backlog<Place> = Backlog(),
  own_limits: OwnLimits = Map(),
}
  claim @config.quarantine >= 0s
  claim @pool(:tcp).rules.timeout == @config.tcp_timeout
  claim @pool(:udp).rules.timeout == @config.udp_timeout
  claim @pool(:icmp).rules.timeout == @config.icmp_timeout
  claim every ports in @pools {
    ports.rules.first_port == @config.first_port
      and ports.rules.last_port == @config.last_port
      and ports.rules.quarantine == @config.quarantine
  }
  claim every ports in @pools { ports.now() <= @now }
  claim every pub method { keeps_device_time(old @now, @now) }
  claim every pub method {
    @config == old @config
      and every protocol: Protocol { does_no_harm((old self).pool(protocol), @pool(protocol)) }
  }
  // Nothing but a close ends a mapping before its timeout.
  claim every pub method except [close] {
    every protocol: Protocol {
      keeps_active_mappings((old self).pool(protocol), @pool(protocol))
    }
  }
  claim every pub method {
    every protocol: Protocol {
      waits_for_removals((old self).pool(protocol), @pool(protocol), protocol)
    }
  }
  // The table knows of every entry that the device may have, and installs none that clashes with
  // one.
  claim every pub method { @tracks_entries(old self) and Device.install.calls.size <= 1 }
  claim every pub method {
    before Device.install(entry) {
      every other: Entry {
        if (old self).may_have_entry(other) {
          entry.flow != other.flow and not share_a_port(entry, other)
        }
      }
    }
  }
  // No call goes on waiting once its caller is out of time, since Stet stops a task that does.
  claim every pub method {
    before Device.install(_) { is_in_time() }
  }
  claim every pub method {
    before Device.remove(_) { is_in_time() }
  }
  // The methods that are left out here can't remove an entry, as their `uses` lists show.
  claim every pub method except [
    confirm,
    abandon,
    refresh,
    refresh_inbound,
    set_limit,
    clear_limit,
    usage,
    hosts,
  ] {
    every protocol: Protocol { rests_from_removals(@pool(protocol), protocol, old @now) }
  }
  // An offer never times out, and the two calls that finish one leave the others alone.
  claim every pub method except [confirm, abandon] { @keeps_offers(old self) }
  // Only traffic starts a timeout.
  claim every pub method except [confirm, refresh, refresh_inbound] {
    @records_no_traffic(old self)
  }
  // A port's host is settled when it's offered, so it goes on counting against that host to the end
  // of its quarantine.
  claim every pub method except [offer, abandon] {
    every protocol: Protocol {
      identical(@pool(protocol).last_hosts, (old self).pool(protocol).last_hosts)
    }
  }
  claim every pub method except [set_limit, clear_limit] { identical(@own_limits, old @own_limits) }

// Brings the table's time up to the device's, and returns it. It never goes back.
fn read_clock(edit now: MonotonicTime) -> MonotonicTime {
  now = max(now, Device.now())
  now
}

// Brings a pool's time, and its hosts' counts, up to the device's time.
fn catch_up(edit ports: Pool, edit now: MonotonicTime) {
  proved require ports.now() <= now
  claim Device.now.calls.size == 1
    and Device.now.calls[0].result is some(time)
    and now == max(old now, time)
  claim ports.now() == now and ports.hosts.is_current(now) and only_aged(old ports, ports)

  ports.advance(read_clock(edit now))
  ports.end_rests()
}

fn Table.state(self, protocol: Protocol, outer_port: u16) -> State {
  @pools[Int(protocol)].state(outer_port)
}

fn flow_of(inner: Endpoint, protocol: Protocol) -> Flow {
  Flow { address: inner.address, port: inner.port, protocol }
}

fn Flow.inner(self) -> Endpoint { Endpoint { address: @address, port: @port } }

// The terms that the claims above are written in. The other parts use them too. Three are
// `internal` only because check would call them unused, with Table's methods in other files.

spec fn Table.pool(self, protocol: Protocol) -> Pool { @pools[Int(protocol)] }

// The time is the latest that the device has given, in this call or an earlier one.
spec fn keeps_device_time(before: MonotonicTime, after: MonotonicTime) -> Bool {
  after >= before
    and (after == before or any Device.now() returned time { after == time })
    and every Device.now() returned time { time <= after }
}

// A port that may have an entry stays out of use until the device says that it removed that entry.
spec fn waits_for_removals(before: Pool, after: Pool, protocol: Protocol) -> Bool {
  every port: u16 {
    if before.state(port) is :mapped(inner, _) | :awaiting_removal(inner) {
      after.state(port) is :mapped(_, _) | :awaiting_removal(_)
        or Device.remove(Entry {
          flow: flow_of(inner, protocol),
          outer_port: port,
        }) returned :removed
    }
  }
}

// An entry counts from any install that didn't certainly fail, until the device says it removed it.
internal spec fn Table.tracks_entries(self, before: Table) -> Bool {
  (every Device.install(entry) returned answer { answer is :failed or @may_have_entry(entry) })
    and every entry: Entry {
      if before.may_have_entry(entry) {
        @may_have_entry(entry) or Device.remove(entry) returned :removed
      }
    }
}

// Whether the device may have this entry, as far as the table knows.
spec fn Table.may_have_entry(self, entry: Entry) -> Bool {
  @state(entry.flow.protocol, entry.outer_port) is :mapped(inner, _) | :awaiting_removal(inner)
    and inner == entry.flow.inner()
}

spec fn share_a_port(a: Entry, b: Entry) -> Bool {
  a.flow.protocol == b.flow.protocol and a.outer_port == b.outer_port
}

// No wait has said that the caller is canceled or past its deadline.
spec fn is_in_time() -> Bool {
  not Device.install returned :canceled and not Device.remove returned :canceled
}

// A quarantine is dated by a reading of the clock that's made after the entry's removal.
spec fn rests_from_removals(ports: Pool, protocol: Protocol, start: MonotonicTime) -> Bool {
  after Device.remove(entry) returned :removed {
    entry.flow.protocol != protocol
      or any Device.now() returned time { rests_from(ports, entry.outer_port, max(start, time)) }
  }
}

// The port's quarantine is dated no earlier than this, or it needed none and has been offered
// again.
spec fn rests_from(ports: Pool, port: u16, earliest: MonotonicTime) -> Bool {
  (ports.state(port) is :quarantined(freed) and freed >= earliest)
    or (ports.state(port) is :offered(_) and ports.rules.quarantine == 0s)
}

internal spec fn Table.keeps_offers(self, before: Table) -> Bool {
  every protocol: Protocol {
    every port: u16 {
      if before.state(protocol, port) is :offered(inner) {
        @state(protocol, port) == :offered(inner)
      }
    }
  }
}

internal spec fn Table.records_no_traffic(self, before: Table) -> Bool {
  every protocol: Protocol {
    every port: u16 {
      if @state(protocol, port) is :mapped(_, _) {
        @state(protocol, port) == before.state(protocol, port)
      }
    }
  }
}

// Time may have passed, but no port has changed.
spec fn only_aged(before: Pool, after: Pool) -> Bool {
  after.rules == before.rules
    and identical(after.last_hosts, before.last_hosts)
    and after.charges() == before.charges()
    and every port: u16 { after.state(port) == before.state(port) }
}

// The other protocols are just as they were.
spec fn Table.only_changed_for(self, before: Table, protocol: Protocol) -> Bool {
  every other: Protocol {
    other == protocol or identical(@pool(other), before.pool(other))
  }
}

// No port but this one has changed its state.
spec fn Table.only_changed_at(self, before: Table, protocol: Protocol, port: u16) -> Bool {
  @only_changed_for(before, protocol) and every other: u16 {
    other == port or @state(protocol, other) == before.state(protocol, other)
  }
}
