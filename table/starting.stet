// Making a table, for a device that's unused or after a restart.

part of nat

// Makes a table whose ports are all free. If another table has used the device, call `resume`.
pub fn Table.new(config: Config = Config {}) -> Table fails ConfigError uses nothing {
  claim succeeds == config.is_valid()
  claim if fails ConfigError(fault) { config.has_fault(fault) }
  claim if succeeds { result.config == config and result.own_limits.is_empty() }

  // Its time never goes back, so any later start could hide the device's clock.
  claim if succeeds { result.now == MonotonicTime.distant_past() }
  claim if succeeds {
    every protocol: Protocol {
      every port in config.first_port..=config.last_port { result.state(protocol, port) == :free }
    }
  }

  if config.first_port == 0 { fail :port_zero }
  if config.last_port < config.first_port { fail :empty_range }
  if config.quarantine < 0s { fail :negative_quarantine }
  for protocol in Protocol.all {
    if config.timeout(protocol) <= 0s { fail :timeout_not_positive(protocol) }
  }

  tcp = Pool.new(rules_for(config, :tcp))
  udp = Pool.new(rules_for(config, :udp))
  icmp = Pool.new(rules_for(config, :icmp))
  Table { config, now: MonotonicTime.distant_past(), pools: [tcp, udp, icmp] }
}

// Makes a table that takes over the entries that were found on the device, as after a restart. Each
// becomes a mapping, as if it had just had traffic, in the list's order. Every other port begins a
// full quarantine, since the old table may just have freed it.
pub fn Table.resume(config: Config, entries: [Entry]) -> Table fails ConfigError | ResumeError
    uses Device.now {
  claim (fails ConfigError(_)) == not config.is_valid()
  claim if fails ConfigError(fault) { config.has_fault(fault) }
  claim if succeeds { is_valid_up_to(config, entries, entries.size) }
  claim if fails ResumeError(fault) {
    any at in 0..entries.size {
      is_valid_up_to(config, entries, at) and fault_at(config, entries, at) == fault
    }
  }

  claim if succeeds {
    result.config == config and any Device.now() returned time { result.now == time }
  }

  // It has just the mappings that it was given, and every other port has only begun to rest.
  claim if succeeds {
    every entry in entries {
      result.state(entry.flow.protocol, entry.outer_port) == :mapped(entry.flow.inner(), result.now)
    }
  }

  claim if succeeds {
    every protocol: Protocol {
      every port in config.first_port..=config.last_port {
        result.state(protocol, port) == :quarantined(result.now)
          or any entry in entries { entry.flow.protocol == protocol and entry.outer_port == port }
      }
    }
  }

  claim if succeeds {
    every protocol: Protocol { result.pool(protocol).is_in_restart_rest(result.now) }
  }

  // The ports that rest count against nobody, and no host has its own limit.
  claim if succeeds {
    result.own_limits.is_empty() and every protocol: Protocol {
      every port: u16 {
        if result.state(protocol, port) is :quarantined(_) {
          result.pool(protocol).last_host(port) is none
        }
      }
    }
  }

  var table = Table.new(config)
  now = read_clock(edit table.now)
  for edit ports in table.pools { ports.advance(now) }
  for at, entry in entries {
    invariant is_valid_up_to(config, entries, at)
    invariant every protocol: Protocol { table.pool(protocol).rules == rules_for(config, protocol) }
    invariant every ports in table.pools { ports.now() == now }

    invariant every i in 0..at {
      table.state(entries[i].flow.protocol, entries[i].outer_port)
        == :mapped(entries[i].flow.inner(), now)
    }

    invariant every protocol: Protocol {
      every port: u16 {
        table.state(protocol, port) is :free | :out_of_range
          or (table.state(protocol, port) is :mapped(inner, _)
            and entries[..at].has(Entry { flow: flow_of(inner, protocol), outer_port: port }))
      }
    }

    spec pool = table.pool(entry.flow.protocol)
    prove if pool.port_of(entry.flow.inner()) is some(held) {
      pool.state(held) == :mapped(entry.flow.inner(), now)
        and entries[..at].has(Entry { flow: entry.flow, outer_port: held })
    }

    prove (pool.port_of(entry.flow.inner()) is not none)
      == any i in 0..at { entries[i].flow == entry.flow }
    prove (pool.state(entry.outer_port) is :mapped(_, _))
      == any i in 0..at { share_a_port(entries[i], entry) }

    adopt(edit table.pools[Int(entry.flow.protocol)], entry)
  }

  for edit ports in table.pools { ports.quarantine_free_ports() }
  table
}

// Makes a mapping for an entry that's on the device already.
fn adopt(edit ports: Pool, entry: Entry) fails ResumeError {
  if ports.state(entry.outer_port) is :out_of_range { fail :out_of_range(entry) }
  if ports.state(entry.outer_port) is not :free { fail :shared_port(entry) }
  if ports.port_of(entry.flow.inner()) is not none { fail :shared_flow(entry) }

  ports.offer(entry.outer_port, entry.flow.inner())
  ports.confirm(entry.outer_port)
}

fn rules_for(config: Config, protocol: Protocol) -> Rules {
  require config.first_port <= config.last_port

  Config { first_port, last_port, quarantine, .. } = config
  Rules { first_port, last_port, timeout: config.timeout(protocol), quarantine }
}

// The terms that the claims above are written in.

spec fn Config.is_valid(self) -> Bool {
  0 < @first_port <= @last_port
    and @quarantine >= 0s
    and @tcp_timeout > 0s
    and @udp_timeout > 0s
    and @icmp_timeout > 0s
}

spec fn Config.has_fault(self, fault: ConfigError) -> Bool {
  match fault {
    :port_zero => @first_port == 0
    :empty_range => @last_port < @first_port
    :timeout_not_positive(protocol) => @timeout(protocol) <= 0s
    :negative_quarantine => @quarantine < 0s
  }
}

spec fn is_valid_up_to(config: Config, entries: [Entry], end: Int) -> Bool {
  every at in 0..end { fault_at(config, entries, at) is none }
}

// The first reason, if there is one, to refuse a list for the entry at this position.
spec fn fault_at(config: Config, entries: [Entry], at: Int) -> ResumeError? {
  entry = entries[at]
  if not (config.first_port <= entry.outer_port <= config.last_port) { return :out_of_range(entry) }
  if any i in 0..at { share_a_port(entries[i], entry) } { return :shared_port(entry) }
  if any i in 0..at { entries[i].flow == entry.flow } { return :shared_flow(entry) }
  none
}
