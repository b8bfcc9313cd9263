// Each host's limit, and the ports that count against it.

part of nat

// The limits that single hosts have been given, which override the config's.
type OwnLimits = Map<(Addr, Protocol), u16>

// Gives a host its own limit, which overrides the config's until it's cleared. A limit that's below
// the host's count only stops new flows. A resumed table doesn't have the old one's.
pub fn Table.set_limit(edit self, host: Addr, protocol: Protocol, limit: u16) uses nothing {
  claim @limit(host, protocol) == limit and @only_changed_limit(old self, host, protocol)

  @own_limits[(host, protocol)] = limit
}

// Puts a host back under the config's limit, if there is one.
pub fn Table.clear_limit(edit self, host: Addr, protocol: Protocol) uses nothing {
  claim not @own_limits.has((host, protocol)) and @only_changed_limit(old self, host, protocol)

  @own_limits.swap_remove((host, protocol))
}

// Returns the ports that count against a host. This reads the clock, but doesn't count as traffic
// or end anything.
pub fn Table.usage(edit self, host: Addr, protocol: Protocol) -> Usage uses Device.now {
  claim result.host == host and @is_usage(result, protocol) and @only_looked(old self)

  catch_up(edit @pools[Int(protocol)], edit @now)
  @usage_of(host, protocol)
}

// Returns the use of each host that has a port, with the highest count first. Ties go to IPv4, and
// then to the lower address. Like `usage`, this only reads the clock.
pub fn Table.hosts(edit self, protocol: Protocol) -> List<Usage> uses Device.now {
  claim @only_looked(old self)
  claim every usage in result { @is_usage(usage, protocol) and usage.count() > 0 }
  claim every host: Addr {
    if @count_at(host, protocol, @now) > 0 {
      any usage in result { usage.host == host }
    }
  }

  catch_up(edit @pools[Int(protocol)], edit @now)
  addresses = @pools[Int(protocol)].hosts.addresses()
  prove every host: Addr {
    if @count_at(host, protocol, @now) > 0 { addresses.has(host) }
  } by {
    counts_are_exact(@pool(protocol).hosts, @pool(protocol).charges(), @now, host)
  }

  var usages = addresses.map(host => @usage_of(host, protocol))
  prove every host in addresses {
    any usage in usages { usage.host == host }
  }

  usages.sort_with(is_listed_before)
  usages
}

fn limit_for(config: Config, own_limits: OwnLimits, host: Addr, protocol: Protocol) -> u16? {
  if own_limits.get((host, protocol)) is some(own) { own } else { config.limit(protocol) }
}

fn is_listed_before(a: Usage, b: Usage) -> Bool {
  if a.count() == b.count() { a.host.is_before(b.host) } else { a.count() > b.count() }
}

fn Table.usage_of(self, host: Addr, protocol: Protocol) -> Usage {
  proved require @pool(protocol).hosts.is_current(@now) and @pool(protocol).now() == @now
  claim result.host == host and @is_usage(result, protocol)
  claim result.count() == @pool(protocol).hosts.count(host) == @count_at(host, protocol, @now)

  hosts = @pools[Int(protocol)].hosts
  proof counts_are_exact(hosts, @pool(protocol).charges(), @now, host)
  Usage {
    host,
    offered: hosts.held(host, :offered),
    mapped: hosts.held(host, :mapped),
    awaiting_removal: hosts.held(host, :awaiting_removal),
    resting: hosts.resting(host),
    limit: limit_for(@config, @own_limits, host, protocol),
  }
}

// The terms that the claims above are written in.

// The limit that's in force for a host.
spec fn Table.limit(self, host: Addr, protocol: Protocol) -> u16? {
  if @own_limits.has((host, protocol)) { return @own_limits[(host, protocol)] }
  [@config.tcp_limit, @config.udp_limit, @config.icmp_limit][Int(protocol)]
}

spec fn Table.only_changed_limit(self, before: Table, host: Addr, protocol: Protocol) -> Bool {
  identical(@pools, before.pools) and every other: (Addr, Protocol) {
    other == (host, protocol) or @own_limits.get(other) == before.own_limits.get(other)
  }
}

// Each number is what you'd get by looking at every port.
spec fn Table.is_usage(self, usage: Usage, protocol: Protocol) -> Bool {
  charges = @pool(protocol).charges()
  usage.offered == held_by(charges, usage.host, :offered)
    and usage.mapped == held_by(charges, usage.host, :mapped)
    and usage.awaiting_removal == held_by(charges, usage.host, :awaiting_removal)
    and usage.resting == resting_for(charges, usage.host, @now, @config.quarantine)
    and usage.limit == @limit(usage.host, protocol)
}

// The clock has been read, and no port has changed.
spec fn Table.only_looked(self, before: Table) -> Bool {
  Device.now called
    and every protocol: Protocol { only_aged(before.pool(protocol), @pool(protocol)) }
}

spec fn Table.count_at(self, host: Addr, protocol: Protocol, time: MonotonicTime) -> Int {
  count_at(@pool(protocol).charges(), host, time, @config.quarantine)
}

spec fn Table.is_at_limit(self, host: Addr, protocol: Protocol, time: MonotonicTime) -> Bool {
  @limit(host, protocol) is some(limit) and @count_at(host, protocol, time) >= limit
}
