// The NAT table for one tunnel endpoint. It gives inner flows their outer ports, and takes the
// ports back when the flows go quiet or are closed.

pub module

must only panic explicitly

import addr { Addr, Endpoint }
import ./internal/backlog { Attempt, Backlog, Report }
import ./internal/charges { count_at, counts_are_exact, held_by, is_wait_below, resting_for }
import ./internal/pool {
  Pool, Rules, State, an_offer_adds_one, does_no_harm, keeps_active_mappings,
}

part table/errors
part table/starting
part table/offers
part table/traffic
part table/ending
part table/removals

// Each protocol has the whole range of ports to itself. For ICMP, the port is the query's id.
pub type Protocol = tcp | udp | icmp

// The inner end of a connection.
pub data Flow { address: Addr, port: u16, protocol: Protocol }

// A forwarding entry on the device.
pub data Entry { flow: Flow, outer_port: u16 }

// The tunnel endpoint's device. The table waits for as long as a call takes, so any time limit is
// up to the provider or the table's caller.
pub port Device {
  now() readonly -> MonotonicTime

  // Only answer `failed` if the entry certainly isn't on the device.
  install(entry: Entry) within forever -> installed | failed

  // Remove the entry that matches in both flow and port. If there's none, answer `removed` too.
  // Once a removal is answered `removed`, no earlier install or removal of that entry may still
  // take effect.
  remove(entry: Entry) within forever -> removed | failed
}

// The default times are those of RFC 5382 (TCP), 4787 (UDP), 5508 (ICMP) and 6888 (quarantine).
pub data Config {
  first_port: u16 = 1024,
  last_port: u16 = 65_535,
  tcp_timeout: Duration = 124m,
  udp_timeout: Duration = 5m,
  icmp_timeout: Duration = 1m,
  quarantine: Duration = 2m,
  // How many ports each host may tie up. A limit of 0 allows no new flows.
  tcp_limit: u16? = none,
  udp_limit: u16? = none,
  icmp_limit: u16? = none,
}

pub fn Config.timeout(self, protocol: Protocol) -> Duration uses nothing {
  match protocol {
    :tcp => @tcp_timeout
    :udp => @udp_timeout
    :icmp => @icmp_timeout
  }
}

pub fn Config.limit(self, protocol: Protocol) -> u16? uses nothing {
  match protocol {
    :tcp => @tcp_limit
    :udp => @udp_limit
    :icmp => @icmp_limit
  }
}

// What a call of `expire` did.
pub data Sweep {
  expired: Int,    // How many mappings it ended.
  unremoved: Int,  // How many ports stay out of use, since the device may still have their entries.
}

// The ports that count against a host, for one protocol.
pub data Usage {
  host: Addr,
  offered: Size,
  mapped: Size,
  awaiting_removal: Size,
  resting: Size,  // Its old ports that are still in quarantine.
  limit: u16?,    // The limit that's in force.
}

pub fn Usage.count(self) -> Int uses nothing { @offered + @mapped + @awaiting_removal + @resting }

// An outer port that's held for a flow, until the table that made it confirms or abandons it.
pub unique type Offer { pub readonly flow: Flow, pub readonly outer_port: u16 } must finish

// The limits that single hosts have been given, which override the config's.
type OwnLimits = Map<(Addr, Protocol), u16>

// It's unique because a copy would hand out the same ports again.
pub unique type Table {
  pub readonly config: Config,
  // The latest time that the device has given. A pool is brought up to it before it's used.
  now: MonotonicTime,
  pools: [Pool; 3],
  backlog: Backlog<Place> = Backlog(),
  own_limits: OwnLimits = Map(),
}
  claim @config.quarantine >= 0s
  claim @pool(:tcp).rules.timeout == @config.tcp_timeout
  claim @pool(:udp).rules.timeout == @config.udp_timeout
  claim @pool(:icmp).rules.timeout == @config.icmp_timeout
  claim every ports in @pools {
    ports.rules.first_port == @config.first_port
      and ports.rules.last_port == @config.last_port
      and ports.rules.quarantine == @config.quarantine
  }
  claim every ports in @pools { ports.now() <= @now }
  claim every pub method { keeps_device_time(old @now, @now) }
  claim every pub method {
    @config == old @config
      and every protocol: Protocol { does_no_harm((old self).pool(protocol), @pool(protocol)) }
  }
  // Nothing but a close ends a mapping before its timeout.
  claim every pub method except [close] {
    every protocol: Protocol {
      keeps_active_mappings((old self).pool(protocol), @pool(protocol))
    }
  }
  claim every pub method {
    every protocol: Protocol {
      waits_for_removals((old self).pool(protocol), @pool(protocol), protocol)
    }
  }
  // The table knows of every entry that the device may have, and installs none that clashes with
  // one.
  claim every pub method { @tracks_entries(old self) and Device.install.calls.size <= 1 }
  claim every pub method {
    before Device.install(entry) {
      every other: Entry {
        if (old self).may_have_entry(other) {
          entry.flow != other.flow and not share_a_port(entry, other)
        }
      }
    }
  }
  // No call goes on waiting once its caller is out of time, since Stet stops a task that does.
  claim every pub method {
    before Device.install(_) { is_in_time() }
  }
  claim every pub method {
    before Device.remove(_) { is_in_time() }
  }
  // The methods that are left out here can't remove an entry, as their `uses` lists show.
  claim every pub method except [
    confirm,
    abandon,
    refresh,
    refresh_inbound,
    set_limit,
    clear_limit,
    usage,
    hosts,
  ] {
    every protocol: Protocol { rests_from_removals(@pool(protocol), protocol, old @now) }
  }
  // An offer never times out, and the two calls that finish one leave the others alone.
  claim every pub method except [confirm, abandon] { @keeps_offers(old self) }
  // Only traffic starts a timeout.
  claim every pub method except [confirm, refresh, refresh_inbound] {
    @records_no_traffic(old self)
  }
  // A port's host is settled when it's offered, so it goes on counting against that host to the end
  // of its quarantine.
  claim every pub method except [offer, abandon] {
    every protocol: Protocol {
      identical(@pool(protocol).last_hosts, (old self).pool(protocol).last_hosts)
    }
  }
  claim every pub method except [set_limit, clear_limit] { identical(@own_limits, old @own_limits) }

// Brings the table's time up to the device's, and returns it. It never goes back.
fn read_clock(edit now: MonotonicTime) -> MonotonicTime {
  now = max(now, Device.now())
  now
}

// Brings a pool's time, and its hosts' counts, up to the device's time.
fn catch_up(edit ports: Pool, edit now: MonotonicTime) {
  proved require ports.now() <= now
  claim Device.now.calls.size == 1
    and Device.now.calls[0].result is some(time)
    and now == max(old now, time)
  claim ports.now() == now and ports.hosts.is_current(now) and only_aged(old ports, ports)

  ports.advance(read_clock(edit now))
  ports.end_rests()
}

// Gives a host its own limit, which overrides the config's until it's cleared. A limit that's below
// the host's count only stops new flows. A resumed table doesn't have the old one's.
pub fn Table.set_limit(edit self, host: Addr, protocol: Protocol, limit: u16) uses nothing {
  claim @limit(host, protocol) == limit and @only_changed_limit(old self, host, protocol)

  @own_limits[(host, protocol)] = limit
}

// Puts a host back under the config's limit, if there is one.
pub fn Table.clear_limit(edit self, host: Addr, protocol: Protocol) uses nothing {
  claim not @own_limits.has((host, protocol)) and @only_changed_limit(old self, host, protocol)

  @own_limits.swap_remove((host, protocol))
}

fn limit_for(config: Config, own_limits: OwnLimits, host: Addr, protocol: Protocol) -> u16? {
  if own_limits.get((host, protocol)) is some(own) { own } else { config.limit(protocol) }
}

// Returns the ports that count against a host. This reads the clock, but doesn't count as traffic
// or end anything.
pub fn Table.usage(edit self, host: Addr, protocol: Protocol) -> Usage uses Device.now {
  claim result.host == host and @is_usage(result, protocol) and @only_looked(old self)

  catch_up(edit @pools[Int(protocol)], edit @now)
  @usage_of(host, protocol)
}

// Returns the use of each host that has a port, with the highest count first. Ties go to IPv4, and
// then to the lower address. Like `usage`, this only reads the clock.
pub fn Table.hosts(edit self, protocol: Protocol) -> List<Usage> uses Device.now {
  claim @only_looked(old self)
  claim every usage in result { @is_usage(usage, protocol) and usage.count() > 0 }
  claim every host: Addr {
    if @count_at(host, protocol, @now) > 0 {
      any usage in result { usage.host == host }
    }
  }

  catch_up(edit @pools[Int(protocol)], edit @now)
  addresses = @pools[Int(protocol)].hosts.addresses()
  prove every host: Addr {
    if @count_at(host, protocol, @now) > 0 { addresses.has(host) }
  } by {
    counts_are_exact(@pool(protocol).hosts, @pool(protocol).charges(), @now, host)
  }

  var usages = addresses.map(host => @usage_of(host, protocol))
  prove every host in addresses {
    any usage in usages { usage.host == host }
  }

  usages.sort_with(is_listed_before)
  usages
}

fn is_listed_before(a: Usage, b: Usage) -> Bool {
  if a.count() == b.count() { a.host.is_before(b.host) } else { a.count() > b.count() }
}

fn Table.usage_of(self, host: Addr, protocol: Protocol) -> Usage {
  proved require @pool(protocol).hosts.is_current(@now) and @pool(protocol).now() == @now
  claim result.host == host and @is_usage(result, protocol)
  claim result.count() == @pool(protocol).hosts.count(host) == @count_at(host, protocol, @now)

  hosts = @pools[Int(protocol)].hosts
  proof counts_are_exact(hosts, @pool(protocol).charges(), @now, host)
  Usage {
    host,
    offered: hosts.held(host, :offered),
    mapped: hosts.held(host, :mapped),
    awaiting_removal: hosts.held(host, :awaiting_removal),
    resting: hosts.resting(host),
    limit: limit_for(@config, @own_limits, host, protocol),
  }
}

fn Table.state(self, protocol: Protocol, outer_port: u16) -> State {
  @pools[Int(protocol)].state(outer_port)
}

fn flow_of(inner: Endpoint, protocol: Protocol) -> Flow {
  Flow { address: inner.address, port: inner.port, protocol }
}

fn Flow.inner(self) -> Endpoint { Endpoint { address: @address, port: @port } }

// The claims above are written in terms of these definitions.

spec fn Table.pool(self, protocol: Protocol) -> Pool { @pools[Int(protocol)] }

// The limit that's in force for a host.
spec fn Table.limit(self, host: Addr, protocol: Protocol) -> u16? {
  if @own_limits.has((host, protocol)) { return @own_limits[(host, protocol)] }
  [@config.tcp_limit, @config.udp_limit, @config.icmp_limit][Int(protocol)]
}

spec fn Table.count_at(self, host: Addr, protocol: Protocol, time: MonotonicTime) -> Int {
  count_at(@pool(protocol).charges(), host, time, @config.quarantine)
}

spec fn Table.is_at_limit(self, host: Addr, protocol: Protocol, time: MonotonicTime) -> Bool {
  @limit(host, protocol) is some(limit) and @count_at(host, protocol, time) >= limit
}

// Each number is what you'd get by looking at every port.
spec fn Table.is_usage(self, usage: Usage, protocol: Protocol) -> Bool {
  charges = @pool(protocol).charges()
  usage.offered == held_by(charges, usage.host, :offered)
    and usage.mapped == held_by(charges, usage.host, :mapped)
    and usage.awaiting_removal == held_by(charges, usage.host, :awaiting_removal)
    and usage.resting == resting_for(charges, usage.host, @now, @config.quarantine)
    and usage.limit == @limit(usage.host, protocol)
}

spec fn Table.only_changed_limit(self, before: Table, host: Addr, protocol: Protocol) -> Bool {
  identical(@pools, before.pools) and every other: (Addr, Protocol) {
    other == (host, protocol) or @own_limits.get(other) == before.own_limits.get(other)
  }
}

// The clock has been read, and no port has changed.
spec fn Table.only_looked(self, before: Table) -> Bool {
  Device.now called
    and every protocol: Protocol { only_aged(before.pool(protocol), @pool(protocol)) }
}

spec fn only_aged(before: Pool, after: Pool) -> Bool {
  after.rules == before.rules
    and identical(after.last_hosts, before.last_hosts)
    and after.charges() == before.charges()
    and every port: u16 { after.state(port) == before.state(port) }
}

// Whether the device may have this entry, as far as the table knows.
spec fn Table.may_have_entry(self, entry: Entry) -> Bool {
  @state(entry.flow.protocol, entry.outer_port) is :mapped(inner, _) | :awaiting_removal(inner)
    and inner == entry.flow.inner()
}

// An entry counts from any install that didn't certainly fail, until the device says it removed it.
spec fn Table.tracks_entries(self, before: Table) -> Bool {
  (every Device.install(entry) returned answer { answer is :failed or @may_have_entry(entry) })
    and every entry: Entry {
      if before.may_have_entry(entry) {
        @may_have_entry(entry) or Device.remove(entry) returned :removed
      }
    }
}

spec fn share_a_port(a: Entry, b: Entry) -> Bool {
  a.flow.protocol == b.flow.protocol and a.outer_port == b.outer_port
}

spec fn Table.keeps_offers(self, before: Table) -> Bool {
  every protocol: Protocol {
    every port: u16 {
      if before.state(protocol, port) is :offered(inner) {
        @state(protocol, port) == :offered(inner)
      }
    }
  }
}

spec fn Table.records_no_traffic(self, before: Table) -> Bool {
  every protocol: Protocol {
    every port: u16 {
      if @state(protocol, port) is :mapped(_, _) {
        @state(protocol, port) == before.state(protocol, port)
      }
    }
  }
}

// No wait has said that the caller is canceled or past its deadline.
spec fn is_in_time() -> Bool {
  not Device.install returned :canceled and not Device.remove returned :canceled
}

// A port that may have an entry stays out of use until the device says that it removed that entry.
spec fn waits_for_removals(before: Pool, after: Pool, protocol: Protocol) -> Bool {
  every port: u16 {
    if before.state(port) is :mapped(inner, _) | :awaiting_removal(inner) {
      after.state(port) is :mapped(_, _) | :awaiting_removal(_)
        or Device.remove(Entry {
          flow: flow_of(inner, protocol),
          outer_port: port,
        }) returned :removed
    }
  }
}

// The port's quarantine is dated no earlier than this, or it needed none and has been offered
// again.
spec fn rests_from(ports: Pool, port: u16, earliest: MonotonicTime) -> Bool {
  (ports.state(port) is :quarantined(freed) and freed >= earliest)
    or (ports.state(port) is :offered(_) and ports.rules.quarantine == 0s)
}

// A quarantine is dated by a reading of the clock that's made after the entry's removal.
spec fn rests_from_removals(ports: Pool, protocol: Protocol, start: MonotonicTime) -> Bool {
  after Device.remove(entry) returned :removed {
    entry.flow.protocol != protocol
      or any Device.now() returned time { rests_from(ports, entry.outer_port, max(start, time)) }
  }
}

// The time is the latest that the device has given, in this call or an earlier one.
spec fn keeps_device_time(before: MonotonicTime, after: MonotonicTime) -> Bool {
  after >= before
    and (after == before or any Device.now() returned time { after == time })
    and every Device.now() returned time { time <= after }
}

spec fn Table.only_changed_for(self, before: Table, protocol: Protocol) -> Bool {
  every other: Protocol {
    other == protocol or identical(@pool(other), before.pool(other))
  }
}

spec fn Table.only_changed_at(self, before: Table, protocol: Protocol, port: u16) -> Bool {
  @only_changed_for(before, protocol) and every other: u16 {
    other == port or @state(protocol, other) == before.state(protocol, other)
  }
}
