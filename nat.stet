// The NAT table for one tunnel endpoint. It gives inner flows their outer ports, and takes the
// ports back when the flows go quiet or are closed.

pub module

must only panic explicitly

import addr { Addr, Endpoint }
import ./internal/backlog { Attempt, Backlog, Report }
import ./internal/charges { count_at, counts_are_exact, held_by, is_wait_below, resting_for }
import ./internal/pool {
  Pool, Rules, State, an_offer_adds_one, does_no_harm, keeps_active_mappings,
}

part table/errors
part table/starting
part table/offers
part table/traffic

// Each protocol has the whole range of ports to itself. For ICMP, the port is the query's id.
pub type Protocol = tcp | udp | icmp

// The inner end of a connection.
pub data Flow { address: Addr, port: u16, protocol: Protocol }

// A forwarding entry on the device.
pub data Entry { flow: Flow, outer_port: u16 }

// The tunnel endpoint's device. The table waits for as long as a call takes, so any time limit is
// up to the provider or the table's caller.
pub port Device {
  now() readonly -> MonotonicTime

  // Only answer `failed` if the entry certainly isn't on the device.
  install(entry: Entry) within forever -> installed | failed

  // Remove the entry that matches in both flow and port. If there's none, answer `removed` too.
  // Once a removal is answered `removed`, no earlier install or removal of that entry may still
  // take effect.
  remove(entry: Entry) within forever -> removed | failed
}

// The default times are those of RFC 5382 (TCP), 4787 (UDP), 5508 (ICMP) and 6888 (quarantine).
pub data Config {
  first_port: u16 = 1024,
  last_port: u16 = 65_535,
  tcp_timeout: Duration = 124m,
  udp_timeout: Duration = 5m,
  icmp_timeout: Duration = 1m,
  quarantine: Duration = 2m,
  // How many ports each host may tie up. A limit of 0 allows no new flows.
  tcp_limit: u16? = none,
  udp_limit: u16? = none,
  icmp_limit: u16? = none,
}

pub fn Config.timeout(self, protocol: Protocol) -> Duration uses nothing {
  match protocol {
    :tcp => @tcp_timeout
    :udp => @udp_timeout
    :icmp => @icmp_timeout
  }
}

pub fn Config.limit(self, protocol: Protocol) -> u16? uses nothing {
  match protocol {
    :tcp => @tcp_limit
    :udp => @udp_limit
    :icmp => @icmp_limit
  }
}

// What a call of `expire` did.
pub data Sweep {
  expired: Int,    // How many mappings it ended.
  unremoved: Int,  // How many ports stay out of use, since the device may still have their entries.
}

// The ports that count against a host, for one protocol.
pub data Usage {
  host: Addr,
  offered: Size,
  mapped: Size,
  awaiting_removal: Size,
  resting: Size,  // Its old ports that are still in quarantine.
  limit: u16?,    // The limit that's in force.
}

pub fn Usage.count(self) -> Int uses nothing { @offered + @mapped + @awaiting_removal + @resting }

// An outer port that's held for a flow, until the table that made it confirms or abandons it.
pub unique type Offer { pub readonly flow: Flow, pub readonly outer_port: u16 } must finish

// An outer port of one protocol.
data Place { protocol: Protocol, outer_port: u16 }

// The limits that single hosts have been given, which override the config's.
type OwnLimits = Map<(Addr, Protocol), u16>

// It's unique because a copy would hand out the same ports again.
pub unique type Table {
  pub readonly config: Config,
  // The latest time that the device has given. A pool is brought up to it before it's used.
  now: MonotonicTime,
  pools: [Pool; 3],
  backlog: Backlog<Place> = Backlog(),
  own_limits: OwnLimits = Map(),
}
  claim @config.quarantine >= 0s
  claim @pool(:tcp).rules.timeout == @config.tcp_timeout
  claim @pool(:udp).rules.timeout == @config.udp_timeout
  claim @pool(:icmp).rules.timeout == @config.icmp_timeout
  claim every ports in @pools {
    ports.rules.first_port == @config.first_port
      and ports.rules.last_port == @config.last_port
      and ports.rules.quarantine == @config.quarantine
  }
  claim every ports in @pools { ports.now() <= @now }
  claim every pub method { keeps_device_time(old @now, @now) }
  claim every pub method {
    @config == old @config
      and every protocol: Protocol { does_no_harm((old self).pool(protocol), @pool(protocol)) }
  }
  // Nothing but a close ends a mapping before its timeout.
  claim every pub method except [close] {
    every protocol: Protocol {
      keeps_active_mappings((old self).pool(protocol), @pool(protocol))
    }
  }
  claim every pub method {
    every protocol: Protocol {
      waits_for_removals((old self).pool(protocol), @pool(protocol), protocol)
    }
  }
  // The table knows of every entry that the device may have, and installs none that clashes with
  // one.
  claim every pub method { @tracks_entries(old self) and Device.install.calls.size <= 1 }
  claim every pub method {
    before Device.install(entry) {
      every other: Entry {
        if (old self).may_have_entry(other) {
          entry.flow != other.flow and not share_a_port(entry, other)
        }
      }
    }
  }
  // No call goes on waiting once its caller is out of time, since Stet stops a task that does.
  claim every pub method {
    before Device.install(_) { is_in_time() }
  }
  claim every pub method {
    before Device.remove(_) { is_in_time() }
  }
  // The methods that are left out here can't remove an entry, as their `uses` lists show.
  claim every pub method except [
    confirm,
    abandon,
    refresh,
    refresh_inbound,
    set_limit,
    clear_limit,
    usage,
    hosts,
  ] {
    every protocol: Protocol { rests_from_removals(@pool(protocol), protocol, old @now) }
  }
  // An offer never times out, and the two calls that finish one leave the others alone.
  claim every pub method except [confirm, abandon] { @keeps_offers(old self) }
  // Only traffic starts a timeout.
  claim every pub method except [confirm, refresh, refresh_inbound] {
    @records_no_traffic(old self)
  }
  // A port's host is settled when it's offered, so it goes on counting against that host to the end
  // of its quarantine.
  claim every pub method except [offer, abandon] {
    every protocol: Protocol {
      identical(@pool(protocol).last_hosts, (old self).pool(protocol).last_hosts)
    }
  }
  claim every pub method except [set_limit, clear_limit] { identical(@own_limits, old @own_limits) }

// Brings the table's time up to the device's, and returns it. It never goes back.
fn read_clock(edit now: MonotonicTime) -> MonotonicTime {
  now = max(now, Device.now())
  now
}

// Brings a pool's time, and its hosts' counts, up to the device's time.
fn catch_up(edit ports: Pool, edit now: MonotonicTime) {
  proved require ports.now() <= now
  claim Device.now.calls.size == 1
    and Device.now.calls[0].result is some(time)
    and now == max(old now, time)
  claim ports.now() == now and ports.hosts.is_current(now) and only_aged(old ports, ports)

  ports.advance(read_clock(edit now))
  ports.end_rests()
}

// Ends a flow's mapping, however recent its traffic, and removes its entry. Returns the outer port
// that it had, or none if it has no mapping. The port rests like any other, and if the removal
// doesn't work, the mapping still ends and `expire` tries again.
pub fn Table.close(edit self, flow: Flow) -> u16? uses Device.now, Device.remove {
  claim result == (old self).outer_port(flow) and @outer_port(flow) is none

  // The device is asked once, and a flow whose entry it removed is new again.
  claim if result is some(port) {
    Device.remove.calls.size == 1
      and Device.remove(Entry { flow, outer_port: port }) called
      and @only_changed_at(old self, flow.protocol, port)
      and if Device.remove returned :removed {
        @state(flow.protocol, port) == :quarantined(@now)
          and @pool(flow.protocol).port_of(flow.inner()) is none
      } else {
        @state(flow.protocol, port) == :awaiting_removal(flow.inner())
      }
  } else {
    identical(self, old self) and Device.now never called and Device.remove never called
  }

  // It cuts nobody else's connection.
  claim every other: Flow {
    other == flow or @outer_port(other) == (old self).outer_port(other)
  }

  outer_port = try @outer_port(flow)
  place = Place { protocol: flow.protocol, outer_port }
  _ = end_mapping(edit @pools[Int(flow.protocol)], edit @now, edit @backlog, place)
  outer_port
}

// Ends every mapping that has been idle for its whole timeout, and removes its entry. It also tries
// again to remove each entry that was awaiting removal already. Call it every few seconds. If the
// caller runs out of time, the entries that are left wait for later sweeps.
pub fn Table.expire(edit self) -> Sweep uses Device.now, Device.remove {
  // It goes by a time that it read before any removal, so a slow one runs down no timeout.
  claim before Device.remove(_) { Device.now called }
  claim Device.now called
    and Device.now.calls[0].result is some(time)
    and every protocol: Protocol {
      ends_just_the_idle((old self).pool(protocol), @pool(protocol), max(old @now, time))
    }

  claim not is_in_time()
    or every protocol: Protocol { has_tried_each_removal(@pool(protocol), protocol) }
  claim (result.unremoved == 0)
    == every protocol: Protocol { has_none_awaiting_removal(@pool(protocol)) }

  // It never removes a live mapping's entry.
  claim every Device.remove(entry) returned _ {
    @inner_flow(entry.flow.protocol, entry.outer_port) is none
  }

  // All mappings are judged before the first wait, since traffic can't be recorded during one.
  now = read_clock(edit @now)
  var expired = 0
  for edit ports in @pools {
    ports.advance(now)
    expired += ports.revoke_idle()
  }

  spec judged = @pools
  prove every protocol: Protocol {
    ends_just_the_idle((old self).pool(protocol), judged[Int(protocol)], now)
  }

  places = in_sweep_order(@pools, @backlog)

  // Sorting a long backlog takes time, which mustn't look like a removal that hung.
  start = if @backlog.is_empty() { now } else { read_clock(edit @now) }
  report = remove_in_turn(edit @pools, edit @now, places, start)
  prove have_only_released(judged, @pools, @now)
  @backlog.record_sweep(report)

  prove every protocol: Protocol {
    ends_just_the_idle((old self).pool(protocol), @pools[Int(protocol)], now)
  }

  Sweep { expired, unremoved: report.unremoved() }
}

// Returns every place that's awaiting removal, in the order for a sweep.
fn in_sweep_order(pools: [Pool; 3], backlog: Backlog<Place>) -> List<Place> {
  claim are_distinct(result) and are_those_awaiting_removal(result, pools)

  places = places_awaiting_removal(pools, :tcp)
    + places_awaiting_removal(pools, :udp)
    + places_awaiting_removal(pools, :icmp)
  if backlog.is_empty() { places } else { backlog.arrange(places) }
}

fn places_awaiting_removal(pools: [Pool; 3], protocol: Protocol) -> List<Place> {
  claim are_distinct(result)
  claim every place: Place {
    result.has(place) == (place.protocol == protocol and is_awaiting_removal(place, pools))
  }

  pools[Int(protocol)].awaiting_removal().map(outer_port => Place { protocol, outer_port })
}

// Tries to remove each place's entry, until the caller is out of time. The first removal is timed
// from `start`.
fn remove_in_turn(
  edit pools: [Pool; 3],
  edit now: MonotonicTime,
  places: [Place],
  start: MonotonicTime,
) -> Report<Place> {
  proved require every ports in pools { ports.now() <= now }
  proved require are_distinct(places) and are_those_awaiting_removal(places, pools)
  claim have_only_released(old pools, pools, now)
  claim all_wait_for_removals(old pools, pools)
  claim every protocol: Protocol { rests_from_removals(pools[Int(protocol)], protocol, old now) }
  claim keeps_device_time(old now, now)
  claim not is_in_time()
    or every protocol: Protocol { has_tried_each_removal(pools[Int(protocol)], protocol) }
  claim before Device.remove(_) { is_in_time() }
  claim result.attempts.size + result.unasked.size == places.size
  claim (result.unremoved() == 0)
    == every protocol: Protocol { has_none_awaiting_removal(pools[Int(protocol)]) }
  claim every Device.remove(entry) returned _ {
    (old pools)[Int(entry.flow.protocol)].state(entry.outer_port) is :awaiting_removal(_)
  }

  var attempts = List<Attempt<Place>>()
  attempts.reserve(places.size)
  for at, place in places {
    invariant attempts.size == at
    invariant is_in_time()
    invariant every Device.remove(entry) returned _ {
      (old pools)[Int(entry.flow.protocol)].state(entry.outer_port) is :awaiting_removal(_)
    }

    invariant have_only_released(old pools, pools, now)
    invariant all_wait_for_removals(old pools, pools)
    invariant every protocol: Protocol {
      rests_from_removals(pools[Int(protocol)], protocol, old now)
    }

    invariant every i in at..places.size { is_awaiting_removal(places[i], pools) }
    invariant every i in 0..at {
      attempts[i].is_removed == not is_awaiting_removal(places[i], pools)
    }

    invariant every i in 0..at {
      has_tried_removal(pools[Int(places[i].protocol)], places[i].protocol, places[i].outer_port)
    }

    Place { protocol, outer_port } = place
    answer = remove_entry(edit pools[Int(protocol)], edit now, protocol, outer_port)
    prove have_only_released(old pools, pools, now)
    prove all_wait_for_removals(old pools, pools)
    prove every i in 0..=at {
      has_tried_removal(pools[Int(places[i].protocol)], places[i].protocol, places[i].outer_port)
    }

    is_removed = answer is :removed
    timed_from = if at == 0 { start } else { none }
    if is_removed or was_asked_in_vain(answer, edit now, timed_from) {
      attempts.push(Attempt { item: place, is_removed })
    }

    prove have_only_released(old pools, pools, now)
    if answer is :canceled { break }
  }

  report = Report { attempts, unasked: places[attempts.size..] }
  prove lists_each_awaiting_removal(places, pools)
  prove (report.unremoved() == 0) == every place in places { not is_awaiting_removal(place, pools) }
  report
}

// Ends a mapping outside a sweep, for a close or an eviction, and returns whether its entry went.
fn end_mapping(
  edit ports: Pool,
  edit now: MonotonicTime,
  edit backlog: Backlog<Place>,
  place: Place,
) -> Bool {
  proved require ports.state(place.outer_port) is :mapped(_, _) and ports.now() <= now
  claim result == Device.remove returned :removed
  claim Device.remove.calls.size == 1
  claim (old ports).state(place.outer_port) is :mapped(inner, _)
    and Device.remove(Entry {
      flow: flow_of(inner, place.protocol),
      outer_port: place.outer_port,
    }) called
    and ports.state(place.outer_port)
      == if result { State.quarantined(now) } else { State.awaiting_removal(inner) }
  claim every other: u16 {
    other == place.outer_port or ports.state(other) == (old ports).state(other)
  }

  claim every Device.remove(entry) returned _ {
    entry.flow.protocol == place.protocol
      and entry.outer_port == place.outer_port
      and ports.port_of(entry.flow.inner()) == if result { none } else { place.outer_port }
  }

  claim waits_for_removals(old ports, ports, place.protocol)

  ports.revoke(place.outer_port)
  answer = remove_entry(edit ports, edit now, place.protocol, place.outer_port)
  if was_asked_in_vain(answer, edit now, timed_from: none) { backlog.record_failure(place) }
  answer is :removed
}

// A call that's made too late comes back `canceled` at once, and the device never gets it. One that
// takes this long must have got there. (Asking `tasks` instead would need a grant from every user.)
const shortest_hang = 1ms

// Whether the device got a removal and didn't do it, which makes the entry a retry. One that was
// canceled counts only if it was timed and has hung. A sweep times its first, since one that hangs
// until each sweep is canceled mustn't go first forever.
fn was_asked_in_vain(
  answer: Device.remove,
  edit now: MonotonicTime,
  timed_from: MonotonicTime?,
) -> Bool {
  claim now >= old now
  claim keeps_device_time(old now, now)
  claim if answer is not :canceled { result == (answer is not :removed) }
  claim if answer is not :canceled or timed_from is none {
    now == old now and Device.now never called
  }

  match answer {
    :removed => false
    :failed | :timed_out | :malformed => true
    :canceled => timed_from is some(start) and read_clock(edit now) - start >= shortest_hang
  }
}

// Asks the device to remove the entry of a port that's awaiting removal. The quarantine starts once
// that's done.
fn remove_entry(
  edit ports: Pool,
  edit now: MonotonicTime,
  protocol: Protocol,
  outer_port: u16,
) -> Device.remove {
  proved require ports.state(outer_port) is :awaiting_removal(_) and ports.now() <= now
  spec is_removed = result is :removed

  claim Device.remove.calls.size == 1 and Device.remove.calls[0].result == result
  claim has_tried_removal(ports, protocol, outer_port)
  claim rests_from_removals(ports, protocol, old now)
  claim ports.rules == old ports.rules and keeps_device_time(old now, now)
  claim if is_removed {
    ports.now() == now
  } else {
    ports.now() == (old ports).now() and now == old now
  }

  claim ports.state(outer_port)
    == if is_removed { State.quarantined(ports.now()) } else { (old ports).state(outer_port) }
  claim every other: u16 {
    other == outer_port or ports.state(other) == (old ports).state(other)
  }

  // The entry's flow has no mapping afterward, and no port at all if the removal worked.
  claim every Device.remove(entry) returned _ {
    entry.flow.protocol == protocol
      and ports.port_of(entry.flow.inner()) == if is_removed { none } else { outer_port }
  }

  :awaiting_removal(inner) = ports.state(outer_port) else panic("the port is awaiting removal")
  answer = Device.remove(Entry { flow: flow_of(inner, protocol), outer_port })
  if answer is not :removed { return answer }

  ports.advance(read_clock(edit now))
  ports.release(outer_port)
  :removed
}

// Gives a host its own limit, which overrides the config's until it's cleared. A limit that's below
// the host's count only stops new flows. A resumed table doesn't have the old one's.
pub fn Table.set_limit(edit self, host: Addr, protocol: Protocol, limit: u16) uses nothing {
  claim @limit(host, protocol) == limit and @only_changed_limit(old self, host, protocol)

  @own_limits[(host, protocol)] = limit
}

// Puts a host back under the config's limit, if there is one.
pub fn Table.clear_limit(edit self, host: Addr, protocol: Protocol) uses nothing {
  claim not @own_limits.has((host, protocol)) and @only_changed_limit(old self, host, protocol)

  @own_limits.swap_remove((host, protocol))
}

fn limit_for(config: Config, own_limits: OwnLimits, host: Addr, protocol: Protocol) -> u16? {
  if own_limits.get((host, protocol)) is some(own) { own } else { config.limit(protocol) }
}

// Returns the ports that count against a host. This reads the clock, but doesn't count as traffic
// or end anything.
pub fn Table.usage(edit self, host: Addr, protocol: Protocol) -> Usage uses Device.now {
  claim result.host == host and @is_usage(result, protocol) and @only_looked(old self)

  catch_up(edit @pools[Int(protocol)], edit @now)
  @usage_of(host, protocol)
}

// Returns the use of each host that has a port, with the highest count first. Ties go to IPv4, and
// then to the lower address. Like `usage`, this only reads the clock.
pub fn Table.hosts(edit self, protocol: Protocol) -> List<Usage> uses Device.now {
  claim @only_looked(old self)
  claim every usage in result { @is_usage(usage, protocol) and usage.count() > 0 }
  claim every host: Addr {
    if @count_at(host, protocol, @now) > 0 {
      any usage in result { usage.host == host }
    }
  }

  catch_up(edit @pools[Int(protocol)], edit @now)
  addresses = @pools[Int(protocol)].hosts.addresses()
  prove every host: Addr {
    if @count_at(host, protocol, @now) > 0 { addresses.has(host) }
  } by {
    counts_are_exact(@pool(protocol).hosts, @pool(protocol).charges(), @now, host)
  }

  var usages = addresses.map(host => @usage_of(host, protocol))
  prove every host in addresses {
    any usage in usages { usage.host == host }
  }

  usages.sort_with(is_listed_before)
  usages
}

fn is_listed_before(a: Usage, b: Usage) -> Bool {
  if a.count() == b.count() { a.host.is_before(b.host) } else { a.count() > b.count() }
}

fn Table.usage_of(self, host: Addr, protocol: Protocol) -> Usage {
  proved require @pool(protocol).hosts.is_current(@now) and @pool(protocol).now() == @now
  claim result.host == host and @is_usage(result, protocol)
  claim result.count() == @pool(protocol).hosts.count(host) == @count_at(host, protocol, @now)

  hosts = @pools[Int(protocol)].hosts
  proof counts_are_exact(hosts, @pool(protocol).charges(), @now, host)
  Usage {
    host,
    offered: hosts.held(host, :offered),
    mapped: hosts.held(host, :mapped),
    awaiting_removal: hosts.held(host, :awaiting_removal),
    resting: hosts.resting(host),
    limit: limit_for(@config, @own_limits, host, protocol),
  }
}

fn Table.state(self, protocol: Protocol, outer_port: u16) -> State {
  @pools[Int(protocol)].state(outer_port)
}

fn flow_of(inner: Endpoint, protocol: Protocol) -> Flow {
  Flow { address: inner.address, port: inner.port, protocol }
}

fn Flow.inner(self) -> Endpoint { Endpoint { address: @address, port: @port } }

// The claims above are written in terms of these definitions.

spec fn Table.pool(self, protocol: Protocol) -> Pool { @pools[Int(protocol)] }

// The limit that's in force for a host.
spec fn Table.limit(self, host: Addr, protocol: Protocol) -> u16? {
  if @own_limits.has((host, protocol)) { return @own_limits[(host, protocol)] }
  [@config.tcp_limit, @config.udp_limit, @config.icmp_limit][Int(protocol)]
}

spec fn Table.count_at(self, host: Addr, protocol: Protocol, time: MonotonicTime) -> Int {
  count_at(@pool(protocol).charges(), host, time, @config.quarantine)
}

spec fn Table.is_at_limit(self, host: Addr, protocol: Protocol, time: MonotonicTime) -> Bool {
  @limit(host, protocol) is some(limit) and @count_at(host, protocol, time) >= limit
}

// Each number is what you'd get by looking at every port.
spec fn Table.is_usage(self, usage: Usage, protocol: Protocol) -> Bool {
  charges = @pool(protocol).charges()
  usage.offered == held_by(charges, usage.host, :offered)
    and usage.mapped == held_by(charges, usage.host, :mapped)
    and usage.awaiting_removal == held_by(charges, usage.host, :awaiting_removal)
    and usage.resting == resting_for(charges, usage.host, @now, @config.quarantine)
    and usage.limit == @limit(usage.host, protocol)
}

spec fn Table.only_changed_limit(self, before: Table, host: Addr, protocol: Protocol) -> Bool {
  identical(@pools, before.pools) and every other: (Addr, Protocol) {
    other == (host, protocol) or @own_limits.get(other) == before.own_limits.get(other)
  }
}

// The clock has been read, and no port has changed.
spec fn Table.only_looked(self, before: Table) -> Bool {
  Device.now called
    and every protocol: Protocol { only_aged(before.pool(protocol), @pool(protocol)) }
}

spec fn only_aged(before: Pool, after: Pool) -> Bool {
  after.rules == before.rules
    and identical(after.last_hosts, before.last_hosts)
    and after.charges() == before.charges()
    and every port: u16 { after.state(port) == before.state(port) }
}

// Whether the device may have this entry, as far as the table knows.
spec fn Table.may_have_entry(self, entry: Entry) -> Bool {
  @state(entry.flow.protocol, entry.outer_port) is :mapped(inner, _) | :awaiting_removal(inner)
    and inner == entry.flow.inner()
}

// An entry counts from any install that didn't certainly fail, until the device says it removed it.
spec fn Table.tracks_entries(self, before: Table) -> Bool {
  (every Device.install(entry) returned answer { answer is :failed or @may_have_entry(entry) })
    and every entry: Entry {
      if before.may_have_entry(entry) {
        @may_have_entry(entry) or Device.remove(entry) returned :removed
      }
    }
}

spec fn share_a_port(a: Entry, b: Entry) -> Bool {
  a.flow.protocol == b.flow.protocol and a.outer_port == b.outer_port
}

spec fn Table.keeps_offers(self, before: Table) -> Bool {
  every protocol: Protocol {
    every port: u16 {
      if before.state(protocol, port) is :offered(inner) {
        @state(protocol, port) == :offered(inner)
      }
    }
  }
}

spec fn Table.records_no_traffic(self, before: Table) -> Bool {
  every protocol: Protocol {
    every port: u16 {
      if @state(protocol, port) is :mapped(_, _) {
        @state(protocol, port) == before.state(protocol, port)
      }
    }
  }
}

// Nothing has changed, except that time has passed and some ports that were awaiting removal have
// begun to rest.
spec fn only_released(before: Pool, after: Pool) -> Bool {
  after.rules == before.rules and after.now() >= before.now() and every port: u16 {
    after.state(port) == before.state(port)
      or (before.state(port) is :awaiting_removal(_)
        and after.state(port) is :quarantined(freed)
        and freed >= before.now())
  }
}

// The mappings that were idle at this time have ended, and besides them, only ports that were
// awaiting removal have changed.
spec fn ends_just_the_idle(before: Pool, after: Pool, time: MonotonicTime) -> Bool {
  every port: u16 {
    if before.is_idle_at(port, time) or before.state(port) is :awaiting_removal(_) {
      after.state(port) is :awaiting_removal(_) | :quarantined(_)
    } else {
      after.state(port) == before.state(port)
    }
  }
}

// No wait has said that the caller is canceled or past its deadline.
spec fn is_in_time() -> Bool {
  not Device.install returned :canceled and not Device.remove returned :canceled
}

spec fn is_awaiting_removal(place: Place, pools: [Pool; 3]) -> Bool {
  pools[Int(place.protocol)].state(place.outer_port) is :awaiting_removal(_)
}

spec fn are_those_awaiting_removal(places: [Place], pools: [Pool; 3]) -> Bool {
  (every place in places { is_awaiting_removal(place, pools) })
    and lists_each_awaiting_removal(places, pools)
}

spec fn lists_each_awaiting_removal(places: [Place], pools: [Pool; 3]) -> Bool {
  every protocol: Protocol {
    every outer_port: u16 {
      if pools[Int(protocol)].state(outer_port) is :awaiting_removal(_) {
        places.has(Place { protocol, outer_port })
      }
    }
  }
}

spec fn are_distinct(places: [Place]) -> Bool {
  every i in 0..places.size {
    every j in 0..i { places[i] != places[j] }
  }
}

spec fn have_only_released(before: [Pool; 3], after: [Pool; 3], now: MonotonicTime) -> Bool {
  every protocol: Protocol {
    only_released(before[Int(protocol)], after[Int(protocol)]) and after[Int(protocol)].now() <= now
  }
}

spec fn all_wait_for_removals(before: [Pool; 3], after: [Pool; 3]) -> Bool {
  every protocol: Protocol {
    waits_for_removals(before[Int(protocol)], after[Int(protocol)], protocol)
  }
}

spec fn has_none_awaiting_removal(ports: Pool) -> Bool {
  every port: u16 { ports.state(port) is not :awaiting_removal(_) }
}

spec fn has_tried_each_removal(ports: Pool, protocol: Protocol) -> Bool {
  every port: u16 { has_tried_removal(ports, protocol, port) }
}

// If the port is still awaiting removal, the device has been asked in this call.
spec fn has_tried_removal(ports: Pool, protocol: Protocol, port: u16) -> Bool {
  if ports.state(port) is :awaiting_removal(inner) {
    Device.remove(Entry { flow: flow_of(inner, protocol), outer_port: port }) called
  }
}

// A port that may have an entry stays out of use until the device says that it removed that entry.
spec fn waits_for_removals(before: Pool, after: Pool, protocol: Protocol) -> Bool {
  every port: u16 {
    if before.state(port) is :mapped(inner, _) | :awaiting_removal(inner) {
      after.state(port) is :mapped(_, _) | :awaiting_removal(_)
        or Device.remove(Entry {
          flow: flow_of(inner, protocol),
          outer_port: port,
        }) returned :removed
    }
  }
}

// The port's quarantine is dated no earlier than this, or it needed none and has been offered
// again.
spec fn rests_from(ports: Pool, port: u16, earliest: MonotonicTime) -> Bool {
  (ports.state(port) is :quarantined(freed) and freed >= earliest)
    or (ports.state(port) is :offered(_) and ports.rules.quarantine == 0s)
}

// A quarantine is dated by a reading of the clock that's made after the entry's removal.
spec fn rests_from_removals(ports: Pool, protocol: Protocol, start: MonotonicTime) -> Bool {
  after Device.remove(entry) returned :removed {
    entry.flow.protocol != protocol
      or any Device.now() returned time { rests_from(ports, entry.outer_port, max(start, time)) }
  }
}

// The time is the latest that the device has given, in this call or an earlier one.
spec fn keeps_device_time(before: MonotonicTime, after: MonotonicTime) -> Bool {
  after >= before
    and (after == before or any Device.now() returned time { after == time })
    and every Device.now() returned time { time <= after }
}

spec fn Table.only_changed_for(self, before: Table, protocol: Protocol) -> Bool {
  every other: Protocol {
    other == protocol or identical(@pool(other), before.pool(other))
  }
}

spec fn Table.only_changed_at(self, before: Table, protocol: Protocol, port: u16) -> Bool {
  @only_changed_for(before, protocol) and every other: u16 {
    other == port or @state(protocol, other) == before.state(protocol, other)
  }
}
