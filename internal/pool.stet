// One protocol's range of outer ports, and the steps that a port can take.
//
//     free -> offered -> mapped -> awaiting_removal -> quarantined -> offered again
//
// An offered port can also go back to free, or straight on to awaiting_removal if its install goes
// wrong. When a table resumes, its free ports go straight to quarantined.
import addr { Addr, Endpoint }
import ./charges {
  Charge, count_at, counts_against, counts_are_exact, has_room, rises_by_one, is_counted,
  is_wait_below, stays_counted, follows_one_port,
}
import ./hosts { Hosts, Stage }
import ./queues { Queues, Slot }

pub type State =
  | out_of_range
  | free
  | offered(Endpoint)
  | mapped(Endpoint, MonotonicTime)  // The time is that of the last traffic.
  | awaiting_removal(Endpoint)       // It has no mapping, but the device may still have its entry.
  | quarantined(MonotonicTime)       // The time is when the port was freed.

pub data Rules { first_port: u16, last_port: u16, timeout: Duration, quarantine: Duration }
  where first_port <= last_port

pub type Pool {
  pub readonly rules: Rules,
  queues: Queues,
  // The inner end that last held each slot. It means nothing if the slot is free or quarantined.
  holders: List<Endpoint>,
  // The slot of each inner end that has an offer, a mapping or an entry that's awaiting removal.
  slots: Map<Endpoint, Slot>,
  // Call `end_rests` before reading how many ports a host has.
  pub readonly hosts: Hosts,
  // The host that each slot was last offered to, unless that offer was abandoned.
  pub readonly last_hosts: ProofOnly<List<Addr?>>,
}
  claim @queues.size == Int(@rules.last_port) - Int(@rules.first_port) + 1
  claim @holders.size == @queues.size
  claim every inner, slot in @slots {
    slot < @queues.size
      and @queues.status(slot) is :offered | :mapped | :awaiting_removal
      and @holders[slot] == inner
  }
  claim every slot in 0..@queues.size {
    if @queues.status(slot) is :offered | :mapped | :awaiting_removal {
      @slots.get(@holders[slot]) == slot
    }
  }
  claim @last_hosts.size == @queues.size and @hosts.quarantine == @rules.quarantine
  claim every slot in 0..@queues.size {
    @queues.status(slot) is :quarantined
      or @last_hosts[slot]
        == if @queues.status(slot) is :free { none } else { @holders[slot].address }
  }
  claim is_counted(@hosts, charges_of(@queues, @last_hosts), @queues.now)

pub fn Pool.new(rules: Rules) -> Pool {
  claim result.rules == rules and result.now() == MonotonicTime.distant_past()
  claim every port: u16 {
    result.state(port)
      == if rules.first_port <= port <= rules.last_port { State.free } else { State.out_of_range }
  }

  claim every port: u16 { result.last_host(port) is none }

  size = Int(rules.last_port) - Int(rules.first_port) + 1
  nobody = Endpoint { address: :v4(0), port: 0 }
  holders = List.filled(size, nobody)
  hosts = Hosts.new(rules.quarantine)
  last_hosts: ProofOnly<List<Addr?>> = proof_only(List<Addr?>.filled(size, none))
  Pool { rules, queues: Queues.new(size), holders, slots: Map(), hosts, last_hosts }
}

pub fn Pool.now(self) -> MonotonicTime { @queues.now }

pub fn Pool.state(self, port: u16) -> State {
  if port < @rules.first_port or port > @rules.last_port { return :out_of_range }
  slot = @slot(port)
  match @queues.status(slot) {
    :free => :free
    :offered => :offered(@holders[slot])
    :mapped => :mapped(@holders[slot], @queues.since(slot))
    :awaiting_removal => :awaiting_removal(@holders[slot])
    :quarantined => :quarantined(@queues.since(slot))
  }
}

// Returns the port that's offered or mapped to this inner end, or that may still have its entry.
pub fn Pool.port_of(self, inner: Endpoint) -> u16? {
  claim every port: u16 {
    (result == port)
      == (holder_of(@state(port)) == inner or @state(port) == :awaiting_removal(inner))
  }

  @port(try @slots.get(inner))
}

// Returns a port that may be offered. Free ports go first, so that the others rest for longer.
pub fn Pool.available(self) -> u16? {
  claim if result is some(port) { @is_available(port) and @is_next(port) }
  claim every port: u16 {
    if @is_available(port) { result is not none }
  }

  if @queues.oldest(:free) is some(slot) { return @port(slot) }
  slot = try @queues.oldest(:quarantined)
  if @now() - @queues.since(slot) >= @rules.quarantine { @port(slot) } else { none }
}

// Returns how much longer the port that was freed first has to rest.
pub fn Pool.quarantine_left(self) -> Duration? {
  claim if result is some(wait) { @is_shortest_wait(wait) }
  claim every port: u16 {
    if @state(port) is :quarantined(_) { result is not none }
  }

  slot = try @queues.oldest(:quarantined)
  @rules.quarantine - (@now() - @queues.since(slot))
}

// Returns the port of the mapping that has been idle longest, if that has reached its timeout.
pub fn Pool.longest_idle(self) -> u16? {
  claim if result is some(port) { @is_idle(port) }
  claim every other: u16 {
    if @is_idle(other) { result is not none }
  }

  claim if result is some(port) { @has_oldest_traffic(port) }

  slot = try @queues.oldest(:mapped)
  if @now() - @queues.since(slot) >= @rules.timeout { @port(slot) } else { none }
}

// Returns the ports that are awaiting removal, in the order that they began to.
pub fn Pool.awaiting_removal(self) -> List<u16> {
  claim every port: u16 { result.has(port) == (@state(port) is :awaiting_removal(_)) }
  claim every i in 0..result.size {
    every j in 0..i { result[i] != result[j] }
  }

  @queues.members(:awaiting_removal).map(slot => @port(slot))
}

// Returns how many ports count against a host.
pub fn Pool.count(self, host: Addr) -> Int {
  proved require @hosts.is_current(@now())
  claim result == count_at(@charges(), host, @now(), @rules.quarantine)

  proof counts_are_exact(@hosts, @charges(), @now(), host)
  @hosts.count(host)
}

// Returns how long until a host that has reached this limit is below it, if its resting ports are
// enough to bring it there.
pub fn Pool.wait_below(self, host: Addr, limit: u16) -> Duration? {
  proved require @hosts.is_current(@now()) and @rules.quarantine >= 0s
  proved require count_at(@charges(), host, @now(), @rules.quarantine) >= limit
  claim is_wait_below(@charges(), host, limit, @now(), @rules.quarantine, result)

  proof counts_are_exact(@hosts, @charges(), @now(), host)
  @hosts.wait(host, limit, @now())
}

pub fn Pool.advance(edit self, time: MonotonicTime) {
  claim @now() == max((old self).now(), time) and @rules == old @rules
  claim every port: u16 { @state(port) == (old self).state(port) }
  claim @charges() == (old self).charges()

  @queues.advance(time)
}

// Stops counting the ports whose quarantine has passed against their hosts. `advance` leaves this
// out, so that recording traffic never pays for it.
pub fn Pool.end_rests(edit self) {
  claim @hosts.is_current(@now())
  claim identical(self, Pool { ..old self, hosts: @hosts })

  @hosts.end_rests(@now())
}

pub fn Pool.offer(edit self, port: u16, inner: Endpoint) {
  proved require @is_available(port) and @port_of(inner) is none
  claim @state(port) == :offered(inner) and only_changed(old self, self, port)
  claim @last_hosts == (old @last_hosts).with_item_at(@slot(port), inner.address)

  slot = @slot(port)
  proof counts_follow_step(self, slot)
  @queues.set(slot, :offered)
  @holders[slot] = inner
  @slots[inner] = slot
  @hosts.offer(inner.address)
  @last_hosts = proof_only(@last_hosts.with_item_at(slot, inner.address))
}

pub fn Pool.abandon(edit self, port: u16) {
  proved require @state(port) is :offered(_)
  claim @state(port) == :free and only_changed(old self, self, port)
  claim @last_hosts == (old @last_hosts).with_item_at(@slot(port), none)

  slot = @slot(port)
  proof counts_follow_step(self, slot)
  @queues.set(slot, :free)
  @slots.swap_remove(@holders[slot])
  @hosts.abandon(@holders[slot].address)
  @last_hosts = proof_only(@last_hosts.with_item_at(slot, none))
}

// Turns an offer into a mapping, and starts its timeout.
pub fn Pool.confirm(edit self, port: u16) {
  proved require @state(port) is :offered(_)
  claim holder_of((old self).state(port)) is some(inner) and @state(port) == :mapped(inner, @now())
  claim only_changed(old self, self, port)

  slot = @slot(port)
  proof counts_follow_step(self, slot)
  @queues.set(slot, :mapped)
  @hosts.move(@holders[slot].address, :offered, :mapped)
}

// Records traffic, which keeps a mapping alive.
pub fn Pool.touch(edit self, port: u16) {
  proved require @state(port) is :mapped(_, _)
  claim holder_of((old self).state(port)) is some(inner) and @state(port) == :mapped(inner, @now())
  claim only_changed(old self, self, port)

  @queues.set(@slot(port), :mapped)
}

// Takes a port from its holder, and leaves it awaiting removal. Until it's released, nobody can
// have it, and the holder can't have another.
pub fn Pool.revoke(edit self, port: u16) {
  proved require holder_of(@state(port)) is not none
  claim holder_of((old self).state(port)) is some(inner)
    and @state(port) == :awaiting_removal(inner)
  claim only_changed(old self, self, port)
  claim if (old self).state(port) is :mapped(_, _) {
    @queues.count(:mapped) == (old self).queues.count(:mapped) - 1
  }

  slot = @slot(port)
  proof counts_follow_step(self, slot)
  stage = if @queues.status(slot) is :offered { Stage.offered } else { Stage.mapped }
  @hosts.move(@holders[slot].address, stage, :awaiting_removal)
  @queues.set(slot, :awaiting_removal)
}

// Revokes the port of every mapping that has reached its timeout, and returns how many there were.
pub fn Pool.revoke_idle(edit self) -> Int {
  claim @rules == old @rules and @now() == (old self).now()
  claim every port: u16 {
    not @is_idle(port) and only_revoked_if_idle(old self, self, port)
  }

  claim 0 <= result <= 1 << 16
  claim terminates

  var count = 0
  while @longest_idle() is some(port) {
    decreases @queues.count(:mapped)
    invariant 0 <= count == (old self).queues.count(:mapped) - @queues.count(:mapped)

    @revoke(port)
    count += 1
  }

  count
}

// Starts the quarantine of a port that's awaiting removal, once the device is known to have no
// entry for it.
pub fn Pool.release(edit self, port: u16) {
  proved require @state(port) is :awaiting_removal(_)
  claim @state(port) == :quarantined(@now()) and only_changed(old self, self, port)

  slot = @slot(port)
  proof counts_follow_step(self, slot)
  @queues.set(slot, :quarantined)
  @slots.swap_remove(@holders[slot])
  @hosts.release(@holders[slot].address, @queues.now)
}

// Starts the quarantine of every free port, lowest first. They count against nobody.
pub fn Pool.quarantine_free_ports(edit self) {
  claim @rules == old @rules and @now() == (old self).now()
  claim every port: u16 {
    before = (old self).state(port)
    @state(port) == if before is :free { State.quarantined(@now()) } else { before }
  }

  for slot in 0..@queues.size {
    invariant every other in 0..@queues.size {
      if other < slot and (old @queues).status(other) is :free {
        @queues.status(other) is :quarantined and @queues.since(other) == @now()
      } else {
        @queues.status(other) == (old @queues).status(other)
          and @queues.since(other) == (old @queues).since(other)
      }
    }

    if @queues.status(slot) is :free { @queues.set(slot, :quarantined) }
  }

  prove charges_of(@queues, @last_hosts) == (old self).charges()
}

fn Pool.slot(self, port: u16) -> Slot {
  require @rules.first_port <= port

  port - @rules.first_port
}

fn Pool.port(self, slot: Slot) -> u16 {
  require slot < @queues.size

  u16(@rules.first_port + slot)
}

// Only claims and proofs use the definitions below.

// The inner end that has the use of a port, by an offer or a mapping.
spec fn holder_of(state: State) -> Endpoint? {
  match state {
    :offered(inner) | :mapped(inner, _) => inner
    :out_of_range | :free | :awaiting_removal(_) | :quarantined(_) => none
  }
}

// The host that a port was last offered to, unless that offer was abandoned.
pub spec fn Pool.last_host(self, port: u16) -> Addr? {
  try @last_hosts.get(Int(port) - Int(@rules.first_port))
}

pub spec fn Pool.charges(self) -> List<Charge> { charges_of(@queues, @last_hosts) }

spec fn charges_of(queues: Queues, last_hosts: [Addr?]) -> List<Charge> {
  opaque

  claim result.size == queues.size
  claim every slot in 0..queues.size { result[slot] == charge_of(queues, last_hosts, slot) }

  range_list(0, queues.size).map(slot => charge_of(queues, last_hosts, slot))
}

spec fn charge_of(queues: Queues, last_hosts: [Addr?], slot: Int) -> Charge {
  if not (0 <= slot < queues.size and slot < last_hosts.size) { return :nobody }
  host = last_hosts[slot] else return :nobody
  match queues.status(slot) {
    :free => :nobody
    :offered => :held(host, :offered)
    :mapped => :held(host, :mapped)
    :awaiting_removal => :held(host, :awaiting_removal)
    :quarantined => :resting(host, queues.since(slot))
  }
}

// Each step that moves a slot to another status starts with this lemma. It shows that the step can
// take one from the host's old count and add one to its new count, and that once it has, Pool's
// `is_counted` holds again.
proof fn counts_follow_step(pool: Pool, slot: Slot) {
  require slot < pool.queues.size
  claim has_room(pool.hosts, pool.charges(), slot, pool.now())
  claim every hosts: Hosts {
    every charges: List<Charge> {
      if follows_one_port(pool.hosts, hosts, pool.charges(), charges, slot, pool.now()) {
        is_counted(hosts, charges, pool.now())
      }
    }
  } by {
    stays_counted(pool.hosts, hosts, pool.charges(), charges, slot, pool.now())
  }
}

// An offer adds at most one to a host's count, whichever mappings have ended on the way.
pub proof fn an_offer_adds_one(
  before: Pool,
  after: Pool,
  port: u16,
  host: Addr,
  time: MonotonicTime,
) {
  require after.rules == before.rules and time <= after.now()
  require every other: u16 {
    other == port
      or (after.last_host(other) == before.last_host(other)
        and (after.state(other) == before.state(other) or before.state(other) is :mapped(_, _)))
  }

  spec quarantine = before.rules.quarantine
  claim count_at(after.charges(), host, after.now(), quarantine)
    <= count_at(before.charges(), host, time, quarantine) + 1

  spec slot = Int(port) - Int(before.rules.first_port)
  prove every other in 0..before.queues.size {
    if other != slot and counts_against(after.charges()[other], host, after.now(), quarantine) {
      counts_against(before.charges()[other], host, time, quarantine)
    }
  } by {
    prove after.last_host(before.port(other)) == before.last_host(before.port(other))
  }

  rises_by_one(before.charges(), after.charges(), slot, host, time, after.now(), quarantine)
}

pub spec fn Pool.is_available(self, port: u16) -> Bool { @is_available_at(port, @now()) }

// Whether a port is free, or has been in quarantine for the full time.
pub spec fn Pool.is_available_at(self, port: u16, time: MonotonicTime) -> Bool {
  @state(port) is :free
    or (@state(port) is :quarantined(freed) and time - freed >= @rules.quarantine)
}

// Whether no port should be offered before this one: neither a free port, if this one isn't, nor
// one that has rested for longer.
pub spec fn Pool.is_next(self, port: u16) -> Bool {
  @state(port) is :free or every other: u16 {
    @state(other) is not :free
      and if @state(other) is :quarantined(other_freed) {
        @state(port) is :quarantined(freed) and freed <= other_freed
      }
  }
}

// Whether some port leaves quarantine after exactly this long, and none does sooner.
pub spec fn Pool.is_shortest_wait(self, wait: Duration) -> Bool {
  (any port: u16 { @wait_for(port) == wait }) and every port: u16 {
    if @wait_for(port) is some(other) { wait <= other }
  }
}

spec fn Pool.wait_for(self, port: u16) -> Duration? {
  :quarantined(freed) = @state(port) else return none
  @rules.quarantine - (@now() - freed)
}

// The pool is still in the rest that follows a restart at this time: no port is free or on offer,
// and none began to rest earlier.
pub spec fn Pool.is_in_restart_rest(self, start: MonotonicTime) -> Bool {
  @now() >= start and every port: u16 {
    @state(port) is :out_of_range | :mapped(_, _) | :awaiting_removal(_)
      or began_to_rest(@state(port), start)
  }
}

pub spec fn only_changed(before: Pool, after: Pool, port: u16) -> Bool {
  after.rules == before.rules
    and after.now() == before.now()
    and every other: u16 { other == port or after.state(other) == before.state(other) }
}

pub spec fn Pool.is_idle(self, port: u16) -> Bool { @is_idle_at(port, @now()) }

// Whether a port's mapping has gone without traffic for its whole timeout.
pub spec fn Pool.is_idle_at(self, port: u16, time: MonotonicTime) -> Bool {
  @state(port) is :mapped(_, last_traffic) and time - last_traffic >= @rules.timeout
}

// Whether a port is mapped, and no other mapping has been idle for longer.
pub spec fn Pool.has_oldest_traffic(self, port: u16) -> Bool {
  @state(port) is :mapped(_, last_traffic) and every other: u16 {
    if @state(other) is :mapped(_, other_traffic) { last_traffic <= other_traffic }
  }
}

spec fn only_revoked_if_idle(before: Pool, after: Pool, port: u16) -> Bool {
  after.state(port) == before.state(port)
    or (before.is_idle(port)
      and before.state(port) is :mapped(inner, _)
      and after.state(port) == :awaiting_removal(inner))
}

// What has to be true across any call of a table, whatever the call is for. Table's other claims
// say which calls may end an offer, end a mapping early or record traffic, and tie a quarantine's
// date to the device.
pub spec fn does_no_harm(before: Pool, after: Pool) -> Bool {
  after.now() >= before.now() and every port: u16 {
    next = after.state(port)
    match before.state(port) {
      // A mapping that ends doesn't skip quarantine.
      :mapped(inner, last_traffic) => if next is :mapped(holder, traffic) {
        holder == inner and traffic >= last_traffic
      } else {
        next == :awaiting_removal(inner)
          or began_to_rest(next, before.now())
          or (next is :offered(_) and before.rules.quarantine == 0s)
      }
      :awaiting_removal(inner) =>
        next == :awaiting_removal(inner) or began_to_rest(next, before.now())
      // A port leaves quarantine only when the full time has passed.
      :quarantined(freed) => next == :quarantined(freed)
        or (next is :offered(_) and after.now() - freed >= before.rules.quarantine)
      // An offered port never passes straight to another flow.
      :offered(inner) => holder_of(next) is none or holder_of(next) == inner
      :free => next is :free | :offered(_)
      :out_of_range => next is :out_of_range
    }
  }
}

// A mapping with traffic inside its timeout is kept.
pub spec fn keeps_active_mappings(before: Pool, after: Pool) -> Bool {
  every port: u16 {
    if before.state(port) is :mapped(_, last_traffic) {
      after.state(port) is :mapped(_, _) or after.now() - last_traffic >= before.rules.timeout
    }
  }
}

// Whether a port is in a quarantine that isn't dated before this time.
spec fn began_to_rest(state: State, earliest: MonotonicTime) -> Bool {
  state is :quarantined(freed) and freed >= earliest
}
