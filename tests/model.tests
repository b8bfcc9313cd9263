// Runs generated steps on a table and on a slow model that's written from SPEC.md and NOTES.md.
import addr { Addr }
import nat { Config, Device, Entry, Flow, Offer, Outcome, Protocol, Refusal, Sweep, Table, Usage }
import random
import ./helpers { expect_no_clashes, place_of }

with nat

const ports: List<u16> = [4000, 4001, 4002]

type Host = Int where 0 <= it < 6

type Limit = u16 where it <= 3

// The config's limit for each protocol.
type Limits = [Limit?; 3]

const no_limits: Limits = [none, none, none]

type Step =
  | offer(Host, Protocol, Outcome)  // The outcome is that of any eviction.
  | confirm(u8, Outcome)            // The number picks one of the open offers.
  | abandon(u8)
  | refresh(Host, Protocol)
  | refresh_inbound(Host, Protocol)
  | close(Host, Protocol, Outcome)  // The outcome is that of any removal.
  | expire(Outcome, Outcome)        // Its removals have these outcomes in turn.
  | usage(Host, Protocol)
  | hosts(Protocol)
  | set_limit(Host, Protocol, Limit)
  | clear_limit(Host, Protocol)
  | restart
  | wait(u8)
  | set_clock_back(u8)
  | set_latency(u8)

// Only a port that began to rest at a restart is nobody's.
data Timed { entry: Entry, at: Duration, is_nobodys: Bool = false }

data OwnLimit { host: Addr, protocol: Protocol, limit: u16? }

type Model {
  quarantine: Duration,
  limits: Limits,
  own_limits: List<OwnLimit> = [],  // The latest for a host is the one in force.
  clock: Duration = 0s,
  now: Duration = -1000h,  // The latest time that the table has read.
  latency: Duration = 0s,
  installed: List<Entry> = [],  // What's really on the device.
  free: List<(Protocol, u16)>,  // In the order that they became free.
  offers: List<Entry> = [],
  live: List<Timed> = [],  // In the order of their last traffic.
  unremoved: List<Entry> = [],
  resting: List<Timed> = [],  // In the order that their quarantines began.
}

table timeout(protocol: Protocol) -> Duration {
  :tcp  => 12s
  :udp  => 6s
  :icmp => 2s
}

// The port that a new flow gets: a free one, or else the one that has rested longest.
fn Model.next_port(self, protocol: Protocol) -> u16? {
  if @free.first_where(place => place.0 == protocol) is some(place) { return place.1 }
  rested = @resting.filter(rest => {
    rest.entry.flow.protocol == protocol and @now >= rest.at + @quarantine
  })

  rested.min_by(rest => rest.at)?.entry.outer_port
}

fn Model.idle(self) -> List<Timed> {
  @live.filter(mapping => @now >= mapping.at + timeout(mapping.entry.flow.protocol))
}

fn Model.outer_port(self, flow: Flow) -> u16? {
  @live.first_where(mapping => mapping.entry.flow == flow)?.entry.outer_port
}

fn belongs_to(entry: Entry, host: Addr, protocol: Protocol) -> Bool {
  entry.flow.address == host and entry.flow.protocol == protocol
}

fn Model.usage_at(self, host: Addr, protocol: Protocol, time: Duration) -> Usage {
  own = @own_limits.last_where(own => own.host == host and own.protocol == protocol)
  Usage {
    host,
    offered: @offers.count(entry => belongs_to(entry, host, protocol)),
    mapped: @live.count(mapping => belongs_to(mapping.entry, host, protocol)),
    awaiting_removal: @unremoved.count(entry => belongs_to(entry, host, protocol)),
    resting: @resting.count(rest => {
      belongs_to(rest.entry, host, protocol)
        and not rest.is_nobodys
        and time < rest.at + @quarantine
    }),
    limit: own?.limit else @limits[Int(protocol)],
  }
}

fn count_of(usage: Usage) -> Int {
  usage.offered + usage.mapped + usage.awaiting_removal + usage.resting
}

// Finds the wait by trying each time at which any port leaves quarantine.
fn Model.limit_refusal(self, flow: Flow) -> Refusal? {
  usage = @usage_at(flow.address, flow.protocol, @now)
  limit = try usage.limit
  if count_of(usage) < limit { return none }
  times_below = @resting
    .map(rest => rest.at + @quarantine)
    .filter(time => count_of(@usage_at(flow.address, flow.protocol, time)) < limit)
  :at_limit(limit, times_below.min().map(time => time - @now))
}

fn Model.read_clock(edit self) { @now = max(@now, @clock) }

fn Model.move_clock(edit self, by: Duration) {
  @clock += by
  Device.advance(by)
}

fn Model.record_traffic(edit self, entry: Entry) {
  @read_clock()
  @live.retain(mapping => mapping.entry != entry)
  @live.push(Timed { entry, at: @now })
}

fn Model.install(edit self, entry: Entry, outcome: Outcome) {
  @clock += @latency
  @read_clock()
  if outcome is :works | :loses_reply { @installed.push(entry) }
  match outcome {
    :works => @record_traffic(entry)
    :refuses => @resting.push(Timed { entry, at: @now })
    :loses_request | :loses_reply => @unremoved.push(entry)
  }
}

fn Model.remove(edit self, entry: Entry, outcome: Outcome) {
  @clock += @latency
  if outcome is :works { @read_clock() }
  if outcome is :works | :loses_reply { @installed.retain(other => other != entry) }
  @live.retain(mapping => mapping.entry != entry)
  @unremoved.retain(other => other != entry)
  if outcome is :works { @resting.push(Timed { entry, at: @now }) } else { @unremoved.push(entry) }
}

// Makes any eviction that a request calls for, and returns why the request has to be refused.
fn Model.request(edit self, flow: Flow, outcome: Outcome) -> Refusal? {
  if @outer_port(flow) is some(port) { return :already_mapped(port) }
  if @offers.any(entry => entry.flow == flow) { return :already_offered }
  if @unremoved.first_where(other => other.flow == flow) is some(entry) {
    return :awaiting_removal(entry.outer_port)
  }

  @read_clock()
  if @limit_refusal(flow) is some(refusal) { return refusal }
  idle = @idle().filter(mapping => mapping.entry.flow.protocol == flow.protocol)
  if @next_port(flow.protocol) is none and idle.min_by(mapping => mapping.at) is some(oldest) {
    Device.script_removals([outcome])
    @remove(oldest.entry, outcome)
    if outcome is not :works { return :eviction_failed }
  }

  if @next_port(flow.protocol) is not none { return none }
  rest = @resting.first_where(rest => rest.entry.flow.protocol == flow.protocol) else return :full
  :quarantined(rest.at + @quarantine - @now)
}

fn Model.hold(edit self, entry: Entry) {
  @free.retain(place => place != place_of(entry))
  @resting.retain(rest => place_of(rest.entry) != place_of(entry))
  @offers.push(entry)
}

// A restart forgets all but what's on the device, even the latest time.
fn Model.resume(edit self) {
  @now = @clock
  @own_limits.clear()
  @free.clear()
  @offers.clear()
  @unremoved.clear()
  @live = @installed.map(entry => Timed { entry, at: @now })
  @resting.clear()
  for protocol in Protocol.all {
    for outer_port in ports {
      // Only the protocol of a resting port's flow matters.
      entry = Entry { flow: drawn_flow(0, protocol), outer_port }
      if not @installed.any(other => place_of(other) == place_of(entry)) {
        @resting.push(Timed { entry, at: @now, is_nobodys: true })
      }
    }
  }
}

// The six picks are two flows from each of three addresses, so that flows share their limits.
fn drawn_flow(host: Host, protocol: Protocol) -> Flow {
  Flow { address: :v4(u32(host / 2)), port: u16(host % 2), protocol }
}

fn take_step(edit table: Table, edit offers: List<Offer>, edit model: Model, step: Step) {
  match step {
    :offer(host, protocol, outcome) => {
      flow = drawn_flow(host, protocol)
      expected = model.request(flow, outcome)
      offer = table.offer(flow) catch refusal {
        expect expected == refusal
        return
      }

      expect expected is none and offer.flow == flow
      expect offer.outer_port == model.next_port(protocol)
      model.hold(Entry { flow, outer_port: offer.outer_port })
      offers.push(take offer)
    }
    :confirm(pick, outcome) => if not offers.is_empty() {
      at = Int(pick) % offers.size
      model.install(model.offers.remove(at), outcome)
      Device.script_installs([outcome])
      match outcome {
        :works => table.confirm(offers.remove(at))
        :refuses => expect table.confirm(offers.remove(at)) fails :failed
        :loses_request | :loses_reply => expect table.confirm(offers.remove(at)) fails :no_answer
      }
    }
    :abandon(pick) => if not offers.is_empty() {
      at = Int(pick) % offers.size
      table.abandon(offers.remove(at))
      model.free.push(place_of(model.offers.remove(at)))
    }
    :refresh(host, protocol) => {
      flow = drawn_flow(host, protocol)
      expect table.refresh(flow) == model.outer_port(flow)
      if model.outer_port(flow) is some(outer_port) {
        model.record_traffic(Entry { flow, outer_port })
      }
    }
    :refresh_inbound(pick, protocol) => {
      port = u16(3999 + pick)
      found = model.live
        .map(mapping => mapping.entry)
        .filter(entry => entry.flow.protocol == protocol and entry.outer_port == port)
      expect table.refresh_inbound(protocol, port) == found.first()?.flow
      for entry in found { model.record_traffic(entry) }
    }
    :close(host, protocol, outcome) => {
      flow = drawn_flow(host, protocol)
      expected = model.outer_port(flow)
      if expected is some(outer_port) {
        Device.script_removals([outcome])
        model.remove(Entry { flow, outer_port }, outcome)
      }

      expect table.close(flow) == expected
    }
    :expire(first, second) => expire(edit table, edit model, [first, second])
    :usage(host, protocol) => {
      address = drawn_flow(host, protocol).address
      model.read_clock()
      expect table.usage(address, protocol) == model.usage_at(address, protocol, model.now)
    }
    :hosts(protocol) => {
      model.read_clock()
      usages = [0, 2, 4].map(host => {
        model.usage_at(drawn_flow(host, protocol).address, protocol, model.now)
      })

      // The sort is stable, and the addresses are in order already.
      listed = usages.filter(usage => count_of(usage) > 0).sorted_by(usage => -count_of(usage))
      expect table.hosts(protocol) == listed
    }
    :set_limit(host, protocol, limit) => {
      address = drawn_flow(host, protocol).address
      table.set_limit(address, protocol, limit)
      model.own_limits.push(OwnLimit { host: address, protocol, limit })
    }
    :clear_limit(host, protocol) => {
      address = drawn_flow(host, protocol).address
      table.clear_limit(address, protocol)
      model.own_limits.push(OwnLimit { host: address, protocol, limit: none })
    }
    :restart => {
      while offers.pop() is some(offer) { table.abandon(take offer) }
      table = Table.resume(table.config, Device.entries())
      model.resume()
    }
    :wait(seconds) => model.move_clock(Int(seconds) * 1s)
    :set_clock_back(seconds) => model.move_clock(-Int(seconds) * 1s)
    :set_latency(seconds) => {
      model.latency = Int(seconds) * 1s
      Device.latency = model.latency
    }
  }
}

fn expire(edit table: Table, edit model: Model, in_turn: [Outcome]) {
  model.read_clock()
  idle = model.idle().map(mapping => mapping.entry)
  due = model.unremoved + idle
  outcomes = List.filled_by(due.size, at => in_turn[at % in_turn.size])
  Device.script_removals(outcomes)
  earlier_calls = Device.remove.calls.size
  sweep = table.expire()

  // Each entry is tried once. No rule gives their order, so the model follows the table's.
  tried = Device.remove.calls[earlier_calls..].map(call => call.args.entry)
  expect tried.size == due.size and due.all(entry => tried.has(entry))
  for at, entry in tried { model.remove(entry, outcomes[at]) }
  expect sweep == Sweep { expired: idle.size, unremoved: model.unremoved.size }
}

fn expect_agreement(table: Table, model: Model) {
  for protocol in Protocol.all {
    for host in 0..6 {
      flow = drawn_flow(host, protocol)
      expect table.outer_port(flow) == model.outer_port(flow)
    }
  }

  // The device forwards every live mapping, has nothing that's been forgotten, and never has two
  // entries for a port or a flow.
  live = model.live.map(mapping => mapping.entry)
  entries = Device.entries()
  expect entries == model.installed
  expect live.all(entry => entries.has(entry))
  expect entries.all(entry => live.has(entry) or model.unremoved.has(entry))
  expect_no_clashes(entries)
}

fn compare(steps: [Step], quarantine: Duration, limits: Limits) {
  free = Protocol.all.flat_map(protocol => ports.map(port => (protocol, port)))
  var model = Model { quarantine, limits, free }, offers = List<Offer>()
  var table = Table.new(Config {
    first_port: 4000,
    last_port: 4002,
    tcp_timeout: timeout(:tcp),
    udp_timeout: timeout(:udp),
    icmp_timeout: timeout(:icmp),
    quarantine,
    tcp_limit: limits[0],
    udp_limit: limits[1],
    icmp_limit: limits[2],
  }) catch _ {
    panic("the config is valid")
  }

  for step in steps {
    take_step(edit table, edit offers, edit model, step) catch e { panic("unexpected: {e}") }
    expect_agreement(table, model)
  }

  for offer in take offers { table.abandon(take offer) }
}

test "a table agrees with the model" (steps: List<Step>, seconds: u8, limits: Limits) {
  compare(steps, Int(seconds) * 1s, each(no_limits, limits))
}

// Generated lists are short and seldom fill a range. These runs are long, and mostly ask for ports.
test "a table agrees with the model under pressure" (seed: u64) {
  var rng = random.new(seed)
  quarantine = rng.below(4) * 1s
  compare(List.filled_by(300, _ => busy_step(edit rng)), quarantine, no_limits)
}

// Quarantines are longer here, so that a host often has several ports resting.
test "a table with limits agrees with the model under pressure" (seed: u64, limits: Limits) {
  var rng = random.new(seed)
  quarantine = rng.below(20) * 1s
  compare(List.filled_by(300, _ => step_with_limits(edit rng)), quarantine, limits)
}

test "a table whose flows are closed agrees with the model under pressure" (
  seed: u64,
  limits: Limits,
) {
  var rng = random.new(seed)
  quarantine = rng.below(8) * 1s
  compare(List.filled_by(300, _ => step_with_closes(edit rng)), quarantine, each(no_limits, limits))
}

fn step_with_closes(edit rng: random.Rng) -> Step {
  if rng.below(4) > 0 { return step_with_limits(edit rng) }
  :close(rng.below(6), Protocol.all[rng.below(3)], Outcome.all[rng.below(4)])
}

fn step_with_limits(edit rng: random.Rng) -> Step {
  match rng.below(20) {
    0 => :set_limit(rng.below(6), Protocol.all[rng.below(3)], u16(rng.below(4)))
    1 => :clear_limit(rng.below(6), Protocol.all[rng.below(3)])
    else => busy_step(edit rng)
  }
}

fn busy_step(edit rng: random.Rng) -> Step {
  host = rng.below(6)
  protocol = if rng.below(2) == 0 { Protocol.udp } else { Protocol.all[rng.below(3)] }
  outcome = if rng.below(2) == 0 { Outcome.works } else { Outcome.all[rng.below(4)] }
  match rng.below(31) {
    0..=8 => :offer(host, protocol, outcome)
    9..=13 => :confirm(u8(rng.below(9)), outcome)
    14 => :abandon(u8(rng.below(9)))
    15..=16 => :refresh(host, protocol)
    17..=18 => :refresh_inbound(host, protocol)
    19 => :expire(outcome, Outcome.all[rng.below(4)])
    20 => :set_latency(u8(if rng.below(2) == 0 { 0 } else { rng.below(3) }))
    21 => :set_clock_back(u8(rng.below(4)))
    22 if rng.below(4) == 0 => :restart
    23..=24 => :usage(host, protocol)
    25 => :hosts(protocol)
    else => :wait(u8(rng.below(4)))
  }
}
