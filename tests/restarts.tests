// A daemon that restarts, while its device carries on forwarding.
import nat {
  Config, ConfigError, Device, Entry, Flow, Outcome, Protocol, Refusal, ResumeError, Sweep, Table,
}
import ./helpers { expect_no_clashes, flow_from, four_ports, on, open, place_of }

with nat

const flow_a = flow_from(2)
const flow_b = flow_from(3)
const flow_c = flow_from(4)

// Makes the table of a daemon that has just started again.
fn restart(config: Config) -> Table { Table.resume(config, Device.entries()) }

test "a port that was mapped before a restart isn't given to another flow" {
  var table = Table.new(four_ports)
  expect open(edit table, flow_a) == 4000

  table = restart(four_ports)
  Device.advance(2m)
  _ = open(edit table, flow_b)
  expect Device.entries().map(entry => entry.outer_port) == [4000, 4001]
}

test "a port that was freed just before a restart still rests" {
  config = Config { first_port: 4000, last_port: 4000 }
  var table = Table.new(config)
  _ = open(edit table, flow_a)
  Device.advance(5m)
  expect table.expire().expired == 1

  Device.advance(1s)
  table = restart(config)
  expect open(edit table, flow_b) fails Refusal.quarantined(2m)
}

test "a resumed table has its mappings, and its other ports rest and come out lowest first" {
  var table = Table.resume(four_ports, [on(flow_a, 4001)])
  expect table.outer_port(flow_a) == 4001 and table.inner_flow(:udp, 4001) == flow_a
  expect Device.install never called and Device.remove never called
  expect open(edit table, flow_b) fails Refusal.quarantined(2m)
  expect open(edit table, flow_from(3, :tcp)) fails Refusal.quarantined(2m)

  Device.advance(119s)
  expect open(edit table, flow_b) fails Refusal.quarantined(1s)
  Device.advance(1s)
  expect open(edit table, flow_b) == 4000
  expect open(edit table, flow_c) == 4002
}

test "a table that resumes with no entries still rests every port" {
  flow = flow_from(2, each(Protocol.all))
  var table = Table.resume(four_ports, [])
  Device.advance(2m - 1us)
  expect open(edit table, flow) fails Refusal.quarantined(1us)
  Device.advance(1us)
  expect open(edit table, flow) == 4000
}

test "a resumed mapping's timeout starts when the table resumes" {
  var table = Table.resume(four_ports, [on(flow_a, 4001), on(flow_b, 4002)])
  Device.advance(1m)
  expect table.refresh(flow_b) == 4002

  Device.advance(239s)
  expect table.expire() == Sweep { expired: 0, unremoved: 0 }
  Device.advance(1s)
  expect table.expire() == Sweep { expired: 1, unremoved: 0 }
  expect Device.remove.calls.map(call => call.args.entry) == [on(flow_a, 4001)]
  expect table.outer_port(flow_a) is none and table.outer_port(flow_b) == 4002
}

test "resumed mappings are evicted in the list's order" {
  var table =
    Table.resume(Config { first_port: 4000, last_port: 4001 }, [on(flow_b, 4001), on(flow_a, 4000)])
  Device.advance(299s)
  expect open(edit table, flow_c) fails Refusal.full
  Device.advance(1s)
  expect open(edit table, flow_c) fails Refusal.quarantined(2m)
  expect table.outer_port(flow_b) is none and table.outer_port(flow_a) == 4000
}

test "with no quarantine, a resumed table offers a port at once" {
  var table = Table.resume(Config { ..four_ports, quarantine: 0s }, [on(flow_a, 4000)])
  expect open(edit table, flow_b) == 4001
}

// Returns why a list is refused, or none if it isn't.
fn fault_in(entries: [Entry]) -> ResumeError? {
  _ = Table.resume(four_ports, entries) catch ResumeError(fault) { return fault }
  none
}

test "a list is refused for a port that's outside the range or shared, or a shared flow" {
  expect fault_in([on(flow_a, 4000), on(flow_b, 4000)]) == :shared_port(on(flow_b, 4000))
  expect fault_in([on(flow_a, 4000), on(flow_a, 4001)]) == :shared_flow(on(flow_a, 4001))
  expect fault_in([on(flow_a, 3999)]) == :out_of_range(on(flow_a, 3999))
  expect fault_in([on(flow_a, 4004)]) == :out_of_range(on(flow_a, 4004))
  expect fault_in([on(flow_a, 4000), on(flow_from(2, :tcp), 4000)]) is none
}

test "a list's error is the first reason for its first bad entry" {
  expect fault_in([on(flow_a, 4000), on(flow_a, 4000)]) == :shared_port(on(flow_a, 4000))
  expect fault_in([on(flow_a, 4000), on(flow_a, 3999)]) == :out_of_range(on(flow_a, 3999))
  expect fault_in([on(flow_a, 4000), on(flow_a, 4001), on(flow_b, 0)])
    == :shared_flow(on(flow_a, 4001))

  tcp = flow_from(2, :tcp)
  expect fault_in([on(flow_a, 4000), on(flow_b, 4000), on(tcp, 0)])
    == :shared_port(on(flow_b, 4000))
}

test "a bad config is refused before the list is looked at" {
  config = Config { ..four_ports, icmp_timeout: 0s }
  expect Table.resume(config, [on(flow_a, 3999)]) fails ConfigError.timeout_not_positive(:icmp)
}

type Host = Int where 0 <= it < 4
type Seconds = Int where 0 <= it <= 8

// A packet's outcome is that of its install, if it has one. The others join the script of removals.
type Event =
  | packet(Host, Protocol, Outcome)
  | hang_up(u8, Outcome)  // The number picks one of the device's entries.
  | sweep(Outcome)
  | wait(Seconds)

// When each port last sent a packet or had an entry, as seen from outside the daemon.
type LastUses = Map<(Protocol, u16), MonotonicTime>

// Handles a packet from inside. A port that it's newly given has to have had a full rest.
fn forward(edit table: Table, edit last_uses: LastUses, flow: Flow, outcome: Outcome) {
  if table.refresh(flow) is some(outer_port) {
    expect Device.entries().has(Entry { flow, outer_port })
    return
  }

  offer = table.offer(flow) catch _ { return }
  place = (flow.protocol, offer.outer_port)
  if last_uses.get(place) is some(last_use) {
    expect Device.now() - last_use >= table.config.quarantine
  }

  last_uses[place] = Device.now()
  Device.script_installs([outcome])
  table.confirm(take offer) catch _ {}
}

fn handle(edit table: Table, edit last_uses: LastUses, event: Event) {
  match event {
    :packet(host, protocol, outcome) => {
      forward(edit table, edit last_uses, flow_from(host, protocol), outcome)
    }
    :hang_up(pick, outcome) => if not Device.entries().is_empty() {
      flow = Device.entries()[Int(pick) % Device.entries().size].flow
      others = Device.entries().filter(entry => entry.flow != flow)
      Device.script_removals([outcome])
      _ = table.close(flow)
      expect table.outer_port(flow) is none and others.all(entry => Device.entries().has(entry))
    }
    :sweep(outcome) => {
      Device.script_removals([outcome])
      _ = table.expire()
    }
    :wait(seconds) => Device.advance(seconds * 1s)
  }

  entries = Device.entries()
  expect_no_clashes(entries)
  for entry in entries { last_uses[place_of(entry)] = Device.now() }
}

// The daemon restarts after each run.
test "no restart or failed call cuts a connection, doubles an entry or shortens a quarantine" (
  runs: [[Event; 25]; 4],
  quarantine: Seconds,
) {
  config = Config {
    first_port: 4000,
    last_port: 4001,
    tcp_timeout: 12s,
    udp_timeout: 6s,
    icmp_timeout: 2s,
    quarantine: quarantine * 1s,
  }

  var table = Table.new(config), last_uses = LastUses()
  for run in runs {
    for event in run { handle(edit table, edit last_uses, event) }

    live = Device.entries().filter(entry => table.outer_port(entry.flow) == entry.outer_port)
    table = restart(config)
    expect live.all(entry => table.outer_port(entry.flow) == entry.outer_port)
  }

  // No entry has been forgotten. The script of removals runs out within this many sweeps.
  Device.advance(1m)
  for _ in 0..=runs.sum(run => run.size) { _ = table.expire() }
  expect Device.entries().is_empty()
}
