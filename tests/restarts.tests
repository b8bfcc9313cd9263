// A daemon that restarts, while its device carries on forwarding.
import nat { Config, Device, Entry, Flow, Outcome, Protocol, Refusal, Table }

with nat

const four_ports = Config { first_port: 4000, last_port: 4003 }

// A flow from the inside host 10.0.0.`host`.
fn flow_from(host: Int, protocol: Protocol = :udp) -> Flow {
  Flow { address: :v4(0x0a00_0000 + u32(host)), port: 5000, protocol }
}

const a = flow_from(2)
const b = flow_from(3)

// Makes the table of a daemon that has just started again.
fn restart(config: Config) -> Table { Table.new(config) }

// Offers a flow a port and confirms it.
fn open(edit table: Table, flow: Flow) -> u16 {
  offer = table.offer(flow)
  outer_port = offer.outer_port
  table.confirm(take offer)
  outer_port
}

test "a port that was mapped before a restart isn't given to another flow" {
  var table = Table.new(four_ports)
  expect open(edit table, a) == 4000

  table = restart(four_ports)
  Device.advance(2m)
  _ = open(edit table, b)
  expect Device.entries.map(entry => entry.outer_port) == [4000, 4001]
}

test "a port that was freed just before a restart still rests" {
  config = Config { first_port: 4000, last_port: 4000 }
  var table = Table.new(config)
  _ = open(edit table, a)
  Device.advance(5m)
  expect table.expire().expired == 1

  Device.advance(1s)
  table = restart(config)
  expect open(edit table, b) fails Refusal.quarantined(2m)
}

type Host = Int where 0 <= it < 4
type Seconds = Int where 0 <= it <= 8

// A packet's outcome is that of its install, if it has one. A sweep's joins the script of removals.
type Event = packet(Host, Protocol, Outcome) | sweep(Outcome) | wait(Seconds)

// When each port last sent a packet or had an entry, as seen from outside the daemon.
type LastUses = Map<(Protocol, u16), MonotonicTime>

fn place_of(entry: Entry) -> (Protocol, u16) { (entry.flow.protocol, entry.outer_port) }

// Handles a packet from inside. A port that it's newly given has to have had a full rest.
fn forward(edit table: Table, edit last_uses: LastUses, flow: Flow, outcome: Outcome) {
  if table.refresh(flow) is some(outer_port) {
    expect Device.entries.has(Entry { flow, outer_port })
    return
  }

  offer = table.offer(flow) catch _ { return }
  place = (flow.protocol, offer.outer_port)
  if last_uses.get(place) is some(last_use) {
    expect Device.now() - last_use >= table.config.quarantine
  }

  last_uses[place] = Device.now()
  Device.script_installs([outcome])
  table.confirm(take offer) catch _ {}
}

fn handle(edit table: Table, edit last_uses: LastUses, event: Event) {
  match event {
    :packet(host, protocol, outcome) => {
      forward(edit table, edit last_uses, flow_from(host, protocol), outcome)
    }
    :sweep(outcome) => {
      Device.script_removals([outcome])
      _ = table.expire()
    }
    :wait(seconds) => Device.advance(seconds * 1s)
  }

  entries = Device.entries
  expect Set.of(entries.map(entry => place_of(entry))).size == entries.size
  expect Set.of(entries.map(entry => entry.flow)).size == entries.size
  for entry in entries { last_uses[place_of(entry)] = Device.now() }
}

// The daemon restarts after each run.
test "no restart or failed call cuts a connection, doubles an entry or shortens a quarantine" (
  runs: [[Event; 25]; 4],
  quarantine: Seconds,
) {
  config = Config {
    first_port: 4000,
    last_port: 4001,
    tcp_timeout: 12s,
    udp_timeout: 6s,
    icmp_timeout: 2s,
    quarantine: quarantine * 1s,
  }

  var table = Table.new(config), last_uses = LastUses()
  for run in runs {
    for event in run { handle(edit table, edit last_uses, event) }

    live = Device.entries.filter(entry => table.outer_port(entry.flow) == entry.outer_port)
    table = restart(config)
    expect live.all(entry => table.outer_port(entry.flow) == entry.outer_port)
  }

  // No entry has been forgotten. The script of removals runs out within this many sweeps.
  Device.advance(1m)
  for _ in 0..=runs.sum(run => run.size) { _ = table.expire() }
  expect Device.entries.is_empty()
}
