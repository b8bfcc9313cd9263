// The ports that each host ties up, and the limits on them.
import addr { Addr }
import nat { Config, Device, InstallError, Outcome, Protocol, Refusal, Table, Usage }
import ./helpers { flow_at, host_a, host_b, host_c, on, open }

with nat

const unlimited = Config { first_port: 4000, last_port: 4007 }
const limited = Config { ..unlimited, udp_limit: 2 }

fn no_ports(host: Addr) -> Usage {
  Usage { host, offered: 0, mapped: 0, awaiting_removal: 0, resting: 0, limit: none }
}

test "a port counts against its host from its offer until exactly the end of its quarantine" {
  var table = Table.new(unlimited)
  offer = table.offer(flow_at(host_a, 1))
  expect table.usage(host_a, :udp) == Usage { ..no_ports(host_a), offered: 1 }
  table.confirm(take offer)
  expect table.usage(host_a, :udp) == Usage { ..no_ports(host_a), mapped: 1 }
  expect table.usage(host_a, :tcp) == no_ports(host_a)
    and table.usage(host_b, :udp) == no_ports(host_b)

  Device.advance(5m)
  Device.script_removals([each(Outcome.refuses, :loses_request, :loses_reply)])
  _ = table.expire()
  Device.advance(1h)
  expect table.usage(host_a, :udp) == Usage { ..no_ports(host_a), awaiting_removal: 1 }

  _ = table.expire()
  Device.advance(2m - 1us)
  expect table.usage(host_a, :udp) == Usage { ..no_ports(host_a), resting: 1 }
  Device.advance(1us)
  expect table.usage(host_a, :udp) == no_ports(host_a)
}

test "an abandoned offer stops counting at once" {
  var table = Table.new(unlimited)
  table.abandon(table.offer(flow_at(host_a, 1)))
  expect table.usage(host_a, :udp) == no_ports(host_a)
}

test "a port that has rested counts against its new host only" {
  var table = Table.new(Config { first_port: 4000, last_port: 4000, quarantine: each(0s, 2m) })
  Device.script_installs([:refuses])
  expect open(edit table, flow_at(host_a, 1)) fails InstallError.failed
  Device.advance(table.config.quarantine)
  expect open(edit table, flow_at(host_b, 1)) == 4000
  expect table.usage(host_a, :udp) == no_ports(host_a)
  expect table.usage(host_b, :udp) == Usage { ..no_ports(host_b), mapped: 1 }
}

test "resumed mappings count, and the ports that rest at a restart count against nobody" {
  var table = Table.resume(unlimited, [on(flow_at(host_a, 1), 4001)])
  expect table.usage(host_a, :udp) == Usage { ..no_ports(host_a), mapped: 1 }
  expect table.usage(:v4(0), :udp) == no_ports(:v4(0))
  expect table.hosts(:udp).size == 1 and table.hosts(:tcp).is_empty()
}

test "asking for a host's use isn't traffic, and ends nothing" {
  var table = Table.new(unlimited)
  _ = open(edit table, flow_at(host_a, 1))
  Device.advance(1h)
  expect table.usage(host_a, :udp).mapped == 1 and table.hosts(:udp).size == 1
  expect Device.remove never called
  expect table.expire().expired == 1
}

test "a port that has stopped counting doesn't start again when the clock goes back" {
  var table = Table.new(unlimited)
  Device.script_installs([:refuses])
  expect open(edit table, flow_at(host_a, 1)) fails InstallError.failed
  Device.advance(2m)
  expect table.usage(host_b, :tcp) == no_ports(host_b)
  Device.advance(-2m)
  expect table.usage(host_a, :udp) == no_ports(host_a)
}

test "hosts are listed by their counts, until their ports have rested" {
  loopback = Addr.v6(0, 1)
  var table = Table.new(unlimited)
  for flow in [
    flow_at(loopback, 1),
    flow_at(host_c, 1),
    flow_at(host_a, 1),
    flow_at(host_b, 1),
    flow_at(host_b, 2),
  ] {
    _ = open(edit table, flow)
  }

  counts = [(host_b, 2), (host_a, 1), (host_c, 1), (loopback, 1)]
  expect table.hosts(:udp) == counts.map(((host, mapped)) => Usage { ..no_ports(host), mapped })
  expect table.hosts(:tcp).is_empty()

  Device.advance(300s)
  expect table.expire().expired == 5
  Device.advance(119s)
  expect table.hosts(:udp) == counts.map(((host, resting)) => Usage { ..no_ports(host), resting })
  Device.advance(1s)
  expect table.hosts(:udp).is_empty()
}

test "hosts that tie are listed by address, and an IPv4-mapped address is an IPv6 host" {
  in_order = [
    Addr.v4(0),
    host_a,
    :v4(0xffff_ffff),
    :v6(0, 0),
    :v6(0, 0xffff_0a00_0002),
    :v6(0, u64.max_value()),
    :v6(1, 0),
    :v6(u64.max_value(), 0),
  ]

  var table = Table.new(unlimited)
  for host in reverse in_order { _ = open(edit table, flow_at(host, 1)) }
  expect table.hosts(:udp).map(usage => usage.host) == in_order
}

test "open offers and mappings count toward a limit, for their host and protocol only" {
  var table = Table.new(limited)
  expect open(edit table, flow_at(host_a, 1)) == 4000
  offer = table.offer(flow_at(host_a, 2))
  expect offer.outer_port == 4001
  expect open(edit table, flow_at(host_a, 3)) fails Refusal.at_limit(2, none)
  expect open(edit table, flow_at(host_a, 1)) fails Refusal.already_mapped(4000)
  expect open(edit table, flow_at(host_a, 2)) fails Refusal.already_offered

  others = [
    flow_at(host_b, 1),
    flow_at(host_a, 1, :tcp),
    flow_at(host_a, 2, :tcp),
    flow_at(host_a, 3, :tcp),
  ]
  outer_ports = others.map(other => open(edit table, other) catch e { panic("{e}") })
  expect outer_ports == [4002, 4000, 4001, 4002]

  table.abandon(take offer)
  expect open(edit table, flow_at(host_a, 3)) == 4003
}

test "a flow whose installs keep failing ties up only its host's share" {
  var table = Table.new(limited)
  Device.script_installs([:refuses, :refuses])
  expect open(edit table, flow_at(host_a, 1)) fails InstallError.failed
  Device.advance(30s)
  expect open(edit table, flow_at(host_a, 1)) fails InstallError.failed

  Device.advance(10s)
  expect open(edit table, flow_at(host_a, 1)) fails Refusal.at_limit(2, 80s)
  expect open(edit table, flow_at(host_b, 1)) == 4002
  Device.advance(79s)
  expect open(edit table, flow_at(host_a, 1)) fails Refusal.at_limit(2, 1s)
  Device.advance(1s)
  expect open(edit table, flow_at(host_a, 1)) == 4003
}

test "an entry that's awaiting removal counts, and gives a wait only once it's removed" {
  var table = Table.new(limited)
  Device.script_installs([each(Outcome.loses_request, :loses_reply)])
  expect open(edit table, flow_at(host_a, 1)) fails InstallError.no_answer
  expect open(edit table, flow_at(host_a, 2)) == 4001

  Device.advance(3m)
  expect open(edit table, flow_at(host_a, 1)) fails Refusal.awaiting_removal(4000)
  expect open(edit table, flow_at(host_a, 3)) fails Refusal.at_limit(2, none)
  _ = table.expire()
  expect open(edit table, flow_at(host_a, 3)) fails Refusal.at_limit(2, 2m)
  expect table.usage(host_a, :udp) == Usage { ..no_ports(host_a), mapped: 1, resting: 1, limit: 2 }

  Device.advance(2m)
  expect open(edit table, flow_at(host_a, 3)) == 4002
}

// A table whose three ports have been idle for their whole timeout. The first two are A's.
fn idle_table(quarantine: Duration) -> Table {
  var table = Table.new(Config { ..limited, last_port: 4002, quarantine })
  for flow in [flow_at(host_a, 1), flow_at(host_a, 2), flow_at(host_b, 1)] {
    _ = open(edit table, flow)
  }

  Device.advance(5m)
  table
}

test "a host at its limit evicts nothing, and its evicted port counts while it rests" {
  var table = idle_table(quarantine: 2m)
  expect open(edit table, flow_at(host_a, 3)) fails Refusal.at_limit(2, none)
  expect Device.remove never called

  expect open(edit table, flow_at(host_c, 1)) fails Refusal.quarantined(2m)
  expect table.outer_port(flow_at(host_a, 1)) is none
  expect open(edit table, flow_at(host_a, 3)) fails Refusal.at_limit(2, 2m)
  expect Device.remove.calls.size == 1 and Device.install.calls.size == 3
}

test "with no quarantine, an evicted port stops counting at once" {
  var table = idle_table(quarantine: 0s)
  expect open(edit table, flow_at(host_a, 3)) fails Refusal.at_limit(2, none)
  expect Device.remove never called

  expect open(edit table, flow_at(host_c, 1)) == 4000
  expect open(edit table, flow_at(host_a, 3)) == 4001
  expect table.outer_port(flow_at(host_a, 2)) is none
}

test "a host that's over its limit resumes with all of its mappings" {
  entries = List.filled_by(3, at => on(flow_at(host_a, at + 1), u16(4000 + at)))
  var table = Table.resume(limited, entries)
  expect entries.all(entry => table.outer_port(entry.flow) == entry.outer_port)
  expect open(edit table, flow_at(host_a, 4)) fails Refusal.at_limit(2, none)
  expect open(edit table, flow_at(host_b, 1)) fails Refusal.quarantined(2m)
  expect table.usage(host_b, :udp) == Usage { ..no_ports(host_b), limit: 2 }

  Device.advance(2m)
  expect open(edit table, flow_at(host_b, 1)) == 4003
}

test "a limit of 0 allows no new flows" {
  var table = Table.new(Config { ..unlimited, icmp_limit: 0 })
  expect open(edit table, flow_at(host_a, 1, :icmp)) fails Refusal.at_limit(0, none)
  expect table.hosts(:icmp).is_empty()
}

test "a host's own limit overrides the config's, and a lower one only stops new flows" {
  var table = Table.new(limited)
  table.set_limit(host_a, :udp, 4)
  for n in 1..=4 {
    if n > 1 { Device.advance(10s) }
    _ = open(edit table, flow_at(host_a, n))
  }

  table.clear_limit(host_a, :udp)
  expect table.usage(host_a, :udp) == Usage { ..no_ports(host_a), mapped: 4, limit: 2 }

  // The sweeps are at 300, 310, 320 and 330 seconds.
  Device.advance(260s)
  for sweep in 1..=4 {
    Device.advance(10s)
    expect table.expire().expired == 1
    if sweep == 2 {
      expect open(edit table, flow_at(host_a, 5)) fails Refusal.at_limit(2, none)
    }
  }

  expect open(edit table, flow_at(host_a, 5)) fails Refusal.at_limit(2, 110s)
  Device.advance(110s)
  expect open(edit table, flow_at(host_a, 5)) == 4004

  offer = table.offer(flow_at(host_b, 1))
  table.set_limit(host_b, :udp, 0)
  table.confirm(take offer)
  expect table.outer_port(flow_at(host_b, 1)) == 4005
  expect open(edit table, flow_at(host_b, 2)) fails Refusal.at_limit(0, none)
}

test "a host's own limit is for one protocol, and outlasts its ports but not a restart" {
  var table = Table.new(unlimited)
  table.set_limit(host_a, :udp, 1)
  table.clear_limit(host_a, :tcp)
  table.abandon(table.offer(flow_at(host_a, 1)))
  expect table.usage(host_a, :udp).limit == 1 and table.hosts(:udp).is_empty()
  expect table.usage(host_a, :tcp).limit is none and table.usage(host_b, :udp).limit is none

  table = Table.resume(table.config, Device.entries())
  expect table.usage(host_a, :udp).limit is none
}
