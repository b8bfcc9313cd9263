// A daemon that closes a flow when its connection ends.
import nat { Config, Device, Entry, Outcome, Protocol, Refusal, Sweep, Table }
import tasks
import ./helpers { flow_at, host_a, host_b, on, open }

with nat

const eight_ports = Config { first_port: 4000, last_port: 4007 }
const one_port = Config { first_port: 4000, last_port: 4000 }

const tcp_a1 = flow_at(host_a, 1, :tcp)
const tcp_a2 = flow_at(host_a, 2, :tcp)
const tcp_b1 = flow_at(host_b, 1, :tcp)

// The entries that the device has been asked to remove, in order.
fn removals() -> List<Entry> { Device.remove.calls.map(call => call.args.entry) }

fn device_calls() -> Int {
  Device.now.calls.size + Device.install.calls.size + Device.remove.calls.size
}

test "a close ends a mapping that has just had traffic, and traffic doesn't bring it back" {
  protocol = each(Protocol.all)
  closed = flow_at(host_a, 1, protocol)
  var table = Table.new(eight_ports)
  expect open(edit table, closed) == 4000
  Device.advance(1s)
  expect table.refresh(closed) == 4000

  expect table.close(closed) == 4000
  expect removals() == [on(closed, 4000)] and Device.entries().is_empty()
  expect table.refresh(closed) is none and table.refresh_inbound(protocol, 4000) is none
  expect table.outer_port(closed) is none and table.inner_flow(protocol, 4000) is none
}

test "closing a flow again, or one that was never seen, doesn't call the device" {
  var table = Table.new(eight_ports)
  expect open(edit table, tcp_a1) == 4000
  expect table.close(tcp_a1) == 4000

  earlier_calls = device_calls()
  expect table.close(tcp_a1) is none and table.close(tcp_b1) is none
  expect device_calls() == earlier_calls
}

test "a close leaves other protocols and other hosts alone" {
  var table = Table.new(eight_ports)
  others = [
    on(flow_at(host_a, 1, :udp), 4000),
    on(flow_at(host_a, 1, :icmp), 4000),
    on(tcp_b1, 4001),
  ]
  expect open(edit table, tcp_a1) == 4000
  for other in others { expect open(edit table, other.flow) == other.outer_port }

  expect table.close(tcp_a1) == 4000
  expect others.all(other => table.outer_port(other.flow) == other.outer_port)
  expect Device.entries() == others
}

test "a closed flow can map again, and be closed again" {
  var table = Table.new(eight_ports)
  expect open(edit table, tcp_a1) == 4000 and open(edit table, tcp_a2) == 4001
  expect table.close(tcp_a1) == 4000
  expect open(edit table, tcp_a1) == 4002
  expect Device.entries() == [on(tcp_a2, 4001), on(tcp_a1, 4002)]
  expect table.close(tcp_a1) == 4002
}

test "a sweep doesn't count a closed mapping, and ends the others on time" {
  first = flow_at(host_a, 1, :udp)
  second = flow_at(host_a, 2, :udp)
  third = flow_at(host_b, 1, :udp)
  var table = Table.new(eight_ports)
  expect [first, second, third].map(flow => open(edit table, flow)) == [4000, 4001, 4002]
  Device.advance(10s)
  expect table.close(second) == 4001

  Device.advance(289s)
  expect table.expire() == Sweep { expired: 0, unremoved: 0 }
  Device.advance(1s)
  expect table.expire() == Sweep { expired: 2, unremoved: 0 }
  expect removals() == [on(second, 4001), on(first, 4000), on(third, 4002)]
}

test "a mapping that's past its timeout can still be closed" {
  idle = flow_at(host_a, 1, :udp)
  var table = Table.new(eight_ports)
  expect open(edit table, idle) == 4000
  Device.advance(6m)
  expect table.close(idle) == 4000
  expect table.expire() == Sweep { expired: 0, unremoved: 0 }
  expect removals() == [on(idle, 4000)]
}

test "a resumed mapping can be closed at once" {
  for entry in [on(tcp_a1, 4005), on(tcp_b1, 4002)] { _ = Device.install(entry) }
  var table = Table.resume(eight_ports, Device.entries())
  expect table.close(tcp_a1) == 4005
  expect table.outer_port(tcp_b1) == 4002 and Device.entries() == [on(tcp_b1, 4002)]
}

test "a closed port rests for a full quarantine from its entry's removal, even for its own flow" {
  next = each(tcp_a1, tcp_b1)
  var table = Table.new(one_port)
  _ = open(edit table, tcp_a1)
  Device.advance(1h)
  Device.latency = 3s
  expect table.close(tcp_a1) == 4000
  expect open(edit table, next) fails Refusal.quarantined(2m)

  // Closing it again doesn't restart the quarantine.
  Device.advance(2m - 1us)
  expect table.close(tcp_a1) is none
  expect open(edit table, next) fails Refusal.quarantined(1us)
  Device.advance(1us)
  expect open(edit table, next) == 4000
}

test "a late second close doesn't end the mapping that has the port now" {
  var table = Table.new(Config { ..one_port, quarantine: 0s })
  _ = open(edit table, tcp_a1)
  expect table.close(tcp_a1) == 4000
  expect open(edit table, tcp_b1) == 4000
  expect table.close(tcp_a1) is none
  expect table.outer_port(tcp_b1) == 4000 and Device.entries() == [on(tcp_b1, 4000)]
}

test "a close whose removal doesn't work ends the mapping, and leaves its entry for a sweep" {
  var table = Table.new(one_port)
  _ = open(edit table, tcp_a1)
  Device.script_removals([each(Outcome.refuses, :loses_request, :loses_reply), :refuses])
  expect table.close(tcp_a1) == 4000
  expect table.refresh(tcp_a1) is none and table.refresh_inbound(:tcp, 4000) is none

  Device.advance(1h)
  earlier_calls = device_calls()
  expect table.close(tcp_a1) is none and device_calls() == earlier_calls
  expect open(edit table, tcp_a1) fails Refusal.awaiting_removal(4000)
  expect open(edit table, tcp_b1) fails Refusal.full
  expect table.usage(host_a, :tcp).awaiting_removal == 1

  expect table.expire() == Sweep { expired: 0, unremoved: 1 }
  expect table.expire() == Sweep { expired: 0, unremoved: 0 } and Device.entries().is_empty()
  expect open(edit table, tcp_a1) fails Refusal.quarantined(2m)
}

test "a close that runs out of time leaves its entry for a sweep" {
  var table = Table.new(eight_ports)
  _ = open(edit table, tcp_a1)
  closed = tasks.limit_waits(1s, () => {
    _ = tasks.sleep(2s)
    table.close(tcp_a1)
  })

  expect closed == 4000
    and table.outer_port(tcp_a1) is none
    and Device.entries() == [on(tcp_a1, 4000)]
  expect table.expire() == Sweep { expired: 0, unremoved: 0 } and Device.entries().is_empty()
}

test "a close leaves an open offer as it is" {
  var table = Table.new(eight_ports)
  offer = table.offer(tcp_a1)
  earlier_calls = device_calls()
  expect table.close(tcp_a1) is none and device_calls() == earlier_calls
  table.confirm(take offer)
  expect table.outer_port(tcp_a1) == 4000
}

test "a closed port counts against its host until it has rested" {
  var table = Table.new(Config { ..eight_ports, tcp_limit: 1 })
  _ = open(edit table, tcp_a1)
  expect table.close(tcp_a1) == 4000
  expect open(edit table, tcp_a2) fails Refusal.at_limit(1, some(2m))
  Device.advance(2m)
  expect open(edit table, tcp_a2) == 4001
}

test "a host with a limit of 1,000 can make a short connection each second for three hours" {
  var table = Table.new(Config { tcp_limit: 1000 })
  for second in 0..10_800 {
    connection = flow_at(host_a, second, :tcp)
    outer_port = open(edit table, connection)
    Device.advance(1s)
    expect table.close(connection) == outer_port
  }

  expect table.usage(host_a, :tcp).count() == 120 and Device.entries().is_empty()
}
