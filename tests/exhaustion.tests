// A user's tests of a full table on the scripted device. Each has to take a few seconds at most.
import nat { Config, Device, Flow, Protocol, Sweep, Table }
import random
import ./helpers { flow_at, host_a }

with nat

const port_count = 64_512

// Maps every port of the default range for each protocol, and returns the flows, oldest first.
fn fill(edit table: Table) -> List<Flow> {
  flows = Protocol.all.flat_map(protocol => {
    List.filled_by(port_count, port => flow_at(host_a, port, protocol))
  })

  for flow in flows { table.confirm(table.offer(flow)) }
  flows
}

test "a full table expires" {
  var table = Table.new()
  _ = fill(edit table)
  Device.advance(3h)
  expect table.expire() == Sweep { expired: 193_536, unremoved: 0 } and Device.entries().is_empty()
}

test "a full table is closed, newest first" {
  var table = Table.new()
  for flow in fill(edit table).reversed() { expect table.close(flow) is not none }
  expect Device.entries().is_empty()
}

test "a full table is closed in any order, while the closed flows map again" {
  var table = Table.new(Config { quarantine: 0s }), rng = random.new(1)
  var flows = fill(edit table)
  rng.shuffle(edit flows)
  for flow in flows {
    expect table.close(flow) is not none
    table.confirm(table.offer(flow))
  }

  expect Device.entries().map(entry => entry.flow) == flows
}
