// A daemon that restarts, while its device carries on forwarding.
import nat { Config, Device, Flow, Protocol, Refusal, Table }

with nat

const four_ports = Config { first_port: 4000, last_port: 4003 }

// A flow from the inside host 10.0.0.`host`.
fn flow_from(host: Int, protocol: Protocol = :udp) -> Flow {
  Flow { address: :v4(0x0a00_0000 + u32(host)), port: 5000, protocol }
}

const a = flow_from(2)
const b = flow_from(3)

// Makes the table of a daemon that has just started again.
fn restart(config: Config) -> Table { Table.new(config) }

// Offers a flow a port and confirms it.
fn open(edit table: Table, flow: Flow) -> u16 {
  offer = table.offer(flow)
  outer_port = offer.outer_port
  table.confirm(take offer)
  outer_port
}

test "a port that was mapped before a restart isn't given to another flow" {
  var table = Table.new(four_ports)
  expect open(edit table, a) == 4000

  table = restart(four_ports)
  Device.advance(2m)
  _ = open(edit table, b)
  expect Device.entries.map(entry => entry.outer_port) == [4000, 4001]
}

test "a port that was freed just before a restart still rests" {
  config = Config { first_port: 4000, last_port: 4000 }
  var table = Table.new(config)
  _ = open(edit table, a)
  Device.advance(5m)
  expect table.expire().expired == 1

  Device.advance(1s)
  table = restart(config)
  expect open(edit table, b) fails Refusal.quarantined(2m)
}
