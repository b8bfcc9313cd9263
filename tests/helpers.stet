// What the tests share with each other, and with the programs in test/. Those programs can't import
// a .tests file, so only the helpers that use `expect` are in helpers.tests.
import addr { Addr }
import nat { Config, Entry, Flow, Protocol, Refusal, Table }

// The inside host 10.0.0.`number`.
pub fn host_at(number: Int) -> Addr { :v4(0x0a00_0000 + u32(number)) }

pub const host_a = host_at(2)
pub const host_b = host_at(3)
pub const host_c = host_at(10)

// The flow from one of a host's inner ports.
pub fn flow_at(host: Addr, port: Int, protocol: Protocol = :udp) -> Flow {
  Flow { address: host, port: u16(port), protocol }
}

// A flow from the host with this number, for a test that needs just one from each.
pub fn flow_from(number: Int, protocol: Protocol = :udp) -> Flow {
  flow_at(host_at(number), 5000, protocol)
}

pub fn on(flow: Flow, outer_port: u16) -> Entry { Entry { flow, outer_port } }

pub fn place_of(entry: Entry) -> (Protocol, u16) { (entry.flow.protocol, entry.outer_port) }

pub const four_ports = Config { first_port: 4000, last_port: 4003 }

// A table whose ports begin at 4000, and whose timeouts are short.
pub fn table_of(ports: u16, quarantine: Duration = 10s) -> Table {
  Table.new(Config {
    first_port: 4000,
    last_port: 3999 + ports,
    tcp_timeout: 60s,
    udp_timeout: 30s,
    icmp_timeout: 5s,
    quarantine,
  })
}

// Offers a flow a port, confirms it and returns it.
pub fn open(edit table: Table, flow: Flow) -> u16 {
  offer = table.offer(flow)
  outer_port = offer.outer_port
  table.confirm(take offer)
  outer_port
}

// Offers a flow a port, abandons it and returns it.
pub fn try_offer(edit table: Table, flow: Flow) -> u16 {
  offer = table.offer(flow)
  outer_port = offer.outer_port
  table.abandon(take offer)
  outer_port
}

// Returns why a flow is refused, or none if it isn't.
pub fn refusal(edit table: Table, flow: Flow) -> Refusal? {
  _ = try_offer(edit table, flow) catch reason { return reason }
  none
}
