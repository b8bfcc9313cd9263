with nat

// A flow from the inside host 10.0.0.`host`.
fn flow_from(host: u8, protocol: Protocol = :udp) -> Flow {
  Flow { address: :v4(0x0a00_0000 + u32(host)), port: 5000, protocol }
}

// A table whose ports begin at 4000.
fn table_of(ports: u16, quarantine: Duration = 10s) -> Table {
  Table.new(Config {
    first_port: 4000,
    last_port: 3999 + ports,
    tcp_timeout: 60s,
    udp_timeout: 30s,
    icmp_timeout: 5s,
    quarantine,
  })
}

// Returns the port that a flow is offered, and abandons it.
fn Table.try_offer(edit self, flow: Flow) -> u16 {
  offer = @offer(flow)
  outer_port = offer.outer_port
  @abandon(take offer)
  outer_port
}

// Returns why a flow is refused, or none if it isn't.
fn Table.refusal(edit self, flow: Flow) -> Refusal? {
  _ = @try_offer(flow) catch refusal { return refusal }
  none
}

test "a config that makes no sense is refused" {
  expect Table.new(Config { first_port: 0 }) fails :port_zero
  expect Table.new(Config { first_port: 9, last_port: 8 }) fails :empty_range
  expect Table.new(Config { quarantine: -1us }) fails :negative_quarantine
  expect Table.new(Config { tcp_timeout: 0s }) fails :timeout_not_positive(:tcp)
  expect Table.new(Config { udp_timeout: -1s }) fails :timeout_not_positive(:udp)
  expect Table.new(Config { icmp_timeout: 0s }) fails :timeout_not_positive(:icmp)
}

test "an open offer holds its port, for its protocol only" {
  var table = table_of(1)
  offer = table.offer(flow_from(1))
  expect offer.flow == flow_from(1) and offer.outer_port == 4000

  Device.advance(24h)
  expect table.refusal(flow_from(1)) == :already_offered
  expect table.refusal(flow_from(2)) == :full
  expect table.refusal(flow_from(1, :tcp)) is none
  table.abandon(take offer)
}

test "an abandoned port is free at once" {
  var table = table_of(1)
  expect table.try_offer(flow_from(1)) == 4000
  expect table.try_offer(flow_from(2)) == 4000
  expect table.try_offer(flow_from(1)) == 4000
}

test "a table doesn't recognize another's offer" {
  var table = table_of(1), other = table_of(1)
  offer = table.offer(flow_from(1))
  expect table.has_offer(offer) and not other.has_offer(offer)
  table.abandon(take offer)
}
