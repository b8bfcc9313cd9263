// The NAT table for one tunnel endpoint. It gives inner flows their outer ports, and takes the
// ports back when the flows go quiet.

pub module

import addr { Addr, Endpoint }
import ./internal/pool { Pool, Rules }

// Each protocol has the whole range of ports to itself. For ICMP, the port is the query's id.
pub type Protocol = tcp | udp | icmp

// The inner end of a connection.
pub data Flow { address: Addr, port: u16, protocol: Protocol }

// The tunnel endpoint's device.
pub port Device {
  now() readonly -> MonotonicTime
}

// The default times are those of RFC 5382 (TCP), 4787 (UDP), 5508 (ICMP) and 6888 (quarantine).
pub data Config {
  first_port: u16 = 1024,
  last_port: u16 = 65_535,
  tcp_timeout: Duration = 124m,
  udp_timeout: Duration = 5m,
  icmp_timeout: Duration = 1m,
  quarantine: Duration = 2m,
}

pub fn Config.timeout(self, protocol: Protocol) -> Duration uses nothing {
  match protocol {
    :tcp => @tcp_timeout
    :udp => @udp_timeout
    :icmp => @icmp_timeout
  }
}

pub type ConfigError =
  | port_zero
  | empty_range
  | timeout_not_positive(Protocol)
  | negative_quarantine

ConfigError is Shown {
  fn text(self) -> Text {
    match self {
      :port_zero => "first_port can't be 0"
      :empty_range => "last_port can't be below first_port"
      :timeout_not_positive(protocol) => "{protocol.name}_timeout has to be more than 0"
      :negative_quarantine => "quarantine can't be negative"
    }
  }
}

// Why a flow wasn't offered a port.
pub type Refusal =
  | already_offered
  | full  // Every port is in use.

Refusal is Shown {
  fn text(self) -> Text {
    match self {
      :already_offered => "the flow already has an offer"
      :full => "every outer port is in use"
    }
  }
}

// An outer port that's held for a flow. It has to go back to the table that made it.
pub unique type Offer { pub readonly flow: Flow, pub readonly outer_port: u16 } must finish

// It's unique because a copy would hand out the same ports again.
pub unique type Table { pub readonly config: Config, pools: [Pool; 3] }

pub fn Table.new(config: Config = Config {}) -> Table fails ConfigError uses nothing {
  if config.first_port == 0 { fail :port_zero }
  if config.last_port < config.first_port { fail :empty_range }
  if config.quarantine < 0s { fail :negative_quarantine }
  for protocol in Protocol.all {
    if config.timeout(protocol) <= 0s { fail :timeout_not_positive(protocol) }
  }

  pools = [new_pool(config, :tcp), new_pool(config, :udp), new_pool(config, :icmp)]
  Table { config, pools }
}

fn new_pool(config: Config, protocol: Protocol) -> Pool {
  Config { first_port, last_port, quarantine, .. } = config
  Pool.new(Rules { first_port, last_port, timeout: config.timeout(protocol), quarantine })
}

// Holds an outer port for a new flow.
pub fn Table.offer(edit self, flow: Flow) -> Offer fails Refusal uses Device.now {
  edit ports = @pools[Int(flow.protocol)]
  if ports.port_of(flow.inner()) is not none { fail :already_offered }

  ports.advance(Device.now())
  outer_port = ports.available() else fail :full
  ports.offer(outer_port, flow.inner())
  Offer { flow, outer_port }
}

// Frees an offered port at once, so only call this if no packet went out from it.
pub fn Table.abandon(edit self, take offer: Offer) uses nothing {
  require @has_offer(offer)

  Offer { flow, outer_port } = take offer
  @pools[Int(flow.protocol)].abandon(outer_port)
}

// Whether this table is holding the offer's port for its flow. That's true of each offer it made.
pub fn Table.has_offer(self, offer: Offer) -> Bool uses nothing {
  @pools[Int(offer.flow.protocol)].state(offer.outer_port) == :offered(offer.flow.inner())
}

fn Flow.inner(self) -> Endpoint { Endpoint { address: @address, port: @port } }
