// Recording a mapping's traffic, and looking mappings up.

part of nat

// Records a packet from inside. Returns the flow's outer port, or none if it has no mapping.
pub fn Table.refresh(edit self, flow: Flow) -> u16? uses Device.now {
  claim result == (old self).outer_port(flow)
  claim if result is some(port) {
    @has_recorded(old self, flow, port)
  } else {
    identical(self, old self)
  }

  outer_port = try @outer_port(flow)
  @record_traffic(flow.protocol, outer_port)
  outer_port
}

// Records a packet from outside. Returns the flow that it's for, or none if the port has no
// mapping.
pub fn Table.refresh_inbound(edit self, protocol: Protocol, outer_port: u16) -> Flow?
    uses Device.now {
  claim result == (old self).inner_flow(protocol, outer_port)
  claim if result is some(found) {
    @has_recorded(old self, found, outer_port)
  } else {
    identical(self, old self)
  }

  flow = try @inner_flow(protocol, outer_port)
  @record_traffic(protocol, outer_port)
  flow
}

// Returns the port that a flow is mapped to. This doesn't count as traffic.
pub fn Table.outer_port(self, flow: Flow) -> u16? uses nothing {
  ports = @pools[Int(flow.protocol)]
  held = try ports.port_of(flow.inner())
  if ports.state(held) is :mapped(_, _) { held } else { none }
}

// Returns the flow that's mapped to an outer port. This doesn't count as traffic.
pub fn Table.inner_flow(self, protocol: Protocol, outer_port: u16) -> Flow? uses nothing {
  :mapped(inner, _) = @state(protocol, outer_port) else return none
  flow_of(inner, protocol)
}

fn Table.record_traffic(edit self, protocol: Protocol, outer_port: u16) {
  proved require @state(protocol, outer_port) is :mapped(_, _)

  edit ports = @pools[Int(protocol)]
  ports.advance(read_clock(edit @now))
  ports.touch(outer_port)
}

// The terms that the claims above are written in.

// The flow's timeout has started again from the device's time, and no other port has changed.
spec fn Table.has_recorded(self, before: Table, flow: Flow, port: u16) -> Bool {
  @state(flow.protocol, port) == :mapped(flow.inner(), @now)
    and Device.now called
    and @only_changed_at(before, flow.protocol, port)
}
