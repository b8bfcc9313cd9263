// A tiny gateway with two outer ports and three hosts that want one.
import nat { Config, Device, Entry, Flow, Table }
import tasks

// A real provider would write to the tunnel's device here.
type PrintingDevice { name: Text }

PrintingDevice is Device {
  fn now(self) -> MonotonicTime { Clock.monotonic() }

  fn install(self, entry: Entry) -> Device.install {
    Console.print("{@name}: forward port {entry.outer_port} to {entry.flow.address}")
    :installed
  }

  fn remove(self, entry: Entry) -> Device.remove {
    Console.print("{@name}: stop forwarding port {entry.outer_port}")
    :removed
  }
}

// Stands in for the network, and returns whether the packet went out.
fn send(flow: Flow, outer_port: u16) -> Bool {
  Console.print("{flow.address} sends from port {outer_port}")
  true
}

// Handles one packet from inside.
fn forward(edit table: Table, flow: Flow) {
  if table.refresh(flow) is some(outer_port) {
    _ = send(flow, outer_port)
    return
  }

  offer = table.offer(flow) catch refusal {
    Console.print("{flow.address} is refused: {refusal}")
    return
  }

  if send(flow, offer.outer_port) {
    table.confirm(take offer) catch e { Console.print("{flow.address} has no mapping: {e}") }
  } else {
    table.abandon(take offer)
  }
}

// A flow from the inside host 10.0.0.`host`.
fn udp_from(host: u8) -> Flow {
  Flow { address: :v4(0x0a00_0000 + u32(host)), port: 5353, protocol: :udp }
}

fn main() {
  laptop = udp_from(2)
  phone = udp_from(3)
  printer = udp_from(4)
  config = Config { first_port: 40_000, last_port: 40_001, udp_timeout: 1s, quarantine: 500ms }
  var table = Table.new(config)

  with Device = (PrintingDevice { name: "tun0" }) {
    for flow in [laptop, phone, printer] { forward(edit table, flow) }

    // The phone goes quiet, so the printer's next packet evicts it. Its port still has to rest.
    _ = tasks.sleep(1s)
    for flow in [laptop, printer] { forward(edit table, flow) }
    _ = tasks.sleep(500ms)
    forward(edit table, printer)

    _ = tasks.sleep(1s)
    Console.print("{table.expire().expired} mappings expired")
  }
}
