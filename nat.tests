// The table's basic rules, on the scripted device. Each other topic has its own file in tests/.
import sim
import tasks
import ./tests/helpers { flow_from, four_ports, on, open, refusal, table_of, try_offer }

with nat

test "a config that makes no sense is refused" {
  expect Table.new(Config { first_port: 0 }) fails :port_zero
  expect Table.new(Config { first_port: 9, last_port: 8 }) fails :empty_range
  expect Table.new(Config { quarantine: -1us }) fails :negative_quarantine
  expect Table.new(Config { tcp_timeout: 0s }) fails :timeout_not_positive(:tcp)
  expect Table.new(Config { udp_timeout: -1s }) fails :timeout_not_positive(:udp)
  expect Table.new(Config { icmp_timeout: 0s }) fails :timeout_not_positive(:icmp)
}

test "a config with several faults is refused for its range, then its quarantine, then a timeout" {
  var config = Config {
    first_port: 9,
    last_port: 8,
    udp_timeout: 0s,
    icmp_timeout: 0s,
    quarantine: -1s,
  }

  expect Table.new(config) fails :empty_range
  config.last_port = 9
  expect Table.new(config) fails :negative_quarantine
  config.quarantine = 0s
  expect Table.new(config) fails :timeout_not_positive(:udp)
}

test "the defaults are the ones in README.md" {
  expect Table.new().config == Config {
    first_port: 1024,
    last_port: 65_535,
    tcp_timeout: 124m,
    udp_timeout: 5m,
    icmp_timeout: 1m,
    quarantine: 2m,
    tcp_limit: none,
    udp_limit: none,
    icmp_limit: none,
  }
}

test "an open offer holds its port, for its protocol only" {
  var table = table_of(1)
  offer = table.offer(flow_from(1))
  expect offer.flow == flow_from(1) and offer.outer_port == 4000

  Device.advance(24h)
  expect table.expire() == Sweep { expired: 0, unremoved: 0 }
  expect refusal(edit table, flow_from(1)) == :already_offered
  expect refusal(edit table, flow_from(2)) == :full
  expect refusal(edit table, flow_from(1, :tcp)) is none
  table.abandon(take offer)
}

test "an abandoned port is free at once, and never reaches the device" {
  var table = table_of(1)
  expect try_offer(edit table, flow_from(1)) == 4000
  expect try_offer(edit table, flow_from(2)) == 4000
  expect try_offer(edit table, flow_from(1)) == 4000
  expect Device.install never called
}

test "a table doesn't recognize another's offer" {
  var table = table_of(1), other = table_of(1)
  offer = table.offer(flow_from(1))
  expect table.has_offer(offer) and not other.has_offer(offer)
  table.abandon(take offer)
}

test "finishing another table's offer panics, and doesn't reach the device" {
  confirms = each(true, false)
  is_port_held = each(true, false)
  sim.allow_panics(1)
  expect tasks.isolated(() => {
    var table = table_of(1), other = table_of(1)
    if is_port_held { _ = open(edit other, flow_from(2)) }
    offer = table.offer(flow_from(1))
    if confirms { other.confirm(take offer) } else { other.abandon(take offer) }
  }) fails tasks.StopReport { reason: :panic, .. }

  expect Device.install(on(flow_from(1), 4000)) never called
}

test "a flow is mapped and installed only once it's confirmed" {
  var table = table_of(2)
  offer = table.offer(flow_from(1))
  expect table.outer_port(flow_from(1)) is none and table.inner_flow(:udp, 4000) is none
  expect Device.entries().is_empty()

  table.confirm(take offer)
  expect table.outer_port(flow_from(1)) == 4000 and table.inner_flow(:udp, 4000) == flow_from(1)
  expect table.inner_flow(:tcp, 4000) is none and table.inner_flow(:udp, 80) is none
  expect Device.entries() == [on(flow_from(1), 4000)]
  expect refusal(edit table, flow_from(1)) == :already_mapped(4000)
}

test "flows that differ in any part get their own mappings" {
  var table = table_of(4)
  expect open(edit table, flow_from(1)) == 4000
  expect open(edit table, Flow { ..flow_from(1), port: 5001 }) == 4001
  expect open(edit table, Flow { ..flow_from(1), address: :v6(0xfd00 << 32, 1) }) == 4002
  expect open(edit table, Flow { ..flow_from(1), address: :v6(0, 0xffff_0a00_0001) }) == 4003
  expect open(edit table, flow_from(1, :icmp)) == 4000
}

test "a failed install rests its port for the full quarantine, from when it failed" {
  var table = table_of(1)
  Device.latency = 3s
  Device.script_installs([:refuses])
  expect open(edit table, flow_from(1)) fails InstallError.failed
  expect table.outer_port(flow_from(1)) is none
  expect refusal(edit table, flow_from(1)) == :quarantined(10s)

  Device.advance(10s - 1us)
  expect refusal(edit table, flow_from(2)) == :quarantined(1us)
  Device.advance(1us)
  expect open(edit table, flow_from(2)) == 4000
}

test "an install with no answer keeps its port from everyone" {
  var table = table_of(1)
  Device.install.answer_next(each(:timed_out, :canceled, :malformed))
  expect open(edit table, flow_from(1)) fails InstallError.no_answer

  Device.advance(24h)
  expect table.outer_port(flow_from(1)) is none
  expect refusal(edit table, flow_from(2)) == :full
}

test "a mapping expires at exactly its protocol's timeout" {
  (protocol, timeout) = each((Protocol.tcp, 60s), (Protocol.udp, 30s), (Protocol.icmp, 5s))
  var table = table_of(1)
  _ = open(edit table, flow_from(1, protocol))

  Device.advance(timeout - 1us)
  expect table.expire() == Sweep { expired: 0, unremoved: 0 }
  Device.advance(1us)
  expect table.expire() == Sweep { expired: 1, unremoved: 0 }
  expect table.refresh(flow_from(1, protocol)) is none and Device.entries().is_empty()
  expect refusal(edit table, flow_from(2, protocol)) == :quarantined(10s)
}

test "a sweep removes TCP's entries first, then UDP's and then ICMP's" {
  var table = Table.new()
  for protocol in [Protocol.icmp, :udp, :tcp] { _ = open(edit table, flow_from(1, protocol)) }
  Device.advance(3h)
  expect table.expire() == Sweep { expired: 3, unremoved: 0 }
  expect Device.remove.calls.map(call => call.args.entry.flow.protocol) == [:tcp, :udp, :icmp]
}

test "traffic either way restarts the timeout, and a lookup doesn't" {
  var table = table_of(3)
  for host in 1..=3 { _ = open(edit table, flow_from(host)) }

  Device.advance(29s)
  expect table.refresh(flow_from(1)) == 4000
  expect table.refresh_inbound(:udp, 4001) == flow_from(2)
  expect table.outer_port(flow_from(3)) == 4002 and table.inner_flow(:udp, 4002) == flow_from(3)

  Device.advance(29s)
  expect table.expire().expired == 1
  expect Device.entries().map(entry => entry.outer_port) == [4000, 4001]
}

test "traffic saves a mapping that's past its timeout but hasn't been expired" {
  var table = table_of(1)
  _ = open(edit table, flow_from(1))
  Device.advance(1h)
  expect table.refresh(flow_from(1)) == 4000
  expect table.expire().expired == 0
}

test "traffic doesn't confirm an offer" {
  var table = table_of(1)
  offer = table.offer(flow_from(1))
  expect table.refresh(flow_from(1)) is none and table.refresh_inbound(:udp, 4000) is none
  table.abandon(take offer)
}

test "a quarantine starts only when the device has removed the entry" {
  var table = table_of(2)
  for host in 1..=2 { _ = open(edit table, flow_from(host)) }
  Device.advance(30s)
  Device.script_removals([each(Outcome.refuses, :loses_request, :loses_reply)])
  expect table.expire() == Sweep { expired: 2, unremoved: 1 }

  Device.advance(20s)
  expect open(edit table, flow_from(3)) == 4001
  expect refusal(edit table, flow_from(4)) == :full

  Device.latency = 3s
  expect table.expire() == Sweep { expired: 0, unremoved: 0 }
  expect refusal(edit table, flow_from(4)) == :quarantined(10s)
  expect Device.entries() == [on(flow_from(3), 4001)]
}

test "expire clears up after an install that got no answer" {
  var table = table_of(1)
  Device.script_installs([each(Outcome.loses_request, :loses_reply)])
  expect open(edit table, flow_from(1)) fails InstallError.no_answer
  expect table.expire() == Sweep { expired: 0, unremoved: 0 }
  expect Device.entries().is_empty() and refusal(edit table, flow_from(1)) == :quarantined(10s)
}

test "a flow whose replies are lost gets one entry, and leaves the other ports alone" {
  var table = Table.new(four_ports)
  Device.script_installs([:loses_reply])
  expect open(edit table, flow_from(1)) fails InstallError.no_answer
  for _ in 0..3 {
    expect refusal(edit table, flow_from(1)) == :awaiting_removal(4000)
  }

  expect Device.entries() == [on(flow_from(1), 4000)]
  expect open(edit table, flow_from(2)) == 4001

  expect table.expire() == Sweep { expired: 0, unremoved: 0 }
  expect open(edit table, flow_from(1)) == 4002
  expect Device.entries() == [on(flow_from(2), 4001), on(flow_from(1), 4002)]
}

test "a flow whose removal failed doesn't get a second entry" {
  var table = Table.new(four_ports)
  _ = open(edit table, flow_from(1))
  Device.advance(5m)
  Device.script_removals([:refuses])
  expect table.expire() == Sweep { expired: 1, unremoved: 1 }
  expect open(edit table, flow_from(1)) fails Refusal.awaiting_removal(4000)
  expect Device.entries() == [on(flow_from(1), 4000)]
  expect try_offer(edit table, flow_from(1, :tcp)) == 4000

  expect table.expire() == Sweep { expired: 0, unremoved: 0 }
  expect try_offer(edit table, flow_from(1)) == 4001
}

test "a flow whose eviction failed is refused, and its request evicts nothing" {
  var table = table_of(2, quarantine: 0s)
  for host in 1..=2 { _ = open(edit table, flow_from(host)) }
  Device.advance(30s)
  Device.script_removals([each(Outcome.refuses, :loses_request, :loses_reply)])
  expect refusal(edit table, flow_from(3)) == :eviction_failed

  expect refusal(edit table, flow_from(1)) == :awaiting_removal(4000)
  expect table.outer_port(flow_from(2)) == 4001 and Device.remove.calls.size == 1
}

test "a flow whose install certainly failed can ask again at once" {
  var table = Table.new(four_ports)
  Device.script_installs([:refuses])
  expect open(edit table, flow_from(1)) fails InstallError.failed
  expect try_offer(edit table, flow_from(1)) == 4001
}

test "a slow removal doesn't run down another mapping's timeout" {
  var table = table_of(1)
  _ = open(edit table, flow_from(1, :tcp))
  Device.advance(60s)
  _ = open(edit table, flow_from(1, :icmp))
  Device.latency = 6s
  expect table.expire().expired == 1
}

test "a clock that jumps back shortens no timeout or quarantine" {
  var table = table_of(2)
  Device.advance(1h)
  _ = open(edit table, flow_from(1))
  Device.advance(-1h)
  expect table.refresh(flow_from(1)) == 4000
  Device.script_installs([:refuses])
  expect open(edit table, flow_from(2)) fails InstallError.failed

  Device.advance(1h + 9s)
  expect table.expire().expired == 0 and refusal(edit table, flow_from(2)) == :quarantined(1s)
}

test "a time that was read for one protocol holds for the others when the clock jumps back" {
  var table = table_of(1)
  _ = open(edit table, flow_from(1, :tcp))
  Device.advance(50s)
  _ = open(edit table, flow_from(1, :udp))
  Device.advance(-50s)
  expect table.refresh(flow_from(1, :tcp)) == 4000
  Device.script_installs([:refuses])
  expect open(edit table, flow_from(1, :icmp)) fails InstallError.failed

  Device.advance(59s)
  expect refusal(edit table, flow_from(2, :icmp)) == :quarantined(1s)
  Device.advance(1s)
  expect table.expire().expired == 0
}

test "a timeout or a quarantine that's as good as forever doesn't wrap around" {
  forever = Duration.from_ms(Int.max_value())
  config = Config { first_port: 1, last_port: 2, udp_timeout: forever, quarantine: forever }
  var table = Table.new(config)
  Device.advance(-forever)
  _ = open(edit table, flow_from(1))
  Device.script_installs([:refuses])
  expect open(edit table, flow_from(2)) fails InstallError.failed

  Device.advance(forever - 1us)
  expect table.expire().expired == 0 and refusal(edit table, flow_from(2)) == :quarantined(1us)
}

test "a full range evicts the mapping that has been idle longest, and rests its port" {
  var table = table_of(3)
  for host in 1..=3 {
    _ = open(edit table, flow_from(host))
    Device.advance(1s)
  }

  _ = table.refresh(flow_from(1))
  Device.advance(1h)
  expect refusal(edit table, flow_from(4)) == :quarantined(10s)
  expect Device.entries().map(entry => entry.flow) == [flow_from(1), flow_from(3)]

  Device.advance(10s)
  expect open(edit table, flow_from(4)) == 4001
  expect Device.remove.calls.size == 1
}

test "with no quarantine, the evicted port is offered at once" {
  var table = table_of(1, quarantine: 0s)
  _ = open(edit table, flow_from(1))
  Device.advance(30s - 1us)
  expect refusal(edit table, flow_from(2)) == :full
  expect Device.remove never called

  Device.advance(1us)
  expect open(edit table, flow_from(2)) == 4000
  expect Device.entries() == [on(flow_from(2), 4000)]
}

test "of mappings that have been idle equally long, the first to fall quiet goes" {
  var table = table_of(2, quarantine: 0s)
  for host in 1..=2 { _ = open(edit table, flow_from(host)) }
  _ = table.refresh(flow_from(1))
  Device.advance(30s)
  expect open(edit table, flow_from(3)) == 4001
}

test "nothing is evicted while a port is free, or for another protocol's sake" {
  var table = table_of(2)
  _ = open(edit table, flow_from(1, :icmp))
  _ = open(edit table, flow_from(1))
  Device.advance(29s)
  expect open(edit table, flow_from(2, :icmp)) == 4001
  expect open(edit table, flow_from(2)) == 4001
  expect refusal(edit table, flow_from(3)) == :full
  expect Device.remove never called
}

test "an entry that won't come off the device doesn't block the next eviction" {
  var table = table_of(2, quarantine: 0s)
  for host in 1..=2 { _ = open(edit table, flow_from(host)) }
  Device.advance(30s)
  Device.script_removals([each(Outcome.refuses, :loses_request, :loses_reply)])
  expect refusal(edit table, flow_from(3)) == :eviction_failed
  expect open(edit table, flow_from(3)) == 4001
}

// Host 1's mapping on port 4000 is idle, and port 4001 has one more second to rest.
fn table_with_an_idle_port_and_a_resting_one() -> Table {
  var table = Table.new(Config { first_port: 4000, last_port: 4001 })
  expect open(edit table, flow_from(1)) == 4000 and open(edit table, flow_from(2)) == 4001
  Device.advance(5m)
  expect table.close(flow_from(2)) == 4001
  Device.advance(119s)
  table
}

test "a port that finishes resting during an eviction is offered" {
  var table = table_with_an_idle_port_and_a_resting_one()
  Device.latency = 2s
  expect try_offer(edit table, flow_from(3)) == 4001
  expect table.outer_port(flow_from(1)) is none
}

test "a request whose eviction fails is refused, though a port finished resting meanwhile" {
  var table = table_with_an_idle_port_and_a_resting_one()
  Device.latency = 2s
  Device.script_removals([:refuses])
  expect refusal(edit table, flow_from(3)) == :eviction_failed

  earlier_removals = Device.remove.calls.size
  expect try_offer(edit table, flow_from(3)) == 4001
    and Device.remove.calls.size == earlier_removals
  expect table.outer_port(flow_from(1)) is none
}

test "failures say what went wrong" {
  expect "{ConfigError.timeout_not_positive(:udp)}" == "udp_timeout has to be more than 0"
  expect "{Refusal.already_mapped(4000)}" == "the flow is already mapped to port 4000"
  expect "{Refusal.quarantined(1.5s)}" == "no outer port leaves quarantine for another 1.5s"
  expect "{Refusal.awaiting_removal(80)}" == "the flow's old entry on port 80 isn't removed yet"
  expect "{Refusal.at_limit(2, none)}" == "the host has reached its limit of 2"
  expect "{Refusal.at_limit(2, 5s)}" == "the host has reached its limit of 2 for another 5s"
  expect "{InstallError.failed}" == "the device couldn't install the entry"
  expect "{InstallError.no_answer}" == "the device didn't say whether it installed the entry"

  entry = on(flow_from(1), 80)
  expect "{ResumeError.out_of_range(entry)}" == "the entry on udp port 80 is outside the range"
  expect "{ResumeError.shared_port(entry)}" == "an earlier entry is on udp port 80 too"
}
