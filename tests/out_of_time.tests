// Callers that are out of time before they reach the scripted device. That device never really
// waits, so time_limits.tests has another, for time that runs out during a removal.
import nat { Config, Device, Sweep, Table }
import tasks
import ./helpers { flow_from, on, open, refusal, table_of }

with nat

test "a sweep that runs out of time leaves its entries for the next one" {
  var table = table_of(2)
  for host in 1..=2 { _ = open(edit table, flow_from(host)) }
  Device.advance(30s)
  sweep = tasks.limit_waits(1s, () => {
    _ = tasks.sleep(2s)
    table.expire()
  })

  expect sweep == Sweep { expired: 2, unremoved: 2 } and Device.entries().size == 2
  expect table.expire() == Sweep { expired: 0, unremoved: 0 } and Device.entries().is_empty()
}

test "a removal that fails or gets no answer doesn't stop a sweep that has time" {
  var table = Table.new()
  for host in 1..=3 { _ = open(edit table, flow_from(host)) }
  Device.advance(5m)
  Device.script_removals([:refuses])
  if each(true, false) {
    Device.script_removals([:loses_request])
  } else {
    Device.remove.answer_next(:timed_out)
  }

  expect table.expire() == Sweep { expired: 3, unremoved: 2 }
  expect table.expire() == Sweep { expired: 0, unremoved: 0 } and Device.entries().is_empty()
}

test "an eviction that has no time ends the mapping, and leaves its entry for a sweep" {
  var table = Table.new(Config { first_port: 4000, last_port: 4000, quarantine: 0s })
  expect open(edit table, flow_from(1)) == 4000
  Device.advance(5m)
  expect tasks.limit_waits(0s, () => refusal(edit table, flow_from(2))) == :eviction_failed
  expect Device.entries() == [on(flow_from(1), 4000)]
  expect refusal(edit table, flow_from(1)) == :awaiting_removal(4000)

  expect table.expire() == Sweep { expired: 0, unremoved: 0 }
  expect open(edit table, flow_from(2)) == 4000
}

test "a time limit ignores the scripted latency" {
  var table = Table.new()
  for host in 1..=10 { _ = open(edit table, flow_from(host)) }
  Device.advance(5m)
  Device.latency = 10s
  start = Device.now()
  expect tasks.limit_waits(1s, () => table.expire()) == Sweep { expired: 10, unremoved: 0 }
  expect Device.now() - start == 100s
}
