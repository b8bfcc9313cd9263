// A device whose unanswered calls take effect as late as its rules allow.
import nat { Config, Device, Entry, Sweep, Table }
import random
import ./helpers { expect_no_clashes, flow_from }

type Change = install | remove

data Call { change: Change, entry: Entry }

type LateDevice {
  time: MonotonicTime = MonotonicTime.distant_past(),
  entries: Set<Entry> = Set(),
  is_answering: Bool = true,
  unanswered: List<Call> = [],  // These haven't taken effect yet.
}

fn LateDevice.apply(edit self, call: Call) {
  match call.change {
    :install => @entries.add(call.entry)
    :remove => @entries.swap_remove(call.entry)
  }
}

// Lets the chosen unanswered calls take effect.
fn LateDevice.land(edit self, is_chosen: fn(Call) -> Bool) {
  for call in @unanswered.filter(is_chosen) { @apply(call) }
  @unanswered.retain(call => not is_chosen(call))
}

// Carries out a call now, or else leaves it unanswered and returns false.
fn LateDevice.receive(edit self, call: Call) -> Bool {
  if @is_answering { @apply(call) } else { @unanswered.push(call) }
  @is_answering
}

LateDevice is Device {
  fn now(self) -> MonotonicTime { @time }

  fn install(edit self, entry: Entry) -> Device.install {
    if @receive(Call { change: :install, entry }) { :installed } else { :malformed }
  }

  fn remove(edit self, entry: Entry) -> Device.remove {
    // This is the device's rule: no earlier call for the entry may land after `removed`.
    if @is_answering { @land(call => call.entry == entry) }
    if @receive(Call { change: :remove, entry }) { :removed } else { :malformed }
  }
}

with Device = LateDevice {}

test "a removal that got no answer doesn't take the entry of the flow's next mapping" {
  flow = flow_from(2)
  var table = Table.new(Config { first_port: 4000, last_port: 4000 })
  table.confirm(table.offer(flow))
  Device.is_answering = false
  expect table.close(flow) == 4000
  Device.is_answering = true
  expect table.expire() == Sweep { expired: 0, unremoved: 0 }

  Device.time += 2m
  table.confirm(table.offer(flow))
  Device.land(_ => true)
  for _ in 0..600 {
    Device.time += 1m
    expect table.refresh(flow) == 4000 and table.expire() == Sweep { expired: 0, unremoved: 0 }
  }

  expect Device.entries.has(Entry { flow, outer_port: 4000 })
}

test "whenever unanswered calls land, a mapping keeps its entry and none is doubled or left" (
  seed: u64,
) {
  var rng = random.new(seed)
  var table = Table.new(Config { first_port: 4000, last_port: 4001, quarantine: rng.below(2) * 2m })
  flows = List.filled_by(3, host => flow_from(host))
  for _ in 0..100 {
    flow = flows[rng.below(flows.size)]
    Device.is_answering = rng.below(3) > 0
    match rng.below(6) {
      0..=1 => table.confirm(table.offer(flow)) catch _ {}
      2 => _ = table.close(flow)
      3 => _ = table.expire()
      4 => Device.time += rng.below(6) * 1m
      else => {
        call = Call {
          change: Change.all[rng.below(2)],
          entry: Entry { flow, outer_port: u16(4000 + rng.below(2)) },
        }

        Device.land(other => other == call)
      }
    }

    entries = Device.entries.keys()
    expect_no_clashes(entries)
    for each_flow in flows {
      if table.outer_port(each_flow) is some(outer_port) {
        expect entries.has(Entry { flow: each_flow, outer_port })
      }
    }
  }

  Device.is_answering = true
  Device.time += 5m
  expect table.expire().unremoved == 0
  Device.land(_ => true)
  expect Device.entries.is_empty()
}
