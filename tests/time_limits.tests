// Sweeps under a caller's time limit. The scripted device never really waits, so these tests have
// a device of their own.
import nat { Config, Device, Entry, Flow, Protocol, Sweep, Table }
import random
import tasks
import ./helpers { flow_from, open }

// What the device does every time that it's asked to remove a flow's entry.
type Removal =
  | works
  | works_slowly  // There's time for one of these in a sweep, but not for two.
  | refuses
  | hangs

// Helpers can't edit the fields of a fake that waits, so they tell it through this port.
port Script {
  set_removal(flow: Flow, removal: Removal)
}

type WaitingDevice {
  entries: List<Entry> = [],
  removals: Map<Flow, Removal> = Map(),
  refusal_takes: Duration = 0s,
  asked: Set<Flow> = Set(),
  failed_retries: Int = 0,
}

WaitingDevice is Script {
  fn set_removal(edit self, flow: Flow, removal: Removal) { @removals[flow] = removal }
}

WaitingDevice is Device {
  fn now(self) -> MonotonicTime { Clock.monotonic() }

  fn install(edit self, entry: Entry) -> Device.install {
    @entries.push(entry)
    :installed
  }

  fn remove(edit self, entry: Entry) -> Device.remove {
    answer = carry_out(@removals[entry.flow], @refusal_takes)
    if answer is :removed {
      @entries.retain(other => other != entry)
    } else if @asked.has(entry.flow) {
      @failed_retries += 1
    }

    @asked.add(entry.flow)
    answer
  }
}

fn carry_out(removal: Removal, refusal_takes: Duration) -> Device.remove {
  match removal {
    :works => :removed
    :works_slowly => remove_after(600ms)
    :refuses => {
      if refusal_takes > 0s { _ = tasks.sleep(refusal_takes) }
      :failed
    }
    :hangs => remove_after(1h)
  }
}

fn remove_after(wait: Duration) -> Device.remove {
  if tasks.sleep(wait) is :woke { :removed } else { :canceled }
}

with Device, Script = WaitingDevice {}

// Maps a flow from a new host, whose entry's removal will go as given.
fn map_new_flow(edit table: Table, protocol: Protocol, removal: Removal) -> Flow {
  flow = flow_from(Device.install.calls.size, protocol)
  _ = open(edit table, flow)
  Script.set_removal(flow, removal)
  flow
}

// Waits until every mapping is idle, and sweeps for at most a second.
fn sweep(edit table: Table) {
  _ = tasks.sleep(3h)
  _ = tasks.limit_waits(1s, () => table.expire())
}

test "one removal that hangs doesn't keep every other port out of use" {
  var table = Table.new(Config { first_port: 4000, last_port: 4001 })
  stuck = map_new_flow(edit table, :tcp, :hangs)
  for protocol in [Protocol.tcp, :udp, :udp] { _ = map_new_flow(edit table, protocol, :works) }

  for _ in 0..10 { sweep(edit table) }
  expect Device.entries.map(entry => entry.flow) == [stuck]
  for protocol in [Protocol.tcp, :udp, :udp] { _ = map_new_flow(edit table, protocol, :works) }
}

// The table's first mappings are `waiting`. Before every sweep, it gets the `arrivals` too.
test "sweeps with a time limit remove every entry that can be removed" (
  waiting: [(Protocol, Removal)?; 12],
  arrivals: [(Protocol, Removal)?; 2],
) {
  var table = Table.new(Config { first_port: 1, last_port: 100 })
  var removable = Set<Flow>()
  for mapping in waiting {
    some((protocol, removal)) = mapping else continue
    flow = map_new_flow(edit table, protocol, removal)
    if removal is :works | :works_slowly { removable.add(flow) }
  }

  // An entry takes at most two sweeps, for its first try and its second chance. A third for each
  // leaves room for the arrivals that are in the same round.
  for _ in 0..3 * waiting.size {
    for arrival in arrivals {
      if arrival is some((protocol, removal)) { _ = map_new_flow(edit table, protocol, removal) }
    }

    sweep(edit table)
  }

  expect not Device.entries.any(entry => removable.has(entry.flow))
}

// Sweeps for at most a second, and returns 5 s after it began.
fn sweep_on_schedule(edit table: Table) -> Sweep {
  next = Clock.monotonic() + 5s
  result = tasks.limit_waits(1s, () => table.expire())
  _ = tasks.sleep(next - Clock.monotonic())
  result
}

fn has_entry(flow: Flow) -> Bool { Device.entries.any(entry => entry.flow == flow) }

// Leaves 100 entries whose removals have hung through an hour of sweeps, and returns their flows.
fn hang_for_an_hour(edit table: Table) -> List<Flow> {
  hung = List.filled_by(100, _ => map_new_flow(edit table, :udp, :hangs))
  _ = tasks.sleep(5m)
  for _ in 0..720 { expect sweep_on_schedule(edit table).unremoved == 100 }
  hung
}

test "100 removals that hang don't keep another host's flow out for over ten sweeps" {
  var table = Table.new()
  _ = hang_for_an_hour(edit table)
  flow = map_new_flow(edit table, each(Protocol.all), :works)
  while sweep_on_schedule(edit table).expired == 0 {}

  for _ in 0..10 { _ = sweep_on_schedule(edit table) }
  expect not has_entry(flow)
  table.abandon(table.offer(flow))
}

test "a removal that stops hanging works in the end, though every sweep has a new entry" {
  var table = Table.new()
  hung = hang_for_an_hour(edit table)
  recovered = hung[each(0, 50, 99)]
  Script.set_removal(recovered, :works_slowly)
  for _ in 0..400 {
    _ = map_new_flow(edit table, :udp, :works)
    _ = sweep_on_schedule(edit table)
  }

  expect not has_entry(recovered)
  _ = tasks.sleep(5m)
  for _ in 0..10 { _ = sweep_on_schedule(edit table) }
  expect sweep_on_schedule(edit table).unremoved == 99 == Device.entries.size
}

// Maps a flow with any protocol and one of these removals, and sometimes closes it, in time or not.
fn open_any(edit table: Table, edit rng: random.Rng, removals: [Removal]) {
  flow = map_new_flow(edit table, Protocol.all[rng.below(3)], removals[rng.below(removals.size)])
  if rng.below(8) == 0 {
    _ = tasks.limit_waits(rng.below(2) * 1s, () => table.close(flow))
  }
}

// An entry is held up by a sweep that doesn't ask about it, but does retry another in vain.
test "entries that were asked about in vain hold no other up for over ten sweeps" (seed: u64) {
  var rng = random.new(seed), table = Table.new(Config { first_port: 1, last_port: 400 })
  var held_up = Map<Flow, Int>()
  removals = List.filled_by(3, _ => Removal.all[rng.below(Removal.all.size)])
  Device.refusal_takes = rng.below(3) * 300ms
  for _ in 0..80 {
    arrivals = if rng.below(20) == 0 { rng.below(60) } else { rng.below(2) }
    for _ in 0..arrivals { open_any(edit table, edit rng, removals) }

    // A sweep that has no time asks about nothing, so it mustn't cost an entry its place.
    if rng.below(8) == 0 {
      _ = tasks.sleep(3h)
      _ = tasks.limit_waits(0s, () => table.expire())
    }

    failed_retries = Device.failed_retries
    sweep(edit table)
    if Device.failed_retries == failed_retries { continue }

    asked = Device.asked
    for entry in Device.entries.filter(entry => not asked.has(entry.flow)) {
      held_up.increment(entry.flow)
      expect held_up[entry.flow] <= 10
    }
  }
}

// The entries that are `waiting` have all been asked about in vain before the last one recovers.
test "new entries don't keep one that was asked about in vain from being removed in the end" (
  waiting: [(Protocol, Removal); 3],
  protocol: Protocol,
  arrivals: [(Protocol, Removal); 2],
) {
  var table = Table.new(Config { first_port: 1, last_port: 6 })
  for (other, removal) in waiting { _ = map_new_flow(edit table, other, removal) }
  stuck = map_new_flow(edit table, protocol, :hangs)
  for _ in 0..20 { sweep(edit table) }

  Script.set_removal(stuck, :works_slowly)
  for _ in 0..60 {
    for (other, removal) in arrivals {
      _ = map_new_flow(edit table, other, removal) catch _ { continue }
    }

    sweep(edit table)
  }

  expect not has_entry(stuck)
}

test "removals that hang hold no other up when sweeps are canceled, and have no time limit" {
  var table = Table.new()
  for _ in 0..30 { _ = map_new_flow(edit table, :udp, :hangs) }
  for _ in 0..100 { sweep_until_canceled(edit table) }

  flow = map_new_flow(edit table, :udp, :works)
  for _ in 0..=10 { sweep_until_canceled(edit table) }
  expect not has_entry(flow)
}

fn sweep_until_canceled(edit table: Table) {
  _ = tasks.sleep(3h)
  _ = tasks.cancel_when(() => table.expire(), () => { _ = tasks.sleep(1s) })
}
