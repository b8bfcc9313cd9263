// Sweeps under a caller's time limit. The scripted device never really waits, so these tests have
// a device of their own.
import addr { Addr }
import nat { Config, Device, Entry, Flow, Protocol, Sweep, Table }
import random
import tasks

// What the device does every time that it's asked to remove a flow's entry.
type Removal =
  | works
  | works_slowly  // There's time for one of these in a sweep, but not for two.
  | refuses
  | hangs

// There's one inside host for each kind of removal.
fn host_for(removal: Removal) -> Addr { :v4(0x0a00_0002 + u32(Int(removal))) }

type WaitingDevice {
  entries: List<Entry> = [],
  recovered: Flow? = none,  // Its removal works slowly, whatever its host.
  refusal_takes: Duration = 0s,
  asked: Set<Flow> = Set(),
  failed_retries: Int = 0,
}

WaitingDevice is Device {
  fn now(self) -> MonotonicTime { Clock.monotonic() }

  fn install(edit self, entry: Entry) -> Device.install {
    @entries.push(entry)
    :installed
  }

  fn remove(edit self, entry: Entry) -> Device.remove {
    host = if entry.flow == @recovered { host_for(:works_slowly) } else { entry.flow.address }
    answer = answer_for(host, @refusal_takes)
    if answer is :removed {
      @entries.retain(other => other != entry)
    } else if @asked.has(entry.flow) {
      @failed_retries += 1
    }

    @asked.add(entry.flow)
    answer
  }
}

fn answer_for(host: Addr, refusal_takes: Duration) -> Device.remove {
  if host == host_for(:works) { return :removed }
  if host == host_for(:refuses) {
    if refusal_takes > 0s { _ = tasks.sleep(refusal_takes) }
    return :failed
  }

  takes = if host == host_for(:hangs) { 1h } else { 600ms }
  if tasks.sleep(takes) is :woke { :removed } else { :canceled }
}

with Device = WaitingDevice {}

// Maps a new flow, whose entry's removal will go as given.
fn open(edit table: Table, protocol: Protocol, removal: Removal) -> Flow {
  flow = Flow { address: host_for(removal), port: u16(Device.install.calls.size), protocol }
  table.confirm(table.offer(flow))
  flow
}

// Waits until every mapping is idle, and sweeps for at most a second.
fn sweep(edit table: Table) {
  _ = tasks.sleep(3h)
  _ = tasks.limit_waits(1s, () => table.expire())
}

test "one removal that hangs doesn't keep every other port out of use" {
  var table = Table.new(Config { first_port: 4000, last_port: 4001 })
  stuck = open(edit table, :tcp, :hangs)
  for protocol in [Protocol.tcp, :udp, :udp] { _ = open(edit table, protocol, :works) }

  for _ in 0..10 { sweep(edit table) }
  expect Device.entries.map(entry => entry.flow) == [stuck]
  for protocol in [Protocol.tcp, :udp, :udp] { _ = open(edit table, protocol, :works) }
}

// The table's first mappings are `waiting`. Before every sweep, it gets the `arrivals` too.
test "sweeps with a time limit remove every entry that can be removed" (
  waiting: [(Protocol, Removal)?; 12],
  arrivals: [(Protocol, Removal)?; 2],
) {
  var table = Table.new(Config { first_port: 1, last_port: 100 })
  var removable = Set<Flow>()
  for mapping in waiting {
    some((protocol, removal)) = mapping else continue
    flow = open(edit table, protocol, removal)
    if removal is :works | :works_slowly { removable.add(flow) }
  }

  // That's enough for each entry to have a sweep to itself, if the protocols take turns.
  for _ in 0..Protocol.all.size * waiting.size {
    for arrival in arrivals {
      if arrival is some((protocol, removal)) { _ = open(edit table, protocol, removal) }
    }

    sweep(edit table)
  }

  expect not Device.entries.any(entry => removable.has(entry.flow))
}

// Sweeps for at most a second, and returns 5 s after it began.
fn sweep_on_schedule(edit table: Table) -> Sweep {
  next = Clock.monotonic() + 5s
  result = tasks.limit_waits(1s, () => table.expire())
  _ = tasks.sleep(next - Clock.monotonic())
  result
}

fn has_entry(flow: Flow) -> Bool { Device.entries.any(entry => entry.flow == flow) }

// Leaves 100 entries whose removals have hung through an hour of sweeps, and returns their flows.
fn hang_for_an_hour(edit table: Table) -> List<Flow> {
  hung = List.filled_by(100, _ => open(edit table, :udp, :hangs))
  _ = tasks.sleep(5m)
  for _ in 0..720 { expect sweep_on_schedule(edit table).unremoved == 100 }
  hung
}

test "100 removals that hang don't keep another host's flow out for over ten sweeps" {
  var table = Table.new()
  _ = hang_for_an_hour(edit table)
  flow = open(edit table, each(Protocol.all), :works)
  while sweep_on_schedule(edit table).expired == 0 {}

  for _ in 0..10 { _ = sweep_on_schedule(edit table) }
  expect not has_entry(flow)
  table.abandon(table.offer(flow))
}

test "a removal that stops hanging works in the end, though every sweep has a new entry" {
  var table = Table.new()
  hung = hang_for_an_hour(edit table)
  recovered = hung[each(0, 50, 99)]
  Device.recovered = recovered
  for _ in 0..400 {
    _ = open(edit table, :udp, :works)
    _ = sweep_on_schedule(edit table)
  }

  expect not has_entry(recovered)
  _ = tasks.sleep(5m)
  for _ in 0..10 { _ = sweep_on_schedule(edit table) }
  expect sweep_on_schedule(edit table).unremoved == 99 == Device.entries.size
}

// Maps a flow with any protocol and one of these removals, and sometimes closes it, in time or not.
fn open_any(edit table: Table, edit rng: random.Rng, removals: [Removal]) {
  flow = open(edit table, Protocol.all[rng.below(3)], removals[rng.below(removals.size)])
  if rng.below(8) == 0 {
    _ = tasks.limit_waits(rng.below(2) * 1s, () => table.close(flow))
  }
}

// An entry is held up by a sweep that doesn't ask about it, but does retry another in vain.
test "entries that were asked about in vain hold no other up for over ten sweeps" (seed: u64) {
  var rng = random.new(seed), table = Table.new(Config { first_port: 1, last_port: 400 })
  var held_up = Map<Flow, Int>()
  removals = List.filled_by(3, _ => Removal.all[rng.below(Removal.all.size)])
  Device.refusal_takes = rng.below(3) * 300ms
  for _ in 0..80 {
    arrivals = if rng.below(20) == 0 { rng.below(60) } else { rng.below(2) }
    for _ in 0..arrivals { open_any(edit table, edit rng, removals) }

    // A sweep that has no time asks about nothing, so it mustn't cost an entry its place.
    if rng.below(8) == 0 {
      _ = tasks.sleep(3h)
      _ = tasks.limit_waits(0s, () => table.expire())
    }

    failed_retries = Device.failed_retries
    sweep(edit table)
    if Device.failed_retries == failed_retries { continue }

    asked = Device.asked
    for entry in Device.entries.filter(entry => not asked.has(entry.flow)) {
      held_up.increment(entry.flow)
      expect held_up[entry.flow] <= 10
    }
  }
}

// The entries that are `waiting` have all been asked about in vain before the last one recovers.
test "new entries don't keep one that was asked about in vain from being removed in the end" (
  waiting: [(Protocol, Removal); 3],
  protocol: Protocol,
  arrivals: [(Protocol, Removal); 2],
) {
  var table = Table.new(Config { first_port: 1, last_port: 6 })
  for (other, removal) in waiting { _ = open(edit table, other, removal) }
  stuck = open(edit table, protocol, :hangs)
  for _ in 0..20 { sweep(edit table) }

  Device.recovered = stuck
  for _ in 0..60 {
    for (other, removal) in arrivals {
      _ = open(edit table, other, removal) catch _ { continue }
    }

    sweep(edit table)
  }

  expect not has_entry(stuck)
}

test "removals that hang hold no other up when sweeps are canceled, and have no time limit" {
  var table = Table.new()
  for _ in 0..30 { _ = open(edit table, :udp, :hangs) }
  for _ in 0..100 { sweep_until_canceled(edit table) }

  flow = open(edit table, :udp, :works)
  for _ in 0..=10 { sweep_until_canceled(edit table) }
  expect not has_entry(flow)
}

fn sweep_until_canceled(edit table: Table) {
  _ = tasks.sleep(3h)
  _ = tasks.cancel_when(() => table.expire(), () => { _ = tasks.sleep(1s) })
}
