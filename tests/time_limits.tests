// Sweeps under a caller's time limit. The scripted device never really waits, so these tests have
// a device of their own.
import addr { Addr }
import nat { Config, Device, Entry, Flow, Protocol, Sweep, Table }
import tasks

// What the device does every time that it's asked to remove a flow's entry.
type Removal =
  | works
  | works_slowly  // There's time for one of these in a sweep, but not for two.
  | refuses
  | hangs

// There's one inside host for each kind of removal.
fn host_for(removal: Removal) -> Addr { :v4(0x0a00_0002 + u32(Int(removal))) }

type WaitingDevice {
  entries: List<Entry> = [],
  recovered: Flow? = none,  // Its removal works, whatever its host.
}

WaitingDevice is Device {
  fn now(self) -> MonotonicTime { Clock.monotonic() }

  fn install(edit self, entry: Entry) -> Device.install {
    @entries.push(entry)
    :installed
  }

  fn remove(edit self, entry: Entry) -> Device.remove {
    host = if entry.flow == @recovered { host_for(:works) } else { entry.flow.address }
    if host == host_for(:refuses) { return :failed }
    if host != host_for(:works) {
      takes = if host == host_for(:hangs) { 1h } else { 600ms }
      if tasks.sleep(takes) is not :woke { return :canceled }
    }

    @entries.retain(other => other != entry)
    :removed
  }
}

with Device = WaitingDevice {}

// Maps a new flow, whose entry's removal will go as given.
fn open(edit table: Table, protocol: Protocol, removal: Removal) -> Flow {
  flow = Flow { address: host_for(removal), port: u16(Device.install.calls.size), protocol }
  table.confirm(table.offer(flow))
  flow
}

// Waits until every mapping is idle, and sweeps for at most a second.
fn sweep(edit table: Table) {
  _ = tasks.sleep(3h)
  _ = tasks.limit_waits(1s, () => table.expire())
}

test "one removal that hangs doesn't keep every other port out of use" {
  var table = Table.new(Config { first_port: 4000, last_port: 4001 })
  stuck = open(edit table, :tcp, :hangs)
  for protocol in [Protocol.tcp, :udp, :udp] { _ = open(edit table, protocol, :works) }

  for _ in 0..10 { sweep(edit table) }
  expect Device.entries.map(entry => entry.flow) == [stuck]
  for protocol in [Protocol.tcp, :udp, :udp] { _ = open(edit table, protocol, :works) }
}

// The table's first mappings are `waiting`. Before every sweep, it gets the `arrivals` too.
test "sweeps with a time limit remove every entry that can be removed" (
  waiting: [(Protocol, Removal)?; 12],
  arrivals: [(Protocol, Removal)?; 2],
) {
  var table = Table.new(Config { first_port: 1, last_port: 100 })
  var removable = Set<Flow>()
  for mapping in waiting {
    some((protocol, removal)) = mapping else continue
    flow = open(edit table, protocol, removal)
    if removal is :works | :works_slowly { removable.add(flow) }
  }

  // That's enough for each entry to have a sweep to itself, if the protocols take turns.
  for _ in 0..Protocol.all.size * waiting.size {
    for arrival in arrivals {
      if arrival is some((protocol, removal)) { _ = open(edit table, protocol, removal) }
    }

    sweep(edit table)
  }

  expect not Device.entries.any(entry => removable.has(entry.flow))
}

// Sweeps for at most a second, and returns 5 s after it began.
fn sweep_on_schedule(edit table: Table) -> Sweep {
  next = Clock.monotonic() + 5s
  result = tasks.limit_waits(1s, () => table.expire())
  _ = tasks.sleep(next - Clock.monotonic())
  result
}

fn has_entry(flow: Flow) -> Bool { Device.entries.any(entry => entry.flow == flow) }

// Leaves 100 entries whose removals have hung through an hour of sweeps, and returns their flows.
fn hang_for_an_hour(edit table: Table) -> List<Flow> {
  hung = List.filled_by(100, _ => open(edit table, :udp, :hangs))
  _ = tasks.sleep(5m)
  for _ in 0..720 { expect sweep_on_schedule(edit table).unremoved == 100 }
  hung
}

test "100 removals that hang don't keep another host's flow out for over ten sweeps" {
  var table = Table.new()
  _ = hang_for_an_hour(edit table)
  flow = open(edit table, each(Protocol.all), :works)
  while sweep_on_schedule(edit table).expired == 0 {}

  for _ in 0..10 { _ = sweep_on_schedule(edit table) }
  expect not has_entry(flow)
  table.abandon(table.offer(flow))
}

test "a removal that stops hanging works in the end, though every sweep has a new entry" {
  var table = Table.new()
  hung = hang_for_an_hour(edit table)
  recovered = hung[each(0, 50, 99)]
  Device.recovered = recovered
  for _ in 0..400 {
    _ = open(edit table, :udp, :works)
    _ = sweep_on_schedule(edit table)
  }

  expect not has_entry(recovered)
  _ = tasks.sleep(5m)
  for _ in 0..10 { _ = sweep_on_schedule(edit table) }
  expect sweep_on_schedule(edit table).unremoved == 99 == Device.entries.size
}
