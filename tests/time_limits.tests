// Sweeps under a caller's time limit. The scripted device never really waits, so these tests have
// a device of their own.
import addr { Addr }
import nat { Config, Device, Entry, Flow, Protocol, Table }
import tasks

// What the device does every time that it's asked to remove a flow's entry.
type Removal =
  | works
  | works_slowly  // There's time for one of these in a sweep, but not for two.
  | refuses
  | hangs

// There's one inside host for each kind of removal.
fn host_for(removal: Removal) -> Addr { :v4(0x0a00_0002 + u32(Int(removal))) }

type WaitingDevice { entries: List<Entry> = [] }

WaitingDevice is Device {
  fn now(self) -> MonotonicTime { Clock.monotonic() }

  fn install(edit self, entry: Entry) -> Device.install {
    @entries.push(entry)
    :installed
  }

  fn remove(edit self, entry: Entry) -> Device.remove {
    host = entry.flow.address
    if host == host_for(:refuses) { return :failed }
    if host != host_for(:works) {
      takes = if host == host_for(:hangs) { 1h } else { 600ms }
      if tasks.sleep(takes) is not :woke { return :canceled }
    }

    @entries.retain(other => other != entry)
    :removed
  }
}

with Device = WaitingDevice {}

// Maps a new flow, whose entry's removal will go as given.
fn open(edit table: Table, protocol: Protocol, removal: Removal) -> Flow {
  flow = Flow { address: host_for(removal), port: u16(Device.install.calls.size), protocol }
  table.confirm(table.offer(flow))
  flow
}

// Waits until every mapping is idle, and sweeps for at most a second.
fn sweep(edit table: Table) {
  _ = tasks.sleep(3h)
  _ = tasks.limit_waits(1s, () => table.expire())
}

test "one removal that hangs doesn't keep every other port out of use" {
  var table = Table.new(Config { first_port: 4000, last_port: 4001 })
  stuck = open(edit table, :tcp, :hangs)
  for protocol in [Protocol.tcp, :udp, :udp] { _ = open(edit table, protocol, :works) }

  for _ in 0..10 { sweep(edit table) }
  expect Device.entries.map(entry => entry.flow) == [stuck]
  for protocol in [Protocol.tcp, :udp, :udp] { _ = open(edit table, protocol, :works) }
}

// The table's first mappings are `waiting`. Before every sweep, it gets the `arrivals` too.
test "sweeps with a time limit remove every entry that can be removed" (
  waiting: [(Protocol, Removal)?; 12],
  arrivals: [(Protocol, Removal)?; 2],
) {
  var table = Table.new(Config { first_port: 1, last_port: 100 })
  var removable = Set<Flow>()
  for mapping in waiting {
    some((protocol, removal)) = mapping else continue
    flow = open(edit table, protocol, removal)
    if removal is :works | :works_slowly { removable.add(flow) }
  }

  // That's enough for each entry to have a sweep to itself, if the protocols take turns.
  for _ in 0..Protocol.all.size * waiting.size {
    for arrival in arrivals {
      if arrival is some((protocol, removal)) { _ = open(edit table, protocol, removal) }
    }

    sweep(edit table)
  }

  expect not Device.entries.any(entry => removable.has(entry.flow))
}
