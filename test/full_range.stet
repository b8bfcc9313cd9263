// Takes every port of every protocol through a mapping, traffic, eviction, reuse and expiry, then
// resumes with them all and closes them, and prints how long each stage took. Last, it sweeps them
// all with no time, and with a device that refuses.
import nat { Config, Device, Entry, Flow, Protocol, Refusal, Table }
import tasks
import /tests/helpers { open }

const port_count = 65_535
const flow_count = 3 * port_count

type CountingDevice { time: MonotonicTime, entries: Int = 0, refuses_removals: Bool = false }

CountingDevice is Device {
  fn now(self) -> MonotonicTime { @time }

  fn install(edit self, _entry: Entry) -> Device.install {
    @entries += 1
    :installed
  }

  fn remove(edit self, _entry: Entry) -> Device.remove {
    if @refuses_removals { return :failed }
    @entries -= 1
    :removed
  }
}

data Wrong { stage: Text }

fn nth_flow(n: Int) -> Flow {
  Flow { address: :v4(u32(n / 3000)), port: u16(n / 3 % 1000), protocol: Protocol.all[n % 3] }
}

// Runs a step once for each flow, and fails unless they all return true.
fn stage<E>(name: Str, step: fn(Int) -> Bool fails E) {
  start = Clock.monotonic()
  for n in 0..flow_count {
    if not step(n) { fail Wrong { stage: name } }
  }

  Console.print("{name}: {(Clock.monotonic() - start).micros() * 1000 / flow_count} ns each")
}

// Visits every flow once, in an order that jumps around.
fn scattered(n: Int) -> Int { (n / 3 * 7919 % port_count) * 3 + n % 3 }

fn main() {
  var table = Table.new(Config { first_port: 1 })
  var device = CountingDevice { time: Clock.monotonic() }
  with Device = edit device {
    stage("open", n => open(edit table, nth_flow(n)) == n / 3 + 1)
    stage("refresh", n => table.refresh(nth_flow(scattered(n))) == u16(scattered(n) / 3 + 1))
    stage("refuse", n => {
      _ = open(edit table, nth_flow(flow_count + n)) catch Refusal.full { return true }
      false
    })
  }

  device.time += 3h
  with Device = edit device {
    stage("evict", n => {
      _ = open(edit table, nth_flow(flow_count + n)) catch Refusal.quarantined(_) {
        return table.outer_port(nth_flow(scattered(n))) is none
      }

      false
    })
  }

  device.time += 2m
  with Device = edit device {
    stage("reuse", n => open(edit table, nth_flow(flow_count + n)) == scattered(n) / 3 + 1)
  }

  device.time += 3h
  start = Clock.monotonic()
  sweep = with Device = edit device { table.expire() }
  Console.print("expire: {Clock.monotonic() - start} in all")
  if sweep.expired != flow_count or device.entries != 0 { fail Wrong { stage: "expire" } }

  with Device = edit device { resume_every_port(table.config) }
  tasks.isolated(leave_every_entry)
}

fn resume_every_port(config: Config) {
  entries = List.filled_by(flow_count, n => {
    Entry { flow: nth_flow(n), outer_port: u16(scattered(n) / 3 + 1) }
  })

  start = Clock.monotonic()
  var table = Table.resume(config, entries)
  took = Clock.monotonic() - start
  Console.print("resume: {took} in all")
  if took >= 1s { fail Wrong { stage: "resume" } }
  stage("look up", n => table.outer_port(entries[n].flow) == entries[n].outer_port)
  close_every_port(edit table, entries)
}

// A close that searched the range would take many seconds here.
fn close_every_port(edit table: Table, entries: [Entry]) {
  var device = CountingDevice { time: Clock.monotonic(), entries: entries.size }
  start = Clock.monotonic()
  with Device = edit device {
    stage("close", n => {
      entry = entries[scattered(n)]
      table.close(entry.flow) == entry.outer_port
    })

    stage("close again", n => table.close(entries[n].flow) is none)
  }

  if Clock.monotonic() - start >= 2s or device.entries != 0 { fail Wrong { stage: "close" } }
}

// This runs in an isolated task, which would be stopped if a late sweep went on waiting.
fn leave_every_entry() {
  var table = Table.new(Config { first_port: 1 })
  var device = CountingDevice { time: Clock.monotonic(), refuses_removals: true }
  with Device = edit device {
    for n in 0..flow_count { _ = open(edit table, nth_flow(n)) }
  }

  device.time += 3h
  with Device = edit device {
    as_cleanup(() => tasks.limit_waits(0s, () => run_sweep("late sweep", edit table, flow_count)))
    run_sweep("refused sweep", edit table, flow_count)
    run_sweep("refused retries", edit table, flow_count)
  }

  device.refuses_removals = false
  with Device = edit device { run_sweep("retries", edit table, 0) }
  if device.entries != 0 { fail Wrong { stage: "retries" } }
}

fn run_sweep(name: Str, edit table: Table, unremoved: Int) {
  start = Clock.monotonic()
  if table.expire().unremoved != unremoved { fail Wrong { stage: name } }
  Console.print("{name}: {Clock.monotonic() - start} in all")
}
