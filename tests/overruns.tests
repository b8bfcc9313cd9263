// Sweeps that run out of time with thousands of entries waiting. Stet stops an isolated task or a
// worker that goes on waiting after that, so these tests run in one.
import nat { Device, Entry, Sweep, Table }
import sim
import tasks
import ./helpers { flow_at, host_a }

const mappings = 5000

type SlowDevice {
  entries: Set<Entry> = Set(),
  latency: Duration = 0s,
  stalls_at: Int? = none,  // This removal takes 7 s and can't be interrupted. The first is 1.
  removals: Int = 0,
}

SlowDevice is Device {
  fn now(self) -> MonotonicTime { Clock.monotonic() }

  fn install(edit self, entry: Entry) -> Device.install {
    @entries.add(entry)
    :installed
  }

  fn remove(edit self, entry: Entry) -> Device.remove {
    @removals += 1
    if @removals == @stalls_at { _ = tasks.uncanceled(1m, () => tasks.sleep(7s)) }
    if @latency > 0s and tasks.sleep(@latency) is not :woke { return :canceled }
    @entries.swap_remove(entry)
    :removed
  }
}

fn idle_table() -> Table {
  sim.set_max_delay(0ms)
  var table = Table.new()
  for port in 0..mappings { table.confirm(table.offer(flow_at(host_a, port))) }

  _ = tasks.sleep(5m)
  table
}

test "a sweep returns after one of its removals has stalled" {
  tasks.isolated(() => with Device = (SlowDevice { stalls_at: 10 }) {
    var table = idle_table()
    expect tasks.limit_waits(1s, () => table.expire()) == Sweep { expired: 5000, unremoved: 4990 }
    expect Device.entries.size == 4990
    expect table.expire() == Sweep { expired: 0, unremoved: 0 } and Device.entries.is_empty()
  })
}

test "a sweep returns when it runs out of time in a cleanup" {
  tasks.isolated(() => with Device = (SlowDevice { latency: 1ms }) {
    var table = idle_table()
    sweep = as_cleanup(() => tasks.limit_waits(1s, () => table.expire()))
    expect sweep.expired == 5000 and sweep.unremoved == Device.entries.size > 1000

    for _ in 0..5 { _ = tasks.limit_waits(1s, () => table.expire()) }
    expect table.expire() == Sweep { expired: 0, unremoved: 0 } and Device.entries.is_empty()
  })
}

test "a sweep returns when it begins long after its time limit, as in a process that was paused" {
  tasks.isolated(() => with Device = (SlowDevice {}) {
    var table = idle_table()
    sweep = tasks.limit_waits(1s, () => {
      _ = tasks.uncanceled(1m, () => tasks.sleep(7s))
      table.expire()
    })

    expect sweep == Sweep { expired: 5000, unremoved: 5000 }
    expect table.expire() == Sweep { expired: 0, unremoved: 0 } and Device.entries.is_empty()
  })
}
