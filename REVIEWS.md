# Reviews

## 2027-01-07, second review, of 1728517
Two bugs. I looked where the review below didn't: at the table inside a real daemon, with tasks, time
limits and devices that really wait. The code hasn't changed since that review, so its bug is still open.

### Bug 1: a sweep that overruns its time limit panics, in a worker or in `tasks.isolated`
**Input.** README.md's device and its way to limit a sweep, in a daemon that isolates each endpoint:
```stet
import acme/nat { Config, Device, Entry, Flow, Table }
import tasks

type Tunnel { name: Text }

Tunnel is Device {
  fn now(self) -> MonotonicTime { Clock.monotonic() }

  fn install(self, _entry: Entry) -> Device.install { :installed }

  fn remove(self, entry: Entry) -> Device.remove {
    Console.print("{@name}: stop forwarding port {entry.outer_port}")
    :removed
  }
}

fn run_endpoint() {
  var table = Table.new(Config { udp_timeout: 100ms })
  with Device = (Tunnel { name: "tun0" }) {
    for n in 0..5000 {
      table.confirm(table.offer(Flow { address: :v4(0x0a00_0002), port: u16(n), protocol: :udp }))
    }

    _ = tasks.sleep(200ms)
    Log.line("{tasks.limit_waits(1s, () => table.expire())}")
  }
}

fn main() { tasks.isolated(run_endpoint) }
```
Build it, and make one removal stall for 8 s: `tmp/main | (sleep 8; cat >/dev/null)`.

**The right answer.** `expire` returns a `Sweep` with 5,000 expired and some unremoved. README.md says
"What it has no time for is left for later sweeps", and the only panic of the table's that it names is for
another table's offer. Outside `tasks.isolated` it does return, with about 2,900 unremoved.

**What it did.** The task was stopped inside `Table.expire`, with "a task kept trying to wait after it
was canceled", and the program exited with "the work panicked". The table is lost with its task. A
worker of `feed_workers` goes the same way. It takes over 1,000 entries still waiting (1,000 were
fine, and 1,001 weren't), and any one of these:
- One removal ends over 5 s after the limit. I saw that with the stalled pipe above, and with a device
  that finishes a 7 s removal under `tasks.uncanceled`.
- The process is paused for 7 s during the sweep, by SIGSTOP, with a healthy device.
- The sweep runs in a cleanup, as `as_cleanup(() => tasks.limit_waits(1s, () => table.expire()))`.
  That needs no stall at all. It panicked with 5,000 entries whose removals took 1 ms each.

Outside a worker or `tasks.isolated`, a stall only logs that a task "keeps trying to wait".

### Bug 2: a removal that lands late takes a live mapping's entry, and nothing notices
**Input.** Port 4000 alone, the default times, and a device whose first removal times out but takes
effect later. Map a UDP flow, close it, and sweep, which gets `removed`. Two minutes later the flow maps
4000 again, and then the first removal lands. `simulate` finds this on the scripted device too, with a
quarantine of 0, as `late_request(Device.remove, 1, 30001ms)`.

**The right answer.** A mapping whose install was answered `installed` keeps its entry until it ends.
This device keeps every rule that README.md and `Device` give, since they forbid only a late *install*.
README.md mentions a late removal only for `resume`.

**What it did.** After ten more hours of traffic and sweeps, the table still gave port 4000 for the
flow, the device had no entry, and no sweep reported it. It's rare, since the same flow has to get the
same port again, which is likely only in a small or nearly full range. The package's own simulations
leave out `:late_request` for the sake of installs, so they never try a late removal.

### For the owner to decide
1. **A time limit can't end a removal that blocks.** With README.md's device and a pipe that nobody read
   for 20 s, a sweep with a limit of 1 s took 19 s. Stet's guide to tasks says the same of a write to a
   stuck disk. README.md says that a removal that hangs "can't block" the others, with no exception.
2. **A correct daemon fails a plain `simulate` on the scripted device.** An install lands after its
   removal, which README.md forbids, and an entry is left forever. Users have to pass
   `except: [:late_request]`, and README.md doesn't tell them.
3. **A time limit in a test ignores the scripted `latency`.** With a latency of 10 s, a sweep of 1 s
   removed all 10 entries. With none, it removed 499 of 2,000, since it goes by the test's own clock.
4. **README.md's `forward` can't be released under `must only panic explicitly`.** `confirm`'s
   `has_offer` isn't proved for the caller. It releases without that line, or after testing `has_offer`.

### What else I tried
- Sweeps of 1 s over 20,000 entries, with devices that save, append to or write a file, run a child,
  sleep or spin. Each stopped within 4 ms of its limit, and the next carried on. With no stall, sweeps of
  64,512 also worked in a task, a worker and `tasks.isolated`. A SIGTERM during a sweep, and a child
  that ignores SIGTERM, did no harm.
- Offers, confirms, closes and sweeps that are cut off at varying times under `simulate`, without late
  requests. No entry was doubled or leaked, and no host stayed counted.
- Times of 1 µs and of forever, ports 1 and 65,535, inner port 0, the order of `hosts` for addresses with
  their top bits set, a list of open offers, and resuming from entries put on the scripted device.
- Closing and opening flows at about 190 table sizes, around those where a map may grow, with seven patterns
  of address, most of them meant to collide. None took over 0.7 µs a flow.

## 2027-01-07, of 0e7a418
One bug, in the scripted device. I found no wrong answer from the table itself.

### Bug: a sweep of a full table takes minutes on the scripted device
**Input.** A user's test of port exhaustion, with the default config:
```stet
import acme/nat { Config, Device, Flow, Protocol, Table }

test "a full table expires" with nat {
  var table = Table.new()
  for protocol in Protocol.all {
    for n in 0..64_512 {
      table.confirm(table.offer(Flow { address: :v4(0x0a00_0002), port: u16(n), protocol }))
    }
  }

  Device.advance(3h)
  expect table.expire().expired == 193_536
}
```
**The right answer.** It passes in a second or so. SPEC.md is about port exhaustion, and says that
users test their daemons against this device. README.md gives it no size limit. Filling the table
takes 0.5 s, and the whole test takes 0.6 s with a device of my own that also keeps every entry.

**What it did.** `stet test` gave up at its limit of 30 s. With a longer limit the test passed in
143 s, or 44 s with `--optimized`. For one protocol, sweeping 16,000 mappings took 1.3 s, 32,000 took
4 s, and the default range of 64,512 took 18 s. Only users' tests are affected, and not their daemons.

### For the owner to decide
README.md or NOTES.md names each of these gaps. I tried them, and they could hurt a user.
1. **Each removal that hangs delays the ones behind it by three sweeps.** With 100 hung UDP entries,
   and a sweep of 1 s every 5 s, another host's expired entry took 300 sweeps, or 25 minutes, to go.
   Until then its flow is refused with `awaiting_removal`. README.md only says "delays".
2. **One clock reading that's far ahead also does harm at once.** You've accepted the stall that
   follows it. But after one reading a day ahead, even by `usage` for another protocol, a port that
   had just been closed went to another host, and a sweep ended a mapping that had just had traffic.
3. **A restart can undo a close.** If the close's removal fails and the daemon restarts before a sweep,
   the entry resumes as a mapping. Packets from outside alone then kept it alive for over six hours.
   `close` gives the same answer whether or not the entry went, and closing again doesn't retry.
4. **A late packet after a close maps the flow again,** with README.md's `forward`. It got a new port,
   and a second close then ended that mapping. Without one, a TCP port is held for 124 minutes.
5. **One machine can still take the whole range.** With no limit, which is the default, 64,512 failed
   installs for one flow shut another host out for 2 minutes. With a limit of 10, so did 64,512 source
   addresses, with `full`. 10.0.0.2 and ::ffff:10.0.0.2 also get a limit each.
6. **`resume` reports one bad entry at a time.** I resumed 60,000 entries with a smaller range that left
   out 20,000. Dropping each and trying again, as README.md says, took 37 s, without any time for
   reading the device's list 20,000 times.
7. **A list that misses an entry goes unnoticed.** One quarantine after `resume`, the device had two
   flows on port 1024.

### What else I tried
- A million random steps through a built caller, against a separate model in Python. It compared every
  answer and device call, with ranges of 1 to 30 ports at both ends of the port space, many ties, a
  quarantine of 0, limits, open offers, closes, restarts, slow, failed and lost calls, and a clock that
  goes back. There was no difference.
- Opening and closing 250,000 flows, with nine patterns of address and from 1 to 64,000 mappings at a
  time. None took over 0.7 µs a flow. Memory at full size is about what README.md says.
- README.md's examples, in a new project. They all compile, and its three programs and its test run.
- An install that finishes after its time limit, one that starts after it, and offers swapped between
  two tables. Each went as README.md says. I couldn't get a table to outlive a panic in its device,
  since `tasks.isolated` won't take a closure that edits one.
