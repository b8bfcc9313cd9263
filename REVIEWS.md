# Reviews

## 2027-01-07, of 0e7a418
One bug, in the scripted device. I found no wrong answer from the table itself.

### Bug: a sweep of a full table takes minutes on the scripted device
**Input.** A user's test of port exhaustion, with the default config:
```stet
import acme/nat { Config, Device, Flow, Protocol, Table }

test "a full table expires" with nat {
  var table = Table.new()
  for protocol in Protocol.all {
    for n in 0..64_512 {
      table.confirm(table.offer(Flow { address: :v4(0x0a00_0002), port: u16(n), protocol }))
    }
  }

  Device.advance(3h)
  expect table.expire().expired == 193_536
}
```
**The right answer.** It passes in a second or so. SPEC.md is about port exhaustion, and says that
users test their daemons against this device. README.md gives it no size limit. Filling the table
takes 0.5 s, and the whole test takes 0.6 s with a device of my own that also keeps every entry.

**What it did.** `stet test` gave up at its limit of 30 s. With a longer limit the test passed in
143 s, or 44 s with `--optimized`. For one protocol, sweeping 16,000 mappings took 1.3 s, 32,000 took
4 s, and the default range of 64,512 took 18 s. Only users' tests are affected, and not their daemons.

### For the owner to decide
README.md or NOTES.md names each of these gaps. I tried them, and they could hurt a user.
1. **Each removal that hangs delays the ones behind it by three sweeps.** With 100 hung UDP entries,
   and a sweep of 1 s every 5 s, another host's expired entry took 300 sweeps, or 25 minutes, to go.
   Until then its flow is refused with `awaiting_removal`. README.md only says "delays".
2. **One clock reading that's far ahead also does harm at once.** You've accepted the stall that
   follows it. But after one reading a day ahead, even by `usage` for another protocol, a port that
   had just been closed went to another host, and a sweep ended a mapping that had just had traffic.
3. **A restart can undo a close.** If the close's removal fails and the daemon restarts before a sweep,
   the entry resumes as a mapping. Packets from outside alone then kept it alive for over six hours.
   `close` gives the same answer whether or not the entry went, and closing again doesn't retry.
4. **A late packet after a close maps the flow again,** with README.md's `forward`. It got a new port,
   and a second close then ended that mapping. Without one, a TCP port is held for 124 minutes.
5. **One machine can still take the whole range.** With no limit, which is the default, 64,512 failed
   installs for one flow shut another host out for 2 minutes. With a limit of 10, so did 64,512 source
   addresses, with `full`. 10.0.0.2 and ::ffff:10.0.0.2 also get a limit each.
6. **`resume` reports one bad entry at a time.** I resumed 60,000 entries with a smaller range that left
   out 20,000. Dropping each and trying again, as README.md says, took 37 s, without any time for
   reading the device's list 20,000 times.
7. **A list that misses an entry goes unnoticed.** One quarantine after `resume`, the device had two
   flows on port 1024.

### What else I tried
- A million random steps through a built caller, against a separate model in Python. It compared every
  answer and device call, with ranges of 1 to 30 ports at both ends of the port space, many ties, a
  quarantine of 0, limits, open offers, closes, restarts, slow, failed and lost calls, and a clock that
  goes back. There was no difference.
- Opening and closing 250,000 flows, with nine patterns of address and from 1 to 64,000 mappings at a
  time. None took over 0.7 µs a flow. Memory at full size is about what README.md says.
- README.md's examples, in a new project. They all compile, and its three programs and its test run.
- An install that finishes after its time limit, one that starts after it, and offers swapped between
  two tables. Each went as README.md says. I couldn't get a table to outlive a panic in its device,
  since `tasks.isolated` won't take a closure that edits one.
