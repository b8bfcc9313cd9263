# nat
The NAT table for one tunnel endpoint, as a Stet package. It gives each inner flow an outer port, ends mappings that go quiet or that you close, and rests freed ports in quarantine before it reuses them.

Add it to a program with `stet add DIR acme/nat`, where DIR is this folder. It needs no grants.

## Using it
```stet
import acme/nat { Config, Device, Entry, Flow, Table }

// Your code for the endpoint's device. It knows the device's path, and does the writing.
type Tunnel { name: Text }

Tunnel is Device {
  fn now(self) -> MonotonicTime { Clock.monotonic() }

  fn install(self, entry: Entry) -> Device.install {
    Console.print("{@name}: forward port {entry.outer_port} to {entry.flow.address}")
    :installed
  }

  fn remove(self, entry: Entry) -> Device.remove {
    Console.print("{@name}: stop forwarding port {entry.outer_port}")
    :removed
  }
}

// Your code for sending a packet, which returns whether it went out.
fn send(_outer_port: u16) -> Bool { true }

// Handles a packet from inside. If this fails, drop the packet and carry on.
fn forward(edit table: Table, flow: Flow) {
  if table.refresh(flow) is some(outer_port) {
    _ = send(outer_port)
    return
  }

  offer = table.offer(flow)
  if send(offer.outer_port) { table.confirm(take offer) } else { table.abandon(take offer) }
}

fn main() {
  var table = Table.new()
  with Device = (Tunnel { name: "tun0" }) {
    flow = Flow { address: :v4(0x0a00_0002), port: 5353, protocol: :udp }
    forward(edit table, flow) catch e { Log.line("dropped a packet: {e}") }
    _ = table.expire()  // Do this every few seconds.
  }
}
```
demo/main.stet goes on to fill a range and evict a mapping. Build it with `stet build demo/main.stet -o tmp/demo`.

| Call | What it does |
|-|-|
| `Table.new(config)` | Makes a table whose ports are all free, for a device that no table has used. The defaults are ports 1024 to 65535, a quarantine of 2 minutes, timeouts of 124 minutes for TCP, 5 for UDP and 1 for ICMP, and no limit for each host. |
| `Table.resume(config, entries)` | Makes a table that takes over the device's entries after a restart, or fails with a `ConfigError` or a `ResumeError`. |
| `offer(flow)` | Holds a port for a new flow, or fails with a `Refusal`. Code that neither confirms nor abandons the `Offer` doesn't compile. |
| `confirm(offer)` | Installs the entry and starts its timeout, or fails with an `InstallError`. |
| `abandon(offer)` | Frees the port at once. |
| `refresh(flow)`, `refresh_inbound(protocol, port)` | Record traffic, and return the mapping's other end. If the device forwards packets by itself, you still have to report them. |
| `outer_port(flow)`, `inner_flow(protocol, port)` | Look a mapping up, without counting as traffic. |
| `close(flow)` | Ends the flow's mapping and removes its entry. Returns the outer port that it had, or none if it has no mapping. |
| `expire()` | Ends the mappings that have reached their timeouts, and retries removals that didn't work. |
| `set_limit(host, protocol, limit)`, `clear_limit(host, protocol)` | Give one host its own limit, or put it back under the config's. |
| `usage(host, protocol)`, `hosts(protocol)` | Say which ports count against one host, or against each host that has any. |

When no port is available, `offer` evicts the protocol's longest idle mapping, if that has reached its timeout. **The evicted port rests like any other,** so that request is still refused, with `:quarantined(wait)`, unless the quarantine is 0. Calling `expire` regularly lets ports rest before they're needed.

If an install gets no answer, or a removal doesn't work, the flow has no mapping but the device may still have its entry. The flow is then refused with `:awaiting_removal(port)`, which changes nothing, until `expire` gets that entry removed. After an install that `failed`, it can ask again at once.

Your device may answer `failed` to an install only if the entry certainly isn't there. It has to answer `removed` for an entry that's already gone. **Once a removal is answered `removed`, no earlier install or removal of that entry may still take effect.** The table can't see that happen, and would be left with an entry that it doesn't know of, or a mapping that has none.

The table can't handle packets while it waits for the device, so give a sweep a time limit, as in `tasks.limit_waits(1s, () => table.expire())`. However late it is, it ends every idle mapping and returns. The entries that it has no time for are counted as `unremoved`, and left for later sweeps. While there's time, a removal that fails or gets no answer doesn't stop it.

**A time limit can't cut short a device that blocks,** as a write to a stalled pipe or a stuck disk does. The sweep, and the table, wait until that call returns.

However many entries the device has been asked in vain to remove, **they hold up one that it hasn't been asked about for at most ten sweeps.** They're still retried, and each that can be removed is in the end, though that takes longer when many hang or new entries keep the sweeps busy. Nobody can know which untried removals will hang, so those can still delay one another: if 100 that hang expire together, an entry that's behind them waits about 100 sweeps. If you cancel a call instead of giving it a time limit, the table can't always tell that the device was asked, so that entry may still count as untried.

Each call takes constant time on average, apart from `new`, `resume` and `expire`, whose work grows with the range and with the entries to take over or remove, and `hosts`, which sorts its list. With all 196,605 ports mapped, a table takes about 17 MB, a refresh about 0.3 µs and `resume` about 60 ms. If every port has a different host it takes about 48 MB, or 57 MB while they all rest. A host is forgotten once it has no ports and no limit of its own, and its room is used again.

## Closing a flow
When a connection finishes, close its flow, so that it doesn't stay mapped until its timeout.
```stet
// Call this when the last of a flow's connections has finished.
fn hang_up(edit table: Table, flow: Flow) {
  if table.close(flow) is some(outer_port) { Log.line("closed the mapping on port {outer_port}") }
}
```
**One flow can carry several connections from the same inner port,** so close it only when the last of them has finished. Wait for its final packets too, since `forward` above would give a late one a new mapping, on a port that the other end may not know.

A close ends the mapping at once, for any protocol, however recent or old its traffic. The flow may then ask for a port again. **The closed port rests like any other,** and counts against its host until its quarantine has passed. So with the defaults, a host that closes one connection a second has 120 ports resting.

If the removal doesn't work, the mapping still ends and you still get its port. The entry is left for `expire`, so keep calling that. A close waits for the device, and can be given a time limit as a sweep can.

Closing a flow that has no mapping returns none, changes nothing and doesn't call the device, so it's safe to close twice. But if the flow has mapped again in between, the second close ends the new mapping.

## Limiting each host
Without a limit, one host can take the whole range, and so can one flow whose installs keep failing. A limit is from 0, which allows no new flows, to 65,535.
```stet
import acme/nat { Refusal }

fn main() {
  var table = Table.new(Config { tcp_limit: 1000, udp_limit: 500 })
  table.set_limit(:v4(0x0a00_0003), :tcp, 8000)  // This server needs more.

  with Device = (Tunnel { name: "tun0" }) {
    flow = Flow { address: :v4(0x0a00_0002), port: 5353, protocol: :udp }
    forward(edit table, flow) catch Refusal.at_limit(limit, wait) {
      Log.line("{flow.address} has reached its limit of {limit}")
      if wait is some(length) { Log.line("it will be below that in {length}") }
    }

    for usage in table.hosts(:udp).first_items(10) {
      Console.print("{usage.host} has {usage.count()} ports, of which {usage.resting} are resting")
    }
  }
}
```
A host is an inner address, and each protocol is counted separately. **A machine with several addresses gets a limit for each,** and so does one that forges them, so only pass on packets whose source you've checked.

A port counts against a host while it's on offer to one of the host's flows, mapped, waiting for its entry's removal, or resting afterward. It stops at once if the offer is abandoned, and otherwise when its quarantine has passed. So set a limit with room for the flows that have ended in the last quarantine.

A new flow whose host's count is at or over its limit is refused with `:at_limit(limit, wait)`. That request evicts nothing, not even the host's own idle mappings, so keep calling `expire`. The wait is how long until enough of the host's ports have rested to bring it below its limit, and is none if all of them wouldn't be enough. A host that's below its limit may still find the range full, or evict any host's mapping.

A limit that's below a host's count only stops new flows. Its mappings carry on, and its open offers can still be confirmed.

A `Usage` has the `host`, how many of its ports are `offered`, `mapped`, `awaiting_removal` and `resting`, their `count()`, and the `limit` in force, if any. `hosts` puts the highest count first, and ties go to IPv4 and then to the lower address. Both calls read the clock, so they need `edit table`, but neither counts as traffic or ends anything.

## Restarting
When your daemon restarts, read the device's entries and resume with them, even if there are none.
```stet
// Your code for listing what the device is forwarding.
fn read_entries() -> List<Entry> {
  [Entry { flow: Flow { address: :v4(0x0a00_0002), port: 5353, protocol: :udp }, outer_port: 4000 }]
}

fn main() {
  with Device = (Tunnel { name: "tun0" }) {
    var table = Table.resume(Config {}, read_entries())
    // Handle packets and call `expire`, as before.
  }
}
```
Each entry becomes a mapping on the same port, so its connection carries on. Its timeout starts again, as if it had just had traffic, in the list's order. Nothing is installed or removed.

**New flows wait one quarantine after a restart.** The old table may just have freed any other port, so they all begin a full quarantine, and then come out lowest first.

Resumed mappings count against their hosts, even if that's over a limit, and the ports that begin to rest count against nobody. **Hosts' own limits aren't carried over,** so set them again.

The list is refused whole if an entry's port is outside the range (`:out_of_range`), or if it shares its port and protocol (`:shared_port`) or its flow (`:shared_flow`) with an earlier entry. The error gives the first such entry, and the first of those reasons that applies. To go on, remove that entry from the device, and read the list again.

The table takes your word for the list, so read it only once none of the old daemon's installs or removals can still take effect.

## Known weaknesses
- The order of ports is predictable, which helps an outsider to forge replies.
- After a clock reading that's far ahead, the table waits for the clock to catch up. If one reading is a day ahead, nothing more expires or leaves quarantine for a day, and the waits in `quarantined` and `at_limit` are too short.

## Testing your daemon
A test that says `with nat` gets a scripted device, whose clock moves only when you say.
```stet
import acme/nat

test "a failed install leaves nothing on the device" with nat {
  var table = Table.new()
  flow = Flow { address: :v4(0x0a00_0002), port: 5353, protocol: :udp }
  Device.script_installs([:refuses, :works])
  expect forward(edit table, flow) fails nat.InstallError.failed
  expect Device.entries().is_empty()

  forward(edit table, flow)
  Device.advance(5m)
  expect table.expire().expired == 1
}
```
A call can also be scripted as `:loses_request` or `:loses_reply`. `script_removals` does the same for removals, and `latency` makes each install or removal move the clock.

`entries()` lists the device's entries in the order that they were installed, and one that was installed twice is there twice. It sorts them each time, but installs and removals take constant time, so a test can fill and sweep the whole range in a second or two.

To test with calls that are lost or slow, use `simulate`, and **leave out late requests.** They can take effect after a removal has been answered, which breaks the device's rule, so they fail even a correct daemon.
```stet
test "a mapping has its entry, whichever calls are lost" with nat {
  var table = Table.new()
  flow = Flow { address: :v4(0x0a00_0002), port: 5353, protocol: :udp }
  simulate(except: [:late_request], () => {
    for _ in 0..3 {
      forward(edit table, flow) catch _ {}
      if table.outer_port(flow) is some(outer_port) {
        expect Device.entries() == [Entry { flow, outer_port }]
      }

      Device.advance(5m)
      _ = table.expire()
    }
  })

  expect table.expire().unremoved == 0 and Device.entries().is_empty()
}
```

## What's proved
The table's time is the highest reading that it has had from the device's clock. It reads the clock again for each new flow, sweep, refresh of a mapping, `usage` and `hosts`. A flow is *new* if it has no offer, no mapping and no entry that's waiting for removal. A port is *available* if it's free or has finished its quarantine.

**Mappings**
- Two live mappings never share an outer port and protocol, and the two lookups always agree.
- No call but `close` ends a mapping that has had traffic inside its timeout. A refresh restarts that timeout, and nothing else does.
- `close` ends its flow's mapping, gives the port that it had, and changes no other port. It asks the device once to remove that entry, and if that works, the flow is new again. If the flow has no mapping, it returns none, changes nothing and doesn't call the device.
- Recording traffic for a flow or a port that has no mapping changes nothing, so it can't bring a closed one back.
- `expire` ends just the mappings that had reached their timeouts when the sweep began. It asks the device to remove their entries, and any that are left over from earlier, until it's told that you're out of time. `unremoved` is 0 exactly when no entry is left waiting for removal.

**Offers**
- An offered port is in the range. It's a free one if there is any, or else the one that has rested longest.
- An open offer keeps its port until it's confirmed or abandoned, whatever else is called and however long that takes.
- An abandoned port is free at once, and the device isn't called.
- A confirmed offer becomes a mapping exactly when the device says that it installed the entry. `confirm` fails with `failed` exactly when that's the device's answer.
- A new flow whose host is below its limit, or has none, is refused only if no port is available.
- `offer` evicts exactly when such a flow finds no port available, and a mapping of its protocol has reached its timeout. It evicts one, and none of that protocol has been idle longer.
- A flow is told `eviction_failed` exactly when the evicted entry's removal didn't work, and `full` only if no mapping can be evicted and no port is resting. The wait in `quarantined` is the time until the next port leaves quarantine.

**Quarantine and the device**
- A port in quarantine isn't offered until the full time has passed. Neither an ended mapping nor a failed install can skip it. It starts only once the device has answered that it removed the entry, or couldn't install it.
- A port that may still have an entry stays out of use until the device says that it removed that entry. If the entry's flow asks for a port meanwhile, and has no mapping, it's told `awaiting_removal` with the old port. That request changes nothing, and installs and removes nothing.
- If a table starts with the device's true entries, it never installs a second one for a flow, or for a port and protocol, whichever calls fail or get no answer.
- Once an install or a removal comes back `canceled`, which means that you're out of time, that call of the table makes no other.

**Limits**
- A new flow is told `at_limit` exactly when its host's count has reached the limit in force, whichever calls fail or get no answer. That request changes no port, and installs and removes nothing.
- `at_limit` gives that limit, and the exact wait until the host is below it, or none if its resting ports aren't enough.
- No offer takes a host over its limit.
- A port counts against the host that it was offered to until it's abandoned or its quarantine has passed. The ports that begin to rest at a restart count against nobody.
- Setting or clearing a host's own limit changes no port and no other limit. No other call changes a limit, and no host has its own just after `new` or `resume`.
- `usage` gives a host's true counts and the limit in force. `hosts` gives the same for just the hosts whose count is above 0. Neither changes any port.

**Starting and restarting**
- `new` and `resume` refuse a config exactly when it has port 0, an empty range, a timeout of 0 or less, or a negative quarantine. The error names a fault that it has.
- After `new`, every port is free.
- After `resume`, the table has exactly the mappings that it was given, and their timeouts start then. Every other port begins its quarantine, so no port is offered until a full one has passed. All of the rules above hold for a resumed table too.
- With a good config, `resume` refuses just the lists that have a bad entry. It gives the first such entry, and the first reason that applies.

**Where the proofs stop**
- They take the device's word for the time. So one reading that's far ahead can end mappings that are in use, and cut quarantines short.
- They take the device's word for its entries, and yours for the list that you resume with. They know only the traffic that you report.
- They're about one table, and not what carries over to the next. If a close's removal fails and you restart before a sweep has removed the entry, `resume` makes it a mapping again.
- A call that's made after your time limit still counts as "asking the device", though the device may never get it.
- They don't cover a call that's cut off, as by a panic in your device.
- The proofs and the code both read a port's state through one small function, `Pool.state`, which is only tested.

**Only tested:**
- The order among free ports, and which goes first when two ports have rested, or two mappings have been idle, equally long. That includes a resumed table's ports and mappings.
- The order of `hosts`, and that it lists no host twice.
- That memory doesn't grow with the hosts that have come and gone.
- That `expire` tries each entry just once, and the exact counts in a `Sweep`, including that `expired` leaves out closed mappings.
- That sweeps with a time limit get to every entry in the end, and that failed removals hold up an untried one for at most ten sweeps.
- That a sweep which runs far over its limit returns, in an isolated task or a cleanup.
- That on a device which keeps its rules, a mapping keeps its entry until it ends, however late unanswered calls take effect.
- The defaults and the scripted device.
- That code which drops, reuses, forges or edits an `Offer`, or copies a `Table`, doesn't compile.

The tests compare the table with a slow model, on a device that's slow, fails, loses calls and has a clock that goes back, and with closes, restarts and changing limits. Another test watches the device from outside, across several restarts. A script takes every port of every protocol through the built package, resumes with them all and closes them. A second takes millions of hosts through it, under a memory limit. test/readme.sh runs this page's first example and its tests with no grants, and slow/strict.sh, which is run by hand, proves that example in a program that allows only explicit panics. The speed and memory above are only measured.

**Checked at run time.** Confirming or abandoning another table's offer panics, unless this table is holding the same port for the same flow. `has_offer` lets you ask first. That panic is explicit, so a program that says `must only panic explicitly` can use the first example as it's shown, and isn't warned if it mixes up two tables.
