# nat
This Stet package keeps the NAT table for one tunnel endpoint, such as a VPN gateway or a home router. It gives each inner flow (an address, a port and a protocol) an outer port, and has your device forward it. When the flow goes quiet or you close it, the port rests in quarantine before it's used again.

## Using it
These commands make a program and add the package to it, where DIR is this folder. Adding it takes about two minutes, and it needs no grants.
```sh
stet new gateway tool empty
cd gateway
stet add DIR acme/nat
```
Put this in src/main.stet.
```stet
import acme/nat { Config, Device, Entry, Flow, Table }

// Your code for the endpoint's device. It knows the device's path, and does the writing.
type Tunnel { name: Text }

Tunnel is Device {
  fn now(self) -> MonotonicTime { Clock.monotonic() }

  fn install(self, entry: Entry) -> Device.install {
    Console.print("{@name}: forward port {entry.outer_port} to {entry.flow.address}")
    :installed
  }

  fn remove(self, entry: Entry) -> Device.remove {
    Console.print("{@name}: stop forwarding port {entry.outer_port}")
    :removed
  }
}

// Your code for sending a packet, which returns whether it went out.
fn send(_outer_port: u16) -> Bool { true }

// Handles a packet from inside. If this fails, drop the packet and carry on.
fn forward(edit table: Table, flow: Flow) {
  if table.refresh(flow) is some(outer_port) {
    _ = send(outer_port)
    return
  }

  offer = table.offer(flow)
  if send(offer.outer_port) { table.confirm(take offer) } else { table.abandon(take offer) }
}

fn main() {
  var table = Table.new()
  with Device = (Tunnel { name: "tun0" }) {
    flow = Flow { address: :v4(0x0a00_0002), port: 5353, protocol: :udp }
    forward(edit table, flow) catch e { Log.line("dropped a packet: {e}") }
    _ = table.expire()  // Do this every few seconds.
    _ = table.close(flow)  // Do this when the flow's last connection has finished.
  }
}
```
Run it with `stet run src/main.stet`, and it prints this.
```text
tun0: forward port 1024 to 10.0.0.2
tun0: stop forwarding port 1024
```
In this folder, `stet run demo/main.stet` goes on to fill a range and evict a mapping, and `stet doc nat.stet` lists every type, call and error.

| Call | What it does |
|-|-|
| `Table.new(config)` | Makes a table for a device that no table has used. The defaults are ports 1024 to 65535, a quarantine of 2 minutes, timeouts of 124 minutes for TCP, 5 for UDP and 1 for ICMP, and no limit on any host. |
| `Table.resume(config, entries)` | Makes a table that takes over the device's entries after a restart. |
| `offer(flow)` | Holds a port for a new flow, or fails with a `Refusal`. |
| `confirm(offer)`, `abandon(offer)` | Install the entry, or free the port at once. Code that does neither doesn't compile. |
| `refresh(flow)`, `refresh_inbound(protocol, port)` | Record traffic. Report it even if the device forwards packets by itself. |
| `outer_port(flow)`, `inner_flow(protocol, port)` | Look a mapping up, without counting as traffic. |
| `close(flow)` | Ends the flow's mapping now and returns its port, or none if it has no mapping. |
| `expire()` | Runs a *sweep*, which ends idle mappings and retries removals that didn't work. |
| `set_limit(host, protocol, limit)`, `clear_limit(host, protocol)` | Give a host its own limit, or put it back under the config's. |
| `usage(host, protocol)`, `hosts(protocol)` | Say which ports count against one host, or against each, with the highest count first. Ties go to IPv4, and then to the lower address. |

Calls take constant time on average, apart from `new`, `resume`, `expire` and `hosts`. With all 196,605 ports mapped, a table was measured at about 17 MB, or up to 57 MB if every port has a different host.

## The rules for your device
The table can't see a device break these rules, and its guarantees depend on them.
1. Answer `failed` to an install only if the entry certainly isn't there.
2. Remove only the entry that matches in both flow and port, and answer `removed` if it's already gone.
3. Once you answer `removed`, no earlier install or removal of that entry may still take effect.
4. Before a table resumes, list every entry, at a time when none of the old daemon's calls can still take effect.
5. Never give a time that's far ahead. One reading that's a day ahead ends mappings that are in use and cuts quarantines short. Then nothing more expires or leaves quarantine for a day, and the waits in refusals are too short.
6. Don't block, as a write to a stalled pipe does. A time limit can't cut that short, so the whole table waits.

## Running a gateway
**Sweep every few seconds, with a time limit,** as in `tasks.limit_waits(1s, () => table.expire())`, since the table handles no packets while it waits for the device. A late sweep still ends every idle mapping, and counts the entries that it leaves as `unremoved`. A close can have a time limit too.

If an install gets no answer or a removal doesn't work, the flow has no mapping, and is refused with `awaiting_removal` until a sweep removes its entry. Entries that the device has been asked in vain to remove are retried, and hold up an untried one for at most ten sweeps. Untried removals that hang can still delay one another, by a sweep each. If you cancel a call instead of giving it a time limit, its entry may still count as untried.

**When the range is full,** `offer` evicts the longest idle mapping, if that has reached its timeout. The evicted port has to rest, so expect `quarantined(wait)` unless the quarantine is 0. Ports come out in a predictable order, which helps an outsider to forge replies.

**Close a flow only after the last packet of its last connection,** since several connections can share an inner port, and a late packet would map the flow again. The mapping ends even if its removal doesn't work, and its port rests like any other.

**Limit each host,** as in `Config { tcp_limit: 1000 }`, or one host can take the whole range. A limit is from 0 to 65,535, for one inner address and protocol, so only pass on packets whose source you've checked. Leave room for the host's resting ports, which still count. A host at its limit is refused with `at_limit(limit, wait)`, and keeps the mappings and offers that it has.

## Restarting
**Before a planned stop, sweep until `unremoved` is 0.** Otherwise a closed flow's entry may still be on the device, and the restart would make it a mapping again.

When your daemon starts again, read the device's entries and call `Table.resume(config, entries)`, even if there are none. Each entry becomes a mapping whose timeout starts then, in the list's order, and counts against its host even if that's over its limit. Nothing is installed or removed. New flows wait for one quarantine, and then get the lowest ports first. Hosts' own limits aren't carried over, so set them again.

The list is refused for its first entry that is outside the range, or else shares its port and protocol, or else its flow, with an earlier one. Remove that entry from the device, and read the list again. **After narrowing the range, remove all of the entries outside it before you resume.** Dropping 20,000 of them one error at a time took 22 seconds.

## Testing your daemon
A test that says `with nat` gets a scripted device, whose clock moves only when you say. Put these tests in src/main.tests, and run `stet test`.
```stet
import acme/nat

test "a failed install leaves nothing on the device" with nat {
  var table = Table.new()
  flow = Flow { address: :v4(0x0a00_0002), port: 5353, protocol: :udp }
  Device.script_installs([:refuses, :works])
  expect forward(edit table, flow) fails nat.InstallError.failed
  expect Device.entries().is_empty()

  forward(edit table, flow)
  Device.advance(5m)
  expect table.expire().expired == 1
}
```
A call can also be scripted as `:loses_request` or `:loses_reply`, and `script_removals` does the same for removals. `entries()` lists the entries in the order that they were installed, as often as each was. A test can fill and sweep the whole range in a second or two.

Setting `Device.latency` makes each install or removal move the scripted clock, but **a time limit in a test ignores that latency.** Ten removals of 10 seconds each all fit in a limit of one second, so test time limits on a device of your own that sleeps.

To lose and delay calls, use `simulate`. Leave out late requests, which break the device's third rule and so fail even a correct daemon.
```stet
test "a mapping has its entry, whichever calls are lost" with nat {
  var table = Table.new()
  flow = Flow { address: :v4(0x0a00_0002), port: 5353, protocol: :udp }
  simulate(except: [:late_request], () => {
    for _ in 0..3 {
      forward(edit table, flow) catch _ {}
      if table.outer_port(flow) is some(outer_port) {
        expect Device.entries() == [Entry { flow, outer_port }]
      }

      Device.advance(5m)
      _ = table.expire()
    }
  })

  expect table.expire().unremoved == 0 and Device.entries().is_empty()
}
```

## What's proved
Here a flow is *new* if it has no offer, mapping or entry awaiting removal, and a port is *available* if it's free or has finished its quarantine.
- Two live mappings never share an outer port and protocol, and the two lookups agree.
- Only its own flow's `close` ends a mapping that has had traffic inside its timeout. Only a refresh restarts that timeout, and a refresh can't bring a mapping back.
- A sweep ends just the mappings that were idle when it began. It asks the device about every entry that's awaiting removal until you're out of time, and `unremoved` is 0 exactly when none is left.
- An offered port is a free one if there is any, or else the one that has rested longest. The offer holds it until it's confirmed or abandoned. It becomes a mapping exactly when the device says that it installed the entry, and abandoning it frees the port without calling the device.
- A new flow whose host is below its limit, or has none, is refused only if no port is available. It evicts a mapping exactly when none is available and one of its protocol has reached its timeout, and then evicts the one that has been idle longest. Each refusal gives a true reason, and any wait in it is exact by the table's time.
- A port that may have an entry stays out of use until the device says that it's gone. It then rests for the full quarantine, as it does after a failed install.
- A table that starts with the device's true entries never installs a second one for a flow, or for a port and protocol, whichever calls fail or get no answer.
- Once an install or a removal comes back `canceled`, which means that you're out of time, that call of the table makes no other.
- A new flow is told `at_limit` exactly when its host's count has reached its limit, and that request changes no port. No offer takes a host over its limit, and changing a limit changes no port. `usage` and `hosts` give the true counts.
- `new` and `resume` refuse just the bad configs and lists. A resumed table has exactly the mappings that it was given, offers no port for a full quarantine, and keeps all of the rules above.

The proofs are about one table. They take the device's word for its entries and the time, and yours for the traffic and the list that you resume with. They count a call that's made after your time limit as asking the device, and don't cover one that's cut off, as by a panic in your device.

Confirming or abandoning an offer that the table isn't holding panics, which is checked on every call, and `has_offer` lets you ask first. The panic is explicit, so the example also works under `must only panic explicitly`.

## What's only tested
- The order among free ports, among ports or mappings that tie, and in `hosts`, and that `hosts` lists nobody twice.
- That a sweep tries each entry just once, in its order, and gives exact counts.
- The ten-sweep limit, that each entry that can be removed is in the end, and that a sweep returns however far it overruns.
- That a mapping keeps its entry until it ends, on a device that keeps its rules.
- That memory doesn't grow with the hosts that have come and gone.
- That code which drops, reuses, forges or edits an `Offer`, or copies a `Table`, doesn't compile.
- The defaults, the messages, the scripted device, and `Pool.state`, through which both the code and the proofs read a port.

To check the package, run `stet prove --thorough` and then `stet test --thorough --scripts`. The tests compare the table with a slow model, take every port through a built program, and run this page's examples. slow/strict.sh, which is run by hand, proves the first example in a program that allows only explicit panics. NOTES.md has the finer rules.
