# Notes

## Open questions
None.

## Rules that must always hold
1. Two live mappings never share an outer port and protocol.
2. A close ends its own flow's mapping and no other. Nothing else ends a mapping that has had traffic
   inside its timeout.
3. When the range is full, the mapping evicted is the one that has been idle longest. If none has
   reached its timeout, the request is refused.
4. A port isn't offered while the device may still have an entry for it, or once it's freed, until
   its full quarantine has passed.
5. An abandoned offer's port is free again at once, and the device never hears of it.
6. If a table starts with the device's true entries, and the device keeps its rules (README.md),
   each mapping keeps its entry until it ends. The device never has two entries for one flow, or for
   one port and protocol, whichever calls fail or get no answer.
7. A resumed table has exactly the mappings that it was given, offers no port until a full
   quarantine has passed, and keeps all of the other rules.
8. A limit does just one thing: it refuses a new flow exactly when its host's count has reached it,
   whichever calls fail or get no answer, and that request evicts, installs and removes nothing. A
   port counts against a host while it's on offer to one of the host's flows, mapped, awaiting
   removal or resting afterward. It stops at once if the offer is abandoned, and otherwise exactly
   when its quarantine has passed. The ports that begin to rest at a restart count against nobody.
9. Memory never grows with the hosts that have come and gone.
10. A sweep that runs out of time still returns, wherever it runs, and loses track of no entry.
11. However many entries the device has been asked in vain to remove, they hold up one that it hasn't
    been asked about for at most ten sweeps. Each that can be removed still is in the end.

## Other rules
- Each protocol has the whole range to itself, so a request never evicts another protocol's mapping.
- A mapping is idle once exactly its timeout has passed, and a port is available once exactly its
  quarantine has.
- A mapping that's past its timeout lives until it's expired, evicted or closed, and traffic before
  then saves it.
- Of mappings that have been idle equally long, the one whose traffic was recorded first is evicted.
- A request may evict while other ports rest, so each retry of a refused flow can end another idle
  mapping.
- A request whose eviction fails is refused, even if a port left quarantine while it waited. If the
  eviction works, it can have that port.
- A flow has at most one offer or mapping, and is refused a second.
- A request that's refused with `awaiting_removal` changes nothing. After an install that `failed`,
  the flow can ask again at once, as it can after a close whose removal worked.
- Closing a flow that has no mapping returns none, changes nothing and doesn't call the device. So
  an offer stays open, and an entry that's awaiting removal is left for `expire`.
- While a sweep has time, a removal that fails or gets no answer doesn't stop it.
- A sweep never counts a closed mapping as `expired`, even if it's the one to get the entry removed.
  Until the entry is gone, it counts as `unremoved`.
- A removal that doesn't work has asked the device in vain, whether it was a sweep's, a close's or
  an eviction's. One that comes back `canceled` may never have reached the device, so it counts only
  if it was a sweep's first and took at least 1 ms by the device's clock.
- Untried entries that are in the same round of sweeps go TCP first, then UDP and then ICMP, and
  within a protocol in the order that they began to await removal.
- An untried entry whose removal is a sweep's last, and doesn't work, usually goes first in the next
  sweep, since it may just have lacked time.
- Free ports are offered lowest first to begin with, and an abandoned port goes behind the other
  free ones. Of ports that have rested equally long, the one that was freed first goes first.
- If the device's clock goes back, the table's time stands still, for every protocol, until the clock
  catches up. The table reads the clock at the start of `resume`, of `expire`, of `usage`, of `hosts`
  and of a new flow's `offer`, when it records traffic, after any install, and after a removal that
  worked. A sweep also reads it once it has put a backlog in order, and if its first removal was
  canceled.
- Addresses are compared as they're given, so 10.0.0.2 and ::ffff:10.0.0.2 are different hosts. Each
  has its own count and limit, and the second is listed as IPv6.
- A host's own limit may be above or below the config's, and is kept even while the host has no
  ports. Clearing one that was never set does nothing.
- The wait that comes with `at_limit` is how long until enough of the host's ports have rested to
  bring it below its limit as it is then, or none if they aren't enough. It doesn't promise that a
  port will be available afterward. A host that's below its limit may evict any host's mapping.
- `usage` and `hosts` don't count as traffic or end anything, and `hosts` leaves out a host that has
  no ports.
- A config with several faults is refused for the first of these: port 0, an empty range, a negative
  quarantine, and a timeout of 0 or less for TCP, UDP or ICMP.
