# Notes

## Open questions
None.

## Rules that must always hold
1. Two live mappings never share an outer port and protocol.
2. A mapping with traffic inside its timeout is never evicted or expired.
3. When the range is full, the mapping evicted is the one that has been idle longest. If none has
   reached its timeout, the request is refused.
4. A freed port isn't offered until its full quarantine time has passed.
5. An abandoned offer's port is free again at once, and the device never hears of it.
6. A port isn't offered while the device may still have an entry for it.
7. If a table starts with the device's true entries, the device never has two for one flow, or two
   for one port and protocol, whichever calls fail or get no answer.
8. A resumed table has exactly the mappings that it was given, and offers no port until a full
   quarantine has passed.
9. Every rule that holds for an ordinary table holds for a resumed one.
10. A new flow is refused for its host's limit exactly when the host's count has reached it,
    whichever calls fail or get no answer. That request evicts, installs and removes nothing.
11. A port counts against a host while it's on offer to one of the host's flows, mapped, waiting for
    its entry's removal, or resting afterward. It stops at once if the offer is abandoned, and
    otherwise exactly when its quarantine has passed. The ports that begin to rest at a restart
    count against nobody.
12. A limit never ends a mapping or an offer, or shortens a quarantine.
13. A host that has no limit, or is below it, is served as if there were no limits.
14. Memory never grows with the hosts that have come and gone.
15. A close ends that flow's mapping, and no other.
16. Nothing but a close ends a mapping before its timeout.
17. A sweep that runs out of time still returns, wherever it runs, and loses track of no entry.
18. However many entries the device has been asked in vain to remove, they hold up one that it hasn't
    been asked about for at most ten sweeps. Each that can be removed still is in the end.
19. On a device that keeps its rules, a mapping keeps its entry until it ends. One of those is that
    once a removal is answered `removed`, no earlier install or removal of that entry may still take
    effect.

## Other rules
- Each protocol has the whole range to itself, so a request never evicts another protocol's mapping.
- A mapping is idle once exactly its timeout has passed, and a port is available once exactly its
  quarantine has.
- A mapping that's past its timeout lives until it's expired, evicted or closed, and traffic before
  then saves it.
- Of mappings that have been idle equally long, the one whose traffic was recorded first is evicted.
- A request may evict while other ports rest, so each retry of a refused flow can end another idle
  mapping. A sweep would have ended it anyway.
- A request whose eviction fails is refused, even if a port left quarantine while it waited.
- A flow has at most one offer or mapping, and is refused a second. An offer never times out.
- A flow that only has an offer, or an entry that's waiting for removal, has no mapping to close.
  Its offer stays open, and its entry is left for `expire`.
- A sweep never counts a closed mapping as `expired`, even if it's the one to get the entry removed.
  Until the entry is gone, it counts as `unremoved`.
- A close or an eviction whose removal doesn't work has asked the device in vain, as a sweep has.
- A removal that comes back `canceled` may never have reached the device, so it doesn't count as
  asking, unless it's a sweep's first and took at least 1 ms by the device's clock.
- An untried entry whose removal is a sweep's last, and doesn't work, usually goes first in the next
  sweep, since it may just have lacked time.
- After a failed install the port goes into quarantine, since a packet has already gone out from it.
- If an install gets no answer, or a removal doesn't succeed, the old port's quarantine starts when
  `expire` gets its entry removed.
- Ports are offered in a predictable order: free ones first, lowest first to begin with, and then the
  one that has rested longest. An abandoned port goes behind the other free ones, and of ports that
  have rested equally long, the one that was freed first goes first.
- If the device's clock goes back, the table's time stands still, for every protocol, at the latest
  time that it has read, until the clock catches up. It reads the clock at the start of `resume`, of
  `expire`, of `usage`, of `hosts` and of a new flow's `offer`, when it records traffic, after any
  install, after a removal that worked, and after a sweep's first if that was canceled.
- An entry that the old table was still trying to remove becomes a mapping like any other when a
  table resumes with it, even if its flow had been closed.
- Addresses are compared as they're given, so 10.0.0.2 and ::ffff:10.0.0.2 are different hosts. Each
  has its own count and limit, and the second is listed as IPv6.
- A host's own limit may be above or below the config's, and is kept even while the host has no
  ports. Clearing one that was never set does nothing.
- The wait that comes with `at_limit` goes by the host's ports and limit as they are then. It doesn't
  promise that a port will be available afterward.
- A config is refused if it has port 0, an empty range, a timeout of 0 or less, or a negative
  quarantine.
