// What a host's count should be, worked out by looking at every port. This is only for proofs.
import addr { Addr }
import ./hosts { Hosts, Stage }

// Who one port counts against. One that's resting counts only until its quarantine has passed.
pub type Charge = nobody | held(Addr, Stage) | resting(Addr, MonotonicTime)

pub spec fn held_by(charges: [Charge], host: Addr, stage: Stage) -> Int {
  charges.count(charge => charge == :held(host, stage))
}

pub spec fn resting_for(
  charges: [Charge],
  host: Addr,
  time: MonotonicTime,
  quarantine: Duration,
) -> Int {
  charges.count(charge => rests_for(charge, host, time, quarantine))
}

spec fn rests_for(charge: Charge, host: Addr, time: MonotonicTime, quarantine: Duration) -> Bool {
  charge is :resting(owner, freed) and owner == host and time - freed < quarantine
}

// A host's count at this time.
pub spec fn count_at(
  charges: [Charge],
  host: Addr,
  time: MonotonicTime,
  quarantine: Duration,
) -> Int {
  opaque
  charges.count(charge => counts_against(charge, host, time, quarantine))
}

pub spec fn counts_against(
  charge: Charge,
  host: Addr,
  time: MonotonicTime,
  quarantine: Duration,
) -> Bool {
  (charge is :held(owner, _) and owner == host) or rests_for(charge, host, time, quarantine)
}

proof fn count_is_a_sum(charges: [Charge], host: Addr, time: MonotonicTime, quarantine: Duration) {
  about count_at
  claim count_at(charges, host, time, quarantine)
    == held_in_all(charges, host) + resting_for(charges, host, time, quarantine)

  if charges.size > 0 {
    count_is_a_sum(charges[..charges.size - 1], host, time, quarantine)
  }
}

// A count rises by at most one, if only one port has begun to count.
pub proof fn rises_by_one(
  was: [Charge],
  charges: [Charge],
  slot: Int,
  host: Addr,
  earlier: MonotonicTime,
  now: MonotonicTime,
  quarantine: Duration,
) {
  require charges.size == was.size
  require every other in 0..was.size {
    if other != slot and counts_against(charges[other], host, now, quarantine) {
      counts_against(was[other], host, earlier, quarantine)
    }
  }

  claim count_at(charges, host, now, quarantine)
    <= count_at(was, host, earlier, quarantine) + Int(0 <= slot < was.size)

  if was.size > 0 {
    rises_by_one(was[..was.size - 1], charges[..was.size - 1], slot, host, earlier, now, quarantine)
  }
}

spec fn held_in_all(charges: [Charge], host: Addr) -> Int {
  held_by(charges, host, :offered)
    + held_by(charges, host, :mapped)
    + held_by(charges, host, :awaiting_removal)
}

// If nothing but the time changes, the host is below the limit from exactly the end of this wait.
// There's none if its other ports would reach the limit without those that are resting.
pub spec fn is_wait_below(
  charges: [Charge],
  host: Addr,
  limit: u16,
  now: MonotonicTime,
  quarantine: Duration,
  wait: Duration?,
) -> Bool {
  opaque
  (wait is none) == (held_in_all(charges, host) >= limit)
    and if wait is some(length) {
      every time: MonotonicTime {
        if time >= now {
          (count_at(charges, host, time, quarantine) < limit) == (time - now >= length)
        }
      }
    }
}

// The running counts are right, now and for as long as nothing but the time changes.
pub spec fn is_counted(hosts: Hosts, charges: [Charge], now: MonotonicTime) -> Bool {
  opaque
  hosts.has_no_rest_after(now)
    and (every host: Addr {
      every stage: Stage { hosts.held(host, stage) == held_by(charges, host, stage) }
    })
    and every host: Addr {
      every time: MonotonicTime {
        if time >= now {
          hosts.resting_at(host, time) == resting_for(charges, host, time, hosts.quarantine)
        }
      }
    }
}

// Once the rests that are over have been ended, the running counts can be read as they are.
pub proof fn counts_are_exact(hosts: Hosts, charges: [Charge], now: MonotonicTime, host: Addr) {
  require is_counted(hosts, charges, now) and hosts.is_current(now)
  claim every stage: Stage { hosts.held(host, stage) == held_by(charges, host, stage) }
  claim hosts.resting(host) == resting_for(charges, host, now, hosts.quarantine)
  claim hosts.count(host) == count_at(charges, host, now, hosts.quarantine)

  prove hosts.resting(host) == hosts.resting_at(host, now)
}

// A port is among those at its own stage, and leaves room for itself at any other.
pub spec fn has_room(hosts: Hosts, charges: [Charge], slot: Int, now: MonotonicTime) -> Bool {
  hosts.has_no_rest_after(now)
    and (if charges[slot] is :held(host, stage) { hosts.held(host, stage) > 0 })
    and every host: Addr {
      every stage: Stage {
        charges[slot] == :held(host, stage) or hosts.held(host, stage) < charges.size
      }
    }
}

// Only one port's charge has changed, and the running counts have changed just as it has.
pub spec fn follows_one_port(
  before: Hosts,
  after: Hosts,
  was: [Charge],
  charges: [Charge],
  slot: Int,
  now: MonotonicTime,
) -> Bool {
  0 <= slot < was.size
    and charges.size == was.size
    and (every other in 0..was.size { other == slot or charges[other] == was[other] })
    and after.quarantine == before.quarantine
    and after.has_no_rest_after(now)
    and (every host: Addr {
      every stage: Stage {
        after.held(host, stage) - before.held(host, stage)
          == Int(charges[slot] == :held(host, stage)) - Int(was[slot] == :held(host, stage))
      }
    })
    and (if was[slot] is :resting(_, freed) { now - freed >= before.quarantine })
    and every host: Addr {
      after.times(host)
        == if charges[slot] is :resting(owner, freed) and owner == host {
          before.times(host) + [freed]
        } else {
          before.times(host)
        }
    }
}

pub proof fn stays_counted(
  before: Hosts,
  after: Hosts,
  was: [Charge],
  charges: [Charge],
  slot: Int,
  now: MonotonicTime,
) {
  require is_counted(before, was, now) and follows_one_port(before, after, was, charges, slot, now)
  claim is_counted(after, charges, now)

  prove charges == was.with_item_at(slot, charges[slot])
}
