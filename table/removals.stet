// Getting entries off the device, for a sweep, a close or an eviction. A port is awaiting removal
// from when its mapping ends, or its install gets no answer, until the device answers `removed`.

part of nat

// An outer port of one protocol.
data Place { protocol: Protocol, outer_port: u16 }

// Returns every place that's awaiting removal, in the order for a sweep.
fn in_sweep_order(pools: [Pool; 3], backlog: Backlog<Place>) -> List<Place> {
  claim are_distinct(result) and are_those_awaiting_removal(result, pools)

  places = places_awaiting_removal(pools, :tcp)
    + places_awaiting_removal(pools, :udp)
    + places_awaiting_removal(pools, :icmp)
  if backlog.is_empty() { places } else { backlog.arrange(places) }
}

fn places_awaiting_removal(pools: [Pool; 3], protocol: Protocol) -> List<Place> {
  claim are_distinct(result)
  claim every place: Place {
    result.has(place) == (place.protocol == protocol and is_awaiting_removal(place, pools))
  }

  pools[Int(protocol)].awaiting_removal().map(outer_port => Place { protocol, outer_port })
}

// Tries to remove each place's entry, until the caller is out of time. The first removal is timed
// from `start`.
fn remove_in_turn(
  edit pools: [Pool; 3],
  edit now: MonotonicTime,
  places: [Place],
  start: MonotonicTime,
) -> Report<Place> {
  proved require every ports in pools { ports.now() <= now }
  proved require are_distinct(places) and are_those_awaiting_removal(places, pools)
  claim have_only_released(old pools, pools, now)
  claim all_wait_for_removals(old pools, pools)
  claim every protocol: Protocol { rests_from_removals(pools[Int(protocol)], protocol, old now) }
  claim keeps_device_time(old now, now)
  claim not is_in_time()
    or every protocol: Protocol { has_tried_each_removal(pools[Int(protocol)], protocol) }
  claim before Device.remove(_) { is_in_time() }
  claim result.attempts.size + result.unasked.size == places.size
  claim (result.unremoved() == 0)
    == every protocol: Protocol { has_none_awaiting_removal(pools[Int(protocol)]) }
  claim every Device.remove(entry) returned _ {
    (old pools)[Int(entry.flow.protocol)].state(entry.outer_port) is :awaiting_removal(_)
  }

  var attempts = List<Attempt<Place>>()
  attempts.reserve(places.size)
  for at, place in places {
    invariant attempts.size == at
    invariant is_in_time()
    invariant every Device.remove(entry) returned _ {
      (old pools)[Int(entry.flow.protocol)].state(entry.outer_port) is :awaiting_removal(_)
    }

    invariant have_only_released(old pools, pools, now)
    invariant all_wait_for_removals(old pools, pools)
    invariant every protocol: Protocol {
      rests_from_removals(pools[Int(protocol)], protocol, old now)
    }

    invariant every i in at..places.size { is_awaiting_removal(places[i], pools) }
    invariant every i in 0..at {
      attempts[i].is_removed == not is_awaiting_removal(places[i], pools)
    }

    invariant every i in 0..at {
      has_tried_removal(pools[Int(places[i].protocol)], places[i].protocol, places[i].outer_port)
    }

    Place { protocol, outer_port } = place
    answer = remove_entry(edit pools[Int(protocol)], edit now, protocol, outer_port)
    prove have_only_released(old pools, pools, now)
    prove all_wait_for_removals(old pools, pools)
    prove every i in 0..=at {
      has_tried_removal(pools[Int(places[i].protocol)], places[i].protocol, places[i].outer_port)
    }

    is_removed = answer is :removed
    timed_from = if at == 0 { start } else { none }
    if is_removed or was_asked_in_vain(answer, edit now, timed_from) {
      attempts.push(Attempt { item: place, is_removed })
    }

    prove have_only_released(old pools, pools, now)
    if answer is :canceled { break }
  }

  report = Report { attempts, unasked: places[attempts.size..] }
  prove lists_each_awaiting_removal(places, pools)
  prove (report.unremoved() == 0) == every place in places { not is_awaiting_removal(place, pools) }
  report
}

// Ends a mapping outside a sweep, for a close or an eviction, and returns whether its entry went.
fn end_mapping(
  edit ports: Pool,
  edit now: MonotonicTime,
  edit backlog: Backlog<Place>,
  place: Place,
) -> Bool {
  proved require ports.state(place.outer_port) is :mapped(_, _) and ports.now() <= now
  claim result == Device.remove returned :removed
  claim Device.remove.calls.size == 1
  claim ports.rules == old ports.rules and (old ports).now() <= ports.now() <= now
  claim (old ports).state(place.outer_port) is :mapped(inner, _)
    and Device.remove(Entry {
      flow: flow_of(inner, place.protocol),
      outer_port: place.outer_port,
    }) called
    and ports.state(place.outer_port)
      == if result { State.quarantined(now) } else { State.awaiting_removal(inner) }
  claim every other: u16 {
    other == place.outer_port or ports.state(other) == (old ports).state(other)
  }

  claim every Device.remove(entry) returned _ {
    entry.flow.protocol == place.protocol
      and entry.outer_port == place.outer_port
      and ports.port_of(entry.flow.inner()) == if result { none } else { place.outer_port }
  }

  claim waits_for_removals(old ports, ports, place.protocol)

  ports.revoke(place.outer_port)
  answer = remove_entry(edit ports, edit now, place.protocol, place.outer_port)
  if was_asked_in_vain(answer, edit now, timed_from: none) { backlog.record_failure(place) }
  answer is :removed
}

// A call that's made too late comes back `canceled` at once, and the device never gets it. One that
// takes this long must have got there. (Asking `tasks` instead would need a grant from every user.)
const shortest_hang = 1ms

// Whether the device got a removal and didn't do it, which makes the entry a retry. One that was
// canceled counts only if it was timed and has hung. A sweep times its first, since one that hangs
// until each sweep is canceled mustn't go first forever.
fn was_asked_in_vain(
  answer: Device.remove,
  edit now: MonotonicTime,
  timed_from: MonotonicTime?,
) -> Bool {
  claim now >= old now
  claim keeps_device_time(old now, now)
  claim if answer is not :canceled { result == (answer is not :removed) }
  claim if answer is not :canceled or timed_from is none {
    now == old now and Device.now never called
  }

  match answer {
    :removed => false
    :failed | :timed_out | :malformed => true
    :canceled => timed_from is some(start) and read_clock(edit now) - start >= shortest_hang
  }
}

// Asks the device to remove the entry of a port that's awaiting removal. The quarantine starts once
// that's done.
fn remove_entry(
  edit ports: Pool,
  edit now: MonotonicTime,
  protocol: Protocol,
  outer_port: u16,
) -> Device.remove {
  proved require ports.state(outer_port) is :awaiting_removal(_) and ports.now() <= now
  spec is_removed = result is :removed

  claim Device.remove.calls.size == 1 and Device.remove.calls[0].result == result
  claim has_tried_removal(ports, protocol, outer_port)
  claim rests_from_removals(ports, protocol, old now)
  claim ports.rules == old ports.rules and keeps_device_time(old now, now)
  claim if is_removed {
    ports.now() == now
  } else {
    ports.now() == (old ports).now() and now == old now
  }

  claim ports.state(outer_port)
    == if is_removed { State.quarantined(ports.now()) } else { (old ports).state(outer_port) }
  claim every other: u16 {
    other == outer_port or ports.state(other) == (old ports).state(other)
  }

  // The entry's flow has no mapping afterward, and no port at all if the removal worked.
  claim every Device.remove(entry) returned _ {
    entry.flow.protocol == protocol
      and ports.port_of(entry.flow.inner()) == if is_removed { none } else { outer_port }
  }

  :awaiting_removal(inner) = ports.state(outer_port) else panic("the port is awaiting removal")
  answer = Device.remove(Entry { flow: flow_of(inner, protocol), outer_port })
  if answer is not :removed { return answer }

  ports.advance(read_clock(edit now))
  ports.release(outer_port)
  :removed
}

// The terms that the claims above are written in.

spec fn are_distinct(places: [Place]) -> Bool {
  every i in 0..places.size {
    every j in 0..i { places[i] != places[j] }
  }
}

spec fn are_those_awaiting_removal(places: [Place], pools: [Pool; 3]) -> Bool {
  (every place in places { is_awaiting_removal(place, pools) })
    and lists_each_awaiting_removal(places, pools)
}

spec fn is_awaiting_removal(place: Place, pools: [Pool; 3]) -> Bool {
  pools[Int(place.protocol)].state(place.outer_port) is :awaiting_removal(_)
}

spec fn lists_each_awaiting_removal(places: [Place], pools: [Pool; 3]) -> Bool {
  every protocol: Protocol {
    every outer_port: u16 {
      if pools[Int(protocol)].state(outer_port) is :awaiting_removal(_) {
        places.has(Place { protocol, outer_port })
      }
    }
  }
}

spec fn have_only_released(before: [Pool; 3], after: [Pool; 3], now: MonotonicTime) -> Bool {
  every protocol: Protocol {
    only_released(before[Int(protocol)], after[Int(protocol)]) and after[Int(protocol)].now() <= now
  }
}

// Nothing has changed, except that time has passed and some ports that were awaiting removal have
// begun to rest.
spec fn only_released(before: Pool, after: Pool) -> Bool {
  after.rules == before.rules and after.now() >= before.now() and every port: u16 {
    after.state(port) == before.state(port)
      or (before.state(port) is :awaiting_removal(_)
        and after.state(port) is :quarantined(freed)
        and freed >= before.now())
  }
}

spec fn all_wait_for_removals(before: [Pool; 3], after: [Pool; 3]) -> Bool {
  every protocol: Protocol {
    waits_for_removals(before[Int(protocol)], after[Int(protocol)], protocol)
  }
}

spec fn has_tried_each_removal(ports: Pool, protocol: Protocol) -> Bool {
  every port: u16 { has_tried_removal(ports, protocol, port) }
}

// If the port is still awaiting removal, the device has been asked in this call.
spec fn has_tried_removal(ports: Pool, protocol: Protocol, port: u16) -> Bool {
  if ports.state(port) is :awaiting_removal(inner) {
    Device.remove(Entry { flow: flow_of(inner, protocol), outer_port: port }) called
  }
}

spec fn has_none_awaiting_removal(ports: Pool) -> Bool {
  every port: u16 { ports.state(port) is not :awaiting_removal(_) }
}
