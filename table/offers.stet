// Giving a new flow a port: an offer, which is then confirmed or abandoned.

part of nat

// Holds an outer port for a new flow. If none is available, this first evicts the protocol's
// longest idle mapping, provided that it has reached its timeout. An evicted port rests like any
// other, so unless the quarantine is 0, expect `:quarantined` and ask again later. A host that has
// reached its limit is refused before any of that.
pub fn Table.offer(edit self, flow: Flow) -> Offer fails Refusal uses Device.now, Device.remove {
  spec before = (old self).pool(flow.protocol)
  spec is_new = before.port_of(flow.inner()) is none

  claim if succeeds { is_new and result.flow == flow and @has_offer(result) }
  claim if succeeds { @config.first_port <= result.outer_port <= @config.last_port }
  claim if succeeds { before.is_next(result.outer_port) }

  // A flow that has a port already, or may still have an entry, is told so, and nothing changes.
  claim if before.port_of(flow.inner()) is some(held) {
    identical(self, old self) and Device.remove never called and match before.state(held) {
      :mapped(_, _) => fails :already_mapped(held)
      :awaiting_removal(_) => fails :awaiting_removal(held)
      else => fails :already_offered
    }
  }

  // A new flow is judged by the device's clock.
  claim if is_new { Device.now called and @pool(flow.protocol).now() == @now }

  // It's refused for its host's limit exactly when the host's count has reached that, and then no
  // port changes.
  claim if is_new {
    Device.now.calls[0].result is some(time)
      and (fails :at_limit(_, _))
        == (old self).is_at_limit(flow.address, flow.protocol, max(old @now, time))
  }

  claim if fails :at_limit(limit, wait) {
    is_new
      and Device.remove never called
      and limit == (old self).limit(flow.address, flow.protocol)
      and is_wait_below(before.charges(), flow.address, limit, @now, @config.quarantine, wait)
  }

  // No offer takes a host over its limit.
  claim if succeeds and @limit(flow.address, flow.protocol) is some(limit) {
    @count_at(flow.address, flow.protocol, @now) <= limit
  }

  // Otherwise it's never refused while a port is available.
  claim if fails and is_new and not (fails :at_limit(_, _)) {
    every port: u16 { not @pool(flow.protocol).is_available(port) }
  }

  // Its refusal gives the real reason.
  claim (fails :eviction_failed) == (Device.remove called and not Device.remove returned :removed)
  claim if fails :quarantined(wait) { @pool(flow.protocol).is_shortest_wait(wait) }
  claim if fails :full {
    every port: u16 {
      not @pool(flow.protocol).is_idle(port) and @state(flow.protocol, port) is not :quarantined(_)
    }
  }

  claim if fails :already_mapped(_) | :already_offered | :awaiting_removal(_) { not is_new }

  // It evicts exactly when it has to, and then the one mapping that has been idle longest.
  claim if is_new and not (fails :at_limit(_, _)) {
    any Device.now() returned time {
      Device.remove called == must_evict(before, max(old @now, time))
    }
  }

  claim Device.remove.calls.size <= 1
  claim before Device.remove(entry) {
    (old self).outer_port(entry.flow) == entry.outer_port
      and entry.flow.protocol == flow.protocol
      and before.has_oldest_traffic(entry.outer_port)
      and any Device.now() returned time { must_evict(before, max(old @now, time)) }
  }

  // Only the offered port and the evicted one change.
  claim every port: u16 {
    @state(flow.protocol, port) == before.state(port)
      or (succeeds and port == result.outer_port)
      or any Device.remove(entry) returned _ { entry.outer_port == port }
  }

  claim every Device.remove(entry) returned _ { @outer_port(entry.flow) is none }
  claim @only_changed_for(old self, flow.protocol)
  claim every port: u16 {
    @pool(flow.protocol).last_host(port) == before.last_host(port)
      or (succeeds and port == result.outer_port)
  }

  edit ports = @pools[Int(flow.protocol)]
  if ports.port_of(flow.inner()) is some(held) {
    fail match ports.state(held) {
      :mapped(_, _) => :already_mapped(held)
      :awaiting_removal(_) => :awaiting_removal(held)
      else => :already_offered
    }
  }

  catch_up(edit ports, edit @now)
  spec judged = @now
  if limit_for(@config, @own_limits, flow.address, flow.protocol) is some(limit)
      and ports.count(flow.address) >= limit {
    fail :at_limit(limit, ports.wait_below(flow.address, limit))
  }

  if ports.available() is none and ports.longest_idle() is some(idle) {
    // With no quarantine, no port can be resting here, so the evicted one won't jump the queue.
    prove every port: u16 {
      if before.state(port) is :quarantined(_) { ports.rules.quarantine > 0s }
    }

    place = Place { protocol: flow.protocol, outer_port: idle }
    is_removed = end_mapping(edit ports, edit @now, edit @backlog, place)
    if not is_removed { fail :eviction_failed }
  }

  // An eviction gives the flow no port, so it's still new.
  prove if ports.port_of(flow.inner()) is some(held) { ports.state(held) == before.state(held) }

  // This step only makes the proof quicker and steadier.
  prove every Device.remove(entry) returned _ {
    entry.flow.protocol == flow.protocol and ports.port_of(entry.flow.inner()) is none
  }

  outer_port = ports.available() else {
    fail if ports.quarantine_left() is some(wait) { :quarantined(wait) } else { :full }
  }

  ports.offer(outer_port, flow.inner())
  proof an_offer_adds_one(before, ports, outer_port, flow.address, judged)
  Offer { flow, outer_port }
}

// Installs the flow's entry on the device, and starts its timeout. Call it once the first packet
// has gone out. It panics unless `has_offer` is true.
pub fn Table.confirm(edit self, take offer: Offer) fails InstallError
    uses Device.now, Device.install {
  spec entry = Entry { flow: old offer.flow, outer_port: old offer.outer_port }

  claim before Device.install(_) { (old self).has_offer(old offer) }
  claim Device.install.calls.size == 1 and Device.install(entry) called
  claim succeeds == Device.install returned :installed
  claim (fails :failed) == Device.install returned :failed
  claim @outer_port(entry.flow) == if succeeds { entry.outer_port } else { none }
  claim @state(entry.flow.protocol, entry.outer_port)
    == if succeeds {
      State.mapped(entry.flow.inner(), @now)
    } else if Device.install returned :failed {
      State.quarantined(@now)
    } else {
      State.awaiting_removal(entry.flow.inner())
    }

  claim after Device.install(_) returned _ { Device.now called }
  claim @only_changed_at(old self, entry.flow.protocol, entry.outer_port)

  @check_offer(offer)
  Offer { flow, outer_port } = take offer
  edit ports = @pools[Int(flow.protocol)]
  answer = Device.install(Entry { flow, outer_port })

  // The time is read afterward, so that a slow install doesn't shorten a timeout or a quarantine.
  ports.advance(read_clock(edit @now))
  match answer {
    :installed => ports.confirm(outer_port)
    :failed => {
      // A reply to the first packet may be on its way, so the port has to rest.
      ports.revoke(outer_port)
      ports.release(outer_port)
      fail :failed
    }
    :timed_out | :canceled | :malformed => {
      // The entry may be on the device, so the port has to wait for `expire` to remove it.
      ports.revoke(outer_port)
      fail :no_answer
    }
  }
}

// Frees an offered port at once, so only call this if no packet went out from it. It panics unless
// `has_offer` is true.
pub fn Table.abandon(edit self, take offer: Offer) uses nothing {
  claim (old self).has_offer(old offer)
  claim @state(old offer.flow.protocol, old offer.outer_port) == :free
  claim @only_changed_at(old self, old offer.flow.protocol, old offer.outer_port)
  claim every port: u16 {
    port == old offer.outer_port
      or @pool(old offer.flow.protocol).last_host(port)
        == (old self).pool(old offer.flow.protocol).last_host(port)
  }

  @check_offer(offer)
  Offer { flow, outer_port } = take offer
  @pools[Int(flow.protocol)].abandon(outer_port)
}

// Whether this table is holding the offer's port for its flow. That's true of each offer it made.
pub fn Table.has_offer(self, offer: Offer) -> Bool uses nothing {
  @state(offer.flow.protocol, offer.outer_port) == :offered(offer.flow.inner())
}

// This isn't a `require`, since Stet can't discharge one in a user's program from `offer`'s claim.
// A program that allows only explicit panics would have to test every offer itself.
fn Table.check_offer(self, offer: Offer) {
  if not @has_offer(offer) { panic("the offer is from another table") }
}

// The terms that the claims above are written in.

// At this time no port is available, and some mapping has reached its timeout.
spec fn must_evict(ports: Pool, time: MonotonicTime) -> Bool {
  (every port: u16 { not ports.is_available_at(port, time) })
    and any port: u16 { ports.is_idle_at(port, time) }
}
