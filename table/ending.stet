// Ending mappings, by a close or by a sweep. removals.stet gets their entries off the device.

part of nat

// Ends a flow's mapping, however recent its traffic, and removes its entry. Returns the outer port
// that it had, or none if it has no mapping. The port rests like any other, and if the removal
// doesn't work, the mapping still ends and `expire` tries again.
pub fn Table.close(edit self, flow: Flow) -> u16? uses Device.now, Device.remove {
  claim result == (old self).outer_port(flow) and @outer_port(flow) is none

  // The device is asked once, and a flow whose entry it removed is new again.
  claim if result is some(port) {
    Device.remove.calls.size == 1
      and Device.remove(Entry { flow, outer_port: port }) called
      and @only_changed_at(old self, flow.protocol, port)
      and if Device.remove returned :removed {
        @state(flow.protocol, port) == :quarantined(@now)
          and @pool(flow.protocol).port_of(flow.inner()) is none
      } else {
        @state(flow.protocol, port) == :awaiting_removal(flow.inner())
      }
  } else {
    identical(self, old self) and Device.now never called and Device.remove never called
  }

  // It cuts nobody else's connection.
  claim every other: Flow {
    other == flow or @outer_port(other) == (old self).outer_port(other)
  }

  outer_port = try @outer_port(flow)
  place = Place { protocol: flow.protocol, outer_port }
  _ = end_mapping(edit @pools[Int(flow.protocol)], edit @now, edit @backlog, place)
  outer_port
}

// Ends every mapping that has been idle for its whole timeout, and removes its entry. It also tries
// again to remove each entry that was awaiting removal already. Call it every few seconds. If the
// caller runs out of time, the entries that are left wait for later sweeps.
pub fn Table.expire(edit self) -> Sweep uses Device.now, Device.remove {
  // It goes by a time that it read before any removal, so a slow one runs down no timeout.
  claim before Device.remove(_) { Device.now called }
  claim Device.now called
    and Device.now.calls[0].result is some(time)
    and every protocol: Protocol {
      ends_just_the_idle((old self).pool(protocol), @pool(protocol), max(old @now, time))
    }

  claim not is_in_time()
    or every protocol: Protocol { has_tried_each_removal(@pool(protocol), protocol) }
  claim (result.unremoved == 0)
    == every protocol: Protocol { has_none_awaiting_removal(@pool(protocol)) }

  // It never removes a live mapping's entry.
  claim every Device.remove(entry) returned _ {
    @inner_flow(entry.flow.protocol, entry.outer_port) is none
  }

  // All mappings are judged before the first wait, since traffic can't be recorded during one.
  now = read_clock(edit @now)
  var expired = 0
  for edit ports in @pools {
    ports.advance(now)
    expired += ports.revoke_idle()
  }

  spec judged = @pools
  prove every protocol: Protocol {
    ends_just_the_idle((old self).pool(protocol), judged[Int(protocol)], now)
  }

  places = in_sweep_order(@pools, @backlog)

  // Sorting a long backlog takes time, which mustn't look like a removal that hung.
  start = if @backlog.is_empty() { now } else { read_clock(edit @now) }
  report = remove_in_turn(edit @pools, edit @now, places, start)
  @backlog.record_sweep(report)

  prove every protocol: Protocol {
    ends_just_the_idle((old self).pool(protocol), @pools[Int(protocol)], now)
  }

  Sweep { expired, unremoved: report.unremoved() }
}

// The terms that the claims above are written in.

// The mappings that were idle at this time have ended, and besides them, only ports that were
// awaiting removal have changed.
spec fn ends_just_the_idle(before: Pool, after: Pool, time: MonotonicTime) -> Bool {
  every port: u16 {
    if before.is_idle_at(port, time) or before.state(port) is :awaiting_removal(_) {
      after.state(port) is :awaiting_removal(_) | :quarantined(_)
    } else {
      after.state(port) == before.state(port)
    }
  }
}
