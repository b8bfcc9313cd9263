// Runs in which Stet loses and delays the scripted device's calls and replies. They all leave out
// late requests, since `Device` forbids a call that lands after its entry's removal.
import nat { Device, Sweep }
import ./helpers { expect_no_clashes, flow_at, flow_from, host_at, open, table_of }

with nat

test "lost calls and replies neither double up a port nor leak one" {
  var table = table_of(2, quarantine: 0s)

  simulate(except: [:late_request], () => {
    for host in 1..=6 {
      _ = open(edit table, flow_from(host)) catch _ { 0 }
      expect_no_clashes(Device.entries())
      Device.advance(20s)
      if host % 3 == 0 { _ = table.expire() }
    }
  })

  Device.advance(30s)
  expect table.expire().unremoved == 0 and Device.entries().is_empty()
  expect open(edit table, flow_from(7)) != open(edit table, flow_from(8))
}

test "lost calls and replies never let a host have more entries than its limit, or leak its share" {
  var table = table_of(4)
  host = host_at(1)
  table.set_limit(host, :udp, 2)

  simulate(except: [:late_request], () => {
    for port in 1..=6 {
      _ = open(edit table, flow_at(host, port)) catch _ { 0 }
      expect Device.entries().size <= table.usage(host, :udp).count() <= 2
      Device.advance(20s)
      if port % 2 == 0 { _ = table.expire() }
    }
  })

  Device.advance(30s)
  expect table.expire().unremoved == 0
  Device.advance(10s)
  expect table.hosts(:udp).is_empty()
}

test "lost calls and replies neither keep a closed mapping alive nor leak its port" {
  var table = table_of(2, quarantine: 0s)

  simulate(except: [:late_request], () => {
    for round in 1..=6 {
      flow = flow_from(round % 2)
      _ = open(edit table, flow) catch _ { 0 }
      expect_no_clashes(Device.entries())

      mapped = table.outer_port(flow)
      expect table.close(flow) == mapped and table.refresh(flow) is none
      if round % 3 == 0 { expect table.expire().expired == 0 }
    }
  })

  expect table.expire() == Sweep { expired: 0, unremoved: 0 } and Device.entries().is_empty()
  expect open(edit table, flow_from(7)) != open(edit table, flow_from(8))
}

test "calls that are refused as well as lost neither double an entry nor leave one" {
  var table = table_of(2, quarantine: 0s)
  Device.script_installs([:works, :refuses])
  Device.script_removals([:refuses])

  simulate(except: [:late_request], () => {
    for host in 1..=6 {
      _ = open(edit table, flow_from(host)) catch _ { 0 }
      expect_no_clashes(Device.entries())
      Device.advance(20s)
    }
  })

  // The first of these sweeps may get the scripted refusal.
  Device.advance(30s)
  _ = table.expire()
  expect table.expire().unremoved == 0 and Device.entries().is_empty()
}
