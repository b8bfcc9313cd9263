// Runs limits at full size, with a greedy host and with millions that come and go. Each run has a
// memory limit, and prints how long it took.
import addr { Addr }
import nat { Config, Device, Entry, Flow, InstallError, Table }
import tasks
import /tests/helpers { flow_at, open, refusal }

const port_count = 64_512
const greedy = Addr.v4(0x0a00_0002)
const neighbor = Addr.v4(0x0a00_0003)

// Its clock ticks at each install.
type TickingDevice { time: MonotonicTime, tick: Duration = 0s, refuses: Bool = false }

TickingDevice is Device {
  fn now(self) -> MonotonicTime { @time }

  fn install(edit self, _entry: Entry) -> Device.install {
    @time += @tick
    if @refuses { :failed } else { :installed }
  }

  fn remove(self, _entry: Entry) -> Device.remove { :removed }
}

data Wrong { what: Text }

fn check(what: Str, is_right: Bool) {
  if not is_right { fail Wrong { what } }
}

fn nth_host(n: Int) -> Addr { :v6(0xfd00 << 48, u64(n)) }

// Has a flow's install fail, which puts its port in quarantine.
fn fail_to_open(edit table: Table, flow: Flow) {
  _ = open(edit table, flow) catch InstallError.failed { 0 }
}

fn one_greedy_host_and_a_million_visitors() {
  var table = Table.new(Config { tcp_limit: 1000 })
  with Device = (TickingDevice { time: Clock.monotonic() }) {
    for n in 0..1000 {
      check("a mapping", open(edit table, flow_at(greedy, n, :tcp)) == 1024 + n)
    }

    for n in 1000..port_count {
      check("a refusal", refusal(edit table, flow_at(greedy, n, :tcp)) == :at_limit(1000, none))
    }

    check("the neighbor's port", open(edit table, flow_at(neighbor, 0, :tcp)) == 2024)
    for n in 0..1_000_000 {
      check("an offer", refusal(edit table, flow_at(nth_host(n), 0, :tcp)) is none)
    }

    counts = table.hosts(:tcp).map(usage => (usage.host, usage.count()))
    check("the list", counts == [(greedy, 1000), (neighbor, 1)])
  }
}

// There's no sweep here, and about 1,000 ports are resting at a time.
fn a_million_hosts_whose_ports_rest() {
  var table = Table.new(Config { quarantine: 1s })
  with Device = (TickingDevice { time: Clock.monotonic(), tick: 1ms, refuses: true }) {
    for n in 0..1_000_000 {
      table.set_limit(nth_host(n), :tcp, 1)
      fail_to_open(edit table, flow_at(nth_host(n), 0, :tcp))
      table.clear_limit(nth_host(n), :tcp)
    }

    check("the list", table.hosts(:tcp).size == 1000)
  }
}

// Each host keeps one mapping, after it has had thousands of ports resting.
fn hosts_that_were_greedy_once() {
  var table = Table.new()
  var device = TickingDevice { time: Clock.monotonic() }
  for n in 0..200 {
    device.refuses = false
    with Device = edit device { _ = open(edit table, flow_at(nth_host(n), 0, :tcp)) }
    device.refuses = true
    with Device = edit device {
      for _ in 0..10_000 { fail_to_open(edit table, flow_at(nth_host(n), 1, :tcp)) }
    }

    device.time += 2m
  }
}

// The wait comes from the middle of the host's resting ports, so a search for it would be slow.
fn one_host_far_over_its_limit() {
  var table = Table.new(Config { first_port: 1, tcp_limit: 65_535 })
  with Device = (TickingDevice { time: Clock.monotonic(), tick: 1ms, refuses: true }) {
    for _ in 0..65_535 { fail_to_open(edit table, flow_at(greedy, 0, :tcp)) }
    check(
      "the top limit",
      refusal(edit table, flow_at(greedy, 0, :tcp)) == :at_limit(65_535, 2m - 65_534ms),
    )

    table.set_limit(greedy, :tcp, 30_001)
    for _ in 0..1_000_000 {
      check("the wait", refusal(edit table, flow_at(greedy, 0, :tcp)) == :at_limit(30_001, 90s))
      check("the use", table.usage(greedy, :tcp).resting == 65_535)
    }
  }
}

fn a_host_for_every_port() {
  var table = Table.new()
  with Device = (TickingDevice { time: Clock.monotonic() }) {
    for n in 0..port_count {
      _ = open(edit table, flow_at(nth_host(n * 7919 % port_count), 0, :tcp))
    }

    hosts = table.hosts(:tcp).map(usage => usage.host)
    check("the list", hosts == List.filled_by(port_count, n => nth_host(n)))
  }
}

fn run<E: Copy>(name: Str, megabytes: Int, work: fn() fails E) {
  start = Clock.monotonic()
  tasks.isolated(limits: tasks.Limits { memory: megabytes * 1_000_000, cpu: :total(20s) }, work)
  Console.print("{name}: {Clock.monotonic() - start}")
}

// An empty table takes about 11 MB.
fn main() {
  run("visitors", 14, () => one_greedy_host_and_a_million_visitors())
  run("resting", 14, () => a_million_hosts_whose_ports_rest())
  run("greedy once", 16, () => hosts_that_were_greedy_once())
  run("far over", 20, () => one_host_far_over_its_limit())
  run("every port", 50, () => a_host_for_every_port())
}
