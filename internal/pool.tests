const start = MonotonicTime.distant_past()
const laptop = Endpoint { address: :v4(0x0a00_0002), port: 5000 }

fn pool_of(first_port: u16, last_port: u16) -> Pool {
  Pool.new(Rules { first_port, last_port, timeout: 30s, quarantine: 10s })
}

test "a range includes both of its ends" {
  pool = pool_of(65_534, 65_535)
  expect pool.state(65_533) == :out_of_range
  expect pool.state(65_534) == :free and pool.state(65_535) == :free
}

test "a port goes all the way around" {
  var pool = pool_of(7, 7)
  pool.offer(7, laptop)
  expect pool.port_of(laptop) == 7 and pool.available() is none

  pool.advance(start + 1s)
  pool.confirm(7)
  expect pool.state(7) == :mapped(laptop, start + 1s)

  pool.revoke(7)
  pool.advance(start + 1h)
  expect pool.port_of(laptop) == 7 and pool.available() is none

  pool.release(7)
  expect pool.port_of(laptop) is none
  pool.advance(start + 1h + 10s - 1us)
  expect pool.available() is none
  pool.advance(start + 1h + 10s)
  expect pool.available() == 7
}

test "an abandoned port is available at once" {
  var pool = pool_of(7, 7)
  pool.offer(7, laptop)
  pool.abandon(7)
  expect pool.port_of(laptop) is none and pool.available() == 7
}

test "a free port goes before one that has rested" {
  var pool = pool_of(7, 8)
  pool.offer(7, laptop)
  pool.revoke(7)
  pool.release(7)
  pool.advance(start + 1h)
  expect pool.available() == 8
}
