// Counts the ports that each host ties up, for one protocol. The pool reports each step that a port
// takes. Only a host that has a port takes any memory.
import addr { Addr }

// What a port is doing before it begins to rest.
pub type Stage = offered | mapped | awaiting_removal

const max_ports = 1 << 16

// One host's ports.
type Tally {
  held: [Int; 3] = [0; 3],  // How many are at each stage.
  // When each of those that are resting was freed, earliest first.
  rests: Deque<MonotonicTime> = Deque(),
  // The most that `rests` has held since it last gave up its spare room.
  peak: Int = 0,
}
  claim 0 <= @held[0] <= max_ports and 0 <= @held[1] <= max_ports and 0 <= @held[2] <= max_ports

data Rest { host: Addr, freed: MonotonicTime }

pub type Hosts {
  pub readonly quarantine: Duration,
  tallies: Map<Addr, Tally>,
  // Every host's resting ports, in the order that they were freed.
  rests: Deque<Rest>,
}
  claim is_consistent(@tallies, @rests.items())

pub fn Hosts.new(quarantine: Duration) -> Hosts {
  claim result.quarantine == quarantine and result.rests.size == 0
  claim every host: Addr { result.count(host) == 0 }

  Hosts { quarantine, tallies: Map(), rests: Deque() }
}

// Returns the hosts that have a port, in no particular order.
pub fn Hosts.addresses(self) -> List<Addr> {
  claim every host: Addr { result.has(host) == (@count(host) > 0) }

  @tallies.keys()
}

pub fn Hosts.held(self, host: Addr, stage: Stage) -> Int {
  if @tallies.get(host) is some(tally) { tally.held[Int(stage)] } else { 0 }
}

// This includes any port whose quarantine has passed since the last call of `end_rests`.
pub fn Hosts.resting(self, host: Addr) -> Int {
  if @tallies.get(host) is some(tally) { tally.rests.size } else { 0 }
}

pub fn Hosts.count(self, host: Addr) -> Int {
  if @tallies.get(host) is some(tally) { tally.count() } else { 0 }
}

// Returns how long until a host that has reached this limit is below it, if its resting ports are
// enough to bring it there.
pub fn Hosts.wait(self, host: Addr, limit: u16, now: MonotonicTime) -> Duration? {
  proved require @count(host) >= limit and @is_current(now) and @quarantine >= 0s
  claim (result is none) == (@count(host) - @resting(host) >= limit)
  claim if result is some(wait) {
    every time: MonotonicTime {
      (@count(host) - @resting(host) + @resting_at(host, time) < limit) == (time - now >= wait)
    }
  }

  tally = try @tallies.get(host)
  freed = try tally.rests.get(tally.count() - limit)
  prove every time: MonotonicTime {
    (@resting_at(host, time) < tally.rests.size - (tally.count() - limit))
      == (time - freed >= @quarantine)
  } by {
    rests_end_in_order(tally.rests.items(), tally.count() - limit, time, @quarantine)
  }

  @quarantine - (now - freed)
}

pub fn Hosts.offer(edit self, host: Addr) {
  proved require @held(host, :offered) < max_ports
  claim moves_one(old self, self, host, none, :offered) and keeps_rests(old self, self)

  @tallies.get_or_insert(host, Tally {}).held[Int(Stage.offered)] += 1
}

pub fn Hosts.abandon(edit self, host: Addr) {
  proved require @held(host, :offered) > 0
  claim moves_one(old self, self, host, :offered, none) and keeps_rests(old self, self)

  edit tally = @tallies[host]
  tally.held[Int(Stage.offered)] -= 1
  if tally.count() == 0 { @tallies.swap_remove(host) }
}

pub fn Hosts.move(edit self, host: Addr, from: Stage, to: Stage) {
  proved require @held(host, from) > 0 and @held(host, to) < max_ports
  claim moves_one(old self, self, host, from, to) and keeps_rests(old self, self)

  edit tally = @tallies[host]
  tally.held[Int(from)] -= 1
  tally.held[Int(to)] += 1
}

// Records that a port's entry is gone, and its quarantine has begun.
pub fn Hosts.release(edit self, host: Addr, now: MonotonicTime) {
  proved require @held(host, :awaiting_removal) > 0 and @has_no_rest_after(now)
  claim moves_one(old self, self, host, :awaiting_removal, none) and @has_no_rest_after(now)
  claim every other: Addr {
    @times(other)
      == if other == host { (old self).times(host) + [now] } else { (old self).times(other) }
  }

  edit tally = @tallies[host]
  tally.held[Int(Stage.awaiting_removal)] -= 1
  tally.rests.push_back(now)
  tally.peak = max(tally.peak, tally.rests.size)
  @rests.push_back(Rest { host, freed: now })
}

// Stops counting the ports whose quarantine has passed. Each port is visited once for each rest, so
// this takes constant time on average.
pub fn Hosts.end_rests(edit self, now: MonotonicTime) {
  proved require @has_no_rest_after(now)
  claim @is_current(now) and only_ends_rests(old self, self, now)
  claim terminates

  while @rests.first() is some(rest) and now - rest.freed >= @quarantine {
    decreases @rests.size
    invariant @has_no_rest_after(now) and only_ends_rests(old self, self, now)

    @end_first_rest()
  }
}

fn Hosts.end_first_rest(edit self) {
  proved require @rests.size > 0
  spec first = (old @rests).items()[0]
  claim @rests.items() == (old @rests).items()[1..]
    and moves_one(old self, self, first.host, none, none)
  claim every host: Addr {
    (old self).times(host)
      == if host == first.host { [first.freed] + @times(host) } else { @times(host) }
  }

  rest = @rests.pop_front() else panic("a port is resting")
  edit tally = @tallies[rest.host]
  tally.end_rest()
  if tally.count() == 0 { @tallies.swap_remove(rest.host) }
}

fn Tally.count(self) -> Int { @held[0] + @held[1] + @held[2] + @rests.size }

fn Tally.end_rest(edit self) {
  @rests.pop_front()

  // Otherwise each host that keeps one port could also keep room for the whole range.
  if @rests.size < @peak / 4 {
    @rests.shrink_to_fit()
    @peak = @rests.size
  }
}

// When each of a host's resting ports was freed.
pub spec fn Hosts.times(self, host: Addr) -> List<MonotonicTime> { times_in(@tallies, host) }

spec fn times_in(tallies: Map<Addr, Tally>, host: Addr) -> List<MonotonicTime> {
  if tallies.get(host) is some(tally) { tally.rests.items() } else { [] }
}

// How many of a host's resting ports will still be resting at this time.
pub spec fn Hosts.resting_at(self, host: Addr, time: MonotonicTime) -> Int {
  still_resting(@times(host), time, @quarantine)
}

spec fn still_resting(times: [MonotonicTime], time: MonotonicTime, quarantine: Duration) -> Int {
  times.count(freed => time - freed < quarantine)
}

pub spec fn Hosts.has_no_rest_after(self, now: MonotonicTime) -> Bool {
  every rest in @rests.items() { rest.freed <= now }
}

// Each port that's counted as resting is in quarantine at this time.
pub spec fn Hosts.is_current(self, now: MonotonicTime) -> Bool {
  @has_no_rest_after(now) and every rest in @rests.items() { now - rest.freed < @quarantine }
}

// One of a host's ports has left a stage, or reached one, or both.
pub spec fn moves_one(before: Hosts, after: Hosts, host: Addr, from: Stage?, to: Stage?) -> Bool {
  after.quarantine == before.quarantine and every other: Addr {
    every stage: Stage {
      after.held(other, stage) - before.held(other, stage)
        == if other == host { Int(to == stage) - Int(from == stage) } else { 0 }
    }
  }
}

pub spec fn keeps_rests(before: Hosts, after: Hosts) -> Bool {
  identical(after.rests, before.rests)
    and every host: Addr { after.times(host) == before.times(host) }
}

// No count has changed, for this time or a later one.
pub spec fn only_ends_rests(before: Hosts, after: Hosts, now: MonotonicTime) -> Bool {
  after.quarantine == before.quarantine
    and (every host: Addr {
      every stage: Stage { after.held(host, stage) == before.held(host, stage) }
    })
    and every host: Addr {
      every time: MonotonicTime {
        if time >= now {
          after.resting_at(host, time) == before.resting_at(host, time)
        }
      }
    }
}

// No host is kept that has no port, and each has its own part of the rests, which are in order.
spec fn is_consistent(tallies: Map<Addr, Tally>, rests: [Rest]) -> Bool {
  opaque
  (every _, tally in tallies { tally.count() > 0 })
    and (every host: Addr { times_in(tallies, host) == times_of(rests, host) })
    and every j in 0..rests.size {
      every i in 0..j { rests[i].freed <= rests[j].freed }
    }
}

spec fn times_of(rests: [Rest], host: Addr) -> List<MonotonicTime> {
  rests.filter(rest => rest.host == host).map(rest => rest.freed)
}

proof fn rests_end_in_order(
  times: [MonotonicTime],
  at: Int,
  time: MonotonicTime,
  quarantine: Duration,
) {
  require 0 <= at < times.size
  require every j in 0..times.size {
    every i in 0..j { times[i] <= times[j] }
  }

  claim (still_resting(times, time, quarantine) < times.size - at)
    == (time - times[at] >= quarantine)
}
