// Counts the ports that each host ties up, for one protocol. The pool reports each step that a port
// takes. Only a host that has a port takes any memory.
import addr { Addr }

// What a port is doing before it begins to rest.
pub type Stage = offered | mapped | removing

// One host's ports.
type Tally {
  held: [Int; 3] = [0; 3],  // How many are at each stage.
  // When each of those that are resting was freed, earliest first.
  rests: Deque<MonotonicTime> = Deque(),
  // The most that `rests` has held since it last gave up its spare room.
  peak: Int = 0,
}

data Rest { host: Addr, freed: MonotonicTime }

pub type Hosts {
  pub readonly quarantine: Duration,
  tallies: Map<Addr, Tally>,
  // Every host's resting ports, in the order that they were freed.
  rests: Deque<Rest>,
}

pub fn Hosts.new(quarantine: Duration) -> Hosts {
  Hosts { quarantine, tallies: Map(), rests: Deque() }
}

// Returns the hosts that have a port, in no particular order.
pub fn Hosts.addresses(self) -> List<Addr> { @tallies.keys() }

pub fn Hosts.held(self, host: Addr, stage: Stage) -> Int {
  if @tallies.get(host) is some(tally) { tally.held[Int(stage)] } else { 0 }
}

// This includes any port whose quarantine has passed since the last call of `end_rests`.
pub fn Hosts.resting(self, host: Addr) -> Int {
  if @tallies.get(host) is some(tally) { tally.rests.size } else { 0 }
}

pub fn Hosts.count(self, host: Addr) -> Int {
  if @tallies.get(host) is some(tally) { tally.count() } else { 0 }
}

// Returns how long until a host that has reached this limit is below it, if its resting ports are
// enough to bring it there.
pub fn Hosts.wait(self, host: Addr, limit: u16, now: MonotonicTime) -> Duration? {
  tally = try @tallies.get(host)
  freed = try tally.rests.get(tally.count() - limit)
  @quarantine - (now - freed)
}

pub fn Hosts.offer(edit self, host: Addr) {
  @tallies.get_or_insert(host, Tally {}).held[Int(Stage.offered)] += 1
}

pub fn Hosts.abandon(edit self, host: Addr) {
  edit tally = @tallies[host]
  tally.held[Int(Stage.offered)] -= 1
  if tally.count() == 0 { @tallies.swap_remove(host) }
}

pub fn Hosts.move(edit self, host: Addr, from: Stage, to: Stage) {
  edit tally = @tallies[host]
  tally.held[Int(from)] -= 1
  tally.held[Int(to)] += 1
}

// Records that a port's entry is gone, and its quarantine has begun.
pub fn Hosts.release(edit self, host: Addr, now: MonotonicTime) {
  edit tally = @tallies[host]
  tally.held[Int(Stage.removing)] -= 1
  tally.rests.push_back(now)
  tally.peak = max(tally.peak, tally.rests.size)
  @rests.push_back(Rest { host, freed: now })
}

// Stops counting the ports whose quarantine has passed. Each port is visited once for each rest, so
// this takes constant time on average.
pub fn Hosts.end_rests(edit self, now: MonotonicTime) {
  while @rests.first() is some(rest) and now - rest.freed >= @quarantine {
    @rests.pop_front()
    edit tally = @tallies[rest.host]
    tally.end_rest()
    if tally.count() == 0 { @tallies.swap_remove(rest.host) }
  }
}

fn Tally.count(self) -> Int { @held[0] + @held[1] + @held[2] + @rests.size }

fn Tally.end_rest(edit self) {
  @rests.pop_front()

  // Otherwise each host that keeps one port could also keep room for the whole range.
  if @rests.size < @peak / 4 {
    @rests.shrink_to_fit()
    @peak = @rests.size
  }
}
