// A scripted device for tests. A test that says `with nat` gets a new one, and controls it through
// the port's name, as in `nat.Device.advance(30s)`.

// What the device does with one call.
pub type Outcome =
  | works
  | refuses        // It does nothing, and answers `failed`.
  | loses_request  // It does nothing, and the caller gets no answer.
  | loses_reply    // It does the work, but the caller gets no answer.

// Times are clamped to a range, so the clock starts in the middle of it, as a real one does.
const first_time =
  MonotonicTime.distant_past() + (MonotonicTime.distant_future() - MonotonicTime.distant_past()) / 2

pub shared type FakeDevice {
  // How far the clock moves during each call that installs or removes an entry, or tries to. The
  // call doesn't really wait, so a time limit ignores this.
  pub latency: Duration = 0s,
  time: MonotonicTime = first_time,
  // For each entry that's on the device, the number of each install that put it there.
  installed: Map<Entry, List<Int>> = Map(),
  install_count: Int = 0,
  installs: Deque<Outcome> = Deque(),
  removals: Deque<Outcome> = Deque(),
}

// Returns the entries that are on the device, in the order that they were installed. One that was
// installed twice is listed twice.
pub fn FakeDevice.entries(self) -> List<Entry> {
  var numbered = List<(Int, Entry)>()
  for entry, numbers in @installed {
    for number in numbers { numbered.push((number, entry)) }
  }

  numbered.sort_by_int(((number, _)) => number)
  numbered.map(((_, entry)) => entry)
}

// Moves the device's clock, which otherwise stands still.
pub fn FakeDevice.advance(edit self, by: Duration) { @time += by }

// Sets the outcomes of the next installs, after any that are scripted already. Later ones work.
pub fn FakeDevice.script_installs(edit self, outcomes: [Outcome]) {
  for outcome in outcomes { @installs.push_back(outcome) }
}

// The same, for removals.
pub fn FakeDevice.script_removals(edit self, outcomes: [Outcome]) {
  for outcome in outcomes { @removals.push_back(outcome) }
}

pub FakeDevice is Device {
  fn now(self) -> MonotonicTime { @time }

  fn install(edit self, entry: Entry) -> Device.install {
    @time += @latency
    outcome = @installs.pop_front() else :works
    if outcome is :works | :loses_reply {
      @installed.get_or_insert(entry, []).push(@install_count)
      @install_count += 1
    }

    match outcome {
      :works => :installed
      :refuses => :failed
      :loses_request | :loses_reply => :malformed
    }
  }

  fn remove(edit self, entry: Entry) -> Device.remove {
    @time += @latency
    outcome = @removals.pop_front() else :works
    if outcome is :works | :loses_reply { @installed.swap_remove(entry) }
    match outcome {
      :works => :removed
      :refuses => :failed
      :loses_request | :loses_reply => :malformed
    }
  }
}

with Device = replaceable(FakeDevice {})
