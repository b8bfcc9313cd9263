// A scripted device for tests. A test that says `with nat` gets a new one, and controls it through
// the port's name, as in `nat.Device.advance(30s)`.

pub shared type FakeDevice { time: MonotonicTime = MonotonicTime.distant_past() }

// Moves the device's clock, which otherwise stands still.
pub fn FakeDevice.advance(edit self, by: Duration) { @time += by }

pub FakeDevice is Device {
  fn now(self) -> MonotonicTime { @time }
}

with Device = replaceable(FakeDevice {})
