// The scripted device that users' tests get from nat.fakes.
import nat { Device, Entry }
import ./helpers { flow_from, on }

with nat

test "the scripted device follows its script in order, and then works" {
  entries = List.filled_by(4, at => on(flow_from(at), u16(4000 + at)))
  Device.script_installs([:refuses, :loses_request])
  Device.script_installs([:loses_reply])
  answers = entries.map(entry => Device.install(entry))
  expect answers == [:failed, :malformed, :malformed, :installed]
  expect Device.entries() == entries[2..]

  Device.script_removals([:refuses, :loses_request])
  Device.script_removals([:loses_reply])
  expect Device.remove(entries[2]) == :failed and Device.entries() == entries[2..]
  expect Device.remove(entries[2]) == :malformed and Device.entries() == entries[2..]
  expect Device.remove(entries[2]) == :malformed and Device.entries() == entries[3..]
  expect Device.remove(entries[2]) == :removed and Device.entries() == entries[3..]
}

type Pick = Int where 0 <= it < 4
type Call = install(Pick) | remove(Pick)

fn entry_for(pick: Pick) -> Entry { on(flow_from(pick / 2), u16(pick % 2)) }

test "the scripted device lists its entries in order, as often as each was installed" (
  calls: List<Call>,
) {
  var expected = List<Entry>()
  for call in calls {
    match call {
      :install(pick) => {
        expect Device.install(entry_for(pick)) == :installed
        expected.push(entry_for(pick))
      }
      :remove(pick) => {
        expect Device.remove(entry_for(pick)) == :removed
        expected.retain(entry => entry != entry_for(pick))
      }
    }

    expect Device.entries() == expected
  }
}

test "a daemon can look back from the scripted device's first time, as from a real clock's" {
  start = Device.now()
  expect start - (start - 5s) == 5s

  // This is the usual way to say that a job has never run, and so is due.
  expect start - MonotonicTime.distant_past() >= 24h
}

test "the scripted clock moves by just what it's told, either way" (moves: [i32; 4]) {
  for seconds in moves {
    before = Device.now()
    Device.advance(Int(seconds) * 1s)
    expect Device.now() - before == Int(seconds) * 1s
  }
}
