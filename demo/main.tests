import nat
import system { FakeLog, FakeStdout }

test "the printer gets the phone's port once it has rested" {
  var stdout = FakeStdout.new()
  code = with Console = edit stdout, Log = FakeLog.new() { main() }
  expect code == 0
  expect stdout.out.utf8_lossy() == """
    10.0.0.2 sends from port 40000
    tun0: forward port 40000 to 10.0.0.2
    10.0.0.3 sends from port 40001
    tun0: forward port 40001 to 10.0.0.3
    10.0.0.4 is refused: every outer port is in use
    10.0.0.2 sends from port 40000
    tun0: stop forwarding port 40001
    10.0.0.4 is refused: no outer port leaves quarantine for another 500ms
    10.0.0.4 sends from port 40001
    tun0: forward port 40001 to 10.0.0.4
    tun0: stop forwarding port 40000
    tun0: stop forwarding port 40001
    2 mappings expired

    """
}

// This is how a daemon's own tests use the scripted device.
test "a flow whose install fails gets another port for its next packet" with nat {
  var table = Table.new()
  laptop = udp_from(2)
  Device.script_installs([:refuses])
  forward(edit table, laptop)
  expect Device.entries().is_empty()

  forward(edit table, laptop)
  expect Device.entries() == [Entry { flow: laptop, outer_port: 1025 }]

  Device.advance(5m)
  expect table.expire().expired == 1
}
