import system { FakeLog, FakeStdout }

test "three messages arrive whole, and the receiver copies nothing" {
  var stdout = FakeStdout.new()
  code = with Console = edit stdout, Log = FakeLog.new() { main() }
  expect code == 0
  expect stdout.out.utf8_lossy().lines() == [
    "to send: live 5028, retained 5120, copied 24",
    "received: live 5, retained 1460, copied 0",
    "received: live 5008, retained 5028, copied 0, ends at 5001",
    "received: live 3, retained 648, copied 0",
  ]
}
