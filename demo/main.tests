import system { FakeLog, FakeStdout }

test "the demo plans three splits, and explains why two others are impossible" {
  var stdout = FakeStdout.new()
  code = with Console = edit stdout, Log = FakeLog.new() { main() }
  expect code == 0

  printed = stdout.out.utf8_lossy()
  expect printed.contains("mail\n  service: stock, shipping\n  That cuts 27 calls.")
  expect printed.contains("transactions join orders - billing - invoices.")
  expect printed.contains("  Team 0 gets 1 service.\n  Team 1 gets 2 services.\n")
  expect printed.contains("orders - billing - invoices joins team 0 to team 1.")
  expect printed.ends_with("That cuts 21 calls. No plan cuts fewer than 21.\n")
}
