import system { FakeLog, FakeStdout }

test "the demo plans two splits, and explains why a third is impossible" {
  var stdout = FakeStdout.new()
  code = with Console = edit stdout, Log = FakeLog.new() { main() }
  expect code == 0

  printed = stdout.out.utf8_lossy()
  expect printed.contains("mail\n  service: stock, shipping\n  That cuts 27 calls.")
  expect printed.contains("transactions join orders - billing - invoices.")
  expect printed.ends_with("That cuts 21 calls. No plan cuts fewer than 21.\n")
}
