import system { FakeLog, FakeStdout }

test "the demo offers Lisbon its windows, and Svalbard none in the polar night" {
  var stdout = FakeStdout.new()
  code = with Console = edit stdout, Log = FakeLog.new() { main() }
  printed = stdout.out.utf8_lossy()
  expect code == 0
  expect printed.contains(
    "Lisbon: 5 windows, longest wait 23.7 hours\n  Kestrel 2027-01-07T11:24:35"
  )
  expect printed.ends_with("Svalbard: 0 windows, longest wait 72.0 hours\n")
}
