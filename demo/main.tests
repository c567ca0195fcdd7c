import system { FakeLog, FakeStdout }

fn output() -> Text {
  var stdout = FakeStdout.new()
  code = with Console = edit stdout, Log = FakeLog.new() { main() }
  expect code == 0
  stdout.out.utf8_lossy()
}

test "the demo offers Lisbon its windows, and Svalbard none in the polar night" {
  printed = output()
  expect printed.contains(
    "Lisbon: 5 windows, longest wait 23.7 hours\n  Kestrel 2027-01-07T11:24:35"
  )
  expect printed.contains("Svalbard: 0 windows, longest wait 72.0 hours\n\nToday's orders:")
}

test "the demo shows a plan, for the customers and for the cameras" {
  printed = output()
  expect printed.contains("  Lisbon   Kestrel at 2027-01-07T11:25:58.000Z (tilt 13.4)\n")
  expect printed.contains("  Faro     crowded out\n  Svalbard no chance\n")
  expect printed.ends_with("  2027-01-07T11:25:58.000Z Lisbon (turn 5.3)\nOsprey: 0 shots\n")
}
