import system { FakeLog, FakeStdout }

test "the demo finds the gain, and the row that the log can't judge" {
  var stdout = FakeStdout.new()
  code = with Console = edit stdout, Log = FakeLog.new() { main() }
  expect code == 0

  text = stdout.out.utf8_lossy()
  expect text.contains("On 19802 of 20000 visits, the new rules would have earned more.")
  expect text.contains(`To judge the row "staff", first try "coupon"`)
  expect text.contains("* tiny cart: A few cases dominate")
}
