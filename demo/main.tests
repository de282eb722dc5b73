import system { FakeLog, FakeStdout }

test "the demo finds both planted motifs, and doubts the third" {
  var stdout = FakeStdout.new()
  code = with Console = edit stdout, Log = FakeLog.new() { main() }
  expect code == 0

  printed = stdout.out.utf8_lossy()
  headings = printed.lines().filter(line => not line.starts_with(" "))
  expect headings.size == 3
  expect headings[..2] == ["TGACGTCATCGA is convincing", "CCATAAGGTTAG is convincing"]
  expect headings[2].ends_with(" is unconvincing")
}
