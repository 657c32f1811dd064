import system { FakeLog, FakeStdout }

test "the demo's three mistakes are caught" {
  var stdout = FakeStdout.new()
  code = with Console = edit stdout, Log = FakeLog.new() { main() }
  expect code == 0
  expect stdout.out.utf8_lossy().lines().filter(line => line.starts_with("bad ")) == [
    "bad access to 8 bytes at 0x10001c: it isn't wholly inside block #5",
    `bad free: block #5 belongs to "bullets" #3`,
    `bad access to 4 bytes at 0x100000: "level" #2 was reset`,
  ]
}
