import system { FakeLog, FakeStdout }

test "the packet arrives, and the password is untouched" {
  var stdout = FakeStdout.new()
  code = with Console = edit stdout, Log = FakeLog.new() { main() }
  expect code == 0
  expect stdout.out.utf8_lossy().lines() == [
    "mapped 8201 bytes, of which 9 are bounced",
    "the header and its neighbor: HEADERhunter2",
    "the trailer: END",
    "fault: device 0 tried to read 13 bytes at 0x80000000, but byte 0 wasn't lent for that",
    "fault: device 0 tried to write 7 bytes at 0x80002009, but byte 0 isn't mapped",
    "fault: device 0 tried to write 8 bytes at 0x80000000, but byte 0 isn't mapped",
  ]
}
