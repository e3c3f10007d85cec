import system { FakeLog, FakeStdout }

// The estimates are part of what's expected, so this also notices any change to the hashing.
test "the demo reports on the files before and after the cleanup" {
  var stdout = FakeStdout.new()
  code = with Console = edit stdout, Log = FakeLog.new() { main() }
  expect code == 0
  expect stdout.out.utf8_lossy().trim_end() == """
    Before the cleanup: 100000 files
      p50: about 25066 (25026 to 25113)
      p90: about 3094156 (3089015 to 3098875)
      p99: about 14020342 (13984767 to 14054484)
      up to 4,096 bytes: 35160 ± 8
      a megabyte or more: exactly 17976
    After it: 78139 files
      p50: about 6822 (6809 to 6829)
      p90: about 261437 (261218 to 261614)
      p99: about 3931598 (3912953 to 3980535)
      up to 4,096 bytes: 35161 ± 6
      a megabyte or more: exactly 1861
    Deleted: 21861 files
      p50: about 2194398 (2191778 to 2199088)
      p90: about 9896199 (9886975 to 9910993)
      p99: about 16052959 (16023174 to 16087533)
      up to 4,096 bytes: 1 ± 5
      a megabyte or more: exactly 16115
    """
}
